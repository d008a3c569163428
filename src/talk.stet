// Handles one reader's connection. Each line is a question, and each reply ends with a line that
// holds only a period.
import net
import unicode
import server/listener
import ./state { database }

const max_line_size = 512

pub const options: listener.Options = listener.Options {
  idle_timeout: 1h,
  request_read_timeout: 1m,
  shutdown_timeout: 4s,
}

pub fn handle_connection(edit connection: listener.Connection) {
  loop {
    connection.mark_idle()
    line = connection.read_line(max_line_size)

    // The client may be speaking another protocol, so its later lines aren't read.
    if line.trim() != "runs" { return connection.send("error: unknown command\n.\n") }
    connection.send("{list_runs()}.\n")
  }
}

fn list_runs() -> Text {
  var rows: List<List<Text>> = [["run", "attempt", "steps"]]
  for ((run, attempt), span) in database.state().attempts.all().to_list() {
    rows.push([run, "{attempt}", "{span.first}-{span.last}"])
  }

  unicode.format_table(rows, [:left, :right])
}

pub fn send_goodbye(socket: net.Conn, reason: listener.EndReason) {
  match reason {
    :full => _ = Net.write(socket, "error: the server is full\n.\n")
    :too_long => _ = Net.write(socket, "error: that line is too long\n.\n")
    :draining | :idle | :stopped(_) | :closed | :aborted => {}
  }
}
