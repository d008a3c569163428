// Handles one reader's connection. Each line is a question, and each reply ends with a line that
// holds only a period.
import backoff
import error
import net
import server/listener
import server/store
import ./counters
import ./listings
import ./noise
import ./questions { NotFound, Question }
import ./state { database, State }
import ./summary

const max_line_size = 512
const max_read_tries = 6  // The pauses between them add up to 3.1 s at most.

pub const options: listener.Options = listener.Options {
  idle_timeout: 1h,
  request_read_timeout: 1m,
  shutdown_timeout: 4s,
}

pub fn handle_connection(edit connection: listener.Connection) {
  loop {
    connection.mark_idle()
    line = connection.read_line(max_line_size)

    if line.trim().is_empty() { continue }

    question = questions.parse(line) catch mistake {
      connection.send("error: {mistake.explanation()}\n.\n")

      // The client may be speaking another protocol, so its later lines aren't read.
      if mistake is :unknown_command { return }
      continue
    }

    connection.send("{answer(question)}.\n")
  }
}

fn answer(question: Question) -> Text {
  match question {
    :help => questions.help
    :status => counters.status()
    :runs => look_up(state => listings.runs(state))
    :summary(scope) => look_up(state => summary.summarize(state, scope))
    :noise(scope) => look_up(state => noise.explain(state, scope))
    :steps(scope) => look_up(state => listings.steps(state, scope))
    :step(scope) => look_up(state => listings.step(state, scope))
  }
}

// The whole reply comes from one version of the saved data, while later reports go on being saved.
// Each try starts afresh with the latest version, since the store may have let go of an older one.
fn look_up(write_reply: fn(State) -> Text fails NotFound) -> Text {
  var retries = backoff.Backoff.new(max_attempts: max_read_tries)
  loop {
    return store.read_state(database.state(), state => write_reply(state)) catch e {
      match e {
        NotFound(missing) => "error: there's no such {missing.name}\n"
        error.Error(failure) => {
          Log.line("couldn't read the saved reports: {failure}")

          // Any failure may pass. The store says that rows are damaged even if the disk was just
          // busy.
          if retries.wait() { continue }
          "error: the saved reports couldn't be read\n"
        }
      }
    }
  }
}

pub fn send_goodbye(socket: net.Conn, reason: listener.EndReason) {
  match reason {
    :full => _ = Net.write(socket, "error: the server is full\n.\n")
    :too_long => _ = Net.write(socket, "error: that line is too long\n.\n")
    :draining | :idle | :stopped(_) | :closed | :aborted => {}
  }
}
