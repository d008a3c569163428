// stragglers --reports HOST:PORT --queries HOST:PORT [--data DIR]
//
// Collects a parallel simulation's timings over UDP, and answers questions about them over TCP.
// README.md describes both protocols.
import cli
import cores
import net
import system
import tasks
import server/listener
import server/saved_state
import server/saved_state_disk
import ./counters { Counters, Counts }
import ./intake { Inbox }
import ./state { database }
import ./talk

data Options is cli.Cli {
  reports: net.Address,  // where workers send their reports, by UDP
  queries: net.Address,  // where readers connect, by TCP
  data: cli.File?,       // the folder that holds the reports (data by default)
}

fn receive_reports(address: net.Address) {
  socket = net.listen_udp(address.host, address.port)
  Console.line("reports on {address}")
  intake.receive(socket)
}

fn answer_queries(address: net.Address) {
  has_listened = listener.serve(
    address.host,
    address.port,
    talk.options,
    port => Console.line("queries on {address.line_with_port(port)}"),
    connection => talk.handle_connection(edit connection),
    talk.send_goodbye,
  )
  if not has_listened { tasks.quit(1) }
}

fn run_core(core: Int, options: Options) {
  if core == 1 { return receive_reports(options.reports) }
  _ = tasks.all(() => answer_queries(options.queries), intake.save_reports)
}

// The exit code is 2 for a bad option, 3 if the data is in use, 4 if it's damaged, and 1 for any
// other failure.
fn main() {
  system.private_file_modes()
  options = cli.read<Options>("stragglers")
  folder: Path = options.data?.path() else "data"
  with saved_state.Store = saved_state_disk.open_in(database, folder),
      Inbox = intake.new_inbox(),
      Counters = Counts {} {
    database.upkeep().run(() => cores.each(2, core => run_core(core, options)))
  }
}
