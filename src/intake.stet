// Takes reports from the network to the store. Workers all report at the same moment, and the
// system drops datagrams that aren't read in time, so `receive` has a core to itself and never
// waits for `save_reports`.
import net
import queue
import tasks
import server/rules
import ./report { Report }
import ./state { database }

const max_datagram_size = 65_536
const max_waiting_reports = 200_000
const max_batch_size = 20_000

pub locked port Inbox = queue.Queue<Report> { handle }

pub fn new_inbox() -> queue.Queue<Report> { queue.Queue<Report>.new(max_waiting_reports) }

fn inbox(take request: queue.Request<Report>) -> queue.Response<Report> { Inbox.handle(request) }

// Receives until SIGTERM, and then closes the inbox. Nothing is ever sent back, so a forged sender
// can't turn this server on someone else.
pub fn receive(socket: net.Socket) {
  tasks.cancel_when(() => receive_datagrams(socket), () => { _ = Signal.wait_for_term() })
  queue.close(inbox)
}

fn receive_datagrams(socket: net.Socket) {
  var datagram = List<u8>()
  datagram.reserve(max_datagram_size + 1)
  loop {
    datagram.clear()
    match Udp.receive(socket, edit datagram, max_datagram_size) {
      :ok(_, _) => accept(datagram)
      :refused | :timed_out => {}
      :canceled => return
      :closed | :malformed => {
        Log.line("the socket for reports failed")
        tasks.quit(1)
      }
    }
  }
}

fn accept(datagram: [u8]) {
  for line in datagram.split('\n') {
    parsed = report.parse(line) catch _ { continue }
    _ = queue.try_put(inbox, parsed)
  }
}

// Returns once the inbox is closed and empty.
pub fn save_reports() {
  while queue.pop_many(inbox, max_batch_size) is :ok(batch) {
    database.change(rules.no_caller(), (state, _) => {
      for each in batch { _ = state.record(each) }
    }) catch e {
      Log.line("couldn't save {batch.size} reports: {e}")
    }
  }
}
