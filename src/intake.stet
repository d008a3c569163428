// Takes reports from the network to the store. Workers all report at the same moment, and the
// system drops datagrams that aren't read in time, so `receive` has a core to itself and never
// waits for `save_reports`.
import backoff
import net
import queue
import tasks
import server/rules
import ./counters { Counters }
import ./report { Report, StepKey }
import ./state { database }

const max_datagram_size = 65_536
const max_waiting_reports = 200_000

// A change rewrites each step that it touches, so a step's reports get a moment to arrive together.
const gathering_time = 50ms

// The largest step takes under 2 MB, and the store lets one change write 64 MB.
const max_steps_per_change = 32

pub locked port Inbox = queue.Queue<Report> { handle }

pub fn new_inbox() -> queue.Queue<Report> { queue.Queue<Report>.new(max_waiting_reports) }

fn inbox(take request: queue.Request<Report>) -> queue.Response<Report> { Inbox.handle(request) }

// Receives until SIGTERM, and then closes the inbox. Nothing is ever sent back, so a forged sender
// can't turn this server on someone else.
pub fn receive(socket: net.Socket) {
  tasks.cancel_when(() => receive_datagrams(socket), () => { _ = Signal.wait_for_term() })
  queue.close(inbox)
}

fn receive_datagrams(socket: net.Socket) {
  var datagram = List<u8>()
  datagram.reserve(max_datagram_size + 1)
  loop {
    datagram.clear()
    match Udp.receive(socket, edit datagram, max_datagram_size) {
      :ok(_, _) => accept(datagram)
      :refused | :timed_out => {}
      :canceled => return
      :closed | :malformed => {
        Log.line("the socket for reports failed")
        tasks.quit(1)
      }
    }
  }
}

fn accept(datagram: [u8]) {
  for line in datagram.split('\n') {
    if line.trim().is_empty() { continue }
    parsed = report.parse(line) catch flaw {
      Counters.note(:malformed(flaw))
      continue
    }

    Counters.note(:received)
    if not queue.try_put(inbox, parsed) { Counters.note(:dropped(1)) }
  }
}

// Returns once the inbox is closed and empty.
pub fn save_reports() {
  while queue.wait_for_item(inbox) {
    _ = tasks.sleep(gathering_time)
    by_step = queue.drain(inbox).group_by(each => each.key).entry_list()
    for batch in by_step.chunks(max_steps_per_change) { save(batch) }
  }
}

// Saving a report twice changes nothing, so it's safe to try again when the outcome is unknown.
fn save(batch: [MapEntry<StepKey, List<Report>>]) {
  decreases batch.size

  count = batch.sum(step => step.value.size)
  saved = backoff.retry_any_failure(() => try_to_save(batch)) catch e {
    // A step that can't be read mustn't take the others' reports with it.
    if e is tasks.StopReport(_) and batch.size > 1 {
      for at in 0..batch.size { save(batch[at..at + 1]) }
      return
    }

    Log.line("couldn't save {count} reports: {e}")
    return Counters.note(:dropped(count))
  }

  Counters.note(:saved(saved))
  if saved < count {
    Log.line("dropped {count - saved} reports, as there's no room for another attempt")
    Counters.note(:dropped(count - saved))
  }
}

// Returns how many reports there was room for. The store stops a task whose change can't read a
// step, so each change has a task of its own.
fn try_to_save(batch: [MapEntry<StepKey, List<Report>>]) -> Int {
  tasks.isolated(count_frozen: false, () => database.change(rules.no_caller(), (state, _) => {
    var recorded = 0
    for step in batch {
      // `record` checks that each report is for this step, which guards the saved data. That's one
      // comparison for each report, and it goes through them all anyway to add them.
      // allow(slow-guard): it costs little beside saving the same reports
      if state.record(step.key, step.value) { recorded += step.value.size }
    }

    recorded
  }))
}
