// Whatever happens to a report that's received, `status` has to count it as saved or as dropped.
import system { FakeDisk }
import server/saved_state
import server/saved_state_disk
import ./counters { Counts }
import ./report { Timing }

with Fs, Disk, FileInfo, FileControl = FakeDisk.new(), Counters = Counts {}

fn report_line(attempt: Int, step: Int) -> Text {
  "report m31 {attempt} {step} 0 1 n1 core 100 900 5\n"
}

fn reports_for(steps: [Int]) -> Text { steps.map(step => report_line(1, step)).join("") }

fn status() -> Text { counters.status().lines()[..3].join(", ") }

fn catch_up() {
  queue.close(inbox)
  save_reports()
}

test "reports that find the inbox full are counted as dropped"
    with Inbox = queue.Queue<Report>.new(2) {
  accept(reports_for([1, 2]))
  expect status() == "received 2, saved 0, dropped 0"

  accept(reports_for([3, 4, 5]))
  expect status() == "received 5, saved 0, dropped 3"

  with saved_state.Store = saved_state_disk.open_in(database, "data") { catch_up() }
  expect status() == "received 5, saved 2, dropped 3"
}

fn save_attempts(count: Int) {
  timing = Timing { machine: "n1", region: "core", particles: 100, compute: 900, wait: 5 }
  database.change(rules.no_caller(), (state, _) => {
    for attempt in 0..count {
      key: StepKey = ("m31", attempt, 0)
      _ = state.record(key, [Report { key, rank: 0, workers: 1, timing }])
    }
  })
}

test "reports of an attempt that there's no room for are counted as dropped"
    with Inbox = new_inbox() {
  set_time_limit(120s)
  with saved_state.Store = saved_state_disk.open_in(database, "data") {
    save_attempts(100_000)
    accept(report_line(100_000, 1) + report_line(99_999, 1) + report_line(100_000, 2))
    catch_up()
  }

  expect status() == "received 3, saved 1, dropped 2"
}

test "whatever the disk does, each report is counted once when saving has caught up"
    with Inbox = queue.Queue<Report>.new(2) {
  with saved_state.Store = saved_state_disk.open_in(database, "data") {
    _ = simulate(() => tasks.all(save_reports, () => {
      for burst in 0..3 {
        accept(reports_for([burst, burst, 9]))
        _ = tasks.sleep(gathering_time)
      }

      queue.close(inbox)
    }))
  }

  counts = Counters.current()
  expect counts.received == 9 and counts.saved + counts.dropped == 9
}
