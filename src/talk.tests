// These tests run the real main on a simulated disk whose reads fail.
import io
import sim
import tasks
import server/rules
import server/saved_state
import server/saved_state_disk
import server/scenarios { udp_connect_to, wait, write_bytes, write_file }
import ./made_up { Fault, Run }
import ./main
import ./report { Report }

with scenarios

const refusal = "error: the saved reports couldn't be read\n.\n"

// The store keeps its latest rows in memory, where reading can't fail, until it rewrites its files.
fn save_to_files(reports: [Report]) {
  with saved_state.Store = saved_state_disk.open_in(database, "data") {
    database.change(rules.no_caller(), (state, _) => {
      for key, together in reports.group_by(each => each.key) { _ = state.record(key, together) }
    })

    database.erase_removed_data()
  }
}

fn with_saved(run: Run, scenario: fn()) {
  sim.allow_panics(100)  // That's how the store ends a read that has failed.
  settings = ["--reports", "127.0.0.1:8091", "--queries", "127.0.0.1:8090"]
  scenarios.run(() => {
    save_to_files(run.reports()) catch e { panic("couldn't save the reports: {e}") }
    main.main()
  }, settings: settings, scenario)
}

fn send(datagram: Str) {
  udp_connect_to("worker", 8091)
  _ = write_bytes("worker", datagram, 1s)
}

fn ask(question: Str, patience: Duration = 10s, reader: Str = "reader") -> Text {
  write_bytes(reader, "{question}\n", patience).bytes().utf8_lossy()
}

// Damages a part of each of the store's files. Doing that again mends it.
fn invert_files(from_percent: Int = 0, to_percent: Int = 100) {
  for name in io.list_names("data/store").filter(each => each.ends_with(".table")) {
    path: Path = "data/store/{name}"
    var bytes = io.read(path)
    for at in bytes.size * from_percent / 100..bytes.size * to_percent / 100 {
      bytes[at] = ~bytes[at]
    }

    write_file("{path}", bytes)
  }
}

const stray_step: Run = Run {
  steps: 200,
  moves_every: 100,
  faults: [
    Fault { name: "w8", percent: 300, to: 99 },
    Fault { name: "w8", percent: 120, from: 101, to: 101 },
  ],
}

test "a summary is given though reading its steps fails once" {
  with_saved(stray_step, () => {
    Disk.read_at_yielding.answer_next(each(:failed(:busy), :timed_out))
    reply = ask("summary m31")
    expect reply.contains("2.98x usual time on 1 of 8 workers in 2 regions, unconfirmed\n")
    expect reply == ask("summary m31")
  })
}

test "steps that stay unreadable are refused in time, and the server goes on collecting" {
  with_saved(stray_step, () => {
    invert_files()
    expect ask("summary m31") == refusal
    send("report m33 1 0 0 1 n1 core 100 900 5")
    expect ask("status") == "received 1\nsaved 1\ndropped 0\nmalformed 0\n.\n"
  })
}

// Its steps take several reads, so that one can fail partway through.
const small_run: Run = Run { steps: 60, faults: [Fault { name: "w8", percent: 160 }] }

test "whichever read fails or is held up, any question gets its usual reply" {
  question = each("runs", "summary m31", "noise m31", "steps m31", "step m31 50")
  with_saved(small_run, () => {
    reply = simulate(only: [:error, :slow], () => ask(question, 10m))
    expect not reply.starts_with("error") and reply == ask(question)
  })
}

test "wherever the files are damaged, a step that can't be read is never taken for a missing one" {
  percent = 10 * each(0..10)
  question = each("summary m31", "noise m31", "steps m31", "step m31 50")
  with_saved(small_run, () => {
    invert_files(percent, percent + 1)
    reply = ask(question)
    invert_files(percent, percent + 1)
    expect reply == refusal or reply == ask(question)
  })
}

test "a rank isn't called unseen because the steps before it can't be read" {
  with_saved(small_run, () => {
    send("report m31 1 60 0 2 m0 g0 1000 1000000 0")
    invert_files()
    expect ask("steps m31 from 60").contains("1/2")
    expect ask("step m31 60") == refusal

    invert_files()
    reply = simulate(only: [:error, :slow], () => ask("step m31 60", 10m))
    expect reply.ends_with("Missing ranks: 1\nLast seen on m0: 1\n.\n")
  })
}

test "readers who are kept waiting each get one version, with the reports that came meanwhile" {
  with_saved(small_run, () => {
    invert_files()
    (replies, _) = simulate(
      only: [],
      () => tasks.all(
        () => tasks.map(["ann", "bo"], reader => ask("summary m31", reader: reader)),
        () => {
          send("report m31 1 60 0 1 m0 g0 1000 1000000 0")
          invert_files()
        },
      ),
    )

    expect replies[0].starts_with("Run m31, steps 0-60: 61 complete, 0 incomplete.")
    expect replies == [ask("summary m31"), ask("summary m31")]
  })
}

test "a report for a step that can't be read is dropped, and the server goes on collecting" {
  with_saved(small_run, () => {
    invert_files()
    send("report m31 1 30 0 32 m0 g24 1000 1000000 600000")
    wait(10s)
    send("report m33 1 0 0 1 n1 core 100 900 5")
    expect ask("status") == "received 2\nsaved 1\ndropped 1\nmalformed 0\n.\n"
  })
}

test "reports are saved though they arrive along with one for a step that can't be read" {
  with_saved(small_run, () => {
    invert_files()
    send("""
      report m33 1 0 0 1 n1 core 100 900 5
      report m31 1 30 0 32 m0 g24 1000 1000000 600000
      report m33 1 1 0 1 n1 core 100 900 5
      """)
    wait(10s)
    expect ask("status") == "received 3\nsaved 2\ndropped 1\nmalformed 0\n.\n"
  })
}
