// These tests run the real main on a simulated network, disk and clock.
import tasks
import server/scenarios {
  checkpoint, power_loss, send_sigterm, set_disk_fault, start, udp_connect_to, wait, write_bytes,
}
import ./replies { Reply }

with scenarios

fn with_server(scenario: fn()) {
  settings = ["--reports", "127.0.0.1:8091", "--queries", "127.0.0.1:8090"]
  scenarios.run(main, settings: settings, scenario)
}

// Sends one datagram, and allows time for it to be saved.
fn send(datagram: Str, worker: Str = "worker") {
  udp_connect_to(worker, 8091)
  expect write_bytes(worker, datagram, 1s).bytes().is_empty()
}

// Returns the lines of the reply, with one space between columns.
fn ask(question: Str, reader: Str = "reader") -> List<Text> {
  reply = write_bytes(reader, "{question}\n", 10s).bytes().utf8_lossy()
  body = reply.strip_suffix("\n.\n") else panic("the reply has no end: {reply}")
  Reply.of(body).lines
}

test "runs are listed with the steps that they've reported" {
  with_server(() => {
    send("report m31 1 9 0 1 n1 core 100 900 5")
    send("report m31 1 7 0 1 n1 core 100 900 5\nnonsense\nreport m33 4 0 0 1 n1 core 100 900 5\n")
    expect ask("runs") == ["run attempt kept abandoned", "m31 1 7-9 -", "m33 4 0 -"]
  })
}

test "a line that isn't a command closes the connection" {
  with_server(() => {
    reply = write_bytes("stranger", "hello\nruns\n", 1s)
    expect reply.bytes().starts_with("error: ") and not reply.bytes().contains("abandoned")
    expect reply.is_closed()
  })
}

const no_runs = "run  attempt  kept  abandoned\n.\n"

test "a blank line gets no reply, and a line may end in CR LF" {
  with_server(() => {
    expect write_bytes("reader", "\r\nruns\r\n", 1s).bytes().utf8_lossy() == no_runs
    expect write_bytes("reader", "", 1s).bytes().is_empty()
  })
}

test "a line of 512 bytes is answered, and a longer one closes the connection" {
  with_server(() => {
    longest = write_bytes("reader", "runs".pad_end(512) + "\n", 1s)
    expect longest.bytes().utf8_lossy() == no_runs and not longest.is_closed()

    too_long = write_bytes("reader", "runs".pad_end(513) + "\n", 1s)
    expect too_long.bytes().utf8_lossy() == "error: that line is too long\n.\n"
      and too_long.is_closed()
  })
}

test "a shutdown doesn't wait for an idle reader" {
  with_server(() => {
    _ = ask("runs")
    since = checkpoint()
    send_sigterm()
    expect since.exit_codes() == [0] and checkpoint().at - since.at < 1000
  })
}

// A report from one of three workers that all keep the same pace.
fn even_report(attempt: Int, step: Int, rank: Int) -> Text {
  "report m31 {attempt} {step} {rank} 3 n{rank} r{rank} 100 900 5\n"
}

fn even_step(attempt: Int, step: Int) -> Text {
  [0, 1, 2].map(rank => even_report(attempt, step, rank)).join("")
}

test "a step is incomplete until its last report arrives, however late" {
  with_server(() => {
    send(even_report(1, 1, 0) + even_report(1, 1, 2) + even_report(1, 1, 2))
    send(even_step(1, 4))
    expect ask("steps m31") == [
      "step attempt reports label",
      "1 1 2/3 incomplete",
      "2-3 - none incomplete",
      "4 1 3/3 complete",
    ]

    wait(10m)
    send(even_report(1, 1, 1))
    expect ask("steps m31 to 2")[1..] == ["1 1 3/3 complete", "2 - none incomplete"]
  })
}

test "reports that disagree are counted alike in either order, even across a power failure" {
  two = "report a 1 0 0 2 m0 g0 10 10 0"
  three = "report a 1 0 1 3 m0 g1 10 10 0"
  (first, second) = each((two, three), (three, two))
  with_server(() => {
    send(first)
    power_loss()
    start([])
    send(second)
    send(first)
    expect ask("steps a")[1..] == ["0 1 2/3 conflicting"]
  })
}

test "no report is lost when workers send at once, while someone reads" {
  with_server(() => {
    _ = simulate(
      only: [],
      () => tasks.all(
        () => tasks.map_index(3, rank => send(even_report(1, 1, rank), worker: "worker-{rank}")),
        () => ask("runs"),
      ),
    )
    expect ask("steps m31")[1..] == ["1 1 3/3 complete"]
  })
}

test "a burst with more steps than fit in one change is all saved" {
  with_server(() => {
    send(List.filled_by(70, step => even_step(1, step)).join(""))
    expect ask("summary m31")[0].starts_with("Run m31, steps 0-69: 70 complete, 0 incomplete.")
  })
}

test "whatever fails, what a reader was shown is still there" {
  with_server(() => {
    send(even_step(1, 1))
    expect ask("steps m31", reader: "before")[1..] == ["1 1 3/3 complete"]
    shown = simulate(() => {
      send(even_step(1, 2))
      write_bytes("during", "steps m31 from 2\n", 10s).bytes()
    })

    power_loss()
    start([])
    kept = ask("steps m31", reader: "after")
    expect kept[1] == "1 1 3/3 complete"
    if shown.contains("3/3") { expect kept[2..] == ["2 1 3/3 complete"] }
  })
}

test "a shutdown saves the reports that are waiting" {
  with_server(() => {
    set_disk_fault(:slow(2s))
    send(even_step(1, 1))
    send(even_step(1, 2))
    send_sigterm()
    set_disk_fault(:ok)
    start([])
    expect ask("steps m31")[1..] == ["1 1 3/3 complete", "2 1 3/3 complete"]
  })
}

test "steps that are repeated after a restart are kept apart from the abandoned attempt" {
  with_server(() => {
    send(even_step(1, 1) + even_step(1, 2) + even_report(1, 3, 0) + even_step(1, 4))
    send(even_step(2, 2) + even_report(2, 3, 1) + even_report(2, 3, 2))
    send(even_report(1, 3, 1))  // This one was held up on the way.

    expect ask("runs")[1..] == ["m31 1 1 2-4", "m31 2 2-3 -"]
    expect ask("steps m31")[1..] == ["1 1 3/3 complete", "2 2 3/3 complete", "3 2 2/3 incomplete"]
    expect ask("summary m31")[0].starts_with("Run m31, steps 1-3: 2 complete, 1 incomplete.")
    expect ask("steps m31 attempt 1 from 2 to 3")[1..]
      == ["2 1 3/3 complete, abandoned", "3 1 2/3 incomplete, abandoned"]
  })
}

test "a question about something unknown is refused, and the connection stays open" {
  with_server(() => {
    send(even_step(1, 1))
    expect ask("steps m33") == ["error: there's no such run"]
    expect ask("steps m31 attempt 2") == ["error: there's no such attempt"]
    expect ask("steps m31 from") == ["error: bad arguments (help lists them)"]
    expect ask("steps m31 from 2") == ["step attempt reports label"]
  })
}

test "noise is in the help, and has the summary's refusals and count of steps" {
  with_server(() => {
    send(even_step(1, 1) + even_report(1, 2, 0))
    expect ask("help").any(line => line.starts_with("noise RUN [attempt N] [from N] [to N] "))
    expect ask("noise") == ["error: bad arguments (help lists them)"]
    expect ask("noise m33") == ["error: there's no such run"]
    for options in ["attempt 2", "from 3", "from 2 to 1", "from 2"] {
      expect ask("noise m31 {options}") == ask("summary m31 {options}")
    }

    expect ask("noise m31") == [
      "Run m31, steps 1-2: 1 complete, 1 incomplete. Only complete steps count below.",
      "",
      "suspect kind waiting share steps first last every saving",
      "the rest - 0 s 0.0%",
      "",
      "No suspect stands out.",
    ]
  })
}

test "one step shows how its workers compare with the usual cost, or why it can't" {
  with_server(() => {
    send("""
      report m31 1 1 0 4 n0 halo 100 1000 2000
      report m31 1 1 1 4 n1 core 300 3000 0
      report m31 1 1 2 4 n2 disk 200 2800 200
      report m31 1 1 3 4 n3 arm 150 1500 1500
      """)
    expect ask("step m31 1") == [
      "Step 1 of attempt 1 is complete.",
      "Usual cost: 10.00 us per particle + 0 s",
      "rank machine region particles computed usual caused pace",
      "1 n1 core 300 3.00 ms 3.00 ms 2.07 ms usual",
      "2 n2 disk 200 2.80 ms 2.00 ms 1.47 ms slow",
      "3 n3 arm 150 1.50 ms 1.50 ms 167.00 us usual",
      "0 n0 halo 100 1.00 ms 1.00 ms 0 s usual",
    ]

    send(even_report(1, 3, 1) + even_step(1, 4) + "report m31 1 4 0 3 n0 r0 100 901 5")
    expect ask("step m31 2") == ["Step 2 is incomplete. None of its reports arrived."]
    expect ask("step m31 3 attempt 1") == [
      "Step 3 of attempt 1 is incomplete.",
      "Missing ranks: 0 2",
      "Last seen on n0: 0",
      "Last seen on n2: 2",
    ]
    expect ask("step m31 4") == [
      "Step 4 of attempt 1 is conflicting.",
      "Its reports disagree. Was the run restarted with the same attempt number?",
    ]
    expect ask("step m31 5") == ["error: there's no such step"]
  })
}

test "status accounts for every line, and a full disk only loses the reports that meet it" {
  with_server(() => {
    send(even_step(1, 1) + "\nreport m31 1 2 3 3 n0 r0 100 900 5\n")
    set_disk_fault(:full)
    send(even_step(1, 2))
    wait(1m)
    set_disk_fault(:ok)
    wait(1m)
    send(even_step(1, 3))

    expect ask("status") == [
      "received 9",
      "saved 6",
      "dropped 3",
      "malformed 1 (latest: bad RANK, which has to be less than WORKERS)",
    ]
    expect ask("steps m31")[1..] == ["1 1 3/3 complete", "2 - none incomplete", "3 1 3/3 complete"]
  })
}
