// These tests run the real main on a simulated network, disk and clock.
import server/scenarios { checkpoint, send_sigterm, start, udp_connect_to, wait, write_bytes }

with scenarios

fn with_server(scenario: fn()) {
  settings = ["--reports", "127.0.0.1:8091", "--queries", "127.0.0.1:8090"]
  scenarios.run(main, settings: settings, scenario)
}

// Sends one datagram, and allows time for it to be saved.
fn send(datagram: Str, worker: Str = "worker") {
  udp_connect_to(worker, 8091)
  expect write_bytes(worker, datagram, 1s).bytes().is_empty()
}

// Returns the lines of the reply, with one space between columns.
fn ask(question: Str, reader: Str = "reader") -> List<Text> {
  reply = write_bytes(reader, "{question}\n", 10s).bytes().utf8_lossy()
  body = reply.strip_suffix("\n.\n") else panic("the reply has no end: {reply}")
  body.lines().map(line => line.words().list().join(" "))
}

test "runs are listed with the steps that they've reported" {
  with_server(() => {
    send("report m31 1 9 0 1 n1 core 100 900 5")
    send("report m31 1 7 0 1 n1 core 100 900 5\nnonsense\nreport m33 4 0 0 1 n1 core 100 900 5\n")
    expect ask("runs") == ["run attempt steps", "m31 1 7-9", "m33 4 0-0"]
  })
}

test "a line that isn't a command closes the connection" {
  with_server(() => {
    reply = write_bytes("stranger", "hello\nruns\n", 1s)
    expect reply.bytes().starts_with("error: ") and not reply.bytes().contains("attempt steps")
    expect reply.is_closed()
  })
}

test "a shutdown doesn't wait for an idle reader" {
  with_server(() => {
    _ = ask("runs")
    since = checkpoint()
    send_sigterm()
    expect since.exit_codes() == [0] and checkpoint().at - since.at < 1000
  })
}
