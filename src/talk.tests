// These tests run the real main on a simulated disk whose reads fail.
import io
import sim
import server/rules
import server/saved_state
import server/saved_state_disk
import server/scenarios { udp_connect_to, write_bytes, write_file }
import ./cluster { Cluster, Late }
import ./main
import ./report { Report }

with scenarios

const refusal = "error: the saved reports couldn't be read\n.\n"

// The store keeps its latest rows in memory, where reading can't fail, until it rewrites its files.
fn save_to_files(reports: [Report]) {
  with saved_state.Store = saved_state_disk.open_in(database, "data") {
    database.change(rules.no_caller(), (state, _) => {
      for key, together in reports.group_by(each => each.key) { _ = state.record(key, together) }
    })

    database.erase_removed_data()
  }
}

fn with_saved(cluster: Cluster, scenario: fn()) {
  sim.allow_panics(100)  // That's how the store ends a read that has failed.
  settings = ["--reports", "127.0.0.1:8091", "--queries", "127.0.0.1:8090"]
  scenarios.run(() => {
    save_to_files(cluster.reports()) catch e { panic("couldn't save the reports: {e}") }
    main.main()
  }, settings: settings, scenario)
}

fn send(datagram: Str) {
  udp_connect_to("worker", 8091)
  _ = write_bytes("worker", datagram, 1s)
}

fn ask(question: Str, patience: Duration = 10s) -> Text {
  write_bytes("reader", "{question}\n", patience).bytes().utf8_lossy()
}

fn fail_reads(count: Int) {
  for _ in 0..count { Disk.read_at_yielding.answer_next(:failed(:busy)) }
}

fn damage_files() {
  for name in io.list_names("data/store").filter(each => each.ends_with(".table")) {
    path: Path = "data/store/{name}"
    write_file("{path}", io.read(path).map(byte => ~byte))
  }
}

const stray_step: Cluster = Cluster {
  steps: 200,
  moves_every: 100,
  late: [Late { rank: 8, ms: 3000, to: 99 }, Late { rank: 8, ms: 1200, from: 101, to: 101 }],
}

test "a summary is given though reading its steps fails once" {
  with_saved(stray_step, () => {
    fail_reads(1)
    reply = ask("summary m31")
    expect reply.contains("2.98x usual time on 1 of 8 workers in 2 regions, unconfirmed\n")
    expect reply == ask("summary m31")
  })
}

test "steps that stay unreadable are refused in time, and the server goes on collecting" {
  with_saved(stray_step, () => {
    damage_files()
    expect ask("summary m31") == refusal
    send("report m33 1 0 0 1 n1 core 100 900 5")
    expect ask("status") == "received 1\nsaved 1\ndropped 0\nmalformed 0\n.\n"
  })
}
