test "a report reads back as it was written" (sent: Report) {
  (run, attempt, step) = sent.key
  Timing { machine, region, particles, compute, wait } = sent.timing
  header = "report {run} {attempt} {step} {sent.rank} {sent.workers}"
  expect parse("{header} {machine} {region} {particles} {compute} {wait}") == sent
}

// Fortran pads its numbers with spaces.
expect parse(" report m31   1  7 0 2 n1 core  100  900\t5\r").timing.wait == 5

expect parse("") fails :shape
expect parse("report m31 1 7 0 2 n1 core 100 900") fails :shape
expect parse("report m31 1 7 0 2 n1 core 100 900 5 5") fails :shape
expect parse("REPORT m31 1 7 0 2 n1 core 100 900 5") fails :shape
expect parse("report {"m".repeat(65)} 1 7 0 2 n1 core 100 900 5") fails :run
expect parse("report m31 -1 7 0 2 n1 core 100 900 5") fails :attempt
expect parse("report m31 1 99999999999999999999 0 2 n1 core 100 900 5") fails :step
expect parse("report m31 1 7 2 2 n1 core 100 900 5") fails :rank
expect parse("report m31 1 7 0 0 n1 core 100 900 5") fails :workers
expect parse("report m31 1 7 0 10001 n1 core 100 900 5") fails :workers
expect parse("report m31 1 7 0 2 n\u{1b}[2J core 100 900 5") fails :machine
expect parse("report m31 1 7 0 2 n1 cœur 100 900 5") fails :region
expect parse("report m31 1 7 0 2 n1 core 1e6 900 5") fails :particles
expect parse("report m31 1 7 0 2 n1 core 100 0.9 5") fails :time
expect parse("report m31 1 7 0 2 n1 core 100 900 1000000000001") fails :time
