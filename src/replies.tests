// Asks about a made-up run, and picks the reply apart.
import ./made_up { Job, Run, state_with }
import ./noise
import ./questions { Scope }
import ./report { Report }
import ./summary

pub const whole_run: Scope = Scope { run: "m31" }

// A reply's lines, with one space between columns.
pub data Reply { lines: List<Text> }

pub fn Reply.of(text: Str) -> Reply {
  Reply { lines: text.lines().map(line => line.words().list().join(" ")) }
}

pub fn summary_of(reports: [Report], scope: Scope = whole_run) -> Reply {
  Reply.of(summary.summarize(state_with(reports), scope))
}

// `job` is given a step and a rank.
pub fn summary_with(run: Run, job: fn(Int, Int) -> Job) -> Reply {
  summary_of(run.reports_with(job))
}

pub fn noise_of(reports: [Report], scope: Scope = whole_run) -> Reply {
  Reply.of(noise.explain(state_with(reports), scope))
}

// The lines between one blank line and the next. The first section is 0.
pub fn Reply.section(self, at: Int) -> List<Text> {
  copy @lines.split_where(line => line.is_empty()).list()[at]
}

// The rows of its first table. In a summary, any lines about more stragglers or the noise follow.
pub fn Reply.rows(self) -> List<Text> { copy @section(1)[1..] }

pub fn Reply.only_row(self) -> Text {
  rows = @rows()
  expect rows.size == 1
  rows[0]
}

// The machines that a summary's stragglers name.
pub fn Reply.machines(self) -> Set<Text> {
  var named = Set<Text>()
  for row in @rows().filter(each => not each.starts_with("The noise hides")) {
    for word in row.words() {
      if word.strip_prefix("m")?.to_int() is not none { named.add(word) }
    }
  }

  named
}

pub fn Reply.confirmed_regions(self) -> Set<Text> {
  rows = @rows().filter(row => row.contains("costly region") and row.ends_with(", confirmed"))
  Set.of(rows.map(row => "{row.cut(' ').0}"))
}

pub fn regions_from(first: Int, count: Size) -> Set<Text> {
  Set.of(List.filled_by(count, at => "g{first + at}"))
}

pub fn percent_in(line: Str) -> F64 {
  word = line.words().first_where(each => each.ends_with("%")) else panic("the line has no share")
  word.trim_suffix("%").to_float() else panic("a share is a number")
}

// The percentage in the line that begins with `title`.
pub fn Reply.share(self, title: Str) -> F64 {
  percent_in(@lines.first_where(line => line.starts_with(title)) else panic("there's no such line"))
}
