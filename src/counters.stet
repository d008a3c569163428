// What has become of the lines that arrived since the server started. Workers get no replies, so
// this is how someone finds out why a step is incomplete.
import ./report { Flaw }

pub locked port Counters = Counts { note, current }

pub type Event = received | malformed(Flaw) | saved(Size) | dropped(Size)

// No server lives long enough to overflow these.
pub data Counts {
  received: Int = 0,
  saved: Int = 0,
  dropped: Int = 0,
  malformed: Int = 0,
  last_flaw: Flaw? = none,
}

pub fn Counts.note(edit self, event: Event) {
  match event {
    :received => @received += 1
    :saved(reports) => @saved += reports
    :dropped(reports) => @dropped += reports
    :malformed(flaw) => {
      @malformed += 1
      @last_flaw = flaw
    }
  }
}

pub fn Counts.current(self) -> Counts { self }

pub fn status() -> Text {
  counts = Counters.current()
  reason = if counts.last_flaw is some(flaw) { " (latest: {flaw.explanation()})" } else { "" }
  """
    received {counts.received}
    saved {counts.saved}
    dropped {counts.dropped}
    malformed {counts.malformed}{reason}

    """
}
