// Stretches of time.

// The last time that there is, which stands for "no end yet".
pub const latest = Moment.checked_from_micros(1 << 59) else panic("that's a Moment's limit")

// It includes `from` and not `until`, and is empty unless `from` comes first.
pub data Span { from: Moment, until: Moment }

pub fn Span.covers(self, time: Moment) -> Bool { @from <= time < @until }

pub fn Span.is_empty(self) -> Bool { @until <= @from }

pub fn Span.overlap(self, other: Span) -> Span {
  claim every time: Moment {
    result.covers(time) == (@covers(time) and other.covers(time))
  }

  Span { from: max(@from, other.from), until: min(@until, other.until) }
}

// The shortest span that covers `time`.
pub fn instant(time: Moment) -> Span { Span { from: time, until: time + 1us } }
