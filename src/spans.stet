// Stretches of time.

// These stand for "always has been" and "no end yet". No time is outside them.
pub const earliest = Moment.epoch() - forever
pub const latest = Moment.epoch() + forever

// It includes `from` and not `until`, and is empty unless `from` comes first.
pub data Span { from: Moment, until: Moment }

pub fn Span.covers(self, time: Moment) -> Bool { @from <= time < @until }

pub fn Span.is_empty(self) -> Bool { @until <= @from }

pub fn Span.overlap(self, other: Span) -> Span {
  claim every time: Moment {
    result.covers(time) == (@covers(time) and other.covers(time))
  }

  Span { from: max(@from, other.from), until: min(@until, other.until) }
}
