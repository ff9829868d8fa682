// Spans of time.

// The last time that there is, which stands for "no end yet".
pub const latest = Moment.checked_from_micros(1 << 59) else panic("that's a Moment's limit")

const year_zero = Moment.from_seconds(-62_167_219_200)
const year_10_000 = Moment.from_seconds(253_402_300_800)

// A time in a request. An earlier one couldn't be sent back as RFC 3339, and a time that's ahead is
// never sent back.
pub type Stated = Moment where it >= year_zero, "can't be before the year 0"

// A time in a request that's sent back even though it's ahead.
pub type Scheduled = Moment where year_zero <= it < year_10_000, "must be in the years 0 to 9999"

// It includes `from` and not `until`, and is empty unless `from` comes first.
pub data Span { from: Moment, until: Moment }

pub fn Span.covers(self, time: Moment) -> Bool { @from <= time < @until }

pub fn Span.is_empty(self) -> Bool { @until <= @from }

pub fn Span.overlap(self, other: Span) -> Span {
  claim every time: Moment {
    result.covers(time) == (@covers(time) and other.covers(time))
  }

  Span { from: max(@from, other.from), until: min(@until, other.until) }
}

// The parts before and after `other`. Either may be empty.
pub fn Span.without(self, other: Span) -> List<Span> {
  claim every time: Moment {
    (any part in result { part.covers(time) }) == (@covers(time) and not other.covers(time))
  }

  [
    Span { from: @from, until: min(@until, other.from) },
    Span { from: max(@from, other.until), until: @until },
  ]
}

// The shortest span that covers `time`.
pub fn instant(time: Moment) -> Span { Span { from: time, until: time + 1us } }

pub spec fn covers(spans: [Span], time: Moment) -> Bool {
  any span in spans { span.covers(time) }
}

// The same for a count of microseconds, which `count_covered` can step through.
pub spec fn is_covered(spans: [Span], micro: Int) -> Bool {
  any span in spans { span.from.micros() <= micro < span.until.micros() }
}

// Counts the microseconds in `from..until` that at least one of the spans covers.
pub spec fn count_covered(spans: [Span], from: Int, until: Int) -> Int {
  decreases until - from
  claim 0 <= result <= max(until - from, 0)

  if until <= from { return 0 }
  count_covered(spans, from, until - 1) + if is_covered(spans, until - 1) { 1 } else { 0 }
}

// Returns how many microseconds of `period` the spans cover. They may overlap, and be in any order.
pub fn covered_micros(spans: [Span], period: Span) -> Int {
  require period.from <= period.until
  claim result == count_covered(spans, period.from.micros(), period.until.micros())

  // However many spans there are, nobody is down for longer than the time that has passed.
  claim 0 <= result <= period.until.micros() - period.from.micros()

  in_order = spans.sorted_by(span => span.from.micros())
  (start, end) = (period.from.micros(), period.until.micros())
  var total = 0, reached = start
  for done, span in in_order {
    // All that comes before `reached` is counted, so a span only adds its part after that.
    invariant total == count_covered(spans, start, reached)
    invariant every i in 0..done { min(in_order[i].until.micros(), end) <= reached }

    from = span.from.micros().clamp(reached, end)
    until = span.until.micros().clamp(from, end)
    proof gap_adds_nothing(spans, start, reached, from)
    total += until - from
    reached = until
  }

  proof gap_adds_nothing(spans, start, reached, end)
  total
}

proof fn gap_adds_nothing(spans: [Span], start: Int, from: Int, until: Int) {
  require start <= from <= until
  require from == until
    or every span in spans { span.until.micros() <= from or until <= span.from.micros() }
  claim count_covered(spans, start, until) == count_covered(spans, start, from)
  decreases until - from

  if from < until { gap_adds_nothing(spans, start, from, until - 1) }
}
