// A value that changes over time, and remembers what it was.
import ./spans { Span }

pub data Change<T> { since: Moment, value: T }

// `first` holds for all time before the first change.
pub data History<T> { first: T, changes: List<Change<T>> = [] }

// `State.rules` keeps the histories of links, uses and damage in order. It doesn't check those in
// `State.reach`, which rely on `History.set`.
pub fn History.is_in_order(self) -> Bool {
  every i in 1..@changes.size { @changes[i - 1].since < @changes[i].since }
}

pub fn History.at(self, time: Moment) -> read T {
  // It's the value of the last change that was made by then, if there is one.
  claim if every change in @changes { time < change.since } { identical(result, @first) }
  claim every i, change in @changes {
    if change.since <= time and every j in i + 1..@changes.size { time < @changes[j].since } {
      identical(result, change.value)
    }
  }

  if @changes.last_where(change => change.since <= time) is some(change) { return change.value }
  @first
}

pub fn History.current(self) -> read T {
  if @changes.last() is some(change) { return change.value }
  @first
}

// Whether the value is the same all through `span`.
pub spec fn History.is_steady(self, span: Span) -> Bool {
  every time: Moment {
    if span.covers(time) { identical(@at(time), @at(span.from)) }
  }
}

// Returns `spans.latest` if the value never changes again.
pub fn History.next_change(self, after: Moment) -> Moment {
  claim result > after or after == spans.latest
  claim @is_steady(Span { from: after, until: result })

  var next = spans.latest
  for change in @changes {
    if change.since > after { next = min(next, change.since) }
  }

  next
}

// Makes `value` hold from `since` on, in place of any later changes.
pub fn History.set<T: Equal>(edit self, since: Moment, take value: T) {
  claim every time: Moment {
    if time >= since { @at(time) == value }
  }

  claim if (old self).is_in_order() { @is_in_order() }

  // The past stays as it was.
  claim every time: Moment {
    if time < since { identical(@at(time), (old self).at(time)) }
  }

  claim identical(@first, old @first)
  claim identical(
    @changes.filter(change => change.since < since),
    (old @changes).filter(change => change.since < since),
  )

  claim every time: Moment {
    if time <= since {
      identical(
        @changes.filter(change => change.since < time),
        (old @changes).filter(change => change.since < time),
      )
    }
  } by {
    agree_earlier(@changes, old @changes, since, time)
  }

  @changes.retain(change => change.since < since)
  if @current() != value { @changes.push(Change { since, value }) }
}

// Two lists of changes that agree before one time also agree before any earlier one.
proof fn agree_earlier<T>(a: [Change<T>], b: [Change<T>], later: Moment, earlier: Moment) {
  require earlier <= later
  require identical(
    a.filter(change => change.since < later),
    b.filter(change => change.since < later),
  )
  claim identical(
    a.filter(change => change.since < earlier),
    b.filter(change => change.since < earlier),
  )

  filter_twice(a, later, earlier)
  filter_twice(b, later, earlier)
}

proof fn filter_twice<T>(changes: [Change<T>], later: Moment, earlier: Moment) {
  require earlier <= later
  claim identical(
    changes.filter(change => change.since < later).filter(change => change.since < earlier),
    changes.filter(change => change.since < earlier),
  )
}

// Splits `period` at each change.
pub fn History.steady_spans(self, period: Span) -> List<Span> {
  claim every time: Moment {
    period.covers(time) == any part in result { part.covers(time) }
  }

  claim every part in result { @is_steady(part) }

  var parts = List<Span>(), from = period.from
  while from < period.until {
    until = min(@next_change(from), period.until)
    parts.push(Span { from, until })
    from = until
  }

  parts
}
