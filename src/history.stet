// A value that changes over time, and remembers what it was.
import ./spans { Span }

pub data Change<T> { since: Moment, value: T }

// `first` holds for all time before the first change. The changes are in order of time.
pub data History<T> { first: T, changes: List<Change<T>> = [] }

pub fn History.at(self, time: Moment) -> read T {
  if @changes.last_where(change => change.since <= time) is some(change) { return change.value }
  @first
}

pub fn History.current(self) -> read T {
  if @changes.last() is some(change) { return change.value }
  @first
}

// Returns `spans.latest` if the value never changes again.
pub fn History.next_change(self, after: Moment) -> Moment {
  @changes.first_where(change => change.since > after)?.since else spans.latest
}

// Makes `value` hold from `since` on, in place of any later changes.
pub fn History.set<T: Equal>(edit self, since: Moment, take value: T) {
  // The past stays as it was.
  claim identical(@first, old @first)
  claim identical(
    @changes.filter(change => change.since < since),
    (old @changes).filter(change => change.since < since),
  )

  @changes.retain(change => change.since < since)
  if @current() != value { @changes.push(Change { since, value }) }
}

// Splits `window` at each change.
pub fn History.steady_spans(self, window: Span) -> List<Span> {
  var parts = List<Span>(), from = window.from
  while from < window.until {
    until = min(@next_change(from), window.until)
    parts.push(Span { from, until })
    from = until
  }

  parts
}
