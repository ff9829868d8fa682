// A value that changes over time, and remembers what it was.
import ./spans

pub data Change<T> { since: Moment, value: T }

// `first` holds for all time before the first change. The changes are in order of time.
pub data History<T> { first: T, changes: List<Change<T>> = [] }

pub fn History.at(self, time: Moment) -> read T {
  if @changes.last_where(change => change.since <= time) is some(change) { return change.value }
  @first
}

pub fn History.current(self) -> read T {
  if @changes.last() is some(change) { return change.value }
  @first
}

// Returns `spans.latest` if the value never changes again.
pub fn History.next_change(self, after: Moment) -> Moment {
  @changes.first_where(change => change.since > after)?.since else spans.latest
}

// Makes `value` hold from `since` on, in place of any later changes.
pub fn History.set<T: Equal>(edit self, since: Moment, take value: T) {
  @changes.retain(change => change.since < since)
  if @current() != value { @changes.push(Change { since, value }) }
}
