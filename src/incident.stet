// An incident as engineers describe it, and the ways that they can revise it.
import error
import ./catalog { Name }
import ./health { Health }
import ./history { History }
import ./spans { Span }

pub type Title = Text where not it.is_blank() and it.size <= 200, "must have 1 to 200 bytes"
pub type Message = Text where not it.is_blank() and it.size <= 10_000, "must have 1 to 10,000 bytes"

// All of the components that are slow or down. "operational" is refused, because whoever sends it
// probably thinks that the components that they leave out keep their state.
pub type Damage = Map<Name, Health>
  where it.all((_, level) => level is not :operational),
    "must list only the components that are slow or down"

pub data Incident {
  title: Title,
  message: Message,  // That of the latest post.
  started_at: Moment,
  resolved_at: Moment? = none,
  // Only the part inside `span()` counts. So moving the start earlier stretches the first damage,
  // and moving it later loses nothing that a second correction might need.
  damage: History<Damage>,
}

pub fn Incident.new(
  now: Moment,
  title: Title,
  message: Message,
  damage: Damage,
  started_at: Moment,
) -> Incident {
  check_not_future(started_at, now)
  Incident { title, message, started_at, damage: History { first: damage } }
}

pub fn Incident.span(self) -> Span {
  Span { from: @started_at, until: @resolved_at else spans.latest }
}

// The next time that its damage changes or ends.
pub fn Incident.next_change(self, after: Moment) -> Moment {
  min(@damage.next_change(after), @span().until)
}

pub type Revision =
  | message_only
  | damage(components: Damage, since: Moment)
  | resolution(Moment)
  // A time that's none stays as it was.
  | correction(start: Moment?, end: Moment?)

// `earliest_start` is the earliest that it has ever had.
pub fn Incident.revise(
  edit self,
  now: Moment,
  revision: Revision,
  message: Message,
  earliest_start: Moment,
) {
  claim if fails { identical(self, old self) }
  claim if old @started_at <= (old self).span().until { @started_at <= @span().until }
  claim if old @resolved_at is not none { @resolved_at is not none }

  // A correction sets just the times that it gives. It keeps all the damage, so it can be undone.
  claim if succeeds and revision is :correction(start, end) {
    @started_at == (start else old @started_at)
      and @resolved_at == (end else old @resolved_at)
      and identical(@damage, old @damage)
  }

  claim if revision is :correction(start, end) {
    succeeds
      == ((start else now) <= now
        and (end else now) <= now
        and (end is none or old @resolved_at is not none)
        and (start else old @started_at) <= (end else (old self).span().until))
  }

  match revision {
    :message_only => @check_open()
    :damage(components, since) => {
      @check_open()
      @check_during(since, now)

      // What's replaced from the very start was never true, so an earlier start mustn't revive it.
      if since == earliest_start {
        @damage = History { first: components }
      } else {
        @damage.set(since, components)
      }
    }
    :resolution(time) => {
      @check_open()
      @check_during(time, now)
      @resolved_at = time
    }
    :correction(start, end) => @correct(now, start, end)
  }

  @message = message
}

// NOTES.md gives the order of these refusals.
fn Incident.correct(edit self, now: Moment, start: Moment?, end: Moment?) {
  if start is some(time) { check_not_future(time, now) }

  started_at = start else @started_at
  if end is some(time) {
    check_not_future(time, now)
    if @resolved_at is none {
      fail error.conflict("the incident isn't resolved", code: "not_resolved")
    }

    check_not_before(time, started_at)
    @resolved_at = time
  } else if started_at > @span().until {
    fail error.conflict("that's after the incident was resolved", code: "after_resolution")
  }

  @started_at = started_at
}

fn Incident.check_open(self) {
  if @resolved_at is not none {
    fail error.conflict("the incident is already resolved", code: "already_resolved")
  }
}

fn Incident.check_during(self, time: Moment, now: Moment) {
  check_not_future(time, now)
  check_not_before(time, @started_at)
}

fn check_not_before(time: Moment, started_at: Moment) {
  if time < started_at {
    fail error.conflict("that's before the incident started", code: "before_start")
  }
}

// Feeds rely on this: with nothing dated ahead, a customer's status can only change in a write.
fn check_not_future(time: Moment, now: Moment) {
  error.check(time <= now, "that time is in the future", code: "in_future")
}
