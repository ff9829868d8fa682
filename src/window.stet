// A maintenance window, which is an engineer's warning that some components will be down.
import error
import ./catalog { Names }
import ./incident { Message, Title }
import ./spans { Span }

// Overruns are often noticed late, so a window can be extended for less than this after its end.
const grace = 1h

pub data Window {
  title: Title,
  message: Message,
  components: Names,
  from: Moment,
  until: Moment,  // As it was posted, which its first entries go on saying. See `present_until`.
  cancelled_at: Moment? = none,
  extended_until: Moment? = none,
}

pub fn Window.present_until(self) -> Moment { @extended_until else @until }

// This is empty if it was cancelled before it began.
pub fn Window.span(self) -> Span {
  Span { from: @from, until: min(@present_until(), @cancelled_at else spans.latest) }
}

pub fn Window.check_lead_time(self, now: Moment, lead_hours: Int) {
  error.check(@from - now >= 1h * lead_hours, "`from` isn't far enough ahead", code: "short_notice")
}

pub fn Window.cancel(edit self, now: Moment) {
  if @span().until <= now { fail error.conflict("the window has ended", code: "ended") }

  @cancelled_at = now
}

pub fn Window.extend(edit self, now: Moment, until: Moment) {
  spec end = (old self).extended_until else (old self).until
  claim succeeds
    == ((old self).cancelled_at is none and now < end + 1h and end < until and now < until)
  claim self == if succeeds { Window { ..old self, extended_until: until } } else { old self }

  // No moment is taken from the window, and a cancelled one gains none.
  claim every time: Moment {
    if (old self).span().covers(time) { @span().covers(time) }
  }

  claim if (old self).cancelled_at is not none { @span() == (old self).span() }

  if @cancelled_at is not none or now - @present_until() >= grace {
    fail error.conflict("the window has ended", code: "ended")
  }

  error.check(
    until > @present_until() and until > now,
    "`until` has to be after both the old one and now",
    code: "not_later",
  )
  @extended_until = until
}
