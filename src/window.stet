// A maintenance window, which is an engineer's warning that some components will be down.
import error
import ./catalog { Names }
import ./incident { Message, Title }
import ./spans { Span }

pub data Window {
  title: Title,
  message: Message,
  components: Names,
  from: Moment,
  until: Moment,
  cancelled_at: Moment? = none,
}

// This is empty if it was cancelled before it began.
pub fn Window.span(self) -> Span {
  Span { from: @from, until: min(@until, @cancelled_at else spans.latest) }
}

pub fn Window.check_notice(self, now: Moment, notice_hours: Int) {
  error.check(
    @from - now >= 1h * notice_hours,
    "`from` isn't far enough ahead",
    code: "short_notice",
  )
}

pub fn Window.cancel(edit self, now: Moment) {
  if @span().until <= now { fail error.conflict("the window has ended", code: "ended") }

  @cancelled_at = now
}
