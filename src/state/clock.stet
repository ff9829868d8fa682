// The service's time, which dates each change and numbers the entries in feeds.
part of state

// The service's time, given the machine's. It never goes back, so a clock that's set back can't
// reopen an incident or put a change before an earlier one.
pub fn State.now(self, clock: Moment) -> Moment { max(clock, @last_tick) }

// Returns a time for a change, which is later than that of every change before it.
pub fn State.tick(edit self, clock: Moment) -> Moment {
  require @last_tick < spans.latest
  claim result > old @last_tick and result >= clock and result == @last_tick

  @last_tick = max(clock, @last_tick + 1us)
  @last_tick
}

// The same for a change that states a time. The store cuts `clock` to whole milliseconds, so a time
// that's later in the same one may have come already.
pub fn State.tick_for(edit self, clock: Moment, stated: Moment?) -> Moment {
  require @last_tick < spans.latest
  claim result > old @last_tick and result >= clock and result == @last_tick

  @tick(if stated is some(time) and clock < time < clock + 1ms { time } else { clock })
}
