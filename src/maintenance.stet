// Saving maintenance windows.
import error
import ./catalog
import ./state { State }
import ./window { Window }

pub fn schedule(edit state: State, now: Moment, id: Str, window: Window, notice_hours: Int) {
  for name in window.components { catalog.check_component(state, name) }
  error.check(window.from < window.until, "`until` has to be after `from`")
  window.check_notice(now, notice_hours)
  state.windows.insert(id, window)
}

pub fn cancel(edit state: State, now: Moment, id: Str) -> Window {
  var window = error.found(state.windows.get(id))
  window.cancel(now)
  state.windows.put(id, window)
  window
}
