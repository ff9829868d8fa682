// When a customer's feed had them expecting a product to be down.
import ./access { Account }
import ./catalog { Offering }
import ./notice { Firsts }
import ./spans { Span }
import ./state { State }

// The products that one entry lists, and the part of its times in which it was the latest.
pub data Warning { offerings: List<Offering>, span: Span }

// Whether `time` is in a window, and the customer's latest entry for it by then lists the offering
// and has a later `until`. So the time between a window's end and a late extension doesn't count.
pub spec fn was_warned(state: State, account: Account, offering: Offering, time: Moment) -> Bool {
  any id: Text {
    state.windows.row(id) is some(window)
      and window.span().covers(time)
      and latest_lists(state, account, id, offering, time)
  }
}

spec fn latest_lists(
  state: State,
  account: Account,
  id: Text,
  offering: Offering,
  time: Moment,
) -> Bool {
  any number: Int {
    is_latest(state, account, id, number, time)
      and state.notices.row(number) is some(entry)
      and entry.lists(state, account, offering)
      and state.windows.row(id) is some(window)
      and time < (entry.extended_until else window.until)
  }
}

spec fn is_latest(state: State, account: Account, id: Text, number: Int, time: Moment) -> Bool {
  is_entry(state, account, id, number) and posted_at(state, number) <= time and every later: Int {
    if later > number and is_entry(state, account, id, later) { time < posted_at(state, later) }
  }
}

spec fn is_entry(state: State, account: Account, id: Text, number: Int) -> Bool {
  notice.is_in_feed(state, account, number)
    and state.notices.row(number) is some(entry)
    and entry.window == id
}

spec fn posted_at(state: State, number: Int) -> Moment {
  state.notices.row(number)?.posted_at else spans.latest
}

pub spec fn includes(warnings: [Warning], offering: Offering, time: Moment) -> Bool {
  any warning in warnings {
    warning.span.covers(time) and warning.offerings.has(offering)
  }
}

pub fn spans_for(warnings: [Warning], offering: Offering) -> List<Span> {
  claim every time: Moment {
    (any span in result { span.covers(time) }) == includes(warnings, offering, time)
  }

  warnings.filter_map(warning => if warning.offerings.has(offering) { warning.span } else { none })
}

pub fn during(state: State, account: Account, period: Span) -> List<Warning> {
  claim every offering: Offering {
    every time: Moment {
      if period.covers(time) {
        includes(result, offering, time) == was_warned(state, account, offering, time)
      }
    }
  }

  var found = List<Warning>()
  ids = state.windows_after(period.from)
  for done, id in ids {
    invariant every offering: Offering {
      every time: Moment {
        if period.covers(time) {
          includes(found, offering, time) == any i in 0..done {
            state.windows.row(ids[i]) is some(window)
              and window.span().covers(time)
              and latest_lists(state, account, ids[i], offering, time)
          }
        }
      }
    }

    from = state.windows.read(id, window => window.from) else panic("it was just found")
    if from < period.until { found.append(of_window(state, account, id)) }
  }

  found
}

fn of_window(state: State, account: Account, id: Text) -> List<Warning> {
  claim every offering: Offering {
    every time: Moment {
      includes(result, offering, time)
        == (state.windows.row(id) is some(saved)
          and saved.span().covers(time)
          and latest_lists(state, account, id, offering, time))
    }
  }

  window = state.windows.get(id) else panic("windows are never removed")
  span = window.span()
  var found = List<Warning>(), until = span.until
  numbers = newest_first(state, account, id)
  for done, number in numbers {
    invariant every time: Moment {
      (time < until)
        == (time < span.until and every i in 0..done { time < posted_at(state, numbers[i]) })
    }

    invariant every offering: Offering {
      every time: Moment {
        includes(found, offering, time)
          == (span.covers(time)
            and until <= time
            and latest_lists(state, account, id, offering, time))
      }
    }

    entry = state.notices.get(number) else panic("it was just found")
    found.push(Warning {
      offerings: entry.listed(state, account),
      span: Span { from: max(span.from, entry.posted_at), until: min(until, entry.until(window)) },
    })

    until = min(until, entry.posted_at)
  }

  found
}

// The numbers of the customer's entries for one window.
fn newest_first(state: State, account: Account, id: Text) -> List<Int> {
  claim every number: Int { result.has(number) == is_entry(state, account, id, number) }
  claim every j in 0..result.size {
    every i in 0..j { result[i] >= result[j] }
  }

  var numbers = List<Int>(), firsts = Firsts()
  candidates = notice.candidates(state, account, id)
  for done, candidate in candidates {
    invariant every number: Int {
      numbers.has(number)
        == (candidates[..done].has(number) and notice.is_in_feed(state, account, number))
    }

    is_theirs =
      state.notices.read(candidate, saved => saved.is_for(state, account, candidate, edit firsts))
    if is_theirs == true { numbers.push(candidate) }
  }

  numbers.sorted().reversed()
}
