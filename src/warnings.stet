// When a customer's feed had them expecting a product to be down.
import ./access { Account }
import ./catalog { Offering }
import ./notice
import ./spans { Span }
import ./state { State }

// The products that one entry lists, and the part of its window in which it was the latest.
pub data Warning { offerings: List<Offering>, span: Span }

pub fn during(state: State, account: Account, period: Span) -> List<Warning> {
  var found = List<Warning>()
  for id in state.windows_after(period.from) {
    span = state.windows.read(id, window => window.span()) else panic("it was just found")
    if span.from < period.until { found.append(of_window(state, account, id, span)) }
  }

  found
}

fn of_window(state: State, account: Account, id: Text, span: Span) -> List<Warning> {
  var found = List<Warning>(), until = span.until
  for number in newest_first(state, account, id) {
    entry = state.notices.get(number) else panic("it was just found")
    found.push(Warning {
      offerings: entry.listed(state, account),
      span: Span { from: max(span.from, entry.posted_at), until },
    })

    until = min(until, entry.posted_at)
  }

  found
}

// The numbers of the customer's entries for one window.
fn newest_first(state: State, account: Account, id: Text) -> List<Int> {
  var numbers = notice.candidates(state, account, id)
  numbers.retain(
    number => state.notices.read(number, saved => saved.is_for(state, account, number)) == true
  )
  numbers.sorted().reversed()
}
