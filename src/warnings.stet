// When a customer's feed had them expecting a product to be down.
import ./access { Account }
import ./catalog { Offering }
import ./spans { Span }
import ./state { State }

// The products that one entry lists, and the part of its window in which it was the latest.
pub data Warning { offerings: List<Offering>, span: Span }

pub fn during(state: State, account: Account, period: Span) -> List<Warning> {
  var found = List<Warning>()
  for id in state.windows_after(period.from) {
    span = state.windows.read(id, window => window.span()) else panic("it was just found")
    if span.from < period.until { found.append(of_window(state, account, id, span)) }
  }

  found
}

fn of_window(state: State, account: Account, id: Text, span: Span) -> List<Warning> {
  var found = List<Warning>(), until = span.until
  for number in newest_first(state, account, id) {
    notice = state.notices.get(number) else panic("it was just found")
    found.push(Warning {
      offerings: notice.listed(state, account),
      span: Span { from: max(span.from, notice.posted_at), until },
    })

    until = min(until, notice.posted_at)
  }

  found
}

// The numbers of the customer's entries for one window.
fn newest_first(state: State, account: Account, id: Text) -> List<Int> {
  var numbers = state.notices.all_with_key(it => it.audience, (id, "")).keys()
  numbers.append(state.notices.all_with_key(it => it.audience, (id, account.name)).keys())
  numbers.retain(
    number => state.notices.read(number, notice => notice.is_for(state, account, number)) == true
  )
  numbers.sorted().reversed()
}
