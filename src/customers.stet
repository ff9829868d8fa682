// Which products and regions each customer relies on.
import error
import ./catalog { Name, Offering }
import ./history { History }
import ./maintenance
import ./state { State }
import ./publish
import ./spans { Span }

pub type Uses = List<Offering> where it.size <= 100, "can have at most 100 entries"

// They use nothing before `since`. Each list is sorted, and has no repeats.
pub data Customer {
  since: Moment,
  uses: History<List<Offering>>,
  added_at: Moment = Moment.epoch(),  // Rows that lack it are older than every window.
}

// Adds a customer, or replaces what they use from `now` on. A new one may be dated back to `since`.
pub fn put(edit state: State, now: Moment, name: Name, uses: Uses, since: Moment?) -> Customer {
  for offering in uses { catalog.check_offering(state, offering) }
  existing = state.customers.get(name)
  var customer = existing
    else Customer { since: since else now, uses: History { first: [] }, added_at: now }
  error.check(customer.since <= now, "`since` can't be in the future", code: "in_future")
  if since is some(time) and time != customer.since {
    fail error.conflict("a customer's `since` can't be changed", code: "since_is_fixed")
  }

  var sorted_uses = uses.sorted()
  sorted_uses.dedup()
  old_uses = copy customer.uses.current()
  from = if existing is none { customer.since } else { now }
  customer.uses.set(from, sorted_uses)
  state.customers.put(name, customer)
  publish.after_new_uses(edit state, now, name, old_uses, from)
  maintenance.after_new_uses(edit state, now, name, old_uses)
  customer
}

pub spec fn Customer.is_using(self, offering: Offering, time: Moment) -> Bool {
  @since <= time and @uses.at(time).has(offering)
}

// When each offering was used.
pub type Usage = Map<Offering, List<Span>>

pub spec fn is_in_use(usage: Usage, offering: Offering, time: Moment) -> Bool {
  usage.get(offering) is some(used) and any span in used { span.covers(time) }
}

pub fn Customer.usage(self, period: Span) -> Usage {
  claim every offering: Offering {
    every time: Moment {
      is_in_use(result, offering, time) == (period.covers(time) and @uses.at(time).has(offering))
    }
  }

  var usage = Usage()
  parts = @uses.steady_spans(period)
  for done, span in parts {
    invariant every offering: Offering {
      every time: Moment {
        is_in_use(usage, offering, time)
          == (@uses.at(time).has(offering) and any i in 0..done { parts[i].covers(time) })
      }
    }

    add_use(edit usage, @uses.at(span.from), span)
  }

  usage
}

fn add_use(edit usage: Usage, offerings: [Offering], span: Span) {
  claim every offering: Offering {
    every time: Moment {
      is_in_use(usage, offering, time)
        == (is_in_use(old usage, offering, time) or (span.covers(time) and offerings.has(offering)))
    }
  }

  for done, used in offerings {
    invariant every offering: Offering {
      every time: Moment {
        is_in_use(usage, offering, time)
          == (is_in_use(old usage, offering, time)
            or (span.covers(time) and offerings[..done].has(offering)))
      }
    }

    usage.get_or_insert(used, []).push(span)
  }
}
