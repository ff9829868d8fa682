// A customer's uptime in one month, with announced maintenance set apart.
import error
import json { Json }
import time { YearMonth }
import ./access { Account }
import ./catalog { Offering }
import ./customers { Customer }
import ./downtime
import ./impact { Footprint, Harm, Impact }
import ./meaning
import ./outages { Segment }
import ./spans { Span }
import ./state { Records, State }
import ./sweep
import ./warnings { Warning }

pub data NamedIncident { id: Text, title: Text }

pub data Outage {
  from: Moment,
  until: Moment,
  planned: Bool,
  incidents: List<Frozen<NamedIncident>>,
}

pub data ProductUptime {
  product: Text,
  region: Text,
  used_seconds: Int,
  planned_seconds: Int,
  unplanned_seconds: Int,
  uptime: Text,
  outages: List<Outage>,
}

pub data Statement is Json {
  month: Text,
  from: Moment,
  until: Moment,
  products: List<ProductUptime>,
}

// Whether the outages are oldest first, none is empty or overlaps another, and no two could be one.
spec fn are_longest(listed: [Outage]) -> Bool {
  every j in 0..listed.size {
    listed[j].from < listed[j].until and every i in 0..j {
      listed[i].until < listed[j].from
        or (listed[i].until == listed[j].from and listed[i].planned != listed[j].planned)
    }
  }
}

// Whether the outages cover just the offering's downtime, and are planned just where it was
// announced.
spec fn is_true(
  said: ProductUptime,
  state: State,
  account: Account,
  offering: Offering,
  period: Span,
) -> Bool {
  said.product == offering.product
    and said.region == offering.region
    and are_longest(said.outages)
    and (every moment: Moment {
      (any outage in said.outages { outage.from <= moment < outage.until })
        == (period.covers(moment)
          and downtime.is_down(state.records(), account.customer, offering, moment))
    })
    and every outage in said.outages {
      every moment: Moment {
        if outage.from <= moment < outage.until {
          outage.planned == warnings.was_warned(state, account, offering, moment)
        }
      }
    }
}

// Whether that's so of each product, and none that the customer used is left out.
spec fn are_true(listed: [ProductUptime], state: State, account: Account, period: Span) -> Bool {
  (every said in listed {
    any offering: Offering { is_true(said, state, account, offering, period) }
  })
    and every offering: Offering {
      every moment: Moment {
        if period.covers(moment) and account.customer.is_using(offering, moment) {
          any said in listed {
            said.product == offering.product and said.region == offering.region
          }
        }
      }
    }
}

pub fn of(state: State, account: Account, month: Str, now: Moment) -> Statement {
  claim if succeeds {
    are_true(result.products, state, account, Span { from: result.from, until: result.until })
  }

  period = period_of(month, now)
  Statement {
    month,
    from: period.from,
    until: period.until,
    products: products(state, account, period),
  }
}

// The month in UTC, up to now.
fn period_of(text: Str, now: Moment) -> Span {
  month = YearMonth.parse(text) else fail error.bad_request("a month is written as in 2027-04")
  from = month.first_day().start_of_day()
  error.check(from <= now, "that month hasn't begun", code: "in_future")
  Span { from, until: min(month.last_day().start_of_day() + 24h, now) }
}

pub fn products(state: State, account: Account, period: Span) -> List<ProductUptime> {
  require period.from <= period.until
  claim are_true(result, state, account, period)

  usage = account.customer.usage(period)
  failures = failures_in(state.records(), account.customer, period)
  warned = warnings.during(state, account, period)

  var found = List<ProductUptime>()
  offerings = usage.keys().sorted()
  for done, offering in offerings {
    invariant found.size == done
    invariant every i in 0..done { is_true(found[i], state, account, offerings[i], period) }

    used = usage.get(offering) else panic("it's one of the keys")
    listed = outages_of(offering, failures, warned)
    found.push(product_uptime(offering, spans.covered_micros(used, period), listed))
  }

  found
}

// A time when one incident had an offering down. There can be one for each pair of an incident and
// an offering, so they share its title.
data Failure { incident: Frozen<NamedIncident>, span: Span }

type Failures = Map<Offering, List<Failure>>

spec fn is_failing(failures: Failures, offering: Offering, moment: Moment) -> Bool {
  failures.get(offering) is some(found) and any failure in found { failure.span.covers(moment) }
}

fn failures_in(records: Records, customer: Customer, period: Span) -> Failures {
  claim every offering: Offering {
    every moment: Moment {
      is_failing(result, offering, moment)
        == (period.covers(moment) and downtime.is_down(records, customer, offering, moment))
    }
  } by {
    meaning.harm_has_a_cause(records, moment, offering, :down)
  }

  var failures = Failures()
  parts = sweep.parts(records, period)
  for done, part in parts {
    invariant every offering: Offering {
      every moment: Moment {
        is_failing(failures, offering, moment)
          == (done > 0
            and period.from <= moment < parts[done - 1].until
            and customer.is_using(offering, moment)
            and any id: Text { meaning.reaches(records, moment, id, offering, :down) })
      }
    }

    add_impact(edit failures, records, impact.on_customer(records, customer, part))
  }

  failures
}

fn add_impact(edit failures: Failures, records: Records, suffered: Impact) {
  claim every offering: Offering {
    every moment: Moment {
      is_failing(failures, offering, moment)
        == (is_failing(old failures, offering, moment) or any id: Text {
          impact.has(suffered, Harm { id, offering, time: moment, level: :down })
        })
    }
  }

  for id, footprint in suffered {
    invariant every offering: Offering {
      every moment: Moment {
        is_failing(failures, offering, moment)
          == (is_failing(old failures, offering, moment) or any other: Text {
            not _rest.has(other)
              and impact.has(suffered, Harm { id: other, offering, time: moment, level: :down })
          })
      }
    }

    title = records.incidents.read(id, saved => copy saved.title)
    incident =
      Frozen.of(NamedIncident { id, title: title else panic("incidents are never removed") })
    add_footprint(edit failures, incident, footprint)
  }
}

fn add_footprint(edit failures: Failures, incident: Frozen<NamedIncident>, footprint: Footprint) {
  claim every offering: Offering {
    every moment: Moment {
      is_failing(failures, offering, moment)
        == (is_failing(old failures, offering, moment)
          or (footprint.get(offering) is some(found) and impact.includes(found, moment, :down)))
    }
  }

  for reached, stretches in footprint {
    invariant every offering: Offering {
      every moment: Moment {
        is_failing(failures, offering, moment)
          == (is_failing(old failures, offering, moment)
            or (not _rest.has(offering)
              and footprint.get(offering) is some(found)
              and impact.includes(found, moment, :down)))
      }
    }

    add_spans(edit failures, incident, reached, downtime.spans_down(stretches))
  }
}

fn add_spans(
  edit failures: Failures,
  incident: Frozen<NamedIncident>,
  reached: Offering,
  down: [Span],
) {
  claim every offering: Offering {
    every moment: Moment {
      is_failing(failures, offering, moment)
        == (is_failing(old failures, offering, moment)
          or (offering == reached and spans.covers(down, moment)))
    }
  }

  failures.get_or_insert(reached, []).append(down.map(span => Failure { incident, span }))
}

fn outages_of(offering: Offering, failures: Failures, warned: [Warning]) -> List<Outage> {
  claim are_longest(result)
  claim every moment: Moment {
    (any outage in result { outage.from <= moment < outage.until })
      == is_failing(failures, offering, moment)
  }

  claim every outage in result {
    every moment: Moment {
      if outage.from <= moment < outage.until {
        outage.planned == warnings.includes(warned, offering, moment)
      }
    }
  }

  own = failures.get(offering) else return []
  segments = outages.divide(own.map(failure => failure.span), warnings.spans_for(warned, offering))
  var incidents = incidents_of(segments, own), listed = List<Outage>()
  for done, segment in segments {
    invariant listed.size == done
    invariant every i in 0..done {
      listed[i].from == segments[i].span.from
        and listed[i].until == segments[i].span.until
        and listed[i].planned == segments[i].is_planned
    }

    listed.push(Outage {
      from: segment.span.from,
      until: segment.span.until,
      planned: segment.is_planned,
      incidents: replace(edit incidents[done], []),
    })
  }

  listed
}

// For each of the segments, the incidents that had a part in it, in the order of their ids.
fn incidents_of(segments: [Segment], failures: [Failure]) -> List<List<Frozen<NamedIncident>>> {
  var incidents = List.filled(segments.size, List<Frozen<NamedIncident>>())
  for failure in failures.sorted_by(failure => failure.incident.id[..]) {
    first = segments.partition_point(segment => segment.span.until <= failure.span.from)
    end = segments.partition_point(segment => segment.span.from < failure.span.until)
    for i in first..end {
      if incidents[i].last()?.id != failure.incident.id { incidents[i].push(failure.incident) }
    }
  }

  incidents
}

fn product_uptime(
  offering: Offering,
  used_micros: Int,
  take listed: List<Outage>,
) -> ProductUptime {
  unplanned_micros = micros_in(listed, planned: false)
  ProductUptime {
    product: offering.product,
    region: offering.region,
    used_seconds: used_micros / 1_000_000,
    planned_seconds: micros_in(listed, planned: true) / 1_000_000,
    unplanned_seconds: unplanned_micros / 1_000_000,
    uptime: as_percent(uptime(used_micros, unplanned_micros)),
    outages: listed,
  }
}

fn micros_in(listed: [Outage], planned: Bool) -> Int {
  listed.sum(outage => if outage.planned == planned {
    outage.until.micros() - outage.from.micros()
  } else {
    0
  })
}

// In thousandths of a percent, rounded down.
fn uptime(used: Int, unplanned: Int) -> Int {
  require used > 0 and 0 <= unplanned <= used
  claim result * used <= 100_000 * (used - unplanned) < (result + 1) * used

  // No unplanned downtime is rounded away.
  claim (result == 100_000) == (unplanned == 0)

  100_000 * (used - unplanned) / used
}

fn as_percent(thousandths: Int) -> Text {
  "{thousandths / 1_000}.{(thousandths % 1_000).zero_pad(3)}"
}
