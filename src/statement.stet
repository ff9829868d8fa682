// A customer's uptime in one month, with announced maintenance set apart.
import error
import json { Json }
import time { YearMonth }
import ./access { Account }
import ./catalog { Offering }
import ./customers { Customer }
import ./impact
import ./outages { Stretch }
import ./spans { Span }
import ./state { Records, State }
import ./sweep
import ./warnings { Warning }

pub data Cause { id: Text, title: Text }
pub data Outage { from: Moment, until: Moment, planned: Bool, incidents: List<Frozen<Cause>> }

pub data ProductUptime {
  product: Text,
  region: Text,
  used_seconds: Int,
  planned_seconds: Int,
  unplanned_seconds: Int,
  uptime: Text,
  outages: List<Outage>,
}

pub data Statement is Json {
  month: Text,
  from: Moment,
  until: Moment,
  products: List<ProductUptime>,
}

pub fn of(state: State, account: Account, month: Str, now: Moment) -> Statement {
  period = period_of(month, now)
  Statement {
    month,
    from: period.from,
    until: period.until,
    products: products(state, account, period),
  }
}

// The month in UTC, up to now.
fn period_of(text: Str, now: Moment) -> Span {
  month = YearMonth.parse(text) else fail error.bad_request("a month is written as in 2027-04")
  from = month.first_day().start_of_day()
  error.check(from <= now, "that month hasn't begun", code: "in_future")
  Span { from, until: min(month.last_day().start_of_day() + 24h, now) }
}

pub fn products(state: State, account: Account, period: Span) -> List<ProductUptime> {
  usage = account.customer.usage(period)
  failures = failures_in(state.records(), account.customer, period)
  warned = warnings.during(state, account, period)

  var found = List<ProductUptime>()
  for offering in usage.keys().sorted() {
    used = usage.get(offering) else panic("it's one of the keys")
    planned = warned.filter_map(warning => if warning.offerings.has(offering) {
      warning.span
    } else {
      none
    })

    found.push(
      product_uptime(
        offering,
        spans.covered_micros(used, period),
        failures.get(offering) else [],
        planned,
      )
    )
  }

  found
}

// A time when one incident had an offering down. There can be one for each pair of an incident and
// an offering, so they share its title.
data Failure { cause: Frozen<Cause>, span: Span }

fn failures_in(records: Records, customer: Customer, period: Span) -> Map<Offering, List<Failure>> {
  var failures = Map<Offering, List<Failure>>()
  for part in sweep.parts(records, period) {
    for id, footprint in impact.on_customer(records, customer, part) {
      title = records.incidents.read(id, incident => copy incident.title)
      cause = Frozen.of(Cause { id, title: title else panic("incidents are never removed") })
      for offering, stretches in footprint {
        for stretch in stretches {
          if stretch.level is :down {
            failures.get_or_insert(offering, []).push(Failure { cause, span: stretch.span })
          }
        }
      }
    }
  }

  failures
}

fn product_uptime(
  offering: Offering,
  used_micros: Int,
  failures: [Failure],
  planned: [Span],
) -> ProductUptime {
  stretches = outages.divide(failures.map(failure => failure.span), planned)
  var causes = causes_of(stretches, failures), listed = List<Outage>()
  for i, stretch in stretches {
    listed.push(Outage {
      from: stretch.span.from,
      until: stretch.span.until,
      planned: stretch.is_planned,
      incidents: replace(edit causes[i], []),
    })
  }

  unplanned_micros = micros_in(listed, planned: false)
  ProductUptime {
    product: offering.product,
    region: offering.region,
    used_seconds: used_micros / 1_000_000,
    planned_seconds: micros_in(listed, planned: true) / 1_000_000,
    unplanned_seconds: unplanned_micros / 1_000_000,
    uptime: as_percent(uptime(used_micros, unplanned_micros)),
    outages: listed,
  }
}

// For each of the stretches, the incidents that had a part in it, in the order of their ids.
fn causes_of(stretches: [Stretch], failures: [Failure]) -> List<List<Frozen<Cause>>> {
  var causes = List.filled(stretches.size, List<Frozen<Cause>>())
  for failure in failures.sorted_by(failure => failure.cause.id[..]) {
    first = stretches.partition_point(stretch => stretch.span.until <= failure.span.from)
    end = stretches.partition_point(stretch => stretch.span.from < failure.span.until)
    for i in first..end {
      if causes[i].last()?.id != failure.cause.id { causes[i].push(failure.cause) }
    }
  }

  causes
}

fn micros_in(listed: [Outage], planned: Bool) -> Int {
  listed.sum(outage => if outage.planned == planned {
    outage.until.micros() - outage.from.micros()
  } else {
    0
  })
}

// In thousandths of a percent, rounded down.
fn uptime(used: Int, unplanned: Int) -> Int { 100_000 * (used - unplanned) / used }

fn as_percent(thousandths: Int) -> Text {
  "{thousandths / 1_000}.{(thousandths % 1_000).zero_pad(3)}"
}
