// How long a customer was down.
part proofs/downtime

import json { Json }
import ./catalog { Offering }
import ./customers { Customer }
import ./impact { Harm, Impact, Stretch }
import ./meaning
import ./spans { Span, covers }
import ./state { Records }
import ./sweep

pub data ProductDowntime { product: Text, region: Text, minutes: Int, seconds: Int }

// `minutes` and `seconds` are the same time, each rounded down. It's how long at least one product
// was down, so it can be less than the sum over the products.
pub data Downtime is Json {
  from: Moment,
  until: Moment,
  minutes: Int,
  seconds: Int,
  products: List<ProductDowntime>,
}

// Whether the offering was down while the customer was using it.
pub spec fn is_down(
  records: Records,
  customer: Customer,
  offering: Offering,
  time: Moment,
) -> Bool {
  customer.is_using(offering, time) and meaning.is_affected(records, time, offering, :down)
}

// Counts the microseconds in `from..until` when that was so of `only`, or if it's none, of any
// offering.
spec fn micros_down(
  records: Records,
  customer: Customer,
  only: Offering?,
  from: Int,
  until: Int,
) -> Int {
  decreases until - from
  claim 0 <= result <= max(until - from, 0)

  if until <= from { return 0 }
  micros_down(records, customer, only, from, until - 1)
    + if counts(records, customer, only, until - 1) { 1 } else { 0 }
}

spec fn counts(records: Records, customer: Customer, only: Offering?, micro: Int) -> Bool {
  any time: Moment {
    time.micros() == micro and any offering: Offering {
      (only is none or only == some(offering)) and is_down(records, customer, offering, time)
    }
  }
}

spec fn seconds_down(records: Records, customer: Customer, only: Offering?, period: Span) -> Int {
  micros_down(records, customer, only, period.from.micros(), period.until.micros()) / 1_000_000
}

spec fn is_total(
  total: ProductDowntime,
  records: Records,
  customer: Customer,
  period: Span,
) -> Bool {
  any offering: Offering {
    total.product == offering.product
      and total.region == offering.region
      and total.seconds == seconds_down(records, customer, offering, period)
      and total.minutes == total.seconds / 60
  }
}

// `period` mustn't go past now, or an open incident would count time that hasn't come.
pub fn of(records: Records, customer: Customer, period: Span) -> Downtime {
  require period.from <= period.until

  // Each moment when something of the customer's was down counts once, and no other moment does.
  claim result.seconds == seconds_down(records, customer, none, period)
  claim result.minutes == result.seconds / 60
  claim result.from == period.from and result.until == period.until

  // So it is for each product, and none that they used is left out.
  claim every total in result.products { is_total(total, records, customer, period) }
  claim every offering: Offering {
    if any time: Moment { period.covers(time) and customer.is_using(offering, time) } {
      any total in result.products {
        total.product == offering.product and total.region == offering.region
      }
    }
  }

  offerings = customer.usage(period).keys().sorted()
  prove every offering: Offering {
    every time: Moment {
      if period.covers(time) and customer.is_using(offering, time) { offerings.has(offering) }
    }
  }

  var total = Tally { overall: 0, by_offering: List.filled(offerings.size, 0) }
  spec var reached = period.from
  parts = sweep.parts(records, period)
  for done, part in parts {
    invariant reached == if done == 0 { period.from } else { parts[done - 1].until }
    invariant is_tally(total, records, customer, offerings, Span {
      from: period.from,
      until: reached,
    })

    more = tally_of(records, customer, offerings, part)
    prove every only: Offering? {
      micros_down(records, customer, only, period.from.micros(), part.until.micros())
        == micros_down(records, customer, only, period.from.micros(), part.from.micros())
          + micros_down(records, customer, only, part.from.micros(), part.until.micros())
    } by {
      parts_add_up(
        records,
        customer,
        only,
        period.from.micros(),
        part.from.micros(),
        part.until.micros(),
      )
    }

    total = total.plus(more)
    spec reached = part.until
  }

  var products = List<ProductDowntime>()
  for i, offering in offerings {
    seconds = total.by_offering[i] / 1_000_000
    products.push(ProductDowntime {
      product: offering.product,
      region: offering.region,
      minutes: seconds / 60,
      seconds,
    })
  }

  seconds = total.overall / 1_000_000
  Downtime { from: period.from, until: period.until, minutes: seconds / 60, seconds, products }
}

// Microseconds of downtime, in all and for each of some offerings.
data Tally { overall: Int, by_offering: List<Int> }

fn Tally.plus(self, other: Tally) -> Tally {
  Tally {
    overall: @overall + other.overall,
    by_offering: List.filled_by(@by_offering.size, i => @by_offering[i] + other.by_offering[i]),
  }
}

spec fn is_tally(
  tally: Tally,
  records: Records,
  customer: Customer,
  offerings: [Offering],
  span: Span,
) -> Bool {
  (from, until) = (span.from.micros(), span.until.micros())
  tally.overall == micros_down(records, customer, none, from, until)
    and tally.by_offering.size == offerings.size
    and every i, offering in offerings {
      tally.by_offering[i] == micros_down(records, customer, offering, from, until)
    }
}

fn tally_of(records: Records, customer: Customer, offerings: [Offering], span: Span) -> Tally {
  require span.from <= span.until
  proved require every offering: Offering {
    every time: Moment {
      if span.covers(time) and customer.is_using(offering, time) { offerings.has(offering) }
    }
  }

  claim is_tally(result, records, customer, offerings, span)

  suffered = impact.on_customer(records, customer, span)
  var by_offering = List<Int>(), all_outages = List<Span>()
  for done, offering in offerings {
    invariant by_offering.size == done
    invariant every time: Moment {
      covers(all_outages, time)
        == (span.covers(time)
          and any i in 0..done { is_down(records, customer, offerings[i], time) })
    }

    outages = outages_of(suffered, offering)
    prove every time: Moment {
      covers(outages, time) == (span.covers(time) and is_down(records, customer, offering, time))
    } by {
      meaning.harm_has_a_cause(records, time, offering, :down)
    }

    proof outages_add_up(outages, records, customer, offering, span, span.until.micros())
    by_offering.push(spans.covered_micros(outages, span))
    all_outages.append(outages)
  }

  proof outages_add_up(all_outages, records, customer, none, span, span.until.micros())
  Tally { overall: spans.covered_micros(all_outages, span), by_offering }
}

// Returns when any incident had the offering down. The spans may overlap.
fn outages_of(suffered: Impact, offering: Offering) -> List<Span> {
  claim every time: Moment {
    covers(result, time) == any id: Text {
      impact.has(suffered, Harm { id, offering, time, level: :down })
    }
  }

  var outages = List<Span>()
  for _, footprint in suffered {
    invariant every time: Moment {
      covers(outages, time) == any id: Text {
        not _rest.has(id) and impact.has(suffered, Harm { id, offering, time, level: :down })
      }
    }

    outages.append(spans_down(footprint.get(offering) else continue))
  }

  outages
}

pub fn spans_down(stretches: [Stretch]) -> List<Span> {
  claim every time: Moment {
    covers(result, time) == impact.includes(stretches, time, :down)
  }

  stretches.filter_map(stretch => if stretch.level is :down { stretch.span } else { none })
}
