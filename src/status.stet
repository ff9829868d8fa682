// Whether a customer is affected right now.
import json { Json }
import ./catalog { Offering }
import ./customers { Customer }
import ./health { Health }
import ./impact { Harm, Impact, Stretch }
import ./meaning
import ./spans
import ./state { Records }

pub data ProductStatus { product: Text, region: Text, status: Health, incidents: List<Text> }

// `status` is that of the worst product.
pub data Status is Json { status: Health, products: List<ProductStatus> }

pub fn of(records: Records, customer: Customer, now: Moment) -> Status {
  require now < spans.latest
  spec used = customer.uses.at(now)

  claim result.products.size == used.size
  claim if customer.since <= now {
    every i, offering in used { is_true(result.products[i], records, now, offering) }
  }

  claim every level: Health {
    result.status.is_as_bad_as(level)
      == (level is :operational
        or any product in result.products { product.status.is_as_bad_as(level) })
  }

  // Nobody is told that they're down while each need of each product has a member that isn't.
  claim if customer.since <= now and every offering in used {
    every group in meaning.offering_groups(records, now, offering) {
      any name in group { not meaning.is_bad(records, now, name, :down, meaning.far) }
    }
  } {
    result.status is not :down
  }

  current = impact.on_customer(records, customer, spans.instant(now))
  var overall = Status { status: :operational, products: [] }
  offerings = customer.uses.at(now)
  for offering in offerings {
    product = product_status(current, offering, now)
    prove if customer.since <= now { is_true(product, records, now, offering) } by {
      prove every id: Text {
        every level: Health {
          impact.has(current, Harm { id, offering, time: now, level })
            == meaning.reaches(records, now, id, offering, level)
        }
      }

      meaning.harm_has_a_cause(records, now, offering, :slow)
      meaning.harm_has_a_cause(records, now, offering, :down)
    }

    overall.status = health.worse(overall.status, product.status)
    overall.products.push(product)
  }

  overall
}

// Whether this says just how the offering is at `now`, and names just the incidents that reach it.
spec fn is_true(said: ProductStatus, records: Records, now: Moment, offering: Offering) -> Bool {
  said.product == offering.product
    and said.region == offering.region
    and (said.status is :down) == meaning.is_affected(records, now, offering, :down)
    and (said.status is not :operational) == meaning.is_affected(records, now, offering, :slow)
    and every id: Text {
      said.incidents.has(id) == meaning.reaches(records, now, id, offering, :slow)
    }
}

fn product_status(current: Impact, offering: Offering, now: Moment) -> ProductStatus {
  claim result.product == offering.product and result.region == offering.region
  claim (result.status is :down) == any id: Text {
    impact.has(current, Harm { id, offering, time: now, level: :down })
  }

  claim (result.status is :operational) == result.incidents.is_empty()
  claim every id: Text {
    result.incidents.has(id) == impact.has(current, Harm { id, offering, time: now, level: :slow })
  }

  var status = Health.operational, incidents = List<Text>()
  for id, footprint in current {
    invariant (status is :down) == any other: Text {
      not _rest.has(other)
        and impact.has(current, Harm { id: other, offering, time: now, level: :down })
    }

    invariant every other: Text {
      incidents.has(other)
        == (not _rest.has(other)
          and impact.has(current, Harm { id: other, offering, time: now, level: :slow }))
    }

    level = level_at(footprint.get(offering) else continue, now)
    status = health.worse(status, level)
    if level is not :operational { incidents.push(id) }
  }

  incidents.sort()
  ProductStatus { product: offering.product, region: offering.region, status, incidents }
}

fn level_at(stretches: [Stretch], time: Moment) -> Health {
  claim (result is :down) == impact.includes(stretches, time, :down)
  claim (result is not :operational) == impact.includes(stretches, time, :slow)

  var worst = Health.operational
  for stretch in stretches {
    if stretch.span.covers(time) { worst = health.worse(worst, stretch.level) }
  }

  worst
}
