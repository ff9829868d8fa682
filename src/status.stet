// Whether a customer is affected right now.
import json { Json }
import ./customers { Customer }
import ./health { Health }
import ./impact
import ./spans
import ./state { State }

pub data ProductStatus { product: Text, region: Text, status: Health, incidents: List<Text> }

// `status` is that of the worst product.
pub data Status is Json { status: Health, products: List<ProductStatus> }

pub fn of(state: State, customer: Customer, now: Moment) -> Status {
  current = impact.on_customer(state, customer, spans.instant(now))
  var overall = Status { status: :operational, products: [] }
  for offering in customer.uses.at(now) {
    var status = Health.operational, incidents = List<Text>()
    for id, footprint in current {
      stretches = footprint.get(offering) else continue
      status = health.worse(status, stretches[0].level)
      incidents.push(id)
    }

    incidents.sort()
    overall.status = health.worse(overall.status, status)
    overall.products.push(ProductStatus {
      product: offering.product,
      region: offering.region,
      status,
      incidents,
    })
  }

  overall
}
