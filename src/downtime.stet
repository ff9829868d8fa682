// How long a customer was down.
import json { Json }
import ./customers { Customer }
import ./impact
import ./spans { Span }
import ./state { State }

pub data ProductDowntime { product: Text, region: Text, minutes: Int, seconds: Int }

// `minutes` and `seconds` are the same time, each rounded down. It's how long at least one product
// was down, so it can be less than the sum over the products.
pub data Downtime is Json {
  from: Moment,
  until: Moment,
  minutes: Int,
  seconds: Int,
  products: List<ProductDowntime>,
}

// `window` mustn't go past now, or an open incident would count time that hasn't come.
pub fn of(state: State, customer: Customer, window: Span) -> Downtime {
  suffered = impact.on_customer(state, customer, window)
  var products = List<ProductDowntime>(), all_outages = List<Span>()
  for offering in customer.usage(window).keys().sorted() {
    var outages = List<Span>()
    for _, footprint in suffered {
      for stretch in footprint.get(offering) else continue {
        if stretch.level is :down { outages.push(stretch.span) }
      }
    }

    seconds = whole_seconds(outages, window)
    products.push(ProductDowntime {
      product: offering.product,
      region: offering.region,
      minutes: seconds / 60,
      seconds,
    })

    all_outages.append(outages)
  }

  seconds = whole_seconds(all_outages, window)
  Downtime { from: window.from, until: window.until, minutes: seconds / 60, seconds, products }
}

fn whole_seconds(outages: [Span], window: Span) -> Int {
  spans.covered_micros(outages, window) / 1_000_000
}
