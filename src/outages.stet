// Dividing a product's downtime into the stretches that were planned and those that weren't.
import ./spans { Span }

pub data Stretch { span: Span, is_planned: Bool }

// Returns the longest stretches that are all planned or all unplanned, oldest first. The spans that
// it's given may be empty, overlap, and be in any order.
pub fn divide(down: [Span], planned: [Span]) -> List<Stretch> {
  plans = merged(planned)
  var stretches = List<Stretch>()
  for outage in merged(down) {
    var from = outage.from
    while from < outage.until {
      next = first_stretch(Span { from, until: outage.until }, plans)
      stretches.push(next)
      from = next.span.until
    }
  }

  stretches
}

fn first_stretch(outage: Span, plans: [Span]) -> Stretch {
  over = plans.partition_point(plan => plan.until <= outage.from)
  plan = plans.get(over) else return Stretch { span: outage, is_planned: false }
  is_planned = plan.from <= outage.from
  until = min(outage.until, if is_planned { plan.until } else { plan.from })
  Stretch { span: Span { from: outage.from, until }, is_planned }
}

// Returns spans that cover the same time, in order and with a gap after each.
fn merged(given: [Span]) -> List<Span> {
  var found = List<Span>()
  for span in given.sorted_by(span => span.from.micros()) {
    if span.is_empty() { continue }

    if edit found.last() is some(last) and span.from <= last.until {
      last.until = max(last.until, span.until)
    } else {
      found.push(span)
    }
  }

  found
}
