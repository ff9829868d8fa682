// Dividing a product's downtime into the stretches that were planned and those that weren't.
import ./spans { Span }

pub data Stretch { span: Span, is_planned: Bool }

pub spec fn covers(given: [Span], time: Moment) -> Bool {
  any span in given { span.covers(time) }
}

pub spec fn includes(stretches: [Stretch], time: Moment) -> Bool {
  any stretch in stretches { stretch.span.covers(time) }
}

// Whether the stretch has a moment, and is right about whether each was planned.
pub spec fn is_true(stretch: Stretch, planned: [Span]) -> Bool {
  stretch.span.from < stretch.span.until and every time: Moment {
    if stretch.span.covers(time) { stretch.is_planned == covers(planned, time) }
  }
}

// Whether none overlaps another, and no two could be joined.
pub spec fn are_in_order(stretches: [Stretch]) -> Bool {
  every j in 0..stretches.size {
    every i in 0..j {
      stretches[i].span.until < stretches[j].span.from
        or (stretches[i].span.until == stretches[j].span.from
          and stretches[i].is_planned != stretches[j].is_planned)
    }
  }
}

spec fn are_apart(given: [Span]) -> Bool {
  (every span in given { span.from < span.until }) and every j in 0..given.size {
    every i in 0..j { given[i].until < given[j].from }
  }
}

// Returns the longest stretches that are all planned or all unplanned, oldest first. The spans that
// it's given may be empty, overlap, and be in any order.
pub fn divide(down: [Span], planned: [Span]) -> List<Stretch> {
  claim are_in_order(result) and every stretch in result { is_true(stretch, planned) }
  claim every time: Moment { includes(result, time) == covers(down, time) }

  (plans, outages) = (merged(planned), merged(down))
  var stretches = List<Stretch>()
  for done, outage in outages {
    invariant every time: Moment { includes(stretches, time) == covers(outages[..done], time) }

    add_outage(edit stretches, outage, plans)
  }

  stretches
}

fn add_outage(edit stretches: List<Stretch>, outage: Span, plans: [Span]) {
  proved require are_apart(plans) and outage.from < outage.until and are_in_order(stretches)
  proved require every stretch in stretches {
    is_true(stretch, plans) and stretch.span.until < outage.from
  }

  claim are_in_order(stretches)
  claim every stretch in stretches {
    is_true(stretch, plans) and stretch.span.until <= outage.until
  }

  claim every time: Moment {
    includes(stretches, time) == (includes(old stretches, time) or outage.covers(time))
  }

  var from = outage.from
  while from < outage.until {
    invariant every stretch in stretches { is_true(stretch, plans) and stretch.span.until <= from }
    invariant every stretch in stretches {
      if stretch.span.until == from and from < outage.until {
        stretch.is_planned != covers(plans, from)
      }
    }

    next = first_stretch(Span { from, until: outage.until }, plans)
    stretches.push(next)
    from = next.span.until
  }
}

fn first_stretch(outage: Span, plans: [Span]) -> Stretch {
  proved require are_apart(plans) and outage.from < outage.until
  claim result.span.from == outage.from
    and result.span.until <= outage.until
    and is_true(result, plans)
  claim result.span.until == outage.until or result.is_planned != covers(plans, result.span.until)

  over = plans.partition_point(plan => plan.until <= outage.from)
  plan = plans.get(over) else return Stretch { span: outage, is_planned: false }
  is_planned = plan.from <= outage.from
  until = min(outage.until, if is_planned { plan.until } else { plan.from })
  Stretch { span: Span { from: outage.from, until }, is_planned }
}

// Returns spans that cover the same time, in order and with a gap after each.
fn merged(given: [Span]) -> List<Span> {
  claim are_apart(result)
  claim every time: Moment { covers(result, time) == covers(given, time) }

  var found = List<Span>()
  in_order = given.sorted_by(span => span.from.micros())
  for done, span in in_order {
    invariant every earlier in found { done > 0 and earlier.from <= in_order[done - 1].from }
    invariant every time: Moment { covers(found, time) == covers(in_order[..done], time) }

    if span.is_empty() { continue }

    if edit found.last() is some(last) and span.from <= last.until {
      last.until = max(last.until, span.until)
    } else {
      found.push(span)
    }
  }

  found
}
