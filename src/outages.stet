// Dividing a product's downtime into the segments that were planned and those that weren't.
import ./spans { Span, covers }

// Some downtime that's all planned or all unplanned.
pub data Segment { span: Span, is_planned: Bool }

pub spec fn includes(segments: [Segment], time: Moment) -> Bool {
  any segment in segments { segment.span.covers(time) }
}

// Whether the segment has a moment, and is right about whether each was planned.
pub spec fn is_true(segment: Segment, planned: [Span]) -> Bool {
  segment.span.from < segment.span.until and every time: Moment {
    if segment.span.covers(time) { segment.is_planned == covers(planned, time) }
  }
}

// Whether none overlaps another, and no two could be joined.
pub spec fn are_in_order(segments: [Segment]) -> Bool {
  every j in 0..segments.size {
    every i in 0..j {
      segments[i].span.until < segments[j].span.from
        or (segments[i].span.until == segments[j].span.from
          and segments[i].is_planned != segments[j].is_planned)
    }
  }
}

spec fn are_apart(given: [Span]) -> Bool {
  (every span in given { span.from < span.until }) and every j in 0..given.size {
    every i in 0..j { given[i].until < given[j].from }
  }
}

// Returns the longest segments that are all planned or all unplanned, oldest first. The spans that
// it's given may be empty, overlap, and be in any order.
pub fn divide(down: [Span], planned: [Span]) -> List<Segment> {
  claim are_in_order(result) and every segment in result { is_true(segment, planned) }
  claim every time: Moment { includes(result, time) == covers(down, time) }

  (plans, outages) = (merged(planned), merged(down))
  var segments = List<Segment>()
  for done, outage in outages {
    invariant every time: Moment { includes(segments, time) == covers(outages[..done], time) }

    add_outage(edit segments, outage, plans)
  }

  segments
}

fn add_outage(edit segments: List<Segment>, outage: Span, plans: [Span]) {
  proved require are_apart(plans) and outage.from < outage.until and are_in_order(segments)
  proved require every segment in segments {
    is_true(segment, plans) and segment.span.until < outage.from
  }

  claim are_in_order(segments)
  claim every segment in segments {
    is_true(segment, plans) and segment.span.until <= outage.until
  }

  claim every time: Moment {
    includes(segments, time) == (includes(old segments, time) or outage.covers(time))
  }

  var from = outage.from
  while from < outage.until {
    invariant every segment in segments { is_true(segment, plans) and segment.span.until <= from }
    invariant every segment in segments {
      if segment.span.until == from and from < outage.until {
        segment.is_planned != covers(plans, from)
      }
    }

    next = first_segment(Span { from, until: outage.until }, plans)
    segments.push(next)
    from = next.span.until
  }
}

fn first_segment(outage: Span, plans: [Span]) -> Segment {
  proved require are_apart(plans) and outage.from < outage.until
  claim result.span.from == outage.from
    and result.span.until <= outage.until
    and is_true(result, plans)
  claim result.span.until == outage.until or result.is_planned != covers(plans, result.span.until)

  over = plans.partition_point(plan => plan.until <= outage.from)
  plan = plans.get(over) else return Segment { span: outage, is_planned: false }
  is_planned = plan.from <= outage.from
  until = min(outage.until, if is_planned { plan.until } else { plan.from })
  Segment { span: Span { from: outage.from, until }, is_planned }
}

// Returns spans that cover the same time, in order and with a gap after each.
fn merged(given: [Span]) -> List<Span> {
  claim are_apart(result)
  claim every time: Moment { covers(result, time) == covers(given, time) }

  var found = List<Span>()
  in_order = given.sorted_by(span => span.from.micros())
  for done, span in in_order {
    invariant every earlier in found { done > 0 and earlier.from <= in_order[done - 1].from }
    invariant every time: Moment { covers(found, time) == covers(in_order[..done], time) }

    if span.is_empty() { continue }

    if edit found.last() is some(last) and span.from <= last.until {
      last.until = max(last.until, span.until)
    } else {
      found.push(span)
    }
  }

  found
}
