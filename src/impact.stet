// What incidents did to offerings over time. Statuses, totals and feeds all come from this. It's
// worked out afresh from the incidents and the links, so there's nothing for a correction to miss.
part proofs/impact

import ./catalog { Offering }
import ./customers { Customer, Usage }
import ./health { Health }
import ./incident { Incident }
import ./meaning
import ./spans { Span }
import ./state { Records }
import ./sweep { Sweep }
import ./wiring { Wiring }

// A time when an offering was slow or down.
pub data Stretch { level: Health, span: Span }
  where level is not :operational and span.from < span.until

// One incident's stretches, in order, for each offering that has any.
pub type Footprint = Map<Offering, List<Stretch>>

// The footprint of each incident that has one, by the incident's id.
pub type Impact = Map<Text, Footprint>

// One thing that an impact may say: that this incident made this offering at least this bad then.
pub data Harm { id: Text, offering: Offering, time: Moment, level: Health }

pub spec fn has(impact: Impact, harm: Harm) -> Bool {
  impact.get(harm.id) is some(footprint)
    and footprint.get(harm.offering) is some(stretches)
    and includes(stretches, harm.time, harm.level)
}

pub spec fn includes(stretches: [Stretch], time: Moment, level: Health) -> Bool {
  level is not :operational and any stretch in stretches {
    stretch.span.covers(time) and stretch.level.is_as_bad_as(level)
  }
}

pub spec fn is_real(records: Records, harm: Harm) -> Bool {
  meaning.reaches(records, harm.time, harm.id, harm.offering, harm.level)
}

// Whether the impact has all of the real harm to these offerings in `span`, and nothing else.
pub spec fn is_exact(impact: Impact, records: Records, offerings: [Offering], span: Span) -> Bool {
  every harm: Harm {
    has(impact, harm)
      == (span.covers(harm.time) and offerings.has(harm.offering) and is_real(records, harm))
  }
}

// This steps from each time that an incident or a link changes to the next. If the period may be
// long, call it for each of `sweep.parts`.
pub fn on_offerings(records: Records, offerings: [Offering], period: Span) -> Impact {
  claim is_exact(result, records, offerings, period)

  var impact = Impact(), sweep = Sweep(records, period)
  while sweep.time < period.until {
    // All of the harm before the sweep's time has been added, and none after it.
    invariant sweep.is_valid(records, period)
    invariant is_exact(impact, records, offerings, Span {
      from: period.from,
      until: min(sweep.time, period.until),
    })

    // Skip ahead while nothing is going on, since the links of that time don't matter.
    if sweep.active.is_empty() {
      spec quiet_from = sweep.time
      sweep.skip_ahead(proof_only(records), proof_only(period))
      proof quiet_time_adds_nothing(impact, records, offerings, period, quiet_from, sweep.time)
      if sweep.time >= period.until { break }
    }

    wiring = Wiring(records, offerings, sweep.time)
    wired_until = min(wiring.until, period.until)
    while sweep.time < wired_until {
      invariant sweep.is_valid(records, period) and wiring.from <= sweep.time

      span = sweep.steady_span(wired_until, proof_only(records), proof_only(period))
      add_effects(edit impact, proof_only(records), wiring, offerings, sweep.active, span)
      sweep.move_to(span.until, proof_only(records), proof_only(period))
    }
  }

  impact
}

// The same for one customer, counting each offering only while they used it.
pub fn on_customer(records: Records, customer: Customer, period: Span) -> Impact {
  claim every harm: Harm {
    has(result, harm)
      == (period.covers(harm.time)
        and customer.is_using(harm.offering, harm.time)
        and is_real(records, harm))
  }

  usage = customer.usage(period)
  as_customer = period.overlap(Span { from: customer.since, until: spans.latest })
  while_used(on_offerings(records, usage.keys(), as_customer), usage)
}

// One incident's footprint on a customer, in a period of any length.
pub fn of_incident(records: Records, customer: Customer, id: Str, period: Span) -> Footprint {
  var footprint = Footprint()
  for part in sweep.parts(records, period) {
    for offering, stretches in on_customer(records, customer, part).get(id) else continue {
      for stretch in stretches { extend(edit footprint.get_or_insert(offering, []), stretch) }
    }
  }

  footprint
}

// Cuts each offering's stretches down to the spans when it was used.
fn while_used(whole: Impact, usage: Usage) -> Impact {
  claim every harm: Harm {
    has(result, harm) == (has(whole, harm) and customers.is_in_use(usage, harm.offering, harm.time))
  }

  var impact = Impact()
  for id, footprint in whole {
    invariant every harm: Harm {
      has(impact, harm)
        == (not _rest.has(harm.id)
          and has(whole, harm)
          and customers.is_in_use(usage, harm.offering, harm.time))
    }

    add_footprint(edit impact, id, footprint, usage)
  }

  impact
}

fn add_footprint(edit impact: Impact, id: Text, footprint: Footprint, usage: Usage) {
  claim every harm: Harm {
    has(impact, harm)
      == (has(old impact, harm)
        or (harm.id == id
          and footprint.get(harm.offering) is some(stretches)
          and includes(stretches, harm.time, harm.level)
          and customers.is_in_use(usage, harm.offering, harm.time)))
  }

  for offering, stretches in footprint {
    invariant every harm: Harm {
      has(impact, harm)
        == (has(old impact, harm)
          or (not _rest.has(harm.offering)
            and harm.id == id
            and footprint.get(harm.offering) is some(found)
            and includes(found, harm.time, harm.level)
            and customers.is_in_use(usage, harm.offering, harm.time)))
    }

    used = usage.get(offering) else panic("only these offerings were asked about")
    add_overlaps(edit impact, id, offering, stretches, used)
  }
}

fn add_overlaps(
  edit impact: Impact,
  id: Text,
  offering: Offering,
  stretches: [Stretch],
  used: [Span],
) {
  claim every harm: Harm {
    has(impact, harm)
      == (has(old impact, harm)
        or (harm.id == id
          and harm.offering == offering
          and includes(stretches, harm.time, harm.level)
          and any span in used { span.covers(harm.time) }))
  }

  for span in used {
    spec before = impact
    for at, stretch in stretches {
      invariant every harm: Harm {
        has(impact, harm)
          == (has(before, harm)
            or (harm.id == id
              and harm.offering == offering
              and includes(stretches[..at], harm.time, harm.level)
              and span.covers(harm.time)))
      }

      add(edit impact, id, offering, stretch.level, stretch.span.overlap(span))
    }
  }
}

fn add_effects(
  edit impact: Impact,
  records: ProofOnly<Records>,
  wiring: Wiring,
  offerings: [Offering],
  active: [(Text, Incident)],
  span: Span,
) {
  proved require wiring.is_from(records, offerings)
    and wiring.from <= span.from
    and span.until <= wiring.until
  proved require meaning.are_steady(records, active, span)
  claim adds_exactly(old impact, impact, records, offerings, span)

  prove every harm: Harm {
    if span.covers(harm.time) and is_real(records, harm) {
      any each in active { each.0 == harm.id }
    }
  } by {
    meaning.only_under_way(records, harm.time, harm.id, harm.offering, harm.level)
  }

  if active.is_empty() { return }

  for which, levels in wiring.effects(active, span, records, proof_only(offerings)) {
    invariant every harm: Harm {
      has(impact, harm)
        == (has(old impact, harm)
          or (span.covers(harm.time)
            and offerings.has(harm.offering)
            and is_real(records, harm)
            and any i in 0..which { active[i].0 == harm.id }))
    }

    add_levels(edit impact, records, active[which].0, offerings, levels, span)
  }
}

fn add_levels(
  edit impact: Impact,
  records: ProofOnly<Records>,
  id: Text,
  offerings: [Offering],
  levels: [Health],
  span: Span,
) {
  proved require levels.size == offerings.size and every index in 0..offerings.size {
    every time: Moment {
      if span.covers(time) {
        meaning.is_effect(records, time, id, offerings[index], levels[index])
      }
    }
  }

  claim every harm: Harm {
    has(impact, harm)
      == (has(old impact, harm)
        or (span.covers(harm.time)
          and offerings.has(harm.offering)
          and is_real(records, harm)
          and harm.id == id))
  }

  for index, level in levels { add(edit impact, id, offerings[index], level, span) }
}

fn add(edit impact: Impact, id: Text, offering: Offering, level: Health, span: Span) {
  claim every harm: Harm {
    has(impact, harm)
      == (has(old impact, harm)
        or (harm.id == id
          and harm.offering == offering
          and span.covers(harm.time)
          and harm.level is not :operational
          and level.is_as_bad_as(harm.level)))
  }

  if level is :operational or span.is_empty() { return }

  extend(edit impact.get_or_insert(id, Footprint()).get_or_insert(offering, []), Stretch {
    level,
    span,
  })
}

// Adds a stretch after the others, or makes the last one longer.
fn extend(edit stretches: List<Stretch>, next: Stretch) {
  claim every time: Moment {
    every level: Health {
      includes(stretches, time, level)
        == (includes(old stretches, time, level)
          or (level is not :operational
            and next.span.covers(time)
            and next.level.is_as_bad_as(level)))
    }
  }

  if edit stretches.last() is some(last)
      and last.level == next.level
      and last.span.until == next.span.from {
    last.span.until = next.span.until
  } else {
    stretches.push(next)
  }
}
