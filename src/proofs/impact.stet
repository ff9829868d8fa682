// Why the steps through time add up to the whole period.
part of impact

spec fn adds_exactly(
  earlier: Impact,
  impact: Impact,
  records: Records,
  offerings: [Offering],
  span: Span,
) -> Bool {
  every harm: Harm {
    has(impact, harm)
      == (has(earlier, harm)
        or (span.covers(harm.time) and offerings.has(harm.offering) and is_real(records, harm)))
  }
}

proof fn quiet_time_adds_nothing(
  impact: Impact,
  records: Records,
  offerings: [Offering],
  period: Span,
  from: Moment,
  until: Moment,
) {
  require period.from <= from <= until, from < period.until
  require is_exact(impact, records, offerings, Span { from: period.from, until: from })
  require meaning.are_steady(records, [], Span { from, until: min(until, period.until) })
  claim is_exact(impact, records, offerings, Span {
    from: period.from,
    until: min(until, period.until),
  })

  prove every harm: Harm {
    if from <= harm.time < min(until, period.until) { not is_real(records, harm) }
  } by {
    meaning.only_under_way(records, harm.time, harm.id, harm.offering, harm.level)
  }
}
