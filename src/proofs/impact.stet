// Why the steps through time add up to the whole window.
part of impact

spec fn adds_exactly(
  earlier: Impact,
  impact: Impact,
  state: State,
  offerings: [Offering],
  span: Span,
) -> Bool {
  every harm: Harm {
    has(impact, harm)
      == (has(earlier, harm)
        or (span.covers(harm.time) and offerings.has(harm.offering) and is_real(state, harm)))
  }
}

proof fn spans_join(
  earlier: Impact,
  impact: Impact,
  state: State,
  offerings: [Offering],
  from: Moment,
  span: Span,
) {
  require from <= span.from <= span.until
  require is_exact(earlier, state, offerings, Span { from, until: span.from })
  require adds_exactly(earlier, impact, state, offerings, span)
  claim is_exact(impact, state, offerings, Span { from, until: span.until })
}

proof fn quiet_time_adds_nothing(
  impact: Impact,
  state: State,
  offerings: [Offering],
  window: Span,
  from: Moment,
  until: Moment,
) {
  require window.from <= from <= until, from < window.until
  require is_exact(impact, state, offerings, Span { from: window.from, until: from })
  require meaning.are_steady(state, [], Span { from, until: min(until, window.until) })
  claim is_exact(impact, state, offerings, Span {
    from: window.from,
    until: min(until, window.until),
  })

  prove every harm: Harm {
    if from <= harm.time < min(until, window.until) { not is_real(state, harm) }
  } by {
    meaning.only_under_way(state, harm.time, harm.id, harm.offering, harm.level)
  }
}
