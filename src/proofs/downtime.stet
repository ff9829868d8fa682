// Why adding up the outages counts the moments that the customer was down.
part of downtime

proof fn outages_add_up(
  outages: [Span],
  records: Records,
  customer: Customer,
  only: Offering?,
  period: Span,
  until: Int,
) {
  require until <= period.until.micros()
  require every time: Moment {
    covers(outages, time)
      == (period.covers(time) and any offering: Offering {
        (only is none or only == some(offering)) and is_down(records, customer, offering, time)
      })
  }

  claim spans.count_covered(outages, period.from.micros(), until)
    == micros_down(records, customer, only, period.from.micros(), until)
  decreases until - period.from.micros()

  if period.from.micros() < until {
    outages_add_up(outages, records, customer, only, period, until - 1)
    time = Moment.checked_from_micros(until - 1) else return
    prove spans.is_covered(outages, until - 1) == covers(outages, time)
  }
}

// Cutting a period in two loses no downtime, and counts none twice.
proof fn parts_add_up(
  records: Records,
  customer: Customer,
  only: Offering?,
  from: Int,
  cut: Int,
  until: Int,
) {
  require from <= cut <= until
  claim micros_down(records, customer, only, from, until)
    == micros_down(records, customer, only, from, cut)
      + micros_down(records, customer, only, cut, until)
  decreases until - cut

  if cut < until { parts_add_up(records, customer, only, from, cut, until - 1) }
}
