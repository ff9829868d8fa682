// Why adding up the outages counts the moments that the customer was down.
part of downtime

spec fn covers(outages: [Span], time: Moment) -> Bool {
  any outage in outages { outage.covers(time) }
}

proof fn outages_add_up(
  outages: [Span],
  records: Records,
  customer: Customer,
  only: Offering?,
  window: Span,
  until: Int,
) {
  require until <= window.until.micros()
  require every time: Moment {
    covers(outages, time)
      == (window.covers(time) and any offering: Offering {
        (only is none or only == some(offering)) and is_down(records, customer, offering, time)
      })
  }

  claim spans.count_covered(outages, window.from.micros(), until)
    == micros_down(records, customer, only, window.from.micros(), until)
  decreases until - window.from.micros()

  if window.from.micros() < until {
    outages_add_up(outages, records, customer, only, window, until - 1)
    time = Moment.checked_from_micros(until - 1) else return
    prove spans.is_covered(outages, until - 1) == covers(outages, time)
  }
}

// Cutting a window in two loses no downtime, and counts none twice.
proof fn parts_add_up(
  records: Records,
  customer: Customer,
  only: Offering?,
  from: Int,
  cut: Int,
  until: Int,
) {
  require from <= cut <= until
  claim micros_down(records, customer, only, from, until)
    == micros_down(records, customer, only, from, cut)
      + micros_down(records, customer, only, cut, until)
  decreases until - cut

  if cut < until { parts_add_up(records, customer, only, from, cut, until - 1) }
}
