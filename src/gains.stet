// Where a change has spread incidents, and so who has to be shown one for the first time. Everyone
// whom an incident reached before the change has been shown it already.
import bitset { BitSet }
import ./catalog { Offering }
import ./customers { Customer }
import ./impact { Impact }
import ./spans { Span }
import ./state { State }

// A time when an incident affects some offerings, and may not have before.
data Gain { incident: Text, span: Span }

// Many offerings have the same gains, so each gain has a number, and is one bit for each of them.
pub type Gains { numbers: Map<Gain, Size> = Map(), by_offering: Map<Offering, BitSet> = Map() }

pub fn Gains.new() -> Gains { Gains {} }

// Adds what's new in `after`. The two impacts have to be for the same time, and `is_compared` says
// which offerings they both cover.
pub fn Gains.add(edit self, before: Impact, after: Impact, is_compared: fn(Offering) -> Bool) {
  for id, footprint in after {
    for offering, stretches in footprint {
      if not is_compared(offering) or before.get(id)?.get(offering) == stretches { continue }

      for stretch in stretches {
        next = @numbers.size
        number = @numbers.get_or_insert(Gain { incident: id, span: stretch.span }, next)
        @by_offering.get_or_insert(offering, BitSet()).add(number)
      }
    }
  }
}

// For each incident that has a gain, the customers whom that reached and who are yet to be shown
// it.
pub fn Gains.newcomers(self, state: State) -> Map<Text, List<Text>> {
  gains = @numbers.keys()

  // Which incidents get a key mustn't depend on any customer, since each uses up a number.
  var newcomers = Map.of(gains, gain => (copy gain.incident, List<Text>()))
  period = Span {
    from: gains.map(gain => gain.span.from).min() else return newcomers,
    until: gains.map(gain => gain.span.until).max() else return newcomers,
  }

  for row in state.customers.all() {
    name = row.key()
    for id in row.read(customer => @incidents_of(customer, gains, period)) {
      if not state.shown.has((name, id)) { newcomers.get_or_insert(id, []).push(name) }
    }
  }

  newcomers
}

// The incidents that have a gain on something while the customer was using it.
fn Gains.incidents_of(self, customer: Customer, gains: [Gain], period: Span) -> Set<Text> {
  var ids = Set<Text>()
  for used in customer.uses.steady_spans(period) {
    var numbers = BitSet()
    for offering in customer.uses.at(used.from) {
      numbers.add_all(@by_offering.get(offering) else continue)
    }

    for number in numbers.iter() {
      if not gains[number].span.overlap(used).is_empty() { _ = ids.add(gains[number].incident) }
    }
  }

  ids
}
