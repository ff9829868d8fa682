// Steps through a period of time, keeping track of which incidents are under way. The `records` and
// `period` that its methods take are the ones that it was made from.
import ./incident { Incident }
import ./meaning
import ./spans { Span }
import ./state { Records, usual_length }

// The incidents of some period that aren't over by `time`. The next to start is the last in
// `waiting`.
pub type Sweep {
  pub readonly time: Moment,
  pub readonly active: List<(Text, Incident)> = [],
  waiting: List<(Text, Incident)>,
}

pub spec fn Sweep.is_valid(self, records: Records, period: Span) -> Bool {
  period.from <= @time
    and (every (id, incident) in @active {
      identical(records.incidents.row(id), some(incident)) and incident.span().covers(@time)
    })
    and (every (id, incident) in @waiting {
      identical(records.incidents.row(id), some(incident))
        and max(@time, incident.started_at) < incident.span().until
    })
    and (every j in 0..@waiting.size {
      every i in 0..j { @waiting[j].1.started_at <= @waiting[i].1.started_at }
    })
    and every id: Text {
      if records.incidents.row(id) is some(incident)
          and not incident.span().overlap(Span { from: @time, until: period.until }).is_empty() {
        (any each in @active { each.0 == id }) or any each in @waiting { each.0 == id }
      }
    }
}

pub fn Sweep.new(records: Records, period: Span) -> Sweep {
  claim result.time == period.from and result.is_valid(records, period)

  var waiting = incidents_in(records, period)
  waiting.sort_by(((_, incident)) => -incident.started_at.micros())
  Sweep { time: period.from, waiting }
}

fn incidents_in(records: Records, period: Span) -> List<(Text, Incident)> {
  claim every (id, incident) in result {
    identical(records.incidents.row(id), some(incident))
      and not incident.span().overlap(period).is_empty()
  }

  claim every id: Text {
    if records.incidents.row(id) is some(incident)
        and not incident.span().overlap(period).is_empty() {
      any each in result { each.0 == id }
    }
  }

  // Only a long incident can start in the period and end after `horizon`.
  horizon = period.until + usual_length
  var found = records.incidents.all_by(it => it.ends).after(period.from).through(horizon).to_list()
  later = records.incidents.all_by(it => it.long_ends).after(horizon).to_list()
  prove every id: Text {
    if records.incidents.row(id) is some(incident)
        and period.from < incident.span().until <= horizon {
      any each in found { each.0 == id }
    }
  }

  prove every id: Text {
    if records.incidents.row(id) is some(incident)
        and incident.started_at < period.until
        and horizon < incident.span().until {
      any each in later { each.0 == id }
    }
  }

  found.append(later)
  found.retain(((_, incident)) => not incident.span().overlap(period).is_empty())
  found
}

pub const ends_per_part = 100

// Cuts a period into parts that each have few incidents. An impact has an entry for every pair of
// an incident and an offering, so that of a long history has to be worked out a part at a time.
pub fn parts(records: Records, period: Span) -> List<Span> {
  claim every i, part in result {
    part.from == (if i == 0 { period.from } else { result[i - 1].until })
      and period.from <= part.from < part.until <= period.until
  }

  claim (result.last()?.until else period.from) == max(period.from, period.until)

  var found = List<Span>(), from = period.from, ends = 0
  for row in records.incidents.all_by(it => it.ends).after(period.from) {
    until = row.walk_key()
    if until >= period.until { break }

    ends += 1
    if ends >= ends_per_part and until > from {
      found.push(Span { from, until })
      (from, ends) = (until, 0)
    }
  }

  if from < period.until { found.push(Span { from, until: period.until }) }
  found
}

pub fn Sweep.next_start(self) -> Moment {
  if @waiting.last() is some((_, next)) { next.started_at } else { spans.latest }
}

pub fn Sweep.skip_ahead(edit self, records: ProofOnly<Records>, period: ProofOnly<Span>) {
  proved require @is_valid(records, period) and @active.is_empty()
  claim @is_valid(records, period) and @time >= old @time
  claim meaning.are_steady(records, [], Span { from: old @time, until: min(@time, period.until) })

  @time = max(@time, @next_start())
}

// Makes active the incidents that have started, and returns the span until the next change.
pub fn Sweep.steady_span(
  edit self,
  limit: Moment,
  records: ProofOnly<Records>,
  period: ProofOnly<Span>,
) -> Span {
  proved require @is_valid(records, period) and @time < limit <= period.until
  claim @is_valid(records, period) and @time == old @time
  claim result.from == @time and @time < result.until <= min(limit, @next_start())
  claim meaning.are_steady(records, @active, result)

  while @next_start() <= @time { @active.push(@waiting.remove(@waiting.size - 1)) }

  var until = min(limit, @next_start())
  for done, (_, incident) in @active {
    invariant every i in 0..done { until <= @active[i].1.next_change(@time) }

    until = min(until, incident.next_change(@time))
  }

  Span { from: @time, until }
}

pub fn Sweep.move_to(
  edit self,
  time: Moment,
  records: ProofOnly<Records>,
  period: ProofOnly<Span>,
) {
  proved require @is_valid(records, period) and @time <= time <= @next_start()
  claim @is_valid(records, period) and @time == time

  @time = time
  @active.retain(((_, incident)) => incident.span().covers(time))
}
