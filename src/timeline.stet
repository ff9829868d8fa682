// What one incident did to one customer, as it's now understood.
import error
import json { Json }
import ./access { Account }
import ./customers { Customer }
import ./health { Health }
import ./impact
import ./spans { Span }
import ./state { Records, State }

// `until` is none while it's still going on.
pub data Phase { product: Text, region: Text, status: Health, from: Moment, until: Moment? }
pub Phase is Json { writes_null = true }

pub data Timeline {
  id: Text,
  title: Text,
  message: Text,
  started_at: Moment,
  resolved_at: Moment?,
  affected: List<Phase>,
}

pub Timeline is Json { writes_null = true }

// An incident that the customer wasn't shown gets 404.
pub fn of(state: State, account: Account, id: Str, now: Moment) -> Timeline {
  if not state.shown.has((account.name, id)) { fail error.not_found() }

  course_of(state.records(), account.customer, id, now)
}

fn course_of(records: Records, customer: Customer, id: Str, now: Moment) -> Timeline {
  incident = records.incidents.get(id) else panic("incidents are never removed")
  so_far = Span {
    from: incident.started_at,
    until: incident.resolved_at else spans.instant(now).until,
  }

  var affected = List<Phase>()
  for offering, stretches in impact.of_incident(records, customer, id, so_far) {
    for stretch in stretches {
      affected.push(Phase {
        product: offering.product,
        region: offering.region,
        status: stretch.level,
        from: stretch.span.from,
        until: if stretch.span.covers(now) { none } else { stretch.span.until },
      })
    }
  }

  affected.sort_by(phase => phase.from)
  Timeline {
    id,
    title: incident.title,
    message: incident.message,
    started_at: incident.started_at,
    resolved_at: incident.resolved_at,
    affected,
  }
}
