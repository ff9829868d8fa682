// Compares all that customers see with the model, after each step of a random history.
import error
import /src/access { Account }
import /src/bulletin { Entry, Kind }
import /src/downtime
import /src/feed { Item }
import /src/notice
import /src/paging { PageSize }
import /src/spans { Span }
import /src/statement
import /src/status
import /src/timeline
import ./histories { Mix, Run, first_slot }
import ./model { component_count, down, label_of, node_count, offering_of, slot_count }

// A quick run gives a slow test only a few generated inputs, but makes every choice of an `each`.
test "all that customers see agrees with the model, in 1,500 fixed histories" {
  compare_one_history(u64(each(0..1_500)))
}

test "all that customers see agrees with the model, in 100 histories that are cut into parts" {
  compare_one_history(u64(each(1_500..1_600)), cuts: 8)
}

test "all that customers see agrees with the model, in 1,000 fixed histories with windows" {
  seed = each(1_600..2_600)
  compare_one_history(u64(seed), cuts: if seed % 50 == 0 { 8 } else { 0 }, mix: :windows)
}

test "all that customers see agrees with the model, in 1,000 fixed histories with extensions" {
  compare_one_history(u64(each(2_600..3_600)), mix: :extensions)
}

test "all that customers see agrees with the model, in new histories" (seed: u64) {
  for mix in Mix.all { compare_one_history(seed, mix: mix) }
}

fn compare_one_history(seed: u64, cuts: Int = 0, mix: Mix = :incidents) {
  var run = Run(seed)
  run.set_up(cuts)
  for slot in first_slot..slot_count {
    posted = run.take_step(slot, mix)
    for customer in 0..run.model.customers { check_customer(edit run, slot, customer, posted) }
  }
}

// This draws pages and periods from the run's own numbers, so another draw here would change the
// fixed histories.
fn check_customer(edit run: Run, slot: Int, customer: Int, posted: (Int, Kind)?) {
  stored = run.state.customers.get("c{customer}") else panic("it was added")
  account = access.fake_account("c{customer}", stored)
  check_status(run, slot, customer, account)
  check_feed(edit run, slot, customer, account, posted)
  check_notices(run, customer)
  check_timelines(run, slot, customer, account)

  (one, other) = (run.draw_time(slot), run.draw_time(slot))
  for period in [
    Span { from: min(one, other), until: max(one, other) },
    Span { from: run.model.times[0], until: run.model.times[slot] },
  ] {
    check_downtime(run, period, customer, account)
    check_statement(run, period, customer, account)
  }
}

fn check_status(run: Run, slot: Int, customer: Int, account: Account) {
  shown = status.of(run.state.records(), account.customer, run.model.times[slot])
  expected = run.model.uses[slot][customer].map(node => {
    level = Int([1, down].count(each => run.model.is_bad(slot, node, each)))
    var causes = List<Text>()
    for which in 0..run.model.incidents.size {
      if run.model.effect(which, slot, customer, node) > 0 { causes.push("{which}") }
    }

    (label_of(node), level, causes.sorted())
  })

  expect shown.products.map(
    each => ("{each.product}/{each.region}", Int(each.status), copy each.incidents)
  ) == expected
  expect Int(shown.status) == (expected.map(each => each.1).max() else 0)
}

fn check_feed(edit run: Run, slot: Int, customer: Int, account: Account, posted: (Int, Kind)?) {
  seen = copy run.feeds[customer]
  added = new_entries(edit run, seen, account)
  run.feeds[customer] = feed.page(run.state, account, 0, 200).entries
  expect run.feeds[customer] == seen + added

  for which in 0..run.model.incidents.size {
    affected = run.model.affected(which, slot, customer)
    post_kind = if posted is some((about, kind)) and about == which { some(kind) } else { none }
    last = feed.incident_entries(seen).last_where(entry => entry.incident == "{which}")
    is_due = if last is some(entry) {
      post_kind is not none or affected_in(entry) != affected
    } else {
      not run.model.phases(which, slot, customer).is_empty()
    }

    about_it = feed.incident_entries(added).filter(entry => entry.incident == "{which}")
    expect about_it.size == if is_due { 1 } else { 0 }
    for entry in about_it {
      expect entry.kind == (post_kind else :impact_changed) and affected_in(entry) == affected
      expect (entry.title, entry.message, entry.started_at, entry.resolved_at)
        == run.model.details(which)
      expect entry.posted_at == run.model.times[slot]
    }
  }
}

// Reads on from the last entry that was seen, in small pages.
fn new_entries(edit run: Run, seen: [Item], account: Account) -> List<Item> {
  var added = List<Item>(), after = seen.last()?.id() else 0
  loop {
    limit = PageSize(run.between(1, 2))
    page = feed.page(run.state, account, after, limit)
    expect added.is_empty() or not page.entries.is_empty()
    added.extend(page.entries)
    if not page.has_more { return added }
    after = added.last()?.id() else panic("a page that has more is full")
  }
}

fn affected_in(entry: Entry) -> List<(Text, Int)> {
  entry.affected.map(each => ("{each.product}/{each.region}", Int(each.status)))
}

// `check_feed` has just read the feed.
fn check_notices(run: Run, customer: Int) {
  expect run.feeds[customer].map(item => item.id()).is_sorted()
  for which, window in run.model.windows {
    sent = run.feeds[customer].filter_map(item => {
      if item is :maintenance(entry) and entry.maintenance == "w{which}" {
        copy entry
      } else {
        none
      }
    })

    expect sent.size == window.entries[customer].size
    for i, modeled in window.entries[customer] {
      expect sent[i] == notice.Entry {
        id: sent[i].id,
        kind: modeled.kind,
        posted_at: run.model.times[modeled.slot],
        maintenance: "w{which}",
        title: "w{which}",
        message: match modeled.kind {
          :maintenance_cancelled => "Off"
          :maintenance_extended => "Longer"
          else => "Planned"
        },
        from: run.model.times[window.from],
        until: run.model.times[modeled.until],
        affected: modeled.nodes.map(offering_of),
      }
    }
  }
}

// `check_feed` has just checked which incidents the customer has been shown.
fn check_timelines(run: Run, slot: Int, customer: Int, account: Account) {
  (now, entries) = (run.model.times[slot], feed.incident_entries(run.feeds[customer]))
  for which in 0..run.model.incidents.size {
    if not entries.any(entry => entry.incident == "{which}") {
      expect timeline.of(run.state, account, "{which}", now) fails error.Error { status: 404, .. }
      continue
    }

    // Phases that start together may come in any order.
    course = timeline.of(run.state, account, "{which}", now)
    sent = course.affected.map(
      each => (each.from, "{each.product}/{each.region}", Int(each.status), each.until)
    )
    expect sent.map(each => each.0).is_sorted()
    expect sent.sorted_by(each => (each.0, each.1[..])) == run.model.phases(which, slot, customer)
    expect (course.title, course.message, course.started_at, course.resolved_at)
      == run.model.details(which)
  }
}

fn check_downtime(run: Run, period: Span, customer: Int, account: Account) {
  var total = 0, by_offering = Map<Text, Int>()
  for slot in 0..slot_count {
    (from, until) =
      (max(run.model.times[slot], period.from), min(run.model.times[slot + 1], period.until))
    if until <= from { continue }

    var is_any_down = false
    for node in run.model.uses[slot][customer] {
      is_down = run.model.is_bad(slot, node, down)
      by_offering.get_or_insert(label_of(node), 0) += if is_down {
        (until - from).micros()
      } else {
        0
      }

      is_any_down = is_any_down or is_down
    }

    if is_any_down { total += (until - from).micros() }
  }

  counted = downtime.of(run.state.records(), account.customer, period)
  expect (counted.seconds, counted.minutes) == (total / 1_000_000, total / 60_000_000)
  expect counted.products.map(each => ("{each.product}/{each.region}", each.seconds, each.minutes))
    == by_offering
      .map((label, micros) => (copy label, micros / 1_000_000, micros / 60_000_000))
      .sorted()
}

fn check_statement(run: Run, period: Span, customer: Int, account: Account) {
  nodes = List.filled_by(node_count - component_count, i => component_count + i)
  expect statement.products(run.state, account, period)
    == nodes.filter_map(node => run.model.uptime(period, customer, node))
}
