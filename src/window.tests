const noon = Moment.epoch() + 12h

fn hour_from_noon() -> Window {
  Window { title: "Upgrade", message: "Work", components: ["web"], from: noon, until: noon + 1h }
}

test "exactly the lead time is enough" {
  hours = each(0, 1, 24)
  hour_from_noon().check_lead_time(noon - 1h * hours, hours)
  expect hour_from_noon().check_lead_time(noon - 1h * hours + 1us, hours) fails error.Error {
    status: 400,
    ..,
  }
}

test "a window can be cancelled once, up to its last instant" {
  var window = hour_from_noon()
  expect window.cancel(noon + 1h) fails error.Error { status: 409, .. }

  now = each(noon - 1h, noon, noon + 1h - 1us)
  window.cancel(now)
  expect window.cancel(now) fails error.Error { status: 409, .. }
  expect window == Window { ..hour_from_noon(), cancelled_at: now }
}

test "a window can be extended until an hour after its end, to past both that end and now" {
  var window = hour_from_noon()
  for end in [noon + 1h, noon + 3h] {
    expect window.extend(end + 1h, end + 2h) fails error.Error { status: 409, .. }

    now = end + each(-48h, -1us, 0us, 1h - 1us)
    expect window.extend(now, max(now, end)) fails error.Error { status: 400, .. }

    var shortest = copy window
    shortest.extend(now, max(now, end) + 1us)
    expect shortest == Window { ..hour_from_noon(), extended_until: max(now, end) + 1us }
    window.extend(now, end + 2h)
  }
}
