type Second = Int where 0 <= it <= 5
type Color = red | green | blue

test "a history agrees with a list that has a value for each second" (sets: [(Second, Color)]) {
  var history = History<Color> { first: :red }, model = List.filled(7, Color.red)
  for (since, color) in sets {
    history.set(Moment.from_seconds(since), color)
    for second in since..7 { model[second] = color }
  }

  expect history.at(Moment.from_seconds(-1)) == :red
  expect history.current() == model[6]
  for second, color in model {
    time = Moment.from_seconds(second)
    wait = model[second..].find_where(later => later != color)
    expect history.at(time) == color
    expect history.next_change(time) == (wait.map(n => time + 1s * n) else spans.latest)
  }
}
