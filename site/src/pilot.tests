import ./coast { coasts }

fn played(coast: coast.Coast) -> Game {
  var game = Game(coast), pilot = Pilot()
  while not game.is_over() {
    pilot.act(edit game)
    _ = game.tick()
  }

  game
}

test "every coast can be won with the player's own two moves" {
  set_time_limit(120s)
  game = played(coasts[each(0..coasts.size)])
  expect game.stars() == 3 and game.months_waited == 0

  // A real delta has grown: some channels have silted up, and all of its land is near a channel.
  expect game.delta.river.forks.size > game.mouths().size
  points = game.delta.courses.flat_map(course => course.points)
  for cell in 0..chart.cell_count by 7 {
    if not game.delta.waters.seabed.is_new_land(cell) { continue }
    expect points.any(point => chart.distance(point, chart.center_of(cell)) < 85.0)
  }
}

test "no coast is won by leaving the river alone" {
  set_time_limit(120s)
  var game = Game(coasts[each(0..coasts.size)])
  while not game.is_over() { _ = game.tick() }
  expect not game.meets(:islands) and not game.meets(:land)
}
