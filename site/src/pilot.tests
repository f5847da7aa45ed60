import ./coast { coasts }
import ./river

fn played(coast: coast.Coast) -> Game {
  var game = Game(coast), pilot = Pilot()
  while not game.is_over() {
    pilot.act(edit game)
    _ = game.tick()
  }

  game
}

test "every coast can be won with the player's own two moves" {
  set_time_limit(120s)
  game = played(coasts[each(0..coasts.size)])
  expect game.stars() == 3 and game.shipping.months_waited == 0

  // A real delta has grown: some channels have silted up, and all of its land is near a channel.
  expect game.delta.river.forks.size > game.mouths().size
  points = game.delta.courses.flat_map(course => course.points)
  for cell in 0..chart.cell_count by 7 {
    if not game.delta.waters.seabed.is_new_land(cell) { continue }
    expect points.any(point => chart.distance(point, chart.center_of(cell)) < 85.0)
  }
}

// The meters along the line that the map draws from the old shore to a mouth.
fn drawn_meters(delta: delta.Delta, mouth: river.Mouth) -> F64 {
  var meters = 0.0, last = chart.source
  for reach in mouth.upstream + [mouth.reach] {
    for point in delta.courses[reach].points + [delta.courses[reach].tip.position] {
      meters += chart.distance(last, point) * 25.0
      last = point
    }
  }

  meters
}

// Each month's step is rounded to a meter, and the line cuts the corners between its points.
test "every channel is as long as the line that's drawn for it, to within 1%" {
  set_time_limit(120s)
  game = played(coasts[each(0..coasts.size)])
  for mouth in game.mouths() {
    expect drawn_meters(game.delta, mouth).is_near(F64(mouth.length), F64(mouth.length) / 100.0)
  }
}

test "no coast is won by leaving the river alone" {
  set_time_limit(120s)
  var game = Game(coasts[each(0..coasts.size)])
  while not game.is_over() { _ = game.tick() }
  expect not game.meets(:islands) and not game.meets(:land)
}
