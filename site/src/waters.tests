import ./chart { point }
import ./coast { coasts }

fn open_sea(current: F64 = 0.0) -> Waters { Waters(Coast { ..coasts[0], islands: [], current }) }

fn tip_at(x: F64, y: F64, bearing: F64 = 0.0) -> Tip {
  Tip { reach: 1, position: point(x, y), bearing, heading: bearing }
}

fn grown(waters: Waters, take tip: Tip, flow: Int, months: Int) -> Tip {
  for _ in 0..months { _ = waters.steer(edit tip, flow) }
  tip
}

test "a channel with sixteen times the water grows twice as fast, and all are slower offshore" {
  expect speed(16, 100.0).is_near(2.0 * speed(1, 100.0), 0.0001)
  expect speed(16, 650.0).is_near(speed(16, 0.0) / 2.0, 0.0001)
  expect grown(open_sea(), tip_at(480.0, 66.0), 16, 1).traveled.is_near(0.345, 0.0001)
}

test "a current sweeps a weak channel further than a strong one of the same length" {
  waters = open_sea(current: 1.0)
  calm = grown(open_sea(), tip_at(480.0, 600.0), 64, 200).position.x
  strong = grown(waters, tip_at(480.0, 600.0), 64, 200).position.x
  weak = grown(waters, tip_at(480.0, 600.0), 4, 400).position.x
  expect calm < strong < weak
}

test "a channel that would just miss an island is drawn to it" {
  island = Island { name: "Lure", center: point(530.0, 450.0), radius: 20.0 }
  var waters = Waters(Coast { ..coasts[0], islands: [island] })
  lured = grown(waters, tip_at(480.0, 600.0), 27, 280)
  waters.unreached.clear()
  passing = grown(waters, tip_at(480.0, 600.0), 27, 280)
  expect chart.distance(lured.position, island.center) < 40.0
  expect chart.distance(passing.position, island.center) > 50.0
}

test "a channel silts up against another, and doesn't cross it" {
  var waters = open_sea()
  for x in 0..960 { waters.carve(Tip { ..tip_at(F64(x), 500.0), reach: 7 }) }
  var tip = tip_at(480.0, 514.0)
  expect waters.steer(edit tip, 50) == Wear { meters: 0, silt: 450, muddiness: 3 }
  for _ in 0..600 {
    _ = waters.steer(edit tip, 50)
    expect tip.position.y > 504.0
  }
}

test "no channel leaves the map" {
  waters = open_sea()
  for x in 20..960 by 115 {
    for degrees in -120..=120 by 15 {
      start = tip_at(F64(x), 60.0, bearing: F64(degrees).to_radians())
      expect chart.cell_at(grown(waters, start, 100, 400).position) is not none
    }
  }
}

test "a channel that's shut in doesn't double back toward the river" {
  var waters = open_sea()
  for along in 0..200 {
    for (x, y) in [
      (472.0, 500.0 + F64(along)),
      (492.0, 500.0 + F64(along)),
      (380.0 + F64(along), 500.0),
    ] {
      waters.carve(Tip { ..tip_at(x, y), reach: 7 })
    }
  }

  expect grown(waters, tip_at(482.0, 520.0), 50, 300).position.y < 530.0
}
