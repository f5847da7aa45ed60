import ./coast { coasts }

fn open_sea() -> Delta { Delta(Coast { ..coasts[0], islands: [] }) }

// Returns the mouths that choked.
fn grow_for(edit delta: Delta, months: Int) -> List<Mouth> {
  var choked = List<Mouth>()
  for _ in 0..months {
    if delta.grow() is some(mouth) { choked.push(mouth) }
  }

  choked
}

test "a river that's left alone builds one finger of land, which is joined to the shore" {
  var delta = open_sea()
  expect grow_for(edit delta, 300).is_empty()
  seabed = delta.waters.seabed
  mainland = seabed.joined_to(cell_count - 1)
  points = delta.courses[0].points
  expect points.size == 92
  for point in points[..points.size - 3] {
    expect chart.cell_at(point) is some(cell) and mainland[cell]
  }

  for cell in 0..cell_count {
    if seabed.is_new_land(cell) {
      expect (chart.center_of(cell).x - chart.source.x).abs() < 110.0
    }
  }
}

test "the smaller branch turns further, each to its own side" {
  var delta = open_sea()
  delta.fork(0, 20)
  expect delta.courses[1].tip.bearing.is_near(-1.0, 0.001)
  expect delta.courses[2].tip.bearing.is_near(0.25, 0.001)
}

test "four mouths make more land from the same water than one does" {
  var single = open_sea()
  _ = grow_for(edit single, 80)
  var forked = copy single
  forked.fork(0, 50)
  _ = grow_for(edit forked, 60)
  forked.fork(1, 25)
  forked.fork(0, 25)
  _ = grow_for(edit forked, 500)
  _ = grow_for(edit single, 560)
  expect forked.waters.seabed.new_hectares() * 10 > single.waters.seabed.new_hectares() * 12
}

test "each mouth delivers twenty loads a month for each of its units" {
  var delta = open_sea()
  _ = grow_for(edit delta, 60)
  delta.fork(0, 10)
  _ = grow_for(edit delta, 400)
  (weak, strong) = (delta.courses[1].tip.position, delta.courses[2].tip.position)
  expect chart.distance(weak, strong) > 250.0

  before = copy delta.waters.seabed.sediment
  _ = delta.grow()
  var loads = [0, 0]
  for cell, sediment in delta.waters.seabed.sediment {
    center = chart.center_of(cell)
    nearer = Int(chart.distance(center, strong) < chart.distance(center, weak))
    loads[nearer] += sediment - before[cell]
  }

  // A load that would drift over 2 km is lost, which happens to about 1 in 250 of a strong mouth's.
  expect loads == [200, 1794]
}

test "a small branch chokes near where it was forecast to, and gives its water back" {
  var delta = open_sea()
  _ = grow_for(edit delta, 150)
  (small, large) = delta.forecast_fork(0, 3, 600)
  expect small.chokes and not large.chokes

  delta.fork(0, 3)
  expect grow_for(edit delta, 600).map(mouth => mouth.reach) == [1]
  expect delta.river.mouths.map(mouth => mouth.flow) == [100]
  expect small.points.last() is some(end)
    and chart.distance(end, delta.courses[1].tip.position) < 25.0
  expect not delta.waters.beds.has(1)
}

test "an island is reached once, when land joins it to the shore" {
  island = Island { name: "Ahead", center: chart.point(480.0, 520.0), radius: 20.0 }
  var delta = Delta(Coast { ..coasts[0], islands: [island] })
  _ = grow_for(edit delta, 100)
  expect delta.reach_islands().is_empty()
  _ = grow_for(edit delta, 150)
  expect delta.reach_islands() == [island]
  expect delta.reach_islands().is_empty()
}
