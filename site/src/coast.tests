test "every island is land, and starts out cut off from the shore" {
  coast = coasts[each(0..coasts.size)]
  seabed = coast.seabed()
  mainland = seabed.joined_to(chart.cell_count - 1)
  expect seabed.new_hectares() == 0
  for island in coast.islands {
    cell = chart.cell_at(island.center) else panic("{island.name} is off the map")
    expect seabed.is_land(cell) and not mainland[cell]
  }
}

test "the river meets the sea at its source" {
  seabed = coasts[each(0..coasts.size)].seabed()
  expect chart.cell_at(chart.source + point(0.0, 4.0)) is some(inland) and seabed.is_land(inland)
  expect chart.cell_at(chart.source - point(0.0, 4.0)) is some(sea) and not seabed.is_land(sea)
}
