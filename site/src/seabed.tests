// A sea two loads deep, with old land along its last row.
fn shallow_sea() -> Seabed {
  Seabed(List.filled_by(cell_count, cell => if cell / columns == rows - 1 { 0 } else { 2 }))
}

fn fill(edit seabed: Seabed, column: Int, row: Int) {
  seabed.deliver(Spot { column, row }, List.filled(2, Drift { across: 0, down: 0 }))
}

test "a cell becomes land once it has been given as many loads as it's deep" {
  var seabed = shallow_sea()
  mouth = Spot { column: 10, row: 5 }
  cell = 3 * columns + 11
  seabed.deliver(mouth, [Drift { across: 1, down: -2 }])
  expect seabed.fullness(cell) == 0.5 and seabed.new_hectares() == 0
  seabed.deliver(mouth, [Drift { across: 1, down: -2 }])
  expect seabed.is_new_land(cell) and seabed.new_hectares() == 1
}

test "a load that drifts off one side of the map doesn't come back on the other" {
  var seabed = shallow_sea()
  seabed.deliver(Spot { column: 0, row: 5 }, [Drift { across: -1, down: 0 }])
  expect seabed.sediment.sum() == 0
}

test "sediment on the old land doesn't make it new" {
  var seabed = shallow_sea()
  fill(edit seabed, 4, rows - 1)
  expect seabed.new_hectares() == 0
}

test "land is joined by its sides, and not by its corners" {
  var seabed = shallow_sea()
  shore = cell_count - 1
  fill(edit seabed, 4, rows - 2)
  fill(edit seabed, 5, rows - 3)
  expect not seabed.joined_to(shore)[(rows - 3) * columns + 5]
  fill(edit seabed, 5, rows - 2)
  expect seabed.joined_to(shore)[(rows - 3) * columns + 5]
}
