// The map's measurements. Positions are in points, with y running down toward the old shore.
import vectors

pub type Point = vectors.Vec2<F64>

pub const width = 960.0
pub const height = 800.0
pub const meters_per_point = 25.0

// The seabed is a grid of cells, each of which is a hectare.
pub const cell_size = 4.0
pub const columns = 240
pub const rows = 200
pub const cell_count = columns * rows
pub const cells_per_square_km = 100

// Where the river first meets the sea.
pub const source = point(480.0, 716.0)

pub fn point(x: F64, y: F64) -> Point { vectors.vec2(x, y) }

pub fn distance(a: Point, b: Point) -> F64 {
  claim not (result < 0.0)

  (a - b).length()
}

// Headings are in radians, clockwise from straight out to sea.
pub fn direction(heading: F64) -> Point { point(heading.sin(), -heading.cos()) }

// Whether the line from a to b goes across the one from c to d. Sharing an end doesn't count.
pub fn lines_cross(a: Point, b: Point, c: Point, d: Point) -> Bool {
  side(a, b, c) * side(a, b, d) < 0.0 and side(c, d, a) * side(c, d, b) < 0.0
}

// Its sign says which side of a line a point is on.
fn side(from: Point, to: Point, at: Point) -> F64 {
  (to.x - from.x) * (at.y - from.y) - (to.y - from.y) * (at.x - from.x)
}

// A place in the grid, which may be off the map.
pub data Spot { column: Int, row: Int }

pub fn spot_at(position: Point) -> Spot {
  Spot {
    column: (position.x / cell_size).floor().to_int_clamped(-columns, 2 * columns),
    row: (position.y / cell_size).floor().to_int_clamped(-rows, 2 * rows),
  }
}

pub fn Spot.cell(self) -> Int? {
  if 0 <= @column < columns and 0 <= @row < rows { @row * columns + @column } else { none }
}

pub fn cell_at(position: Point) -> Int? { spot_at(position).cell() }

pub fn center_of(cell: Int) -> Point {
  point(F64(cell % columns) + 0.5, F64(cell / columns) + 0.5) * cell_size
}

expect cell_at(point(7.9, 4.0)) == 241
expect cell_at(point(-0.1, 4.0)) is none and cell_at(point(width, 4.0)) is none
expect center_of(241) == point(6.0, 6.0)

test "lines cross only if each goes right across the other" {
  (left, right) = (point(0.0, 2.0), point(4.0, 2.0))
  expect lines_cross(left, right, point(1.0, 0.0), point(2.0, 3.0))
  expect not lines_cross(left, right, point(1.0, 0.0), point(2.0, 1.9))
  expect not lines_cross(left, right, point(5.0, 0.0), point(5.0, 3.0))
  expect not lines_cross(left, right, right, point(2.0, 3.0))
}
