// The seabed, and the sediment that turns it into land. Both are measured in loads.
import ./chart { Spot, cell_count, columns, rows }

// Sediment settles no more than this many cells from its mouth, along either axis.
pub const plume_reach = 20

pub type Offset = Int where -plume_reach <= it <= plume_reach

// How far one load is carried from its mouth, in cells.
pub data Drift { across: Offset, down: Offset }

// A cell's `depth` is how many loads it takes to fill it. It's 0 or less for the old land.
pub type Seabed { pub readonly depth: List<Int>, pub readonly sediment: List<Int> }
  claim @depth.size == cell_count and @sediment.size == cell_count
  claim every loads in @sediment { loads >= 0 }

pub fn Seabed.new(take depth: List<Int>) -> Seabed {
  require depth.size == cell_count
  claim result.depth == depth and result.sediment.all(loads => loads == 0)

  Seabed { depth, sediment: List.filled(cell_count, 0) }
}

pub fn Seabed.is_land(self, cell: Int) -> Bool { @sediment[cell] >= @depth[cell] }

pub fn Seabed.is_old_land(self, cell: Int) -> Bool { @depth[cell] <= 0 }

pub fn Seabed.is_new_land(self, cell: Int) -> Bool {
  claim result == (0 < @depth[cell] <= @sediment[cell])

  @is_land(cell) and not @is_old_land(cell)
}

// How much of the water has been filled in, from 0 for untouched sea to 1 for land.
pub fn Seabed.fullness(self, cell: Int) -> F64 {
  if @is_land(cell) { 1.0 } else { F64(@sediment[cell]) / F64(@depth[cell]) }
}

// The cells of sea that sediment has filled.
pub spec fn Seabed.filled_cells(self) -> Int {
  range_list(0, cell_count)
    .count(cell => 0 <= cell < cell_count and 0 < @depth[cell] <= @sediment[cell])
}

pub fn Seabed.new_hectares(self) -> Int {
  claim result == @filled_cells()

  var hectares = 0
  for cell in 0..cell_count {
    if @is_new_land(cell) { hectares += 1 }
  }

  hectares
}

fn landing(mouth: Spot, drift: Drift) -> Int? {
  spec column = mouth.column + drift.across
  spec row = mouth.row + drift.down
  claim (result is not none) == (0 <= column < columns and 0 <= row < rows)
  claim if result is some(cell) { cell % columns == column and cell / columns == row }

  Spot { column: mouth.column + drift.across, row: mouth.row + drift.down }.cell()
}

pub spec fn is_in_plume(cell: Int, mouth: Spot) -> Bool {
  -20 <= cell % columns - mouth.column <= 20 and -20 <= cell / columns - mouth.row <= 20
}

pub spec fn Seabed.loads_in(self, area: Set<Int>) -> Int {
  range_list(0, cell_count)
    .sum(cell => if area.has(cell) and 0 <= cell < cell_count { @sediment[cell] } else { 0 })
}

pub spec fn touches_plume(area: Set<Int>, mouth: Spot) -> Bool {
  any cell in 0..cell_count { area.has(cell) and is_in_plume(cell, mouth) }
}

// Lets one load settle for each drift. Those that are carried off the map are lost.
pub fn Seabed.deliver(edit self, mouth: Spot, drifts: [Drift]) {
  proved require @sediment.sum() + drifts.size <= Int.max_value()
  proved require mouth.column.abs() <= 2 * columns and mouth.row.abs() <= 2 * rows
  claim never panics
  claim @depth == old @depth
  claim every cell in 0..cell_count {
    @sediment[cell] == old @sediment[cell] + drifts.count(drift => landing(mouth, drift) == cell)
  }

  claim every cell in 0..cell_count {
    is_in_plume(cell, mouth) or @sediment[cell] == old @sediment[cell]
  }

  claim @sediment.sum() <= old @sediment.sum() + drifts.size
  claim every area: Set<Int> {
    @loads_in(area) - old @loads_in(area)
      <= if touches_plume(area, mouth) { drifts.size } else { 0 }
  }

  for drift in drifts {
    if landing(mouth, drift) is some(cell) { @sediment[cell] += 1 }
  }
}

pub spec data Way { cells: List<Int> }

spec fn share_a_side(a: Int, b: Int) -> Bool {
  (a / columns - b / columns).abs() + (a % columns - b % columns).abs() == 1
}

spec fn Seabed.is_dry(self, cell: Int) -> Bool {
  0 <= cell < cell_count and @sediment[cell] >= @depth[cell]
}

spec fn Seabed.is_way(self, cells: [Int], from: Int, to: Int) -> Bool {
  cells.first() == from
    and cells.last() == to
    and (every cell in cells { @is_dry(cell) })
    and every i in 1..cells.size { share_a_side(cells[i - 1], cells[i]) }
}

// Someone could walk from one cell to the other, by the cells' sides, without crossing any water.
pub spec fn Seabed.is_joined(self, from: Int, to: Int) -> Bool {
  opaque
  any way: Way { @is_way(way.cells, from, to) }
}

// Says of each cell whether there's a way over land to it from `start`.
pub fn Seabed.joined_to(self, start: Int) -> List<Bool> {
  require 0 <= start < cell_count
  claim never panics
  claim result.size == cell_count
    and every cell, is_found in result { is_found == @is_joined(start, cell) }

  var is_found = List.filled(cell_count, false)
  var waiting: List<Int> = [start]
  proof a_way_begins(self, start)
  while waiting.pop() is some(cell) {
    // All that's found is joined to the start, and so is any land that's waiting.
    invariant every found in 0..cell_count { not is_found[found] or @is_joined(start, found) }
    invariant every next in waiting {
      0 <= next < cell_count and (not @is_dry(next) or @is_joined(start, next))
    }

    // No land beside what's found has been forgotten.
    invariant not @is_dry(start) or is_found[start] or waiting.has(start)
    invariant every found in 0..cell_count {
      every next in 0..cell_count {
        if is_found[found] and share_a_side(found, next) and @is_dry(next) {
          is_found[next] or waiting.has(next)
        }
      }
    }

    if is_found[cell] or not @is_land(cell) { continue }
    proof a_way_goes_on(self, start, cell)
    is_found[cell] = true
    if cell % columns > 0 { waiting.push(cell - 1) }
    if cell % columns < columns - 1 { waiting.push(cell + 1) }
    if cell / columns > 0 { waiting.push(cell - columns) }
    if cell / columns < rows - 1 { waiting.push(cell + columns) }
  }

  proof no_way_leaves(self, start, is_found)
  is_found
}

proof fn a_way_begins(seabed: Seabed, start: Int) {
  claim if seabed.is_dry(start) { seabed.is_joined(start, start) }

  prove if seabed.is_dry(start) { seabed.is_way(Way { cells: [start] }.cells, start, start) }
}

proof fn a_way_goes_on(seabed: Seabed, start: Int, cell: Int) {
  require seabed.is_joined(start, cell)
  claim every next in 0..cell_count {
    if share_a_side(cell, next) and seabed.is_dry(next) { seabed.is_joined(start, next) }
  }

  prove every way: Way {
    every next in 0..cell_count {
      if seabed.is_way(way.cells, start, cell)
          and share_a_side(cell, next)
          and seabed.is_dry(next) {
        seabed.is_joined(start, next)
      }
    }
  } by {
    prove seabed.is_way(Way { cells: way.cells + [next] }.cells, start, next)
  }
}

// If some cells take in the start and all the land beside them, every way stays among them.
proof fn no_way_leaves(seabed: Seabed, start: Int, is_found: [Bool]) {
  require is_found.size == cell_count and (not seabed.is_dry(start) or is_found[start])
  require every found in 0..cell_count {
    every next in 0..cell_count {
      if is_found[found] and share_a_side(found, next) and seabed.is_dry(next) { is_found[next] }
    }
  }

  claim every cell in 0..cell_count { is_found[cell] or not seabed.is_joined(start, cell) }
}

// More sediment never takes any land away, or cuts it off.
pub proof fn land_lasts(before: Seabed, after: Seabed) {
  require after.depth == before.depth
  require every cell in 0..cell_count { after.sediment[cell] >= before.sediment[cell] }
  claim after.filled_cells() >= before.filled_cells()
  claim every from in 0..cell_count {
    every to in 0..cell_count { after.is_joined(from, to) or not before.is_joined(from, to) }
  }
}
