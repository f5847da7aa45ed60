// What the land looks like from above. Noise bends its outline by up to two cells, either way.
import ./chart { cell_size, columns, rows }
import ./palette { Palette }
import ./seabed { Seabed }
import ./texture { Color, hash, noise, ramp, rough_noise, whole }

// The land is painted in square tiles of this many points, so that only those that change need be.
pub const tile_size = 40
pub const tiles_across = 24
pub const tile_count = tiles_across * 20
const cells_per_tile = 10

// A grid's value at a point, blended from the four cells around it.
pub fn sample(grid: [Int], x: F64, y: F64) -> F64 {
  u = (x / cell_size - 0.5).clamp(0.0, F64(columns) - 1.001)
  v = (y / cell_size - 0.5).clamp(0.0, F64(rows) - 1.001)
  cell = whole(v) * columns + whole(u)
  (across, down) = (u - u.floor(), v - v.floor())
  upper = F64(grid[cell]) * (1.0 - across) + F64(grid[cell + 1]) * across
  lower = F64(grid[cell + columns]) * (1.0 - across) + F64(grid[cell + columns + 1]) * across
  upper * (1.0 - down) + lower * down
}

pub fn tile_corner(tile: Int) -> (Int, Int) {
  (tile % tiles_across * tile_size, tile / tiles_across * tile_size)
}

// A number that's 0 for a tile of open sea, and that grows as land forms or rises in or near it.
// Fresh land counts for more than sediment on top of old.
pub fn tile_stamp(seabed: Seabed, tile: Int) -> Int {
  (left, top) = (tile % tiles_across * cells_per_tile, tile / tiles_across * cells_per_tile)
  var stamp = 0
  for row in max(top - 2, 0)..min(top + cells_per_tile + 2, rows) {
    for column in max(left - 2, 0)..min(left + cells_per_tile + 2, columns) {
      height = seabed.sediment[row * columns + column] - seabed.depth[row * columns + column]
      if height >= 0 { stamp += 60 + min(height, 300) }
    }
  }

  stamp
}

// A tile's pixels, at `detail` of them to a point. The sea is left clear.
pub fn tile_pixels(seabed: Seabed, colors: Palette, tile: Int, detail: Int) -> List<u8> {
  (left, top) = tile_corner(tile)
  side = tile_size * detail
  var bytes = List.filled(side * side * 4, u8(0))
  for row in 0..side {
    y = F64(top) + (F64(row) + 0.5) / F64(detail)
    for column in 0..side {
      x = F64(left) + (F64(column) + 0.5) / F64(detail)
      bent_x = x + (noise(x, y, 3.1, 1) - 0.5) * 5.0
      bent_y = y + (noise(y, x, 3.1, 2) - 0.5) * 5.0
      depth = sample(seabed.depth, bent_x, bent_y) - 0.5
      height = sample(seabed.sediment, bent_x, bent_y) - depth
      if height <= 0.0 { continue }

      color = if depth > 0.0 {
        new_land(colors, x, y, height)
      } else {
        old_land(colors, x, y, -depth, height + depth)
      }

      grain = 0.9 + 0.2 * noise(x, y, 0.9, 3)
      color.lit(grain).put(
        edit bytes,
        row * side + column,
        ramp(height, 0.0, if depth > 3.0 { 5.0 } else { 1.0 }),
      )
    }
  }

  bytes
}

// Mudflats turn to marsh, meadow and forest as sediment piles up. The highest ground is farmed.
fn new_land(colors: Palette, x: F64, y: F64, height: F64) -> Color {
  patches = rough_noise(x, y, 19.0, 4)
  growth = height / (1.0 + height / 330.0) * (0.1 + 2.9 * patches * patches)
  wild = colors.mud
    .mix(colors.marsh, ramp(growth, 4.0, 22.0))
    .mix(colors.meadow, ramp(growth, 25.0, 80.0))
    .mix(colors.forest, ramp(growth, 70.0, 190.0))

  inland = ramp(chart.distance(chart.point(x, y), chart.source), 330.0, 60.0)
  farming = ramp(height, 110.0, 200.0) * inland
  land = if farming > 0.0 { farmed(colors, wild, x, y, farming) } else { wild }
  land.mix(colors.pond, wetness(x, y, height))
}

// Low ground is threaded with tidal creeks and dotted with ponds.
fn wetness(x: F64, y: F64, height: F64) -> F64 {
  lowness = ramp(height, 130.0, 10.0)
  if lowness == 0.0 { return 0.0 }
  creeks = ramp((rough_noise(x, y, 21.0, 8) - 0.5).abs(), 0.024 * lowness, 0.0)
  ponds = ramp(noise(x, y, 4.3, 11) * noise(y, x, 17.0, 12), 0.56, 0.6)
  max(creeks * 0.8, ponds) * min(lowness * 2.0, 1.0) * ramp(height, 3.0, 12.0)
}

// Covers about `share` of the land in narrow fields, which lie a different way in each district.
fn farmed(colors: Palette, wild: Color, x: F64, y: F64, share: F64) -> Color {
  slant = F64(whole(noise(x, y, 60.0, 13) * 5.0)) * 0.35 - 0.7
  strip = whole((x + y * slant) / 3.2)
  plot = whole((y - x * slant) / 6.0 + hash(strip, 0))
  if hash(strip, plot) > share * 0.8 { return wild }
  wild.mix(colors.meadow.mix(colors.stubble, hash(plot, strip)), 0.7)
}

// Dry hills behind a beach, which turn green where the river has been.
fn old_land(colors: Palette, x: F64, y: F64, height: F64, sediment: F64) -> Color {
  relief = ridges(x, y)
  slope = (relief - ridges(x - 0.8, y - 0.8)) * ramp(height, 0.0, 12.0)
  scrub = ramp(rough_noise(x, y, 13.0, 17) + sediment / 400.0, 0.5, 0.8)
  hills = colors.desert.mix(colors.rock, ramp(relief, 0.6, 1.0)).mix(colors.marsh, scrub * 0.7)

  valley = ramp((x - chart.source.x).abs() + relief * 60.0, 150.0, 95.0) * ramp(y, 640.0, 690.0)
  land = hills.lit(1.0 + slope * 1.7)
  settled = if valley > 0.0 {
    land.mix(farmed(colors, colors.forest, x, y, 1.0), valley)
  } else {
    land
  }

  settled.mix(colors.sand, ramp(height, 4.0, 1.0) * ramp(sediment, 60.0, 0.0))
}

fn ridges(x: F64, y: F64) -> F64 { 1.0 - (rough_noise(x, y, 42.0, 20) - 0.5).abs() * 4.0 }
