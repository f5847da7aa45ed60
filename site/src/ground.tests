import ./coast { coasts }
import ./delta { Delta }

fn has_land_near(seabed: Seabed, x: Int, y: Int) -> Bool {
  for row in y / 4 - 2..=y / 4 + 2 {
    for column in x / 4 - 2..=x / 4 + 2 {
      if chart.Spot { column, row }.cell() is some(cell) and seabed.is_land(cell) { return true }
    }
  }

  false
}

test "land is painted only where there is some, and a tile with none needs no paint" {
  var delta = Delta(coasts[0])
  for _ in 0..300 { _ = delta.grow() }
  seabed = delta.waters.seabed

  var painted = 0
  for tile in 0..tile_count {
    (left, top) = tile_corner(tile)
    pixels = tile_pixels(seabed, palette.natural, tile, 1)
    for pixel in 0..tile_size * tile_size {
      if pixels[pixel * 4 + 3] == 0 { continue }
      painted += 1
      expect has_land_near(seabed, left + pixel % tile_size, top + pixel / tile_size)
      expect tile_stamp(seabed, tile) > 0
    }
  }

  // A cell is sixteen pixels, and the picture has as much land as the seabed, to within 2%.
  land = List.filled_by(chart.cell_count, cell => cell).count(cell => seabed.is_land(cell)) * 16
  expect (painted - land).abs() * 50 < land
}
