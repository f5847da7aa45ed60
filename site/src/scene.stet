// Paints a delta as a satellite would see it. The play's map and the final portrait both use this.
import browser

import ./chart { Point, point }
import ./delta { Course, Delta }
import ./graphics
import ./ground { tile_count, tile_size }
import ./palette { Palette }
import ./sea { Plumes }

// The sea and the land are slow to work out, so each is kept on a canvas of its own.
pub type Scene {
  colors: Palette,
  detail: Int,
  land: OffscreenCanvas,
  stamps: List<Int>,
  water: OffscreenCanvas,
  plumes: Plumes,
}

// The land gets `detail` pixels to a point, and the water gets one to each `water_spacing` points.
pub fn Scene.new(colors: Palette, detail: Int, water_spacing: F64) -> Scene {
  plumes = Plumes(water_spacing)
  Scene {
    colors,
    detail,
    land: graphics.hidden_canvas(chart.width * F64(detail), chart.height * F64(detail)),
    stamps: List.filled(tile_count, 0),
    water: graphics.hidden_canvas(F64(plumes.across), F64(plumes.down)),
    plumes,
  }
}

// Repaints up to `most` of the tiles that have changed, worst first, and says whether that was all.
pub fn Scene.update_land(edit self, delta: Delta, most: Int) -> Bool {
  seabed = delta.waters.seabed
  stamps = List.filled_by(tile_count, tile => ground.tile_stamp(seabed, tile))
  stale = List
    .filled_by(tile_count, tile => tile)
    .filter(tile => stamps[tile] != @stamps[tile])
    .sorted_by(tile => -(stamps[tile] - @stamps[tile]).abs())

  for tile in stale[..min(most, stale.size)] {
    (left, top) = ground.tile_corner(tile)
    pixels = ground.tile_pixels(seabed, @colors, tile, @detail)
    put_pixels(@land, pixels, tile_size * @detail, left * @detail, top * @detail)
    @stamps[tile] = stamps[tile]
  }

  stale.size <= most
}

pub fn Scene.stir_water(edit self, delta: Delta, fraction: F64) { @plumes.stir(delta, fraction) }

pub fn Scene.update_water(self, delta: Delta) {
  put_pixels(@water, @plumes.pixels(delta.waters.seabed, @colors), @plumes.across, 0, 0)
}

fn put_pixels(canvas: OffscreenCanvas, pixels: [u8], across: Int, left: Int, top: Int) {
  pen = canvas.get_context("2d") else return
  pen.put_image_data(ImageData(pixels, across), left, top)
}

// The pen has to be scaled to the chart's points.
pub fn Scene.draw(self, pen: CanvasRenderingContext2D, delta: Delta) {
  pen.draw_image(@water, 0, 0, chart.width, chart.height)
  pen.draw_image(@land, 0, 0, chart.width, chart.height)
  pen.line_cap = :round
  pen.line_join = :round
  flows = List.filled_by(delta.courses.size, reach => delta.river.flow_in(reach))

  // A channel that has silted up leaves a scar, with a string of pools along it.
  for reach, course in delta.courses {
    if flows[reach] > 0 { continue }
    trace_course(pen, course)
    stroke(pen, @colors.stubble.css(0.3), 2.6)
    pen.set_line_dash([9.0, 3.0, 2.0, 5.0, 15.0, 4.0])
    stroke(pen, @colors.pond.css(0.85), 1.2)
    pen.set_line_dash(List<F64>())
  }

  draw_channels(pen, delta, flows, @colors.forest.lit(0.8).css(0.4), 2.4)
  draw_channels(pen, delta, flows, @colors.river.css(), 0.0)
}

pub fn channel_width(flow: Int) -> F64 { 0.3 + 0.85 * F64(flow).sqrt() }

fn draw_channels(pen: CanvasRenderingContext2D, delta: Delta, flows: [Int], color: Str, bank: F64) {
  trace(pen, upriver)
  stroke(pen, color, channel_width(flows[0]) + bank)
  for reach, course in delta.courses {
    if flows[reach] == 0 { continue }
    trace_course(pen, course)
    stroke(pen, color, channel_width(flows[reach]) + bank)
  }
}

// The river's course through the old land, from the shore to the edge of the map.
pub const upriver: List<Point> = List.filled_by(32, step => {
  along = F64(step) * 3.0
  chart.source + point((along / 13.0).sin() * along * 0.2, along)
})

pub fn trace(pen: CanvasRenderingContext2D, points: [Point]) {
  pen.begin_path()
  for point in points { pen.line_to(point.x, point.y) }
}

fn trace_course(pen: CanvasRenderingContext2D, course: Course) {
  trace(pen, course.points)
  pen.line_to(course.tip.position.x, course.tip.position.y)
}

pub fn stroke(pen: CanvasRenderingContext2D, color: Str, width: F64) {
  pen.stroke_style = color
  pen.line_width = width
  pen.stroke()
}
