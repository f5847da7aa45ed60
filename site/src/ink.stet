// A pen for the marks that go over the map, which keeps them legible at any size of screen.
import browser
import math { tau }

import ./chart { Point }
import ./scene { stroke }

pub const paper = "#f4efe0"
pub const night = "rgb(5 18 28 / 0.82)"
pub const aqua = "#7fe3ff"
pub const gold = "#ffd166"
pub const alarm = "#ff7a66"

// A `pixel` is one of the screen's, measured in the chart's points.
pub data Ink { pen: CanvasRenderingContext2D, pixel: F64 }

// Shapes shrink a little with the map, so that they don't hide it on a phone.
pub fn Ink.size(self, pixels: F64) -> F64 { pixels * @pixel.pow(0.65) }

pub fn Ink.arc(self, center: Point, radius: F64, from: F64, to: F64, color: Str, width: F64) {
  @pen.begin_path()
  @pen.arc(center.x, center.y, radius, from, to)
  stroke(@pen, color, @size(width))
}

pub fn Ink.ring(self, center: Point, radius: F64, color: Str, width: F64) {
  @arc(center, radius, 0.0, tau, color, width)
}

pub fn Ink.disc(self, center: Point, radius: F64, color: Str) {
  @pen.begin_path()
  @pen.arc(center.x, center.y, radius, 0, tau)
  @pen.fill_style = color
  @pen.fill()
}

pub fn Ink.line(self, points: [Point], color: Str, width: F64) {
  scene.trace(@pen, points)
  stroke(@pen, color, @size(width))
}

// Dashes that are `on` and `off` pixels long, and that have crawled `shift` pixels along the line.
pub fn Ink.dash(self, on: F64, off: F64, shift: F64 = 0.0) {
  @pen.set_line_dash([@size(on), @size(off)])
  @pen.line_dash_offset = -@size(shift)
}

pub fn Ink.solid(self) { @pen.set_line_dash(List<F64>()) }

pub fn Ink.set_opacity(self, opacity: F64) { @pen.global_alpha = opacity }

// Writes with a dark edge, and moves the words in if they'd run off the map.
pub fn Ink.write(self, words: Str, at: Point, color: Str, pixels: F64) {
  height = pixels * @pixel.pow(0.85)
  @pen.font = "600 {height}px system-ui, sans-serif"
  @pen.text_align = :center
  @pen.text_baseline = :middle
  margin = min(@pen.measure_text(words).width + height, chart.width) / 2.0
  (x, y) = (at.x.clamp(margin, chart.width - margin), at.y.clamp(height, chart.height - height))
  @pen.stroke_style = night
  @pen.line_width = height * 0.28
  @pen.stroke_text(words, x, y)
  @pen.fill_style = color
  @pen.fill_text(words, x, y)
}
