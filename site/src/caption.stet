// The lettering on a portrait: its title, the islands' names, a grid and a scale.
import browser

import ./chart { point }
import ./game { Game }
import ./ink { night, paper }
import ./scene { stroke, trace }

const serif = `"Iowan Old Style", "Palatino Linotype", Palatino, Georgia, "Liberation Serif", serif`
const margin = 30.0
const scale_km = 4.0
const scale_length = scale_km * 1000.0 / chart.meters_per_point

// What the delta came to, in a line.
pub fn summary(game: Game) -> Text {
  mouths = game.mouths().size.with_noun("mouth", "mouths")
  islands = "{game.reached_count()} of {game.coast().islands.size} islands"
  "{game.square_km()} km² of new land · {mouths} · {islands}"
}

// The pen has to be scaled to the chart's points.
pub fn draw(pen: CanvasRenderingContext2D, game: Game, bands: Str) {
  draw_grid(pen)
  pen.shadow_color = "rgb(0 8 16 / 0.9)"
  pen.shadow_blur = 10
  pen.fill_style = paper
  pen.text_align = :center
  pen.font = "italic 15px {serif}"
  for island in game.coast().islands {
    pen.fill_text(island.name, island.center.x, island.center.y - island.radius * 1.3 - 6.0)
  }

  pen.shadow_color = "transparent"
  draw_title(pen, game.coast().name, summary(game))
  draw_scale(pen, "A Hundred Mouths · year {game.year()} · {bands.lower_ascii()}")
}

// A dark plate goes under the lettering, since a plume can be nearly as pale as that is.
fn draw_plate(pen: CanvasRenderingContext2D, left: F64, top: F64, width: F64) {
  pen.begin_path()
  pen.round_rect(left - 12.0, top, width + 24.0, margin + 62.0 - top, 6.0)
  pen.fill_style = night
  pen.fill()
  pen.fill_style = paper
}

fn width_in(pen: CanvasRenderingContext2D, font: Str, words: Str) -> F64 {
  pen.font = font
  pen.measure_text(words).width
}

fn draw_title(pen: CanvasRenderingContext2D, title: Str, figures: Str) {
  (title_font, figures_font) = ("34px {serif}", "13px system-ui, sans-serif")
  width = max(width_in(pen, title_font, title), width_in(pen, figures_font, figures))
  draw_plate(pen, margin, margin - 10.0, width)
  pen.text_align = :left
  pen.font = title_font
  pen.fill_text(title, margin, margin + 26.0)
  pen.font = figures_font
  pen.fill_text(figures, margin, margin + 50.0)
}

// There's a small cross wherever the lines of a grid would meet.
fn draw_grid(pen: CanvasRenderingContext2D) {
  for column in 1..6 {
    for row in 1..5 {
      at = point(F64(column), F64(row)) * scale_length
      for arm in [point(4.0, 0.0), point(0.0, 4.0)] {
        trace(pen, [at - arm, at + arm])
        stroke(pen, "rgb(255 255 255 / 0.4)", 0.6)
      }
    }
  }
}

fn draw_scale(pen: CanvasRenderingContext2D, credit: Str) {
  (right, y) = (chart.width - margin, margin + 24.0)
  left = right - scale_length
  font = "11px system-ui, sans-serif"
  width = max(width_in(pen, font, credit), scale_length)
  draw_plate(pen, right - width, margin, width)
  trace(pen, [point(left, y - 5.0), point(left, y), point(right, y), point(right, y - 5.0)])
  stroke(pen, paper, 1.0)
  pen.font = font
  pen.text_align = :center
  pen.fill_text("{scale_km} km", (left + right) / 2.0, y - 6.0)
  pen.text_align = :right
  pen.fill_text(credit, right, margin + 50.0)
}
