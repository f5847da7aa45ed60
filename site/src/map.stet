// The live map: a canvas that follows the game, and that takes a press anywhere as a fork.
import browser

import ./backdrop { Backdrop }
import ./chart
import ./graphics
import ./ink { Ink }
import ./lookback
import ./marks
import ./pulse { Pulse }
import ./session

// A canvas that isn't laid out yet has no width, and still needs some pixels to paint on. More than
// two for each of the chart's points would be finer than the land is ever painted.
const fewest_pixels_across = 240
const most_pixels_across = 1920

// On a canvas that's wider than this, land with one pixel to a point would look blurred.
const widest_for_coarse_land = 1200

// On a map that's narrower than this the marks shrink along with it, or they'd hide the delta.
const narrowest_for_full_marks = 240

// Gives the canvas a pixel for each of the screen's, within those limits. Returns whether that
// changed it.
fn fit(canvas: HTMLCanvasElement) -> Bool {
  wanted = (F64(canvas.client_width) * window.device_pixel_ratio).to_int_clamped(
    fewest_pixels_across, most_pixels_across,
  )
  height = (F64(wanted) * chart.height / chart.width).to_int_clamped()
  if canvas.width == wanted and canvas.height == height { return false }
  canvas.width = wanted
  canvas.height = height
  true
}

// The marks change only when this does. A move shows in the pulse, even if the game is paused
// before its next tick.
data Instant { ticks: Int, pulse: Pulse }

// Draws each frame in which there's something new to show.
fn follow_game(canvas: HTMLCanvasElement) {
  graphics.count_losses_of(canvas)
  pen = canvas.get_context("2d") else return
  _ = fit(canvas)
  var backdrop = Backdrop(session.game, if canvas.width > widest_for_coarse_land { 2 } else { 1 })
  var drawn: Instant? = none, seen_jumps = lookback.jumps, now_ms = 0.0
  loop {
    if lookback.jumps != seen_jumps {
      seen_jumps = lookback.jumps
      backdrop.jump()
    }

    instant = Instant { ticks: session.game.ticks, pulse: session.game.pulse }
    if fit(canvas) or drawn != instant or backdrop.is_behind() {
      backdrop.update_land(session.game, is_clock_stopped: session.screen is :paused | :portrait)
      backdrop.update_water(session.game, now_ms)
      draw(canvas, pen, backdrop)
      drawn = instant
    }

    now_ms = await Window.next_frame()
  }
}

fn draw(canvas: HTMLCanvasElement, pen: CanvasRenderingContext2D, backdrop: Backdrop) {
  scale = F64(canvas.width) / chart.width
  pen.set_transform(scale, 0, 0, scale, 0, 0)
  backdrop.draw(pen, session.game)
  ink = Ink { pen, pixel: chart.width / F64(max(canvas.client_width, narrowest_for_full_marks)) }
  marks.draw_islands(ink, session.game)
  if session.screen == :menu or lookback.watch.running or session.game.is_over() { return }
  marks.draw_ripples(ink, session.game, session.entries)
  marks.draw_play(ink, session.game)
}

pub view LiveMap() {
  <canvas
    key={(session.round, graphics.losses)}
    class="map"
    role="img"
    aria-label="Map of the delta"
    on.pointerdown={if event.button == 0 { session.press_map(event) }}
    on.mount={await follow_game(element)}
  ></canvas>
}
