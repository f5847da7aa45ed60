// The live map: a canvas that follows the game, and that takes a press anywhere as a fork.
import browser

import ./chart
import ./game { ticks_per_month }
import ./graphics
import ./ground
import ./ink { Ink }
import ./lookback
import ./marks
import ./palette
import ./scene { Scene }
import ./session

// A frame repaints no more of the land than this, and leaves the rest for the next. It can take
// longer over a jump in time, when there's no needle to keep moving.
const pixels_per_frame = 20_000
const pixels_after_jump = 80_000

// The water changes slowly, so it's worked out only once in this many milliseconds.
const water_interval = 120.0

// After a jump, the old plumes are thrown away, and new ones build up over this many frames.
const fresh_stirs = 6

// Gives the canvas a pixel for each of the screen's, up to two for each point. Returns whether
// that changed it.
fn fit(canvas: HTMLCanvasElement) -> Bool {
  wanted = (F64(canvas.client_width) * window.device_pixel_ratio).to_int_clamped(240, 1920)
  height = (F64(wanted) * chart.height / chart.width).to_int_clamped()
  if canvas.width == wanted and canvas.height == height { return false }
  canvas.width = wanted
  canvas.height = height
  true
}

fn follow_game(canvas: HTMLCanvasElement) {
  graphics.watch(canvas)
  pen = canvas.get_context("2d") else return
  _ = fit(canvas)
  detail = if canvas.width > 1200 { 2 } else { 1 }
  tile_pixels = (ground.tile_size * detail).pow(2)
  var scene = Scene(palette.natural, detail, 4.0)
  _ = scene.update_land(session.game.delta, ground.tile_count)

  var drawn_ticks = -1, is_land_fresh = true, now = 0.0, watered_at = -water_interval
  var drawn_pulse = session.game.pulse, seen_jumps = lookback.jumps
  var stirs = if session.game.ticks == 0 { fresh_stirs } else { 0 }
  loop {
    if lookback.jumps != seen_jumps {
      (seen_jumps, is_land_fresh, stirs) = (lookback.jumps, false, 0)
    }

    // A move shows in the pulse, even if the game is paused before its next tick.
    has_moved = session.game.ticks != drawn_ticks or session.game.pulse != drawn_pulse
    if fit(canvas) or has_moved or not is_land_fresh or stirs < fresh_stirs {
      if not is_land_fresh or session.game.month() != drawn_ticks / ticks_per_month {
        has_time = stirs < fresh_stirs or session.screen is :paused | :portrait
        pixels = if has_time { pixels_after_jump } else { pixels_per_frame }
        is_land_fresh = scene.update_land(session.game.delta, pixels / tile_pixels)
      }

      if stirs < fresh_stirs or now - watered_at >= water_interval {
        scene.stir_water(
          session.game.delta,
          if stirs < fresh_stirs { 1.0 / F64(stirs + 1) } else { 0.12 },
        )
        scene.update_water(session.game.delta)
        (watered_at, stirs) = (now, stirs + 1)
      }

      draw(canvas, pen, scene)
      (drawn_ticks, drawn_pulse) = (session.game.ticks, session.game.pulse)
    }

    now = await Window.next_frame()
  }
}

fn draw(canvas: HTMLCanvasElement, pen: CanvasRenderingContext2D, scene: Scene) {
  scale = F64(canvas.width) / chart.width
  pen.set_transform(scale, 0, 0, scale, 0, 0)
  scene.draw(pen, session.game.delta)
  ink = Ink { pen, pixel: chart.width / F64(max(canvas.client_width, 240)) }
  marks.draw_islands(ink, session.game)
  if session.screen == :menu or lookback.watch.running or session.game.is_over() { return }
  marks.draw_ripples(ink, session.game, session.entries)
  marks.draw_play(ink, session.game)
}

pub view LiveMap() {
  <canvas
    key={(session.round, graphics.losses)}
    class="map"
    role="img"
    aria-label="Map of the delta"
    on.pointerdown={if event.button == 0 { session.press_map(event) }}
    on.mount={await follow_game(element)}
  ></canvas>
}
