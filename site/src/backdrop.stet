// The land and the water under the live map's marks. Both are too slow to paint afresh for each
// frame, so this decides how much of each a frame gets.
import browser

import ./game { Game }
import ./ground
import ./palette
import ./scene { Scene }

// A frame repaints no more of the land than this, and leaves the rest for the next. It can take
// longer just after a jump in time, or when there's no needle to keep moving.
const pixels_per_frame = 20_000
const pixels_at_leisure = 80_000

// The water is soft and changes slowly, so it gets a pixel for each few points, and is worked out
// only once in this many milliseconds.
const water_spacing = 4.0
const water_interval_ms = 120.0

// Each stir replaces this much of the mud, so that a plume shifts over about a second, and doesn't
// flicker.
const stirred_fraction = 0.12

// After a jump the old plumes are thrown away, and new ones build up over this many frames.
const settling_frames = 6

pub type Backdrop {
  scene: Scene,
  tile_pixels: Int,
  // The month that the land shows. It's none while some of it is still to be painted.
  land_month: Int?,
  // How many more frames the latest jump will take to settle.
  frames_to_settle: Int,
  stirred_at_ms: F64 = -water_interval_ms,
}

// The land gets `detail` pixels to a point, and all of it is painted at once.
pub fn Backdrop.new(game: Game, detail: Int) -> Backdrop {
  var scene = Scene(palette.natural, detail, water_spacing)
  _ = scene.update_land(game.delta, ground.tile_count)
  Backdrop {
    scene,
    tile_pixels: (ground.tile_size * detail).pow(2),
    land_month: game.month(),
    // A new game starts with clear water, but opening one part way through is a jump.
    frames_to_settle: if game.ticks == 0 { 0 } else { settling_frames },
  }
}

// The game has gone to another time, so nothing that's painted can be trusted.
pub fn Backdrop.jump(edit self) {
  @land_month = none
  @frames_to_settle = settling_frames
}

fn Backdrop.is_settling(self) -> Bool { @frames_to_settle > 0 }

// Whether it needs another frame, even if the game stands still.
pub fn Backdrop.is_behind(self) -> Bool { @land_month is none or @is_settling() }

// The land changes only once a month.
pub fn Backdrop.update_land(edit self, game: Game, is_clock_stopped: Bool) {
  if @land_month == game.month() { return }
  pixels = if is_clock_stopped or @is_settling() { pixels_at_leisure } else { pixels_per_frame }
  is_done = @scene.update_land(game.delta, pixels / @tile_pixels)
  @land_month = if is_done { game.month() } else { none }
}

pub fn Backdrop.update_water(edit self, game: Game, now_ms: F64) {
  if @is_settling() {
    // The first stir replaces all of the mud, and each of the others takes an equal share with it.
    @frames_to_settle -= 1
    @stir(game, 1.0 / F64(settling_frames - @frames_to_settle), now_ms)
  } else if now_ms - @stirred_at_ms >= water_interval_ms {
    @stir(game, stirred_fraction, now_ms)
  }
}

fn Backdrop.stir(edit self, game: Game, fraction: F64, now_ms: F64) {
  @scene.stir_water(game.delta, fraction)
  @scene.update_water(game.delta)
  @stirred_at_ms = now_ms
}

pub fn Backdrop.draw(self, pen: CanvasRenderingContext2D, game: Game) {
  @scene.draw(pen, game.delta)
}
