// The marks over the map that the player steers by: islands, mouths, the pulse and its forecast.
import math { pi, tau }

import ./chart { Point, direction, point }
import ./delta { Delta, Forecast }
import ./game { Game, Split }
import ./ink { Ink, alarm, aqua, gold, night, paper }
import ./logbook { Entry }
import ./pulse { sweep_ticks, travel_ticks }
import ./river { Mouth }
import ./scene
import ./spacing { Label, eased_apart }
import ./waters

const forecast_months = 30 * 12

// The needle swings this far to each side of the mouth.
const needle_swing = 1.35

const badge_pixels = 10.5
const dial_pixels = 30.0

pub fn draw_islands(ink: Ink, game: Game) {
  // An island gets a gold tick if it counts as reached, and otherwise a ring.
  claim every island in game.coast().islands {
    if game.has_reached(island) {
      Ink.write(words: "✓ {island.name}", at: island.center, color: gold) called
    } else {
      Ink.ring(center: island.center) called
    }
  }

  // Nothing else gets either.
  claim before Ink.write(_, _, at, color) {
    color != gold or any island in game.coast().islands {
      game.has_reached(island) and identical(at, island.center)
    }
  }

  claim before Ink.ring(_, center) {
    any island in game.coast().islands {
      not game.has_reached(island) and identical(center, island.center)
    }
  }

  for island in game.coast().islands {
    radius = island.radius * 1.35 + 8.0
    above = island.center - point(0.0, radius + ink.size(12.0))
    if game.has_reached(island) {
      ink.write("✓ {island.name}", island.center, gold, 13.0)
      continue
    }

    ink.dash(1.0, 7.0, shift: F64(game.ticks) / 12.0)
    ink.ring(island.center, radius, paper, 1.8)
    ink.solid()
    ink.write(island.name, above, paper, 14.0)
  }
}

pub fn draw_play(ink: Ink, game: Game) {
  // Every open mouth has a badge in its own place, except the one that has the needle.
  claim before draw_badge(_, mouth, center) {
    any at, open in game.mouths() {
      open == mouth and identical(center, badge_centers(game, ink.size(1.0))[at])
    }
  }

  claim every at, mouth in game.mouths() {
    (at == game.pulse.at and game.needle_split() is not none) or draw_badge(mouth: mouth) called
  }

  claim before draw_needle(_, _, split) { split == game.needle_split() }

  if game.is_navigable() and game.is_port_open() { draw_shipping(ink, game) }
  needle_split = game.needle_split()
  if needle_split is some(split) { draw_forecasts(ink, game, split) }
  centers = badge_centers(game, ink.size(1.0))
  draw_threads(ink, game, centers)
  for at, mouth in game.mouths() {
    if needle_split is not none and at == game.pulse.at { continue }

    // The needle's neighbors fade, so that its numbers can be read.
    tip = game.delta.tip_of(mouth)
    gap = chart.distance(tip.position, game.delta.tip_of(game.visited()).position)
    ink.set_opacity(if needle_split is not none and gap < ink.size(60.0) { 0.35 } else { 1.0 })
    draw_badge(ink, mouth, centers[at])
  }

  ink.set_opacity(1.0)
  if needle_split is some(split) { draw_needle(ink, game, split) } else { draw_pulse(ink, game) }
}

// A badge goes just off its tip, unless another is there, or one of the needle's numbers. Each of
// its pixels takes up `scale` points.
pub fn badge_centers(game: Game, scale: F64) -> List<Point> {
  claim result.size == game.mouths().size
  claim before eased_apart(labels) {
    every at, mouth in game.mouths() {
      at < labels.size and identical(labels[at].center, off_tip(game.delta.tip_of(mouth), scale))
    }
  }

  var labels = game.mouths().map(mouth => Label {
    center: off_tip(game.delta.tip_of(mouth), scale),
    radius: (badge_pixels + 1.0) * scale,
  })

  if game.needle_split() is not none {
    for side in [-1.0, 1.0] {
      center = share_spot(game.delta.tip_of(game.visited()), side, scale)
      labels.push(Label { center, radius: 16.0 * scale, is_fixed: true })
    }
  }

  eased_apart(labels)[..game.mouths().size]
}

fn off_tip(tip: waters.Tip, scale: F64) -> Point {
  tip.position + direction(tip.heading) * (badge_pixels * scale + 4.0)
}

// The `side` is -1 for the left branch's share, and 1 for the right's.
fn share_spot(tip: waters.Tip, side: F64, scale: F64) -> Point {
  tip.position + direction(tip.bearing + side * 1.75) * (dial_pixels * scale) * 1.45
}

// A badge that has been eased away keeps a thread to its mouth, which passes under the others.
fn draw_threads(ink: Ink, game: Game, centers: [Point]) {
  radius = ink.size(badge_pixels)
  for at, mouth in game.mouths() {
    if game.needle_split() is not none and at == game.pulse.at { continue }
    way = game.delta.tip_of(mouth).position - centers[at]
    if way.length() < radius * 1.5 + 4.0 { continue }
    ink.line(
      [centers[at] + way * (radius / way.length()), centers[at] + way],
      "rgb(244 239 224 / 0.6)",
      1.0,
    )
  }
}

// The way from the edge of the map down to a mouth.
fn route(delta: Delta, mouth: Mouth) -> List<Point> {
  var points = scene.upriver.reversed()
  for reach in mouth.upstream + [mouth.reach] { points.extend(delta.courses[reach].points) }
  points.push(delta.tip_of(mouth).position)
  points
}

// The ships are a line of white dashes, which moves up the strongest channel.
fn draw_shipping(ink: Ink, game: Game) {
  way = route(game.delta, game.main_mouth())
  ink.dash(6.0, 46.0, shift: F64(game.ticks) * -0.25)
  ink.line(way, night, 5.5)
  ink.line(way, "white", 3.0)
  ink.solid()
}

// A mouth's units of water, in a ring that fills as it gets nearer to choking.
fn draw_badge(ink: Ink, mouth: Mouth, center: Point) {
  claim Ink.write.calls.size == 1 and Ink.arc.calls.size == 1
  claim before Ink.write(_, words) { words == "{mouth.flow}" }
  claim before Ink.arc(_, _, _, from, to) {
    from == -pi / 2.0 and identical(to, from + tau * min(mouth.strain(), 1.0))
  }

  radius = ink.size(badge_pixels)
  strain = min(mouth.strain(), 1.0)
  color = if strain > 0.8 { alarm } else if strain > 0.55 { gold } else { paper }
  ink.disc(center, radius, night)
  ink.arc(center, radius, -pi / 2.0, -pi / 2.0 + tau * strain, color, 2.0)
  ink.write("{mouth.flow}", center, color, 11.0)
}

// A bright surge that runs down the channel, while a ring closes on the mouth that it's bound for.
fn draw_pulse(ink: Ink, game: Game) {
  way = route(game.delta, game.visited())
  is_there = game.pulse.phase == :sweeping
  done = if is_there { 1.0 } else { F64(game.pulse.ticks + 1) / F64(travel_ticks) }
  head = (F64(way.size) * (1.0 - (1.0 - done).powi(2))).to_int_clamped(1, way.size)
  for (length, width) in [(30, 4.0), (16, 7.0), (6, 10.0)] {
    ink.line(way[max(head - length, 0)..head], "rgb(190 242 255 / 0.5)", width)
  }

  mouth = game.delta.tip_of(game.visited()).position
  ink.ring(mouth, ink.size(30.0 + 26.0 * (1.0 - done)), "rgb(190 242 255 / {done})", 2.0)
}

// The needle divides a dial across the mouth, just as a press would divide its water.
fn draw_needle(ink: Ink, game: Game, split: Split) {
  // Each branch's share is written in its own color, as its side of the dial and its forecast are.
  claim Ink.write.calls.size == 2
  claim Ink.write(words: "{split.left}", color: aqua) called
  claim Ink.write(words: "{split.right}", color: gold) called

  tip = game.delta.tip_of(game.visited())
  (center, radius) = (tip.position, ink.size(dial_pixels))
  turn = (F64(game.pulse.ticks) / F64(sweep_ticks - 1) * 2.0 - 1.0) * needle_swing
  ahead = tip.bearing - pi / 2.0
  ink.disc(center, ink.size(11.0), "rgb(190 242 255 / 0.35)")
  ink.arc(center, radius, ahead - needle_swing, ahead + needle_swing, night, 11.0)
  ink.arc(center, radius, ahead - needle_swing, ahead + turn, aqua, 6.0)
  ink.arc(center, radius, ahead + turn, ahead + needle_swing, gold, 6.0)

  needle = [center, center + direction(tip.bearing + turn) * radius * 1.35]
  ink.line(needle, night, 6.0)
  ink.line(needle, if game.would_stop_ships(split) { alarm } else { "white" }, 3.0)
  ink.write("{split.left}", share_spot(tip, -1.0, ink.size(1.0)), aqua, 18.0)
  ink.write("{split.right}", share_spot(tip, 1.0, ink.size(1.0)), gold, 18.0)
}

// The faint line is where the mouth will go if it's left alone.
fn draw_forecasts(ink: Ink, game: Game, split: Split) {
  proved require split == game.needle_split()

  months = min(forecast_months, game.months_left())
  (left, right) = game.delta.forecast_fork(game.pulse.at, split.left, months)
  ink.line(game.delta.forecast(game.pulse.at, months).points, "rgb(255 255 255 / 0.4)", 1.2)
  draw_forecast(ink, left, aqua)
  draw_forecast(ink, right, gold)
}

// A dotted line shows where a branch would run, and a cross shows where it would choke.
fn draw_forecast(ink: Ink, forecast: Forecast, color: Str) {
  proved require color != alarm

  // The cross's two strokes are drawn just when the branch is forecast to choke.
  claim Ink.line(color: alarm).calls.size == if forecast.chokes { 2 } else { 0 }

  ink.dash(0.1, 8.0)
  ink.line(forecast.points, night, 5.5)
  ink.line(forecast.points, color, 3.2)
  ink.solid()
  if not forecast.chokes { return }
  end = forecast.points[forecast.points.size - 1]
  for arm in [point(5.0, 5.0), point(5.0, -5.0)] {
    ink.line([end - arm * ink.size(1.0), end + arm * ink.size(1.0)], alarm, 3.0)
  }
}

const ripple_ticks = 100

// A ripple spreads from where something has just happened, with a word about it.
pub fn draw_ripples(ink: Ink, game: Game, entries: [Entry]) {
  for entry in entries {
    age = F64(game.ticks - entry.ticks) / F64(ripple_ticks)
    if age >= 1.0 { continue }
    ink.set_opacity(1.0 - age * age)
    match entry.news {
      :forked(_, at) => draw_ripple(ink, at, 50.0, age, aqua, "")
      :reached(island) => draw_ripple(ink, island.center, 120.0, age, gold, "Reached!")
      :choked(mouth) =>
        draw_ripple(ink, game.delta.tip_of(mouth).position, 26.0, age, alarm, "choked")
      else => {}
    }
  }

  ink.set_opacity(1.0)
}

fn draw_ripple(ink: Ink, at: Point, radius: F64, age: F64, color: Str, words: Str) {
  ink.ring(at, ink.size(radius) * age.sqrt(), color, 3.0 * (1.0 - age))
  ink.write(words, at - point(0.0, ink.size(22.0 + 22.0 * age)), color, 14.0)
}
