import random

import ./coast { coasts }

// On a phone that's 390 pixels wide, a badge is 38 points across.
const scale = (960.0 / 390.0).pow(0.65)

test "on a phone no badge covers another, or the needle's numbers, or strays far" (seed: u16) {
  set_time_limit(3m)
  var game = Game(coasts[seed % 5]), chance = random.new(seed)
  odds = 1 + chance.below(20)
  while game.year() < 30 {
    if game.pulse.ticks > 20 and chance.below(odds) == 0 { _ = game.fork() }
    _ = game.tick()
    if game.ticks % 50 != 0 { continue }
    centers = badge_centers(game, scale)
    for at, center in centers {
      expect centers[..at].all(other => chart.distance(center, other) >= 38.0)
      expect chart.distance(center, game.delta.tip_of(game.mouths()[at]).position) < 150.0
      if game.needle_split() is none { continue }
      for side in [-1.0, 1.0] {
        expect chart.distance(center, share_spot(game.delta.tip_of(game.visited()), side, scale))
          > 45.0
      }
    }
  }
}
