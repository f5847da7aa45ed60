// What the browser stores between visits: the bests and settings, and one unfinished game.
import storage

import ./history { History }
import ./progress { Pace, Progress, Unfinished, score_of }

pub live progress = storage.slot("progress", Progress {})

// A notice of each failed save would lie over the running game, so the pause menu tells of them.
pub live unfinished = storage.slot<Unfinished?>("unfinished", none, shows_notice: false)

pub fn set_pace(pace: Pace) { @progress.change(it => it.pace = pace) }
pub fn set_sound(is_on: Bool) { @progress.change(it => it.has_sound = is_on) }

// Says whether the game is now the best on its coast.
pub fn record_score(finished: History) -> Bool {
  name = finished.now.game.coast().name
  score = score_of(finished)
  @progress.change(it => it.record(name, score))
}

pub fn save_unfinished(played: History) {
  if played.now.game.is_over() { return }
  @unfinished.set(Unfinished {
    coast: played.now.game.coast().name,
    moves: played.moves,
    ticks: played.ticks(),
  })
}

pub fn drop_unfinished() { @unfinished.set(none) }
