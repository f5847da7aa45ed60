// Opens the unfinished game, or a best. Only their moves are stored, so each is grown again.
import widgets/toasts

import ./coast { Coast }
import ./game { last_tick, ticks_per_year }
import ./history { History, Moves }
import ./lull
import ./progress { Score, Unfinished }
import ./session
import ./stored

// It's `overtaken` if the player opened something else while it grew.
type Regrowth = grown(History) | damaged | overtaken

// A whole game takes a second or so to grow, so the page gets a turn after each few years.
fn regrow(coast: Coast, moves: Moves, ticks: Int) -> Regrowth {
  asked_in = session.round
  var regrown = History(coast)
  loop {
    regrown.follow(moves, min(regrown.ticks() + 5 * ticks_per_year, ticks))
    if regrown.ticks() == ticks { break }
    await sleep(1ms)
  }

  if session.round != asked_in { return :overtaken }
  if regrown.moves == moves { :grown(regrown) } else { :damaged }
}

pub fn continue_game(coast: Coast, unfinished: Unfinished, click: PointerEvent) {
  lull.begin(:continue_game, click)
  found = await regrow(coast, unfinished.moves, unfinished.ticks)
  match take found {
    :grown(played) => session.open_paused(played)
    :overtaken => {}
    :damaged => {
      stored.drop_unfinished()
      toasts.show("That game was damaged, and can't be continued.", kind: :error)
    }
  }
}

pub fn see_best(coast: Coast, best: Score) {
  found: Regrowth = if best.read_moves() is some(moves) {
    await regrow(coast, moves, last_tick)
  } else {
    :damaged
  }

  match take found {
    :grown(finished) if best.is_earned_by(finished.now.game) => session.open_best(finished)
    :overtaken => {}
    else => toasts.show("That game was damaged, and can't be shown. It still counts.", kind: :error)
  }
}
