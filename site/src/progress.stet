// What the page remembers between visits: the best result on each coast, the settings, and a game
// to continue.
import json { Json }

import ./game { Game, last_tick }
import ./history { History, Moves }

pub table Pace | title: Str | speed: F64 {
  gentle       | "Gentle"   | 0.6
  steady       | "Steady"   | 1.0
  brisk        | "Brisk"    | 2.0
}

pub type Stars = Int where 0 <= it <= 3

// The `moves` are left unread until they're wanted, so that damage to them can't cost any best.
// A best that has none still counts, but can't be opened.
pub data Score { stars: Stars, square_km: Int, moves: json.RawJson? = none }
pub data Progress { bests: Map<Text, Score> = Map(), pace: Pace = :steady, has_sound: Bool = true }

// This is saved apart from the Progress, so that damage to it can't cost a best or a setting.
pub data Unfinished { coast: Text, moves: Moves, ticks: Int } where 0 <= ticks < last_tick

pub Unfinished is Json
Pace is Json
Score is Json
pub Progress is Json

pub fn score_of(finished: History) -> Score {
  require finished.now.game.is_over()

  // A History is always what its moves grow, so the moves that are saved give this score again.
  claim result.is_earned_by(finished.now.game) and result.read_moves() == finished.moves

  Score {
    stars: finished.now.game.stars(),
    square_km: finished.now.game.square_km(),
    moves: json.encode_raw(finished.moves),
  }
}

pub fn Score.read_moves(self) -> Moves? { json.try_decode<Moves>((try @moves).text()) }

pub fn Score.is_earned_by(self, finished: Game) -> Bool {
  finished.is_over() and finished.stars() == @stars and finished.square_km() == @square_km
}

// Stars come first, and land settles a tie.
fn Score.beats(self, other: Score) -> Bool {
  @stars > other.stars or (@stars == other.stars and @square_km > other.square_km)
}

// Keeps a score if it's the best so far on its coast, and says whether it was.
pub fn Progress.record(edit self, coast: Str, score: Score) -> Bool {
  // Playing again never costs anyone a star, and only another star makes up for less land.
  claim every name, before in old @bests {
    @bests.get(name) is some(best)
      and (best.stars, best.square_km) >= (before.stars, before.square_km)
  }

  claim result
    == if (old @bests).get(coast) is some(best) {
      (score.stars, score.square_km) > (best.stars, best.square_km)
    } else {
      true
    }

  claim if result { @bests.get(coast) == score } else { identical(self, old self) }

  // The other coasts and the settings are left alone.
  claim every name: Text { name == coast or @bests.get(name) == (old @bests).get(name) }
  claim identical(self, Progress { ..old self, bests: @bests })

  if @bests.get(coast) is some(best) and not score.beats(best) { return false }
  @bests[coast] = score
  true
}

test "more stars beat more land, and each coast has its own best" {
  var progress = Progress {}
  expect progress.record("Bay", Score { stars: 2, square_km: 90 })
  expect not progress.record("Bay", Score { stars: 1, square_km: 140 })
  expect not progress.record("Bay", Score { stars: 2, square_km: 90 })
  expect progress.record("Bay", Score { stars: 2, square_km: 91 })
  expect progress.record("Gulf", Score { stars: 0, square_km: 5 })
  expect progress.bests.get("Bay") == Score { stars: 2, square_km: 91 }
  expect progress.record("Bay", Score { stars: 3, square_km: 60 })
  expect progress.bests.get("Gulf") == Score { stars: 0, square_km: 5 }
}
