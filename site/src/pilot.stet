// A river pilot who plays by herself. She gives the demonstration behind the menu, and her games
// show that each coast can be won.
import random

import ./chart
import ./delta { Forecast }
import ./game { Game, Split }
import ./pulse { Moment, left_share, sweep_ticks }

type Plan = undecided | fork_at(Moment) | pass

pub type Pilot { whim: random.Rng, plan: Plan = :undecided }

// She doesn't win every game, but with this seed she earns every star.
pub fn Pilot.new(seed: Int = 12) -> Pilot { Pilot { whim: random.new(seed) } }

// Makes her move for this tick, if she has one.
pub fn Pilot.act(edit self, edit game: Game) {
  claim never panics

  if game.needle_split() is none {
    @plan = :undecided
    return
  }

  if @plan == :undecided { @plan = @choose(game) }
  match @plan {
    :fork_at(moment) if game.pulse.ticks >= moment => _ = game.fork()
    :pass if game.pulse.ticks >= 20 => game.pass()
    else => {}
  }
}

// She tries a few moments, and takes the one whose forecasts pass nearest to the islands.
fn Pilot.choose(edit self, game: Game) -> Plan {
  (delta, at, flow) = (game.delta, game.pulse.at, game.visited().flow)
  if delta.tip_of(game.visited()).traveled < 20.0 { return :pass }

  months = min(game.months_left(), 420)
  others = List
    .filled_by(game.mouths().size, i => i)
    .filter(i => i != at)
    .map(i => delta.forecast(i, months))
  var best = Plan.pass
  var best_worth = worth(game, others, [delta.forecast(at, months)]) + 14.0 * @whim.float() - 4.0
  for _ in 0..5 {
    moment = Moment(8 + @whim.below(sweep_ticks - 16))
    left = left_share(flow, moment)
    if game.would_stop_ships(Split { left, right: flow - left }) { continue }
    (a, b) = delta.forecast_fork(at, left, months)
    value = worth(game, others, [a, b])
    if value > best_worth { (best, best_worth) = (:fork_at(moment), value) }
  }

  best
}

// Long branches make land, but coming near to every island counts for more.
fn worth(game: Game, others: [Forecast], branches: [Forecast]) -> F64 {
  var total =
    branches.sum(branch => F64(branch.points.size) * F64(branch.flow).sqrt().sqrt() / 40.0)
  for island in game.delta.waters.unreached {
    var miss = 1000.0
    for forecast in others { miss = min(miss, nearest(forecast, island.center)) }
    for forecast in branches { miss = min(miss, nearest(forecast, island.center)) }
    total -= max(miss - island.radius - 15.0, 0.0)
  }

  total
}

fn nearest(forecast: Forecast, target: chart.Point) -> F64 {
  forecast.points.map(point => chart.distance(point, target)).min() else F64.infinity()
}
