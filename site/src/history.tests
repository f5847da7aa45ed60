import random

import ./coast { coasts }
import ./pulse { travel_ticks }

const heron_bay = coasts[0]
const ochre_gulf = coasts[3]

fn run_to(edit history: History, ticks: Int) {
  while history.ticks() < ticks { history.tick() }
}

fn forked_at(coast: Coast, presses: [Int], until: Int) -> History {
  var history = History(coast)
  for press in presses {
    run_to(edit history, press)
    history.make(:fork)
  }

  run_to(edit history, until)
  history
}

fn flows(stage: Stage) -> List<Int> { stage.game.mouths().map(mouth => mouth.flow) }
fn log(stage: Stage) -> List<Text> { stage.entries.map(entry => entry.words()) }

fn offer(history: History) -> (Int, Int)? {
  history.now.game.offer().map(split => (split.left, split.right))
}

test "each take back undoes one more fork, to when the pulse set out for it" {
  var history = forked_at(heron_bay, [75, 150], 200)
  expect flows(history.now) == [25, 25, 50]
  history.take_back()
  expect history.ticks() == 75 and flows(history.now) == [50, 50]
  expect log(history.now) == ["100 units forked into 50 and 50."]

  var resumed = copy history
  run_to(edit resumed, 102)
  expect offer(resumed) == (1, 49)
  run_to(edit resumed, last_tick)
  expect resumed.now.game.square_km() == 74

  for _ in 0..2 {
    history.take_back()
    expect history.ticks() == 0 and flows(history.now) == [100] and history.last_fork() is none
  }
}

test "the pass that sent the pulse to a fork stays, and a later one goes" {
  var history = forked_at(heron_bay, [], 40)
  history.make(:pass)
  run_to(edit history, 115)
  history.make(:fork)
  run_to(edit history, 200)
  history.make(:pass)
  expect flows(history.now) == [50, 50] and history.moves.size == 3

  history.take_back()
  expect history.ticks() == 40 and history.moves.keys() == [40]
  run_to(edit history, 115)
  expect offer(history) == (50, 50)
  expect offer(forked_at(heron_bay, [], 115)) == (91, 9)
}

test "taking back the fork that closed the port opens it again" {
  var history = forked_at(ochre_gulf, [75, 150, 225], 1080)
  expect not history.now.game.is_port_open() and history.now.game.square_km() == 12
  history.take_back()
  expect history.ticks() == 150 and flows(history.now) == [25, 25, 50]
  expect history.now.game.square_km() == 1 and history.now.game.shipping.months_waited == 0
  expect not log(history.now).any(words => words.contains("ships"))
  run_to(edit history, last_tick)
  expect history.now.game.square_km() == 88 and history.now.game.meets(:port)
}

test "a fork whose pulse set out when a mouth choked under it is taken back to then" {
  var history = forked_at(heron_bay, [], 123 * 12 + travel_ticks)
  history.make(:fork)
  while history.now.game.mouths().size > 1 { history.tick() }
  choked_at = history.ticks()
  expect history.now.game.pulse == pulse.Pulse {} and (choked_at - 123 * 12 - 27) % 123 != 0
  run_to(edit history, choked_at + 60)
  history.make(:fork)
  history.take_back()
  expect history.ticks() == choked_at and flows(history.now) == [100]
}

test "a late fork is logged at its own mouth's tip, and taken back to before that mouth's sweep" {
  (press, set_out, at) = each((198, 75, 0), (209, 75, 0), (330, 198, 1))
  var history = forked_at(heron_bay, [75], press)
  tip = history.now.game.delta.tip_of(history.now.game.mouths()[at]).position
  history.make(:fork)
  expect history.now.entries[1].news == :forked(game.Split { left: 49, right: 1 }, tip)
  history.take_back()
  expect history.ticks() == set_out and flows(history.now) == [50, 50]
}

test "a late fork is taken back just as far when a choke has made the pulse set out again" {
  var history = forked_at(ochre_gulf, [490, 612, 641, 1267], 1267)
  expect flows(history.now) == [96, 1, 3]
  run_to(edit history, 1300)
  expect history.now.entries.last()?.news is some(:choked(_)) and flows(history.now) == [97, 3]
  history.take_back()
  expect history.ticks() == 1133 and history.now.game.pulse.ticks == 0
}

test "a game with a late fork is grown again from its moves, and goes back through them" {
  moves = forked_at(heron_bay, [75, 205, 280], 300).moves
  var history = History(heron_bay)
  history.follow(moves, 300)
  expect history.moves == moves and flows(history.now) == [49, 1, 25, 25]
  history.take_back()
  expect history.ticks() == 205 and flows(history.now) == [49, 1, 50] and offer(history) is none
  history.take_back()
  expect history.ticks() == 75 and flows(history.now) == [50, 50]
}

test "the timeline has a stop for each year so far, and then the present" {
  (forks, ticks, present) = each(
    (List<Int>(), 0, 0),
    (List<Int>(), 1, 1),
    (List<Int>(), 72, 1),
    ([72].list(), 72, 2),
    (List<Int>(), 3250, 46),
    (List<Int>(), last_tick, 100),
  )

  expect forked_at(heron_bay, forks, ticks).present_stop() == present
}

test "a year's stop comes before a move on its first tick, and going back there drops that" {
  var history = forked_at(heron_bay, [72], 200)
  expect flows(history.start_of(1)) == [100] and flows(history.start_of(2)) == [47, 53]
  history.go_back_to_year(1)
  expect history.ticks() == 72 and flows(history.now) == [100] and history.moves.is_empty()
}

test "an island that's reached again after going back is logged once" {
  var history = forked_at(heron_bay, [], 3250)
  history.go_back_to_year(39)
  expect history.ticks() == 2808 and log(history.now) == []
  run_to(edit history, 3250)
  expect history.now.entries.map(entry => (entry.ticks, entry.words()))
    == [(2844, "The delta reached Egret.")]
}

test "a game that's grown again from its moves has waited just as long for its ships" {
  moves = forked_at(ochre_gulf, [75, 150, 234, 1495], 1700).moves
  var history = History(ochre_gulf)
  for until in [0, 75, 75, 1000, 1700] { history.follow(moves, until) }
  expect history.moves == moves and history.ticks() == 1700
  expect flows(history.now) == [25, 25, 2, 28, 20] and history.now.game.shipping.months_waited == 34
  run_to(edit history, last_tick)
  expect flows(history.now) == [25, 25, 30, 20] and history.now.game.shipping.months_waited == 61
}

// The slow model keeps only the presses that did something, and plays them all from the start. It
// finds when the pulse set out for its latest sweep by watching it.
data Press { tick: Int, is_fork: Bool }
data Model { game: Game, news: List<(Int, News)> = [], set_out: Int = 0 }

fn play_plainly(fresh: Game, presses: [Press], until: Int) -> Model {
  var model = Model { game: fresh }, trip_began = 0
  for tick in 0..=until {
    for press in presses {
      if press.tick != tick { continue }
      if not press.is_fork { model.game.pass() }
      if press.is_fork and model.game.fork() is some(split) {
        fork = model.game.delta.river.forks.last() else panic("the fork wasn't recorded")
        position = model.game.delta.courses[fork.arriving].tip.position
        model.news.push((tick, :forked(split, position)))
      }
    }

    if model.game.pulse.phase == :traveling and model.game.pulse.ticks == 0 { trip_began = tick }
    if model.game.pulse.phase == :sweeping { model.set_out = trip_began }
    if tick == until { break }
    for news in model.game.tick() { model.news.push((tick + 1, news)) }
  }

  model
}

fn check(stage: Stage, model: Model) {
  (game, plain) = (stage.game, model.game)
  expect game.ticks == plain.ticks and game.pulse == plain.pulse and game.shipping == plain.shipping
  expect game.mouths() == plain.mouths() and game.delta.courses == plain.delta.courses
  expect game.delta.waters.seabed.sediment == plain.delta.waters.seabed.sediment
  expect game.hectares == plain.hectares and game.stars() == plain.stars()
  expect stage.entries.map(entry => (entry.ticks, entry.news)) == model.news
}

test "however a game goes back, it's what its remaining moves grow from the start" (seed: u16) {
  set_time_limit(3m)
  coast = coasts[seed % 5]
  fresh = Game(coast)
  var chance = random.new(seed), history = History(coast), presses = List<Press>(), now = 0
  for _ in 0..4 {
    for _ in 0..chance.below(12) {
      // After a move, the last of these gaps ends in the next sweep's slack, or just either side.
      now += [0, 1, 72 - now % 72, chance.below(130), 122 + chance.below(14)][chance.below(5)]
      run_to(edit history, now)
      (is_fork, pulse) = (chance.below(3) > 0, history.now.game.pulse)
      history.make(if is_fork { :fork } else { :pass })
      if history.now.game.pulse != pulse { presses.push(Press { tick: now, is_fork }) }
    }

    year = chance.below(now / 72 + 1)
    earlier = presses.filter(press => press.tick < year * 72)
    check(history.start_of(year), play_plainly(fresh, earlier, year * 72))
    if chance.below(3) == 0 {
      history.go_back_to_year(year)
      (presses, now) = (earlier, year * 72)
    } else {
      history.take_back()
      if presses.find_last_where(press => press.is_fork) is some(last) {
        now = play_plainly(fresh, presses[..last], presses[last].tick).set_out
        presses.truncate(last)
      }
    }

    check(history.now, play_plainly(fresh, presses, now))
    expect history.moves.keys() == presses.map(press => press.tick)
  }

  var regrown = History(coast)
  regrown.follow(history.moves, now)
  check(regrown.now, play_plainly(fresh, presses, now))
  expect regrown.moves == history.moves
}
