import random
import time

import ./coast { coasts }
import ./daily
import ./pulse { travel_ticks }

fn game_with(draft: Int) -> Game { Game(Coast { ..coasts[0], islands: [], draft }) }

fn run(edit game: Game, ticks: Int) -> List<News> {
  var news = List<News>()
  for _ in 0..ticks { news.append(game.tick()) }
  news
}

fn flows(game: Game) -> List<Int> { game.mouths().map(mouth => mouth.flow) }

test "a press does nothing until the pulse arrives, and then its timing sets the shares" {
  var game = game_with(20)
  _ = run(edit game, travel_ticks - 1)
  expect game.fork() is none
  _ = run(edit game, 1 + 24)
  expect game.fork() == Split { left: 25, right: 75 }
  expect game.fork() is none
  expect flows(game) == [25, 75] and game.most_mouths == 2
}

test "after a fork the pulse goes to the next old mouth, and a pass sends it on" {
  var game = game_with(20)
  _ = run(edit game, travel_ticks + 48)
  _ = game.fork()
  _ = run(edit game, travel_ticks + 24)
  _ = game.fork()
  expect flows(game) == [13, 37, 50] and game.pulse.at == 2

  // It can't be sent past a mouth that it hasn't got to.
  game.pass()
  expect game.pulse.at == 2
  _ = run(edit game, travel_ticks)
  game.pass()
  expect game.pulse.at == 0
}

test "a mouth with one unit can't be forked" {
  var game = game_with(20)
  _ = run(edit game, travel_ticks)
  _ = game.fork()
  _ = run(edit game, travel_ticks + 10)
  expect game.visited().flow == 1 and game.fork() is none
}

test "ships wait while no mouth is deep enough, and ten years of that closes the port" {
  var game = game_with(51)
  _ = run(edit game, travel_ticks + 48)
  expect game.would_stop_ships(Split { left: 50, right: 50 })
  expect not game.would_stop_ships(Split { left: 49, right: 51 })
  _ = game.fork()
  expect run(edit game, 119 * ticks_per_month) == [:ships(:stopped)]
  expect game.is_port_open() and not game.meets(:port)
  expect run(edit game, ticks_per_month) == [:ships(:gave_up)]
  expect not game.is_port_open() and not game.meets(:port)
}

test "ships sail again when a choked branch gives its water back" {
  var game = game_with(100)
  _ = run(edit game, 123 * 12 + travel_ticks)
  expect game.fork() == Split { left: 1, right: 99 }
  _ = run(edit game, 123 * 2)
  expect flows(game) == [100] and game.is_navigable() and game.shipping.months_waited < 12
}

test "once the port has closed, no split is said to stop the ships" {
  var game = game_with(100)
  _ = run(edit game, travel_ticks)
  _ = game.fork()
  while game.mouths().size > 1 or game.split() is none { _ = game.tick() }
  expect game.is_navigable() and not game.is_port_open()
  expect not game.would_stop_ships(Split { left: 50, right: 50 })
}

test "ships that stop with ten years to go leave in the last month, and any later they don't" {
  (press, months) = each((6485, some(120)), (6486, none))
  var game = game_with(100)
  _ = run(edit game, press)
  _ = game.fork()
  expect game.months_until_ships_leave() == months
  _ = run(edit game, last_tick - press)
  expect game.is_port_open() == (months is none) and not game.meets(:port)
}

test "the port's star takes an open port, and a deep mouth at the end" {
  set_time_limit(120s)
  (presses, mouths, months_waited, stars) = each(
    ([6963, 7038, 7113][..], [25, 25, 25, 25], 15, 0),
    ([75, 150, 234, 1495][..], [25, 25, 30, 20], 61, 1),
    ([75, 150, 234, 1501][..], [25, 25, 30, 20], 120, 0),
  )

  var game = Game(coasts[3])
  for press in presses {
    _ = run(edit game, press - game.ticks)
    _ = game.fork()
  }

  _ = run(edit game, last_tick - game.ticks)
  expect flows(game) == mouths and game.shipping.months_waited == months_waited
  expect game.stars() == stars and game.meets(:port) == (stars == 1)
}

test "nothing changes after a hundred years" {
  var game = game_with(20)
  _ = run(edit game, 120 * ticks_per_second - 1)
  expect not game.is_over() and game.year() == 99
  _ = game.tick()
  expect game.is_over() and game.year() == 100
  expect game.hectares == game.delta.waters.seabed.new_hectares()

  finished = copy game
  _ = run(edit game, 200)
  game.pass()
  expect game.fork() is none and game.ticks == finished.ticks and game.pulse == finished.pulse
  expect game.delta.courses == finished.delta.courses
}

test "when a mouth chokes, a sweep of any other mouth goes on undisturbed" {
  var game = game_with(20)
  var before_it = 0, after_it = 0
  while not game.is_over() {
    if game.ticks % 97 == 0 { _ = game.fork() }
    (was, reach) = (game.pulse, game.visited().reach)
    reaches = game.mouths().map(mouth => mouth.reach)
    for news in game.tick() {
      :choked(closed) = news else continue
      if closed.reach == reach or was.phase != :sweeping or was.ticks == 95 { continue }
      expect game.visited().reach == reach and game.pulse.ticks == was.ticks + 1
      if reaches[..was.at].has(closed.reach) { before_it += 1 } else { after_it += 1 }
    }
  }

  expect before_it > 0 and after_it > 0
}

// Forks at a moment of its own at each mouth, or now and then passes, and returns all the news.
fn play_eagerly(edit game: Game, seed: Int) -> List<News> {
  var chance = random.new(seed), news = List<News>(), moment = 48
  while not game.is_over() {
    if game.pulse.phase == :sweeping and (game.pulse.ticks == moment or game.split() is none) {
      if chance.below(8) == 0 or game.fork() is none { game.pass() }
      moment = chance.below(60)
    }

    news.append(game.tick())
  }

  news
}

// Spreads over the land from the bottom row, by sweeping the map until nothing more is found.
fn plain_mainland(game: Game) -> Set<(Int, Int)> {
  seabed = game.delta.waters.seabed
  var found = Set.of(List.filled_by(240, column => (column, 199))), size = 0
  while found.size > size {
    size = found.size
    for cell in reverse 0..240 * 200 {
      (x, y) = (cell % 240, cell / 240)
      if seabed.sediment[cell] < seabed.depth[cell] or found.has((x, y)) { continue }
      if [(x - 1, y), (x + 1, y), (x, y - 1), (x, y + 1)].any(beside => found.has(beside)) {
        _ = found.add((x, y))
      }
    }
  }

  found
}

test "a crowded game's news and figures agree with its map" (seed: u16, place: u8) {
  set_time_limit(5m)
  coast = (coasts + [daily.coast_of(time.date(Clock.now()))])[place % 6]
  var game = Game(coast)
  news = play_eagerly(edit game, seed)

  mainland = plain_mainland(game)
  var reached = 0
  for island in coast.islands {
    (x, y) = (island.center.x.to_int_clamped() / 4, island.center.y.to_int_clamped() / 4)
    expect game.has_reached(island) == mainland.has((x, y))
    expect news.count(item => item == :reached(island)) == Int(mainland.has((x, y)))
    reached += Int(mainland.has((x, y)))
  }

  expect game.reached_count() == reached
  expect news.count(item => item is :choked(_))
    == game.delta.river.forks.size + 1 - game.mouths().size
  expect news.count(item => item == :ships(:gave_up)) == Int(not game.is_port_open())
  expect game.meets(:port)
    == (not news.has(:ships(:gave_up)) and flows(game).any(flow => flow >= coast.draft))
}

// Whether two straight pieces of line meet, other than at their ends.
fn cross(a: chart.Point, b: chart.Point, c: chart.Point, d: chart.Point) -> Bool {
  (first, second, gap) = (b - a, d - c, c - a)
  slant = first.x * second.y - first.y * second.x
  along_first = (gap.x * second.y - gap.y * second.x) / slant
  along_second = (gap.x * first.y - gap.y * first.x) / slant
  0.000001 < along_first < 0.999999 and 0.000001 < along_second < 0.999999
}

// The pairs of open reaches whose lines cross on the map.
fn crossings(game: Game) -> List<(Int, Int)> {
  var pieces = List<(Int, chart.Point, chart.Point)>(), found = List<(Int, Int)>()
  for reach, course in game.delta.courses {
    if game.delta.river.flow_in(reach) == 0 { continue }
    line = course.points + [course.tip.position]
    for i in 1..line.size {
      for (other, from, to) in pieces {
        if cross(from, to, line[i - 1], line[i]) { found.push((other, reach)) }
      }

      pieces.push((reach, line[i - 1], line[i]))
    }
  }

  found
}

test "two branches that grow toward each other don't cross" {
  var game = Game(coasts[0])
  for press in [177, 242, 290] {
    _ = run(edit game, press - game.ticks)
    _ = game.fork()
  }

  _ = run(edit game, 520)
  expect game.mouths().size == 4 and crossings(game) == []
}

// Quick forks pack the young channels together, where they have the most chances to meet.
test "open channels never cross, however they're forked" (seed: u16, place: u8) {
  set_time_limit(3m)
  fresh = Game(coasts[place % 5])
  var chance = random.new(seed)
  for odds in [5, 15, 30, 60] {
    var game = copy fresh
    while game.year() < 20 {
      if chance.below(odds) == 0 { _ = game.fork() }
      _ = game.tick()
      if game.ticks % 60 == 0 { expect crossings(game) == [] }
    }
  }
}
