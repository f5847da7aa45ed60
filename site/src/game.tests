import random
import time

import ./coast { coasts }
import ./daily
import ./pulse { travel_ticks }

fn game_with(draft: Int) -> Game { Game(Coast { ..coasts[0], islands: [], draft }) }

fn run(edit game: Game, ticks: Int) -> List<News> {
  var news = List<News>()
  for _ in 0..ticks { news.append(game.tick()) }
  news
}

fn flows(game: Game) -> List<Int> { game.mouths().map(mouth => mouth.flow) }

test "a press does nothing until the pulse arrives, and then its timing sets the shares" {
  var game = game_with(20)
  _ = run(edit game, travel_ticks - 1)
  expect game.fork() is none
  _ = run(edit game, 1 + 24)
  expect game.fork() == Split { left: 25, right: 75 }
  expect game.fork() is none
  expect flows(game) == [25, 75] and game.most_mouths == 2
}

test "after a fork the pulse goes to the next old mouth, and a pass sends it on" {
  var game = game_with(20)
  _ = run(edit game, travel_ticks + 48)
  _ = game.fork()
  _ = run(edit game, travel_ticks + 24)
  _ = game.fork()
  expect flows(game) == [13, 37, 50] and game.pulse.at == 2

  // It can't be sent past a mouth that it hasn't got to.
  game.pass()
  expect game.pulse.at == 2
  _ = run(edit game, travel_ticks)
  game.pass()
  expect game.pulse.at == 0
}

test "a mouth with one unit can't be forked" {
  var game = game_with(20)
  _ = run(edit game, travel_ticks)
  _ = game.fork()
  _ = run(edit game, travel_ticks + 10)
  expect game.visited().flow == 1 and game.fork() is none
}

const heron_bay = coasts[0]
const ochre_gulf = coasts[3]

fn run_to(edit game: Game, ticks: Int) { _ = run(edit game, ticks - game.ticks) }
fn offer(game: Game) -> (Int, Int)? { game.offer().map(split => (split.left, split.right)) }

fn forked_at(coast: Coast, presses: [Int], until: Int) -> Game {
  var game = Game(coast)
  for press in presses {
    run_to(edit game, press)
    expect game.fork() is not none
  }

  run_to(edit game, until)
  game
}

test "a sweep's last split stays on offer for 12 ticks, with no needle, and delays nothing" {
  var game = forked_at(heron_bay, [], 122)
  for tick in 122..150 {
    expect offer(game) == if tick <= 134 { (98, 2) } else { none }
    expect (game.needle_split() is none) == (tick > 122)
    if tick >= 135 { expect game.fork() is none }
    _ = game.tick()
  }

  expect offer(game) == (1, 99)
}

test "after a late fork the pulse sets out afresh" {
  (press, arrival) = each((123, 150), (134, 161))
  var game = forked_at(heron_bay, [press], arrival - 1)
  expect flows(game) == [98, 2] and offer(game) is none
  _ = game.tick()
  expect offer(game) == (1, 97)
}

test "a late fork splits the mouth that the pulse has left, and the pulse goes past both branches" {
  set_time_limit(2m)
  (press, forked, arrival, at, ending, square_km) =
    each((205, [49, 1, 50], 232, 2, some([50, 50]), 73), (330, [50, 49, 1], 357, 0, none, 76))

  var game = forked_at(heron_bay, [75, press], arrival - 1)
  expect flows(game) == forked and offer(game) is none
  _ = game.tick()
  expect offer(game) == (1, 49) and game.pulse.at == at
  run_to(edit game, last_tick)
  expect game.square_km() == square_km
  if ending is some(mouths) { expect flows(game) == mouths }
}

test "there's no slack after a pass, a fork or a late fork" {
  (press, is_fork, mouths) = each(
    (120, false, [100][..]),
    (120, true, [96, 4][..]),
    (122, false, [100][..]),
    (123, true, [98, 2][..]),
  )
  var game = forked_at(heron_bay, [], press)
  if is_fork { _ = game.fork() } else { game.pass() }
  run_to(edit game, 125)
  expect game.fork() is none and flows(game) == mouths
}

test "there's no slack after a mouth of one unit, even if it gains water just then" {
  var game = forked_at(heron_bay, [27], 155)
  expect game.fork() is none and flows(game) == [1, 99]
  run_to(edit game, 177)
  expect offer(game) == (1, 98)

  game = forked_at(ochre_gulf, [150, 395, 669], 1529)
  expect flows(game) == [1, 97, 1, 1] and game.pulse.at == 2 and game.pulse.ticks == 95
  _ = game.tick()
  expect flows(game) == [1, 97, 2] and game.fork() is none
}

test "a pass during the slack does nothing, and doesn't end it" {
  var game = forked_at(heron_bay, [], 125)
  before = game.pulse
  game.pass()
  expect game.pulse == before
  run_to(edit game, 130)
  expect game.fork() == Split { left: 98, right: 2 }
}

test "a late split's warning is about the mouth that it would fork" {
  set_time_limit(2m)
  var game = forked_at(ochre_gulf, [75, 150, 234], 610)
  expect flows(game) == [25, 25, 30, 20] and offer(game) == (29, 1)
  expect game.would_stop_ships(Split { left: 29, right: 1 })
  _ = game.fork()
  expect flows(game) == [25, 25, 29, 1, 20]
  run_to(edit game, 1325)
  expect game.is_port_open()
  expect game.tick() == [:ships(:gave_up)]
  run_to(edit game, last_tick)
  expect game.square_km() == 95 and game.stars() == 0

  // Here the pulse is making for the only deep mouth, which a press would leave alone.
  earlier = forked_at(ochre_gulf, [75, 150, 234], 858 + 123)
  expect earlier.visited().flow == 30 and offer(earlier) == (24, 1)
  expect not earlier.would_stop_ships(Split { left: 24, right: 1 })
}

test "the slack ends if its own mouth chokes, and doesn't pass to another" {
  var game = forked_at(ochre_gulf, [each(1110, 1116)], 2099)
  expect flows(game) == [98, 2] and offer(game) == (1, 1)
  _ = game.tick()
  expect flows(game) == [100] and game.fork() is none
}

// In the first game the mouth gains the water, in the second the pulse was making for the one that
// chokes, and in the third that one is to the mouth's left.
test "when another mouth chokes, the slack keeps its mouth and its 12 ticks, and loses no water" {
  (presses, choke, last_chance, before, after, forked) = each(
    ([521, 587][..], 1332, 1336, (1, 1), (2, 1), [2, 1, 97][..]),
    ([490, 612, 641][..], 1260, 1267, (96, 1), (96, 1), [96, 1, 3][..]),
    ([519, 917, 1069][..], 1194, 1203, (95, 1), (95, 1), [1, 3, 95, 1][..]),
  )

  var game = forked_at(ochre_gulf, presses, choke - 1)
  expect offer(game) == before and game.tick().any(news => news is :choked(_))
  expect offer(game) == after
  run_to(edit game, last_chance)
  var missed = copy game
  _ = missed.tick()
  expect missed.fork() is none
  expect game.fork() is not none and flows(game) == forked
}

test "the slack ends with the game" {
  var game = forked_at(heron_bay, [], 60)
  game.pass()
  run_to(edit game, last_tick - 1)
  expect game.needle_split() is none and offer(game) == (98, 2)
  _ = game.tick()
  expect game.fork() is none
}

// The slow model watches the needle, and remembers the last mouth that it saw swept to the end.
data Swept { reach: Int, tick: Int }

test "a press forks the needle's mouth, or else one whose sweep has just ended" (seed: u16) {
  set_time_limit(3m)
  var game = Game(ochre_gulf), chance = random.new(seed), swept: Swept? = none
  while game.year() < 50 {
    (mouths, needle) = (game.mouths().list(), game.needle_split())
    var at = game.pulse.at, expected = needle
    if swept is some(last)
        and game.ticks <= last.tick + 12
        and mouths.find_where(mouth => mouth.reach == last.reach) is some(found) {
      // Only from 98 units up does a sweep skip the split that sends one unit right.
      right = if mouths[found].flow >= 98 { 2 } else { 1 }
      (at, expected) = (found, Split { left: mouths[found].flow - right, right })
    }

    expect game.offer() == expected
    if needle is not none and game.pulse.ticks == 95 {
      swept = Swept { reach: game.visited().reach, tick: game.ticks }
    }

    if chance.below(150) == 0 {
      if game.pulse.phase == :sweeping { swept = none }
      game.pass()
    } else if chance.below(if needle is none { 20 } else { 150 }) == 0 {
      expect game.fork() == expected
      if expected is some(split) {
        (were, branches) = (mouths.map(mouth => mouth.flow), [split.left, split.right])
        expect flows(game) == were[..at] + branches + were[at + 1..]
        swept = none
      }
    }

    _ = game.tick()
  }
}

test "ships wait while no mouth is deep enough, and ten years of that closes the port" {
  var game = game_with(51)
  _ = run(edit game, travel_ticks + 48)
  expect game.would_stop_ships(Split { left: 50, right: 50 })
  expect not game.would_stop_ships(Split { left: 49, right: 51 })
  _ = game.fork()
  expect run(edit game, 119 * ticks_per_month) == [:ships(:stopped)]
  expect game.is_port_open() and not game.meets(:port)
  expect run(edit game, ticks_per_month) == [:ships(:gave_up)]
  expect not game.is_port_open() and not game.meets(:port)
}

test "ships sail again when a choked branch gives its water back" {
  var game = game_with(100)
  _ = run(edit game, 123 * 12 + travel_ticks)
  expect game.fork() == Split { left: 1, right: 99 }
  _ = run(edit game, 123 * 2)
  expect flows(game) == [100] and game.is_navigable() and game.shipping.months_waited < 12
}

test "once the port has closed, no split is said to stop the ships" {
  var game = game_with(100)
  _ = run(edit game, travel_ticks)
  _ = game.fork()
  while game.mouths().size > 1 or game.needle_split() is none { _ = game.tick() }
  expect game.is_navigable() and not game.is_port_open()
  expect not game.would_stop_ships(Split { left: 50, right: 50 })
}

test "ships that stop with ten years to go leave in the last month, and any later they don't" {
  (press, months) = each((6485, some(120)), (6486, none))
  var game = game_with(100)
  _ = run(edit game, press)
  _ = game.fork()
  expect game.months_until_ships_leave() == months
  _ = run(edit game, last_tick - press)
  expect game.is_port_open() == (months is none) and not game.meets(:port)
}

test "the port's star takes an open port, and a deep mouth at the end" {
  set_time_limit(120s)
  (presses, mouths, months_waited, stars) = each(
    ([6963, 7038, 7113][..], [25, 25, 25, 25], 15, 0),
    ([75, 150, 234, 1495][..], [25, 25, 30, 20], 61, 1),
    ([75, 150, 234, 1501][..], [25, 25, 30, 20], 120, 0),
  )

  var game = Game(coasts[3])
  for press in presses {
    _ = run(edit game, press - game.ticks)
    _ = game.fork()
  }

  _ = run(edit game, last_tick - game.ticks)
  expect flows(game) == mouths and game.shipping.months_waited == months_waited
  expect game.stars() == stars and game.meets(:port) == (stars == 1)
}

test "nothing changes after a hundred years" {
  var game = game_with(20)
  _ = run(edit game, 120 * ticks_per_second - 1)
  expect not game.is_over() and game.year() == 99
  _ = game.tick()
  expect game.is_over() and game.year() == 100
  expect game.hectares == game.delta.waters.seabed.new_hectares()

  finished = copy game
  _ = run(edit game, 200)
  game.pass()
  expect game.fork() is none and game.ticks == finished.ticks and game.pulse == finished.pulse
  expect game.delta.courses == finished.delta.courses
}

test "when a mouth chokes, a sweep of any other mouth goes on undisturbed" {
  var game = game_with(20)
  var before_it = 0, after_it = 0
  while not game.is_over() {
    if game.ticks % 97 == 0 { _ = game.fork() }
    (was, reach) = (game.pulse, game.visited().reach)
    reaches = game.mouths().map(mouth => mouth.reach)
    for news in game.tick() {
      :choked(closed) = news else continue
      if closed.reach == reach or was.phase != :sweeping or was.ticks == 95 { continue }
      expect game.visited().reach == reach and game.pulse.ticks == was.ticks + 1
      if reaches[..was.at].has(closed.reach) { before_it += 1 } else { after_it += 1 }
    }
  }

  expect before_it > 0 and after_it > 0
}

// Forks at a moment of its own at each mouth, or now and then passes, and returns all the news.
fn play_eagerly(edit game: Game, seed: Int) -> List<News> {
  var chance = random.new(seed), news = List<News>(), moment = 48
  while not game.is_over() {
    if game.pulse.phase == :sweeping
        and (game.pulse.ticks == moment or game.needle_split() is none) {
      if chance.below(8) == 0 or game.fork() is none { game.pass() }
      moment = chance.below(60)
    }

    news.append(game.tick())
  }

  news
}

// Spreads over the land from the bottom row, by sweeping the map until nothing more is found.
fn plain_mainland(game: Game) -> Set<(Int, Int)> {
  seabed = game.delta.waters.seabed
  var found = Set.of(List.filled_by(240, column => (column, 199))), size = 0
  while found.size > size {
    size = found.size
    for cell in reverse 0..240 * 200 {
      (x, y) = (cell % 240, cell / 240)
      if seabed.sediment[cell] < seabed.depth[cell] or found.has((x, y)) { continue }
      if [(x - 1, y), (x + 1, y), (x, y - 1), (x, y + 1)].any(beside => found.has(beside)) {
        _ = found.add((x, y))
      }
    }
  }

  found
}

test "a crowded game's news and figures agree with its map" (seed: u16, place: u8) {
  set_time_limit(5m)
  coast = (coasts + [daily.coast_of(time.date(Clock.now()))])[place % 6]
  var game = Game(coast)
  news = play_eagerly(edit game, seed)

  mainland = plain_mainland(game)
  var reached = 0
  for island in coast.islands {
    (x, y) = (island.center.x.to_int_clamped() / 4, island.center.y.to_int_clamped() / 4)
    expect game.has_reached(island) == mainland.has((x, y))
    expect news.count(item => item == :reached(island)) == Int(mainland.has((x, y)))
    reached += Int(mainland.has((x, y)))
  }

  expect game.reached_count() == reached
  expect news.count(item => item is :choked(_))
    == game.delta.river.forks.size + 1 - game.mouths().size
  expect news.count(item => item == :ships(:gave_up)) == Int(not game.is_port_open())
  expect game.meets(:port)
    == (not news.has(:ships(:gave_up)) and flows(game).any(flow => flow >= coast.draft))
}

// Whether two straight pieces of line meet, other than at their ends.
fn cross(a: chart.Point, b: chart.Point, c: chart.Point, d: chart.Point) -> Bool {
  (first, second, gap) = (b - a, d - c, c - a)
  slant = first.x * second.y - first.y * second.x
  along_first = (gap.x * second.y - gap.y * second.x) / slant
  along_second = (gap.x * first.y - gap.y * first.x) / slant
  0.000001 < along_first < 0.999999 and 0.000001 < along_second < 0.999999
}

// The pairs of open reaches whose lines cross on the map.
fn crossings(game: Game) -> List<(Int, Int)> {
  var pieces = List<(Int, chart.Point, chart.Point)>(), found = List<(Int, Int)>()
  for reach, course in game.delta.courses {
    if game.delta.river.flow_in(reach) == 0 { continue }
    line = course.points + [course.tip.position]
    for i in 1..line.size {
      for (other, from, to) in pieces {
        if cross(from, to, line[i - 1], line[i]) { found.push((other, reach)) }
      }

      pieces.push((reach, line[i - 1], line[i]))
    }
  }

  found
}

test "two branches that grow toward each other don't cross" {
  var game = Game(coasts[0])
  for press in [177, 242, 290] {
    _ = run(edit game, press - game.ticks)
    _ = game.fork()
  }

  _ = run(edit game, 520)
  expect game.mouths().size == 4 and crossings(game) == []
}

// Quick forks pack the young channels together, where they have the most chances to meet.
test "open channels never cross, however they're forked" (seed: u16, place: u8) {
  set_time_limit(3m)
  fresh = Game(coasts[place % 5])
  var chance = random.new(seed)
  for odds in [5, 15, 30, 60] {
    var game = copy fresh
    while game.year() < 20 {
      if chance.below(odds) == 0 { _ = game.fork() }
      _ = game.tick()
      if game.ticks % 60 == 0 { expect crossings(game) == [] }
    }
  }
}
