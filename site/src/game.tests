import ./coast { coasts }
import ./pulse { travel_ticks }

fn game_with(draft: Int) -> Game { Game(Coast { ..coasts[0], islands: [], draft }) }

fn run(edit game: Game, ticks: Int) -> List<News> {
  var news = List<News>()
  for _ in 0..ticks { news.append(game.tick()) }
  news
}

fn flows(game: Game) -> List<Int> { game.mouths().map(mouth => mouth.flow) }

test "a press does nothing until the pulse arrives, and then its timing sets the shares" {
  var game = game_with(20)
  _ = run(edit game, travel_ticks - 1)
  expect game.fork() is none
  _ = run(edit game, 1 + 24)
  expect game.fork() == Split { left: 25, right: 75 }
  expect game.fork() is none
  expect flows(game) == [25, 75] and game.most_mouths == 2
}

test "after a fork the pulse goes to the next old mouth, and a pass sends it on" {
  var game = game_with(20)
  _ = run(edit game, travel_ticks + 48)
  _ = game.fork()
  _ = run(edit game, travel_ticks + 24)
  _ = game.fork()
  expect flows(game) == [13, 37, 50] and game.pulse.at == 2

  // It can't be sent past a mouth that it hasn't got to.
  game.pass()
  expect game.pulse.at == 2
  _ = run(edit game, travel_ticks)
  game.pass()
  expect game.pulse.at == 0
}

test "a mouth with one unit can't be forked" {
  var game = game_with(20)
  _ = run(edit game, travel_ticks)
  _ = game.fork()
  _ = run(edit game, travel_ticks + 10)
  expect game.visited().flow == 1 and game.fork() is none
}

test "ships wait while no mouth is deep enough, and ten years of that closes the port" {
  var game = game_with(51)
  _ = run(edit game, travel_ticks + 48)
  expect game.would_stop_ships(Split { left: 50, right: 50 })
  expect not game.would_stop_ships(Split { left: 49, right: 51 })
  _ = game.fork()
  expect run(edit game, 119 * ticks_per_month) == [:ships(:stopped)]
  expect game.meets(:port)
  expect run(edit game, ticks_per_month) == [:ships(:gave_up)]
  expect not game.meets(:port)
}

test "ships sail again when a choked branch gives its water back" {
  var game = game_with(100)
  _ = run(edit game, 123 * 12 + travel_ticks)
  expect game.fork() == Split { left: 1, right: 99 }
  _ = run(edit game, 123 * 2)
  expect flows(game) == [100] and game.is_navigable() and game.shipping.months_waited < 12
}

test "nothing changes after a hundred years" {
  var game = game_with(20)
  _ = run(edit game, 120 * ticks_per_second - 1)
  expect not game.is_over() and game.year() == 99
  _ = game.tick()
  expect game.is_over() and game.year() == 100
  expect game.hectares == game.delta.waters.seabed.new_hectares()

  finished = copy game
  _ = run(edit game, 200)
  game.pass()
  expect game.fork() is none and game.ticks == finished.ticks and game.pulse == finished.pulse
  expect game.delta.courses == finished.delta.courses
}

test "when a mouth chokes, a sweep of any other mouth goes on undisturbed" {
  var game = game_with(20)
  var before_it = 0, after_it = 0
  while not game.is_over() {
    if game.ticks % 97 == 0 { _ = game.fork() }
    (was, reach) = (game.pulse, game.visited().reach)
    reaches = game.mouths().map(mouth => mouth.reach)
    for news in game.tick() {
      :choked(closed) = news else continue
      if closed.reach == reach or was.phase != :sweeping or was.ticks == 95 { continue }
      expect game.visited().reach == reach and game.pulse.ticks == was.ticks + 1
      if reaches[..was.at].has(closed.reach) { before_it += 1 } else { after_it += 1 }
    }
  }

  expect before_it > 0 and after_it > 0
}
