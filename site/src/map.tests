import math { tau }
import test_tabs { BrowserTab, TestColor, css, wait }

import ./chart { Point, point }
import ./coast { Island, coasts }
import ./game { Game, Split }
import ./marks
import ./helpers {
  Device, at_menu, color, is_sea, offer, played_out, played_to, reopen, run_between, true_scale,
  unfinished_json,
}

with test_tabs

const aqua = TestColor { r: 127, g: 227, b: 255, a: 255 }
const gold = TestColor { r: 255, g: 209, b: 102, a: 255 }
const paper = TestColor { r: 244, g: 239, b: 224, a: 255 }
const alarm = TestColor { r: 255, g: 122, b: 102, a: 255 }

// Heron Bay, played straight through the rules.
fn game_at(ticks: Int, forks: [Int] = []) -> Game {
  var game = Game(coasts[0])
  while game.ticks < ticks {
    _ = game.tick()
    if forks.has(game.ticks) { _ = game.fork() }
  }

  game
}

test "the dial is divided where the needle is, with the left branch's share on the left" {
  tab = played_to("Heron Bay", [], 0, device: true_scale)
  tip = game_at(45).delta.courses[0].tip
  wait(750ms)
  expect color(tab, tip.position + chart.direction(-1.15) * 30.0) == aqua
  expect color(tab, tip.position + chart.direction(-0.5) * 30.0) == gold

  later = game_at(105).delta.courses[0].tip
  wait(1s)
  expect color(tab, later.position + chart.direction(0.5) * 30.0) == aqua
  expect color(tab, later.position + chart.direction(1.15) * 30.0) == gold
}

test "each dotted line runs where its branch is forecast to" {
  set_time_limit(120s)
  tab = played_to("Heron Bay", [], 0, device: true_scale)
  wait(750ms)
  (left, right) = game_at(45).delta.forecast_fork(0, 19, 360)
  for (forecast, own, other) in [(left, aqua, gold), (right, gold, aqua)] {
    colors = forecast.points[320..350].map(point => color(tab, point))
    expect colors.has(own) and not colors.has(other)
  }
}

test "a red cross ends a branch's dotted line just when it's forecast to choke" {
  set_time_limit(120s)
  (ticks, share, left_chokes, right_chokes) =
    each((273, 1, true, false), (75, 50, false, false), (983, 98, false, true))
  tab = played_to("Heron Bay", [], ticks, device: true_scale)
  expect offer(tab) == ["{share}", "{100 - share}"]

  (left, right) = game_at(ticks).delta.forecast_fork(0, share, 360)
  for (forecast, chokes) in [(left, left_chokes), (right, right_chokes)] {
    expect forecast.chokes == chokes
    end = forecast.points[forecast.points.size - 1]
    for (x, y) in [(0.0, 0.0), (3.0, 3.0), (3.0, -3.0), (-3.0, 3.0), (-3.0, -3.0)] {
      expect is_inked(color(tab, end + point(x, y)), alarm) == chokes
    }
  }
}

// The pixels just outside the dial, at one side of a mouth that faces this way.
fn beside(tab: BrowserTab, mouth: Point, facing: F64, side: F64) -> List<TestColor> {
  List.filled_by(81, i => {
    (turn, reach) = (1.55 + F64(i / 9) * 0.05, 38.0 + F64(i % 9) * 1.5)
    color(tab, mouth + chart.direction(facing + side * turn) * reach)
  })
}

// The claims say which number is blue, and which is gold.
fn check_shares(tab: BrowserTab, mouth: Point, facing: F64) {
  (left, right) = (beside(tab, mouth, facing, -1.0), beside(tab, mouth, facing, 1.0))
  expect left.has(aqua) and not left.has(gold)
  expect right.has(gold) and not right.has(aqua)
}

test "the needle writes each share on its own branch's side, whichever way the mouth faces" {
  set_time_limit(120s)
  tab = played_to("Heron Bay", [], 0, device: true_scale)
  var game = game_at(45)
  run_between(tab, 0, 45)
  expect offer(tab) == ["19", "81"]
  check_shares(tab, game.delta.tip_of(game.visited()).position, 0.0)

  tab.press("space")
  _ = game.fork()
  run_between(tab, 45, 120)
  for _ in 45..120 { _ = game.tick() }
  tip = game.delta.tip_of(game.visited())
  expect offer(tab) == ["10", "9"] and tip.bearing < -0.5
  check_shares(tab, tip.position, tip.bearing)
}

// The tick comes just before the island's name, and the two are centered on it.
fn has_tick(tab: BrowserTab, island: Island) -> Bool {
  List
    .filled_by(60, i => color(tab, island.center + point(F64(i % 20 - 30), F64(i / 20 - 1))))
    .any(pixel => is_inked(pixel, gold))
}

// Along the top of an island's ring, there are dots with gaps between them.
fn has_ring(tab: BrowserTab, island: Island) -> Bool {
  radius = island.radius * 1.35 + 8.0
  inked = List
    .filled_by(40, i => color(tab, island.center + chart.direction(F64(i - 20) / radius) * radius))
    .count(pixel => is_inked(pixel, paper))
  expect inked < 20
  inked > 0
}

test "an island has a dotted ring until it's reached, and then a gold tick" {
  set_time_limit(180s)
  tab = played_to("Heron Bay", [], 0, device: true_scale)
  islands = coasts[0].islands
  run_between(tab, 0, 75)
  expect islands.map(island => has_ring(tab, island)) == [true, true, true]
  expect islands.map(island => has_tick(tab, island)) == [false, false, false]

  // This is late in year 45, when the needle has moved off Egret's tick.
  run_between(tab, 75, 3300)
  expect tab.texts(css(".reached")) == ["Egret"]
  expect islands.map(island => has_ring(tab, island)) == [true, false, true]
  expect islands.map(island => has_tick(tab, island)) == [false, true, false]
}

// A thin stroke is blended with what's under it, but a badge's three colors are still told apart.
fn is_inked(pixel: TestColor, ink: TestColor) -> Bool {
  max((pixel.r - ink.r).abs(), max((pixel.g - ink.g).abs(), (pixel.b - ink.b).abs())) < 45
}

fn badge_center(game: Game, at: Int) -> Point {
  tip = game.delta.tip_of(game.mouths()[at])
  tip.position + chart.direction(tip.heading) * 14.5
}

// The pixels from the left edge of a badge's number to its right, along its middle.
fn number_width(tab: BrowserTab, center: Point) -> Int {
  inked = List.filled_by(17, x => color(tab, center + point(F64(x - 8), 0.0)).r > 130)
  first = inked.find_where(is_lit => is_lit) else return 0
  (inked.find_last_where(is_lit => is_lit) else first) - first + 1
}

// A badge has its bright number in the middle, with its own dark disc above and below that. Each of
// the map's pixels takes up `pixel` points.
fn has_badge(tab: BrowserTab, center: Point, pixel: F64) -> Bool {
  across = List.filled_by(21, x => color(tab, (center + point(F64(x - 10), 0.0)) / pixel))
  gap = 7.8 * pixel.pow(0.65)
  across.any(shade => is_inked(shade, paper))
    and [-gap, gap].all(y => color(tab, (center + point(0.0, y)) / pixel).r < 70)
}

test "a mouth's ring fills clockwise as it silts up, and turns gold and then red" {
  set_time_limit(180s)
  tab = played_to("Heron Bay", [], 0, device: true_scale)
  tab.click("Brisk")

  // A frame is 30 ticks. The first two presses leave mouths of 1, 3 and 96 units.
  var game = Game(coasts[0])
  for frame in 1..=77 {
    wait(250ms)
    for _ in 0..30 { _ = game.tick() }
    if frame <= 2 {
      tab.press("space")
      _ = game.fork()
    }

    // At these frames the needle is far off. One unit can keep 4500 meters open.
    (meters, ink) = match frame {
      40 => (1979, paper)
      65 => (3342, gold)
      77 => (4130, alarm)
      else => continue
    }

    expect game.mouths()[0].length + game.mouths()[0].silt == meters
    (center, filled) = (badge_center(game, 0), F64(meters) / 4500.0)
    for turn in [0.03, filled / 2.0, filled - 0.03, filled + 0.04] {
      pixel = color(tab, center + chart.direction(turn * tau) * 10.5)
      expect is_inked(pixel, ink) == (turn < filled)
    }

    expect 1 <= number_width(tab, center) <= 4
  }
}

test "a badge shows three digits for 100 units, and two for 96" {
  tab = played_to("Heron Bay", [], 0, device: true_scale)
  wait(250ms)
  expect number_width(tab, badge_center(game_at(15), 0)) >= 15
  wait(250ms)
  tab.press("space")
  var game = game_at(30)
  _ = game.fork()
  wait(10s)
  for _ in 0..600 { _ = game.tick() }
  expect game.mouths().map(mouth => mouth.flow) == [4, 96] and game.pulse.at == 0
  expect 10 <= number_width(tab, badge_center(game, 1)) <= 13
}

// The pulse is at the start of a trip both before and after this fork.
test "the slack has no needle, and a late fork is drawn though the game is paused on its tick" {
  tab = played_to("Heron Bay", [], 0, device: true_scale)
  var game = game_at(123)
  dial = game.delta.courses[0].tip.position + chart.direction(-1.15) * 30.0
  run_between(tab, 0, 122)
  expect color(tab, dial) == aqua
  run_between(tab, 122, 123)
  expect color(tab, dial) != aqua

  // Two digits take 10 to 13 pixels, so this is the badge for 100.
  expect number_width(tab, badge_center(game, 0)) > 13

  tab.press("space")
  tab.press("p")
  wait(250ms)
  _ = game.fork()
  widths = marks.badge_centers(game, 1.0).map(center => number_width(tab, center))
  expect 10 <= widths[0] <= 13 and 1 <= widths[1] < 10
}

test "on a phone, the badges of mouths that are side by side are each drawn whole" {
  set_time_limit(120s)
  presses = [75, 150, 225, 300]
  game = game_at(303, forks: presses)
  tab = played_to("Heron Bay", presses, 303, device: Device {
    width: 390,
    height: 664,
    pixel_ratio: 3.0,
  })

  pixel = 960.0 / 390.0
  centers = marks.badge_centers(game, pixel.pow(0.65))
  expect chart.distance(badge_center(game, 0), badge_center(game, 1)) < 30.0 and centers.size == 5
  for center in centers { expect has_badge(tab, center, pixel) }
}

// No proof covers the painting, and a panic there fails the test.
test "a crowded delta is drawn, and listed as the rules have it" {
  set_time_limit(5m)
  tab = played_to("Heron Bay", [], 0, device: true_scale)
  tab.click("Brisk")
  var game = Game(coasts[0])
  while game.mouths().size <= 20 and not game.is_over() {
    wait(250ms)
    for _ in 0..30 { _ = game.tick() }
    if game.pulse.ticks >= 30 and game.fork() is not none { tab.press("space") }
  }

  expect game.mouths().size == 21
  expect tab.texts(css(".water li")) == game.mouths().map(mouth => "{mouth.flow}")
}

test "the sea turns to land where the river has been, and starting over gives it back" {
  set_time_limit(120s)
  tab = played_to("Heron Bay", [], 0, device: true_scale)
  bank = game_at(900).delta.courses[0].points[25] + point(16.0, 0.0)
  far_off = point(200.0, bank.y)
  expect is_sea(color(tab, bank))
  wait(15s)
  expect not is_sea(color(tab, bank)) and color(tab, bank).g > color(tab, bank).r
  expect is_sea(color(tab, far_off))

  tab.press("p")
  tab.click("Start over")
  expect is_sea(color(tab, bank))
}

test "the map shows the year that the slider is at, and then the present again" {
  set_time_limit(180s)
  tab = played_to("Heron Bay", [], 0, device: true_scale)
  egret = coasts[0].islands[1]
  bank = game_at(3000).delta.courses[0].points[100] + point(16.0, 0.0)
  run_between(tab, 0, 3300)
  tab.press("p")
  for (year, is_reached, is_land) in [(39, false, true), (40, true, true), (5, false, false)] {
    tab.type("Year", "{year}")
    wait(500ms)
    expect has_ring(tab, egret) == not is_reached and has_tick(tab, egret) == is_reached
    expect is_sea(color(tab, bank)) == not is_land
  }

  tab.press_in("Year", "end")
  wait(500ms)
  expect has_tick(tab, egret) and not is_sea(color(tab, bank))
}

test "the land and the mud that came after a fork go when it's taken back" {
  set_time_limit(120s)
  course = game_at(1500, forks: [75]).delta.courses[1]
  bank = course.points[25] + point(-16.0, 12.0)
  off_mouth = course.tip.position + chart.direction(course.tip.heading) * 35.0
  tab = played_to("Heron Bay", [75], 1500, device: true_scale)
  expect not is_sea(color(tab, bank)) and color(tab, off_mouth).r > 70

  tab.press("z")
  wait(250ms)
  expect is_sea(color(tab, bank)) and color(tab, off_mouth).r < 40
}

test "a paused map is painted again, whole, when its window shrinks" {
  set_time_limit(2m)
  game = game_at(3000, forks: [75, 150])
  tab = at_menu(
    device: Device { width: 1366, height: 768 },
    unfinished: unfinished_json("Heron Bay", [75, 150], 3000),
  )

  // Nothing else is left to paint by the time of the change.
  reopen(tab, "Continue Heron Bay, year 41")
  wait(3s)
  tab.resize(604, 390)
  wait(250ms)
  expect tab.bounding_box(css(".map")).width.round() == 300.0
  expect tab.attribute(css(".map"), "width") == "300"
    and tab.attribute(css(".map"), "height") == "250"

  pixel = 960.0 / 300.0
  shore = color(tab, point(100.0, 785.0) / pixel)
  expect shore.r > shore.b and is_sea(color(tab, point(100.0, 200.0) / pixel))
  bank = game.delta.courses[game.main_mouth().reach].points[25] + point(12.0, 12.0)
  expect not is_sea(color(tab, bank / pixel))
    and color(tab, bank / pixel).g > color(tab, bank / pixel).r
  for at, center in marks.badge_centers(game, pixel.pow(0.65)) {
    if game.needle_split() is not none and at == game.pulse.at { continue }
    expect has_badge(tab, center, pixel)
  }
}

// Ships are white dashes on the strongest channel.
fn has_ships(tab: BrowserTab, game: Game) -> Bool {
  game.delta.courses[game.main_mouth().reach].points[..40].any(point => color(tab, point).b > 240)
}

test "a game that's watched as it grows has only its islands marked, until the slider is moved" {
  set_time_limit(3m)
  game = game_at(41 * 72, forks: [75, 150])
  expect game.needle_split() == Split { left: 18, right: 7 }
  tip = game.delta.tip_of(game.visited())
  dial = tip.position + chart.direction(tip.bearing - 1.15) * 30.0
  badged = [0, 1, 2].filter(at => at != game.pulse.at)
  expect badged.map(at => game.mouths()[at].flow) == [25, 50]
  centers = badged.map(at => marks.badge_centers(game, 1.0)[at])
  reached = game.coast().islands.map(island => game.has_reached(island))
  expect reached.has(true) and reached.has(false)

  tab = played_out("Heron Bay", [75, 150], device: true_scale)
  tab.set_frame_rate(10)
  tab.click("Watch it grow")
  wait(4100ms)
  expect tab.value("Year") == "41"
  for at, island in game.coast().islands {
    expect has_tick(tab, island) == reached[at] and has_ring(tab, island) == not reached[at]
  }

  expect color(tab, dial) != aqua and not has_ships(tab, game)
  expect not centers.any(center => has_badge(tab, center, 1.0))

  wait(500ms)
  tab.type("Year", "41")
  wait(500ms)
  expect color(tab, dial) == aqua and has_ships(tab, game)
  check_shares(tab, tip.position, tip.bearing)
  for center in centers {
    expect has_badge(tab, center, 1.0) and 10 <= number_width(tab, center) <= 13
  }
}
