import test_tabs { BrowserTab, TestColor, css, open_tab, wait }

import ./chart { Point, point }
import ./coast { coasts }
import ./game { Game }

with test_tabs

const aqua = TestColor { r: 127, g: 227, b: 255, a: 255 }
const gold = TestColor { r: 255, g: 209, b: 102, a: 255 }

// In this window a pixel of the map is a point of the chart.
fn playing() -> BrowserTab {
  tab = open_tab("/")
  tab.resize(1400, 800)
  tab.set_frame_rate(4)
  tab.click("Play Heron Bay")
  tab
}

fn color(tab: BrowserTab, at: Point) -> TestColor { tab.color_at(css(".map"), at.x, at.y) }

fn game_at(ticks: Int) -> Game {
  var game = Game(coasts[0])
  for _ in 0..ticks { _ = game.tick() }
  game
}

test "the dial is divided where the needle is, with the left branch's share on the left" {
  tab = playing()
  tip = game_at(45).delta.courses[0].tip
  wait(750ms)
  expect color(tab, tip.position + chart.direction(-1.15) * 30.0) == aqua
  expect color(tab, tip.position + chart.direction(-0.5) * 30.0) == gold

  later = game_at(105).delta.courses[0].tip
  wait(1s)
  expect color(tab, later.position + chart.direction(0.5) * 30.0) == aqua
  expect color(tab, later.position + chart.direction(1.15) * 30.0) == gold
}

test "each dotted line runs where its branch is forecast to" {
  set_time_limit(120s)
  tab = playing()
  wait(750ms)
  (left, right) = game_at(45).delta.forecast_fork(0, 19, 360)
  for (forecast, own, other) in [(left, aqua, gold), (right, gold, aqua)] {
    colors = forecast.points[320..350].map(point => color(tab, point))
    expect colors.has(own) and not colors.has(other)
  }
}

// Clear water is blue and muddy water is pale, but whatever grows is a dark green.
fn is_sea(pixel: TestColor) -> Bool { pixel.b > pixel.g or pixel.b > 100 }

test "the sea turns to land where the river has been, and starting over gives it back" {
  set_time_limit(120s)
  tab = playing()
  bank = game_at(900).delta.courses[0].points[25] + point(16.0, 0.0)
  far_off = point(200.0, bank.y)
  expect is_sea(color(tab, bank))
  wait(15s)
  expect not is_sea(color(tab, bank)) and color(tab, bank).g > color(tab, bank).r
  expect is_sea(color(tab, far_off))

  tab.press("p")
  tab.click("Start over")
  expect is_sea(color(tab, bank))
}

test "on a phone, the map and the Fork button are both in view when a game begins" {
  set_time_limit(120s)
  (width, height) = each((360, 640), (740, 360), (820, 1100))
  tab = open_tab("/")
  tab.resize(width, height)
  tab.set_frame_rate(4)
  tab.click("Far Skerries")
  tab.scroll_by(css(".panel"), 0.0, 300.0)
  tab.tap("Play Far Skerries")
  wait(750ms)
  expect not tab.overflows_horizontally(css("html"))
  for part in [css(".map"), "Fork"] {
    box = tab.bounding_box(part)
    expect box.y >= 0.0 and box.y + box.height <= F64(height) + 1.0
  }

  tab.tap(css(".map"))
  expect tab.texts(css(".water li")) == ["19", "81"]
}

test "nothing that a person might press breaks the page" {
  set_time_limit(5m)
  tab = playing()
  tab.run_random_steps(40)
}
