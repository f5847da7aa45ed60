import test_tabs { BrowserTab, TestColor, becomes_true, css, role, wait }

import ./game { Game }
import ./helpers {
  figures, logbook, played_out, played_to, saved_picture, true_scale, wait_for_portrait, water,
}

with test_tabs

// At the brisk pace and four frames a second, each frame is 30 ticks. The press at frame 48 just
// misses a sweep's slack, and does nothing.
const forks_at_frames = [7, 19, 23, 48, 90, 110]

// The same game as the page is given, played straight through the rules.
fn expected_game() -> Game {
  var game = Game(coasts[0])
  while not game.is_over() {
    _ = game.tick()
    if game.ticks % 30 == 0 and forks_at_frames.has(game.ticks / 30) { _ = game.fork() }
  }

  game
}

fn portrait_color(tab: BrowserTab, at: chart.Point) -> TestColor {
  scale = tab.bounding_box(css("#portrait")).width / chart.width
  tab.color_at(css("#portrait"), at.x * scale, at.y * scale)
}

// Each open channel is where the rules put it, with living land beside it and blue sea beyond.
fn check_picture(tab: BrowserTab, game: Game) {
  river_color = TestColor { r: 185, g: 165, b: 117, a: 255 }
  for mouth in game.mouths() {
    points = game.delta.courses[mouth.reach].points
    expect portrait_color(tab, points[points.size / 2]) == river_color
  }

  main_course = game.delta.courses[game.main_mouth().reach].points
  bank = main_course[main_course.size - 20] + chart.point(0.0, 12.0)
  (land, sea) = (portrait_color(tab, bank), portrait_color(tab, chart.point(20.0, 130.0)))
  expect land.g > land.r and land.g > land.b and sea.b > sea.g

  tab.click("Infrared")
  expect tab.is_disabled("Save the portrait")
  wait_for_portrait(tab)
  expect portrait_color(tab, bank).r > 2 * portrait_color(tab, bank).g
}

test "a whole game ends in a true portrait, which can be saved, and its score is kept" {
  set_time_limit(5m)
  game = expected_game()
  (km, stars, mouths) = (game.square_km(), game.stars(), game.mouths().size)
  expect mouths > 3 and game.reached_count() > 0

  tab = played_to("Heron Bay", [], 0)
  tab.click("Brisk")
  for frame in 1..=240 {
    wait(250ms)
    if forks_at_frames.has(frame) { tab.press("space") }
  }

  // A press that comes too late starts nothing.
  tab.press("space")
  expect tab.is_visible("A satellite is passing over…") and tab.is_disabled("Save the portrait")
  wait_for_portrait(tab)
  expect tab.texts(css("hgroup p")) == [
    "{stars} of 3 stars, with {game.most_mouths} mouths at its height. It's your best on Heron Bay.",
  ]
  expect tab.texts(css(".goals b"))
    == ["{game.reached_count()} of 3", "{game.main_mouth().flow} units", "{km} km²"]
  expect tab.count(css(".won")) == stars
  expect tab.name_of(css("#portrait"))
    == "{km} km² of new land · {mouths} mouths · {game.reached_count()} of 3 islands"

  check_picture(tab, game)

  tab.click("Save the portrait")
  expect becomes_true(10s, () => tab.downloads().size == 1)
  file = tab.downloads()[0]
  expect file.name == "heron-bay-delta.png"
  expect file.body.be32(16) == 1920 and file.body.be32(20) == 1600

  tab.click("Next: The Scatters")
  expect tab.texts(css(".calendar")) == ["The Scatters Year 0 of 100"]
  tab.reload()
  expect tab.texts(css(".best")) == ["{km} km²"]
    and tab.is_visible(role(:img, "{stars} of 3 stars"))
}

test "an earlier year takes the portrait's place, but the verdict and the portrait are of year 100" {
  set_time_limit(3m)
  tab = played_out("Heron Bay", [75, 150])
  picture = saved_picture(tab)
  expect tab.attribute("Year", "max") == "100" and tab.is_visible(css("#portrait"))
  tab.type("Year", "2")
  expect not tab.is_visible(css("#portrait")) and tab.has_text(css("hgroup"), "2 of 3 stars")
  expect water(tab) == ["50", "50"] and figures(tab) == ["0 of 3", "50 units", "1 km²"]
  expect logbook(tab) == ["Year 1 100 units forked into 50 and 50."]

  // Changing the colors makes the portrait afresh.
  tab.click("Infrared")
  tab.click("Natural color")
  expect saved_picture(tab) == picture
  tab.press_in("Year", "end")
  expect tab.is_visible(css("#portrait")) and figures(tab) == ["3 of 3", "50 units", "87 km²"]
  expect not tab.has_text(css(".past"), "Play from")
}

// The strongest of each pixel's three colors, at sixty places along a row of the portrait.
fn brightness(tab: BrowserTab, y: F64, left: F64, right: F64) -> List<Int> {
  List.filled_by(60, i => {
    color = tab.color_at(css("#portrait"), left + (right - left) * F64(i) / 60.0, y)
    max(color.r, max(color.g, color.b))
  })
}

// The ground is pale just above the plate, and dark just below the letters, which are bright.
fn check_lettering(tab: BrowserTab, rows: [F64], left: F64, right: F64) {
  expect brightness(tab, 18.0, left, right + 60.0).any(level => level > 140)
  for y in [66.0, 88.0] {
    expect brightness(tab, y, left, right).all(level => level < 70)
  }

  for y in rows {
    expect brightness(tab, y, left, right).count(level => level > 180) >= 3
  }
}

test "the portrait's title, figures and scale are bright on a dark plate, even over a plume" {
  set_time_limit(3m)
  (forks, rows, left, right) =
    each(([95][..], [48.0, 76.5], 30.0, 275.0), ([75, 150][..], [44.0, 77.0], 770.0, 890.0))
  tab = played_out("Heron Bay", forks, device: true_scale)
  for bands in ["Natural color", "Infrared"] {
    tab.click(bands)
    wait_for_portrait(tab)
    wait(2s)
    check_lettering(tab, rows, left, right)
  }
}

test "Heron Bay comes after the last coast and a day's, and a portrait's file is named for its coast" {
  set_time_limit(3m)
  (coast, forks, land, file) = each(
    ("Far Skerries", List<Int>(), "54 km²", "far-skerries-delta.png"),
    ("Uncharted 2027-01-09", [75].list(), "75 km²", "uncharted-2027-01-09-delta.png"),
  )

  tab = played_out(coast, forks)
  if coast == "Far Skerries" { expect tab.texts(css("hgroup h2")) == ["A modest delta"] }
  expect figures(tab)[2] == land and tab.is_visible("Next: Heron Bay")
  _ = saved_picture(tab)
  expect tab.downloads()[0].name == file
}

test "the results count the mouths at the delta's height, and the portrait those at its end" {
  set_time_limit(2m)
  tab = played_out("Ochre Gulf", [75, 150, 234, 610])
  expect tab.texts(css("hgroup h2")) == ["The sea has won"]
  expect tab.texts(css("hgroup p"))
    == ["0 of 3 stars, with 5 mouths at its height. It's your best on Ochre Gulf."]
  expect tab.name_of(css("#portrait")).contains("· 4 mouths ·")
}
