import test_tabs { BrowserTab, TestColor, becomes_true, css, role, wait }

import ./game { Game }
import ./helpers {
  at_menu, figures, forks_json, heron_bay_best, logbook, played_out, played_to, progress_json,
  reload, reopen, run_for, stored_game, true_scale, unfinished_json, water,
}

with test_tabs

// At the brisk pace and four frames a second, each frame is 30 ticks. The press at frame 48 just
// misses a sweep's slack, and does nothing.
const forks_at_frames = [7, 19, 23, 48, 90, 110]

// The same game as the page is given, played straight through the rules.
fn expected_game() -> Game {
  var game = Game(coasts[0])
  while not game.is_over() {
    _ = game.tick()
    if game.ticks % 30 == 0 and forks_at_frames.has(game.ticks / 30) { _ = game.fork() }
  }

  game
}

fn portrait_color(tab: BrowserTab, at: chart.Point) -> TestColor {
  scale = tab.bounding_box(css("#portrait")).width / chart.width
  tab.color_at(css("#portrait"), at.x * scale, at.y * scale)
}

fn wait_for_portrait(tab: BrowserTab) {
  expect becomes_true(30s, () => tab.is_enabled("Save the portrait"))
}

// Each open channel is where the rules put it, with living land beside it and blue sea beyond.
fn check_picture(tab: BrowserTab, game: Game) {
  river_color = TestColor { r: 185, g: 165, b: 117, a: 255 }
  for mouth in game.mouths() {
    points = game.delta.courses[mouth.reach].points
    expect portrait_color(tab, points[points.size / 2]) == river_color
  }

  main_course = game.delta.courses[game.main_mouth().reach].points
  bank = main_course[main_course.size - 20] + chart.point(0.0, 12.0)
  (land, sea) = (portrait_color(tab, bank), portrait_color(tab, chart.point(20.0, 130.0)))
  expect land.g > land.r and land.g > land.b and sea.b > sea.g

  tab.click("Infrared")
  expect tab.is_disabled("Save the portrait")
  wait_for_portrait(tab)
  expect portrait_color(tab, bank).r > 2 * portrait_color(tab, bank).g
}

test "a whole game ends in a true portrait, which can be saved, and its score is kept" {
  set_time_limit(5m)
  game = expected_game()
  (km, stars, mouths) = (game.square_km(), game.stars(), game.mouths().size)
  expect mouths > 3 and game.reached_count() > 0

  tab = played_to("Heron Bay", [], 0)
  tab.click("Brisk")
  for frame in 1..=240 {
    wait(250ms)
    if forks_at_frames.has(frame) { tab.press("space") }
  }

  // A press that comes too late starts nothing.
  tab.press("space")
  expect tab.is_visible("A satellite is passing over…") and tab.is_disabled("Save the portrait")
  wait_for_portrait(tab)
  expect tab.texts(css("hgroup p")) == [
    "{stars} of 3 stars, with {game.most_mouths} mouths at its height. It's your best on Heron Bay.",
  ]
  expect tab.texts(css(".goals b"))
    == ["{game.reached_count()} of 3", "{game.main_mouth().flow} units", "{km} km²"]
  expect tab.count(css(".won")) == stars
  expect tab.name_of(css("#portrait"))
    == "{km} km² of new land · {mouths} mouths · {game.reached_count()} of 3 islands"

  check_picture(tab, game)

  tab.click("Save the portrait")
  expect becomes_true(10s, () => tab.downloads().size == 1)
  file = tab.downloads()[0]
  expect file.name == "heron-bay-delta.png"
  expect file.body.be32(16) == 1920 and file.body.be32(20) == 1600

  tab.click("Next: The Scatters")
  expect tab.texts(css(".calendar")) == ["The Scatters Year 0 of 100"]
  tab.reload()
  expect tab.texts(css(".best")) == ["{km} km²"]
    and tab.is_visible(role(:img, "{stars} of 3 stars"))
}

test "a worse game doesn't replace the best, even one that another tab has just saved" {
  set_time_limit(5m)
  tab = played_to("Heron Bay", [], 0)
  tab.click("Brisk")
  wait(59s)
  tab.store(
    :local,
    "progress",
    `{"bests":{"Heron Bay":{"stars":3,"square_km":111}},"pace":"brisk"}`,
    is_heard: false,
  )
  wait(1s)
  expect tab.texts(css("hgroup")) == ["A modest delta 1 of 3 stars, with 1 mouth at its height."]

  // Leaving while the portrait is still being made is no trouble.
  tab.click("Choose a coast")
  wait(1s)
  expect tab.texts(css(".best")) == ["111 km²"]
}

fn saved_picture(tab: BrowserTab) -> List<u8> {
  count = tab.downloads().size
  wait_for_portrait(tab)
  tab.click("Save the portrait")
  expect becomes_true(10s, () => tab.downloads().size > count)
  tab.downloads()[count].body
}

test "an earlier year takes the portrait's place, but the verdict and the portrait are of year 100" {
  set_time_limit(3m)
  tab = played_out("Heron Bay", [75, 150])
  picture = saved_picture(tab)
  expect tab.attribute("Year", "max") == "100" and tab.is_visible(css("#portrait"))
  tab.type("Year", "2")
  expect not tab.is_visible(css("#portrait")) and tab.has_text(css("hgroup"), "2 of 3 stars")
  expect water(tab) == ["50", "50"] and figures(tab) == ["0 of 3", "50 units", "1 km²"]
  expect logbook(tab) == ["Year 1 100 units forked into 50 and 50."]

  // Changing the colors makes the portrait afresh.
  tab.click("Infrared")
  tab.click("Natural color")
  expect saved_picture(tab) == picture
  tab.press_in("Year", "end")
  expect tab.is_visible(css("#portrait")) and figures(tab) == ["3 of 3", "50 units", "87 km²"]
  expect not tab.has_text(css(".past"), "Play from")
}

test "Watch it grow runs from year 0 to the portrait in ten seconds, unless it's interrupted" {
  set_time_limit(3m)
  tab = played_out("Heron Bay", [75, 150])
  tab.click("Watch it grow")
  expect tab.value("Year") == "0" and water(tab) == ["100"]
  wait(5s)
  expect tab.value("Year") == "50" and not tab.is_visible(css("#portrait"))
  wait(5s)
  expect tab.value("Year") == "100" and tab.is_visible(css("#portrait"))

  tab.click("Watch it grow")
  wait(1s)
  tab.press_in("Year", "right")
  wait(1s)
  expect tab.value("Year") == "11"

  tab.click("Watch it grow")
  wait(250ms)
  tab.click("Play from year 2")
  run_for(tab, 72)
  expect tab.is_visible("Year 3 of 100") and water(tab) == ["50", "50"]
}

test "a best can be seen again, watched and played from, and stays until it's beaten" {
  set_time_limit(5m)
  tab = played_out("Heron Bay", [75, 150])
  picture = saved_picture(tab)
  tab.click("Next: The Scatters")
  reload(tab)
  reopen(tab, "See your best")
  expect tab.texts(css("hgroup p"))
    == ["2 of 3 stars, with 3 mouths at its height. It's your best on Heron Bay."]
  expect figures(tab) == ["3 of 3", "50 units", "87 km²"]
  tab.click("Watch it grow")
  wait(10s)
  expect tab.is_visible(css("#portrait")) and saved_picture(tab) == picture
  tab.click("Choose a coast")
  expect tab.is_visible("Continue The Scatters, year 0")

  reopen(tab, "See your best")
  tab.click("Brisk")
  tab.type("Year", "2")
  tab.click("Play from year 2")
  expect stored_game(tab) == unfinished_json("Heron Bay", [75], 144)
  expect water(tab) == ["50", "50"]
  wait(59s)
  expect tab.texts(css("hgroup p")) == ["1 of 3 stars, with 2 mouths at its height."]
  expect figures(tab)[2] == "74 km²"
  tab.click("Choose a coast")
  reopen(tab, "See your best")
  expect figures(tab)[2] == "87 km²"
}

test "a game that went back is a best with the moves that remained, and replaces an old one" {
  set_time_limit(3m)
  tab = at_menu(
    progress: progress_json("Heron Bay", `{"stars":1,"square_km":99}`),
    unfinished: unfinished_json("Heron Bay", [75, 150, 7113], 7190),
  )
  expect tab.texts(css(".best")) == ["99 km²"] and not tab.is_visible("See your best")
  reopen(tab, "Continue Heron Bay, year 99")
  tab.press("z")
  tab.press("p")
  wait(4s)
  expect (tab.stored(:local, "progress") else "").contains(heron_bay_best)
  tab.click("Choose a coast")
  expect tab.is_visible("See your best")
  tab.click("Longshore")
  expect not tab.is_visible("See your best")
}

test "a best keeps a late fork" {
  set_time_limit(3m)
  tab = played_out("Heron Bay", [75, 205, 280])
  reload(tab)
  reopen(tab, "See your best")
  expect tab.has_text(css("hgroup p"), "1 of 3 stars")
  expect figures(tab)[0] == "2 of 3" and figures(tab)[2] == "84 km²"
  tab.type("Year", "3")
  expect water(tab) == ["49", "1", "50"]
}

test "a best that was saved before there were late forks still opens" {
  set_time_limit(3m)
  tab = at_menu(progress: progress_json("Heron Bay", heron_bay_best))
  reopen(tab, "See your best")
  expect tab.has_text(css("hgroup p"), "2 of 3 stars") and figures(tab)[2] == "87 km²"
}

test "a best whose moves are damaged, or give another score, stays but doesn't open" {
  set_time_limit(3m)
  moves = each("42".text(), forks_json([10, 75, 150]), forks_json([75]))
  saved =
    progress_json("Heron Bay", heron_bay_best.replace(forks_json([75, 150]), moves), pace: "gentle")
  tab = at_menu(progress: saved)
  reopen(tab, "See your best")
  expect tab.is_visible("That game was damaged, and can't be shown. It still counts.")
  expect tab.texts(css(".best")) == ["87 km²"] and tab.stored(:local, "progress") == saved
}

// The strongest of each pixel's three colors, at sixty places along a row of the portrait.
fn brightness(tab: BrowserTab, y: F64, left: F64, right: F64) -> List<Int> {
  List.filled_by(60, i => {
    color = tab.color_at(css("#portrait"), left + (right - left) * F64(i) / 60.0, y)
    max(color.r, max(color.g, color.b))
  })
}

// The ground is pale just above the plate, and dark just below the letters, which are bright.
fn check_lettering(tab: BrowserTab, rows: [F64], left: F64, right: F64) {
  expect brightness(tab, 18.0, left, right + 60.0).any(level => level > 140)
  for y in [66.0, 88.0] {
    expect brightness(tab, y, left, right).all(level => level < 70)
  }

  for y in rows {
    expect brightness(tab, y, left, right).count(level => level > 180) >= 3
  }
}

test "the portrait's title, figures and scale are bright on a dark plate, even over a plume" {
  set_time_limit(3m)
  (forks, rows, left, right) =
    each(([95][..], [48.0, 76.5], 30.0, 275.0), ([75, 150][..], [44.0, 77.0], 770.0, 890.0))
  tab = played_out("Heron Bay", forks, device: true_scale)
  for bands in ["Natural color", "Infrared"] {
    tab.click(bands)
    wait_for_portrait(tab)
    wait(2s)
    check_lettering(tab, rows, left, right)
  }
}
