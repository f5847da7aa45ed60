import test_tabs { BrowserTab, becomes_true, css, wait }

import ./helpers {
  at_menu, gulf_forks, logbook, played_to, reopen, run_between, unfinished_json, water,
}

with test_tabs

test "the player is warned before stopping the ships, and the port closes ten years later" {
  set_time_limit(180s)
  tab = played_to("Ochre Gulf", [], 0)

  // Each press comes halfway through a sweep. This coast's ships need 30 units.
  for _ in 0..2 {
    wait(1250ms)
    expect tab.is_visible("now, to split like this")
    tab.press("space")
  }

  wait(1250ms)
  expect tab.is_visible("would stop the ships") and tab.texts(css(".water .deep")) == ["50"]
  tab.press("space")
  expect tab.texts(css(".water li")) == ["25", "25", "25", "25"]

  wait(2500ms)
  expect tab.texts(css(".trouble")) == ["No mouth has 30. Ships leave in 7 years!"]
  expect tab.has_text(css(".logbook"), "The ships are waiting.")
  wait(9250ms)
  expect tab.texts(css(".trouble")) == ["No mouth has 30. Ships leave within a year!"]
  wait(250ms)
  expect tab.texts(css(".trouble")) == ["The port has closed."]
  expect tab.texts(css(".logbook li"))[0] == "Year 13 The ships gave up, and the port has closed."
}

test "a port that lasts the game is shown as in trouble if ships were waiting at the end" {
  set_time_limit(5m)
  tab = played_to("Ochre Gulf", [], 0)
  tab.click("Brisk")

  // In the last seven years, seven presses leave no mouth of 30 units.
  wait(55500ms)
  for _ in 0..7 {
    wait(500ms)
    tab.press("space")
  }

  expect tab.texts(css(".trouble")) == ["No mouth has 30. The star needs one by year 100!"]
  wait(2s)
  expect tab.count(css(".goal-port.won")) == 0
  expect tab.texts(css(".trouble")) == ["No mouth had 30 units at the end."]
}

fn port_line(tab: BrowserTab) -> List<Text> { tab.texts(css(".goal-port small")) }
fn trouble(tab: BrowserTab) -> List<Text> { tab.texts(css(".trouble")) }

test "a delta that ends with no ship channel loses the port's star, and is told why" {
  set_time_limit(5m)
  tab = played_to("Ochre Gulf", [6963, 7038, 7113], 7113)
  expect water(tab) == ["25", "25", "25", "25"]
  expect trouble(tab) == ["No mouth has 30. The star needs one by year 100!"]

  run_between(tab, 7113, 7200)
  expect tab.has_text(css("hgroup"), "0 of 3 stars") and tab.count(css(".won")) == 0
  expect trouble(tab) == ["No mouth had 30 units at the end."]
}

test "a port whose ships waited and sailed again earns its star" {
  set_time_limit(5m)
  tab = played_to("Ochre Gulf", [75, 150, 234, 1495], 1495)
  expect water(tab) == ["25", "25", "2", "28", "20"]
  expect trouble(tab) == ["No mouth has 30. Ships leave in 10 years!"]

  run_between(tab, 1495, 7200)
  expect tab.has_text(css("hgroup"), "1 of 3 stars") and tab.count(css(".goal-port.won")) == 1
  expect port_line(tab) == ["The port stayed open."] and trouble(tab) == []
}

test "a port that has closed earns no star, though a deep mouth comes back" {
  set_time_limit(5m)
  tab = played_to("Ochre Gulf", [75, 150, 234, 1501], 1501)
  run_between(tab, 1501, 7200)
  expect tab.texts(css(".goal-port b")) == ["30 units"]
  expect tab.has_text(css("hgroup"), "0 of 3 stars") and tab.count(css(".won")) == 0
  expect trouble(tab) == ["The port has closed."]
}

test "the ships' warning gives only the whole years that are left" {
  set_time_limit(3m)
  tab = played_to("Ochre Gulf", [75, 150, 234, 610], 610)
  var now = 610
  for (tick, time_left) in [
    (611, "in 10 years"),
    (612, "in 9 years"),
    (1182, "in 2 years"),
    (1248, "in 1 year"),
    (1254, "in 1 year"),
    (1260, "within a year"),
    (1325, "within a year"),
  ] {
    run_between(tab, now, tick)
    now = tick
    expect trouble(tab) == ["No mouth has 30. Ships leave {time_left}!"]
  }

  run_between(tab, now, 1326)
  expect trouble(tab) == ["The port has closed."]
}

test "a trickle chokes, and its water comes back" {
  set_time_limit(180s)
  tab = played_to("Heron Bay", [], 30)
  tab.press("space")
  expect water(tab) == ["4", "96"]
  wait(500ms)
  tab.press("space")
  expect water(tab) == ["1", "3", "96"]
  expect becomes_true(70s, () => tab.has_text(css(".logbook"), "and gave back 1 unit."))
  expect water(tab) == ["4", "96"]
}

test "the logbook shows just the last four things that happened, the latest first" {
  set_time_limit(2m)
  tab = at_menu(unfinished: unfinished_json("Ochre Gulf", gulf_forks, 3000))
  reopen(tab, "Continue Ochre Gulf, year 41")
  expect logbook(tab) == [
    "Year 40 The delta reached Rust.",
    "Year 25 The ships are sailing again.",
    "Year 25 A mouth choked 5.0 km out, and gave back 2 units.",
    "Year 20 No channel is deep enough. The ships are waiting.",
  ]
}
