import test_tabs { BrowserTab, css, role, wait }

import ./helpers { at_menu, logbook, offer, played_to, run_between, run_for, water }

with test_tabs

// The pulse takes 27 ticks to arrive, and 96 to offer each share from 1 unit up.
test "the split on offer sweeps from left to right once the pulse has arrived" {
  tab = played_to("Heron Bay", [], 18)
  expect offer(tab).is_empty() and tab.is_visible("the pulse is coming")
  run_between(tab, 18, 54)
  expect offer(tab) == ["28", "72"]
  run_between(tab, 54, 102)
  expect offer(tab) == ["78", "22"]
}

test "Space, the map, the button and Enter each fork once, by just the split that's on offer" {
  tab = played_to("Heron Bay", [], 54)
  match each("space", "map", "button", "enter") {
    "map" => tab.click(role(:img, "Map of the delta"))
    "button" => tab.click("Fork")
    key => tab.press(key)
  }

  expect water(tab) == ["28", "72"]
  expect tab.is_visible("100 units of water in 2 mouths")
  expect tab.texts(css(".logbook li")) == ["Year 0 100 units forked into 28 and 72."]
  expect tab.texts(css(".goal-port b")) == ["72 units"]
}

test "a right click forks nothing, on the map or on the Fork button" {
  tab = played_to("Heron Bay", [], 75)
  for target in [css(".map"), "Fork"] { tab.right_click(target) }
  expect water(tab) == ["100"]
  tab.click(css(".map"))
  expect water(tab) == ["50", "50"]
}

test "the Fork button shows a sweep's last split for 12 more ticks, and then a press is too late" {
  set_time_limit(2m)
  tab = played_to("Heron Bay", [], 122)
  full = tab.bounding_box(css(".sweep"))
  for tick in 122..135 {
    expect offer(tab) == ["98", "2"] and tab.is_visible("now, to split like this")
    expect tab.bounding_box(css(".sweep")) == full
    run_between(tab, tick, tick + 1)
  }

  expect offer(tab) == [] and tab.is_visible("the pulse is coming")
  tab.press("space")
  run_between(tab, 135, 150)
  expect water(tab) == ["100"] and offer(tab) == ["1", "99"]
}

test "Space, the map and the button each make a late fork, and just one" {
  set_time_limit(2m)
  (press, arrival) = each((123, 150), (134, 161))
  tab = played_to("Heron Bay", [], press)
  way = each("space", css(".map"), "Fork")
  for _ in 0..2 {
    if way == "space" { tab.press(way) } else { tab.click(way) }
  }

  expect water(tab) == ["98", "2"] and logbook(tab) == ["Year 1 100 units forked into 98 and 2."]
  run_between(tab, press, arrival)
  expect offer(tab) == ["1", "97"]
}

test "a pass in the slack does nothing, and leaves the split on offer" {
  tab = played_to("Heron Bay", [], 125)
  tab.press("right")
  run_between(tab, 125, 130)
  tab.press("space")
  expect water(tab) == ["98", "2"]
}

test "the Fork button warns that a late split would stop the ships" {
  tab = played_to("Ochre Gulf", [75, 150, 234], 610)
  expect offer(tab) == ["29", "1"] and tab.is_visible("would stop the ships")
  tab.press("space")
  expect water(tab) == ["25", "25", "29", "1", "20"]
}

test "a late split is offered even when the next mouth has one unit" {
  tab = played_to("Heron Bay", [27], 275)
  expect offer(tab) == ["97", "2"] and tab.is_visible("now, to split like this")
  run_between(tab, 275, 285)
  expect offer(tab) == [] and tab.is_visible("one unit can't be split")
}

test "a press that's early, repeated, held down or made while paused forks nothing" {
  tab = played_to("Heron Bay", [], 0)
  tab.press("space")
  run_for(tab, 54)
  expect water(tab) == ["100"]

  key = each("space", "enter")
  tab.key_down(key)
  tab.click("Fork")
  run_between(tab, 54, 108)
  tab.key_repeat(key)
  tab.key_up(key)
  expect water(tab) == ["28", "72"] and offer(tab) == ["8", "20"]

  tab.press("p")
  for button in ["Fork", "Pass"] {
    tab.hover(button)
    tab.pointer_down()
    tab.pointer_up()
  }

  expect water(tab) == ["28", "72"] and offer(tab) == ["8", "20"]

  // Pressing a disabled button hasn't cost the page its keys.
  tab.press("p")
  expect tab.is_focused("Fork")
}

test "while paused, Fork and Pass are disabled, and they work on the very tick of resuming" {
  tab = played_to("Heron Bay", [75], 150)
  tab.press("p")
  expect tab.is_disabled("Fork") and tab.is_disabled("Pass") and tab.is_focused("Resume")
  expect tab.texts(css("#fork")) == ["25 Fork paused 25"]
  tab.press("p")
  expect tab.is_enabled("Fork") and tab.is_enabled("Pass")
  expect tab.texts(css("#fork")) == ["25 Fork now, to split like this 25"]
  tab.press("space")
  expect water(tab) == ["25", "25", "50"]
}

test "a paused Fork button says just that, with the numbers of whatever split is on show" {
  set_time_limit(2m)
  tab = played_to("Ochre Gulf", [75, 150, 234], 610)
  tab.press("p")
  expect tab.texts(css("#fork")) == ["29 Fork paused 1"] and tab.count(css(".risky")) == 0
  tab.type("Year", "0")
  expect tab.texts(css("#fork")) == ["Fork paused"] and tab.is_disabled("Fork")
  tab.press("p")
  expect tab.texts(css("#fork.risky")) == ["29 Fork would stop the ships 1"]
}

// Lets Enter repeat for longer than the pulse takes to arrive at a mouth and sweep it.
fn keep_holding_enter(tab: BrowserTab) {
  for _ in 0..10 {
    wait(250ms)
    tab.key_repeat("enter")
  }

  tab.key_up("enter")
}

test "Enter forks once however long it's held, and again when it's pressed again" {
  tab = played_to("Heron Bay", [], 54)
  tab.key_down("enter")
  keep_holding_enter(tab)
  expect water(tab) == ["28", "72"]
  wait(500ms)
  tab.press("enter")
  expect water(tab) == ["28", "23", "49"]
}

test "an Enter that's still held from Play or Resume forks nothing once Fork has the focus" {
  tab = at_menu()
  button = each("Play Heron Bay", "Resume")
  if button == "Resume" {
    tab.click("Play Heron Bay")
    tab.press("p")
  }

  expect tab.is_focused(button)
  tab.key_down("enter")
  expect tab.is_focused("Fork")
  keep_holding_enter(tab)
  expect water(tab) == ["100"]
}

test "a pass sends the pulse to the next mouth" {
  tab = played_to("Heron Bay", [], 54)
  tab.press("space")
  wait(500ms)
  expect tab.texts(css(".water [aria-current=true]")) == ["28"]
  if each(true, false) { tab.press("right") } else { tab.click("Pass") }
  expect tab.texts(css(".water [aria-current=true]")) == ["72"]
}

test "a long press on the button forks as it goes down, and not again as it's let go" {
  tab = played_to("Heron Bay", [], 54)
  tab.hover("Fork")
  tab.pointer_down()
  expect water(tab) == ["28", "72"]
  run_between(tab, 54, 108)
  tab.pointer_up()
  expect water(tab) == ["28", "72"]
}
