import test_tabs { css, wait }

import ./helpers { figures, logbook, offer, played_out, played_to, run_between, run_for, water }

with test_tabs

test "looking back changes nothing, and playing from a year grows the same delta again" {
  set_time_limit(3m)
  tab = played_to("Heron Bay", [], 3250)
  tab.press("p")
  expect tab.attribute("Year", "max") == "46" and tab.value("Year") == "46"
  expect not tab.has_text(css(".pause-menu"), "Play from")
  present = offer(tab)
  tab.type("Year", "40")
  expect figures(tab) == ["1 of 3", "100 units", "27 km²"]
  tab.press_in("Year", "left")
  expect figures(tab) == ["0 of 3", "100 units", "26 km²"] and tab.is_visible("Year 39 of 100")
  expect logbook(tab) == ["Year 0 The river meets the sea."]

  tab.click("Resume")
  expect tab.is_visible("Year 45 of 100") and offer(tab) == present and present.size == 2
  tab.press("p")
  tab.type("Year", "39")
  tab.click("Play from year 39")
  run_for(tab, 2843 - 2808)
  expect figures(tab)[0] == "0 of 3"
  run_between(tab, 2843 - 2808, 2844 - 2808)
  expect logbook(tab) == ["Year 39 The delta reached Egret."]
}

test "a year is shown as it was before a fork on its first tick, which playing from it drops" {
  tab = played_to("Heron Bay", [72], 200)
  tab.press("p")
  tab.press_in("Year", "left")
  expect tab.is_visible("Year 2 of 100") and water(tab) == ["47", "53"]
  tab.press("left")
  expect tab.is_visible("Year 1 of 100") and water(tab) == ["100"]
  tab.click("Play from year 1")
  run_for(tab, 100)
  expect water(tab) == ["100"] and tab.is_disabled("Take back") and tab.is_focused("Fork")
}

test "with the focus on the slider, P and Z go by the present" {
  tab = played_to("Heron Bay", [75, 150], 300)
  tab.press("p")
  tab.press_in("Year", "home")
  tab.press("right")
  expect tab.is_visible("Year 1 of 100") and water(tab) == ["100"]
  tab.press("p")
  expect tab.is_visible("Year 4 of 100") and water(tab) == ["25", "25", "50"]

  tab.press("p")
  tab.press_in("Year", "home")
  tab.press("z")
  expect water(tab) == ["50", "50"] and tab.value("Year") == "2"
  expect tab.texts(css(".timeline b")) == ["now"]
}

test "the mouse drags the slider, and the pause menu is clear of the map" {
  tab = played_to("Heron Bay", [75], 300)
  tab.press("p")
  slider = tab.bounding_box("Year")
  for part in [css(".pause-menu"), css(".breaks h2")] {
    expect not tab.bounding_box(part).overlaps(tab.bounding_box(css(".map")))
  }

  tab.point_at("Year", slider.width - 8.0, 16.0)
  tab.pointer_down()
  tab.point_at("Year", slider.width * 0.4, 16.0)
  expect tab.is_visible("Year 2 of 100")
  tab.point_at("Year", 2.0, 16.0)
  tab.pointer_up()
  expect tab.is_visible("Year 0 of 100") and water(tab) == ["100"]
}

test "Watch it grow runs from year 0 to the portrait in ten seconds, unless it's interrupted" {
  set_time_limit(3m)
  tab = played_out("Heron Bay", [75, 150])
  tab.click("Watch it grow")
  expect tab.value("Year") == "0" and water(tab) == ["100"]
  wait(5s)
  expect tab.value("Year") == "50" and not tab.is_visible(css("#portrait"))
  wait(5s)
  expect tab.value("Year") == "100" and tab.is_visible(css("#portrait"))

  tab.click("Watch it grow")
  wait(1s)
  tab.press_in("Year", "right")
  wait(1s)
  expect tab.value("Year") == "11"

  tab.click("Watch it grow")
  wait(250ms)
  tab.click("Play from year 2")
  run_for(tab, 72)
  expect tab.is_visible("Year 3 of 100") and water(tab) == ["50", "50"]
}
