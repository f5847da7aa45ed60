// What's in view, in windows of every size.
import test_tabs { BrowserTab, css, wait }

import ./chart { point }
import ./helpers { Device, at_menu, color, is_sea, phone, played_out, played_to, true_scale }

with test_tabs

// The whole map is in view, in its own shape, with the old land at its foot and the hint well above
// the river's mouth. Returns its width.
fn check_new_map(tab: BrowserTab, width: Int, height: Int) -> F64 {
  (box, hint) = (tab.bounding_box(css(".map")), tab.bounding_box(css(".hint")))
  expect box.x >= 0.0 and box.x + box.width <= F64(width) + 0.5
  expect box.y >= -0.5 and box.y + box.height <= F64(height) + 0.5
  expect box.width * 3.0 >= F64(min(width, height)) * 2.0 - 0.5
  expect box.height.is_near(box.width * 5.0 / 6.0, 0.5)

  scale = box.width / chart.width
  shore = color(tab, point(100.0, 785.0) * scale)
  expect shore.r > shore.b and is_sea(color(tab, point(100.0, 600.0) * scale))
  expect hint.y + hint.height < box.y + (chart.source.y - 100.0) * scale
  box.width
}

test "a game starts with its whole map in view in a small window" {
  set_time_limit(3m)
  (width, height, least) = each(
    (412, 400, 267.0),
    (360, 330, 220.0),
    (320, 256, 171.0),
    (604, 390, 260.0),
    (652, 600, 400.0),
  )

  tab = played_to("Heron Bay", [], 15, device: Device { width, height })
  expect check_new_map(tab, width, height) >= least
  fork = tab.bounding_box("Fork")
  if width == 412 { expect fork.y + fork.height <= F64(height) }
}

test "the map is as large as fits, and is whole even when it's just as wide as a new canvas" {
  set_time_limit(3m)
  (width, height, map_width) = each((604, 390, 300.0), (1366, 768, 922.0), (740, 360, 432.0))
  tab = played_to("Heron Bay", [], 15, device: Device { width, height })
  expect check_new_map(tab, width, height).round() == map_width
}

test "in a window of any shape a game starts with its whole map, beside the panel if there's room" {
  set_time_limit(10m)
  height = each(256, 330, 480, 481, 720, 1100)
  tab = played_to("Heron Bay", [], 0, device: true_scale)

  // The widths are about a square window, about the least that has room, and up to a very wide one.
  panel = if height <= 480 { 304 } else { 352 }
  roomy = panel + (height * 2).ceil_div(3)
  for width in [
    320,
    height,
    height + 1,
    roomy - 1,
    roomy,
    roomy + 30,
    roomy + 70,
    panel + 300,
    2000,
  ] {
    if width < 320 { continue }
    tab.press("p")
    tab.resize(width, height)
    tab.press_in("Start over", "enter")
    wait(250ms)
    map_width = check_new_map(tab, width, height)
    expect not tab.overflows_horizontally(css("html"))
    if width > height and width >= roomy {
      expect map_width.is_near(min(F64(width - panel), F64(height) * 1.2), 0.5)
    }
  }
}

test "on a phone, the map and the Fork button are both in view when a game begins" {
  set_time_limit(120s)
  (width, height) = each((360, 640), (740, 360), (820, 1100))
  tab = at_menu(device: Device { width, height })
  tab.click("Far Skerries")
  tab.scroll_by(css(".panel"), 0.0, 300.0)
  tab.tap("Play Far Skerries")
  wait(750ms)
  expect not tab.overflows_horizontally(css("html"))
  for part in [css(".map"), "Fork"] {
    box = tab.bounding_box(part)
    expect box.y >= 0.0 and box.y + box.height <= F64(height) + 1.0
  }

  tab.tap(css(".map"))
  expect tab.texts(css(".water li")) == ["19", "81"]
}

test "on a phone the slider is in view with the whole map, and a finger drags it without scrolling" {
  set_time_limit(2m)
  (width, height) = each((390, 664), (740, 360))
  tab = played_to("Heron Bay", [75], 300, device: phone(width, height))
  tab.tap("Pause")
  for part in [css(".map"), "Year", "Resume"] {
    box = tab.bounding_box(part)
    expect box.y >= 0.0 and box.y + box.height <= F64(height) + 1.0
  }

  // It sets out upward, as a scroll would.
  slider = tab.bounding_box("Year")
  tab.finger_down("Year", slider.width - 8.0, 16.0)
  wait(250ms)
  tab.finger_move("Year", slider.width - 20.0, -80.0)
  expect tab.bounding_box("Year") == slider
  tab.finger_up()

  tab.finger_down("Year", slider.width - 8.0, 16.0)
  tab.finger_move("Year", 2.0, -60.0)
  tab.finger_up()
  expect tab.bounding_box("Year") == slider and tab.is_visible("Year 0 of 100")
  expect not tab.overflows_horizontally(css("html"))
}

test "on a phone, the results' slider is in view with the map, and keeps its size as it's moved" {
  set_time_limit(3m)
  (width, height) = each((390, 664), (740, 360))
  tab = played_out("Heron Bay", [75, 150], device: phone(width, height))
  slider = tab.bounding_box("Year")
  expect tab.bounding_box(css(".map")).y >= 0.0 and slider.y + slider.height <= F64(height)
  tab.type("Year", "88")
  expect tab.bounding_box("Year") == slider
    and not tab.overflows_horizontally(css(".past, .past button"))
}

test "the Fork button's sweep shows the split, clear of its words and numbers" {
  set_time_limit(2m)
  (width, height) = each((390, 664), (1280, 800))
  tab = played_to("Heron Bay", [], 75, device: phone(width, height))
  (button, sweep) = (tab.bounding_box("Fork"), tab.bounding_box(css(".sweep")))
  expect sweep.width.is_near(button.width / 2.0, 3.0) and sweep.height >= 8.0
  for words in tab.bounding_boxes(css(".verb, .share")) { expect words.y + words.height <= sweep.y }
}
