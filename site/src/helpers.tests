// What the page's tests share. Each starts from `at_menu`, `played_to` or `played_out`.
import test_tabs { BrowserTab, TestColor, becomes_true, css, open_blank_tab, wait }

import ./chart { Point }

// A test that names no device gets a desktop's window, of 1280 by 800.
pub data Device { width: Int, height: Int, pixel_ratio: F64 = 1.0, has_touch: Bool = false }

pub fn phone(width: Int, height: Int) -> Device { Device { width, height, has_touch: true } }

// In this window a pixel of the map is a point of the chart.
pub const true_scale = Device { width: 1400, height: 800 }

// Opens the page, with these texts in its storage. It gets four frames a second, each of which is
// 15 ticks at the Steady pace.
pub fn at_menu(
  device: Device? = none,
  progress: Str? = none,
  unfinished: Str? = none,
) -> BrowserTab {
  tab = open_blank_tab()
  if device is some(chosen) {
    if chosen.has_touch { tab.add_touch_screen() }
    tab.resize(chosen.width, chosen.height, pixel_ratio: chosen.pixel_ratio)
  }

  if progress is not none { tab.store(:local, "progress", progress) }
  if unfinished is not none { tab.store(:local, "unfinished", unfinished) }
  tab.visit("/")
  tab.set_frame_rate(4)
  tab
}

// A running game, with a fork at each of these ticks, that has got as far as another.
pub fn played_to(coast: Str, forks: [Int], until: Int, device: Device? = none) -> BrowserTab {
  tab = at_menu(device: device)
  is_finger = device?.has_touch else false
  if not tab.is_visible("Play {coast}") { press_with(tab, is_finger, coast) }
  press_with(tab, is_finger, "Play {coast}")
  var now = 0
  for tick in forks {
    run_between(tab, now, tick)
    tab.press("space")
    now = tick
  }

  run_between(tab, now, until)
  tab
}

// The results of a game with these forks. To save time, it's continued from its last few ticks.
pub fn played_out(coast: Str, forks: [Int], device: Device? = none) -> BrowserTab {
  tab = at_menu(device: device, unfinished: unfinished_json(coast, forks, 7190))
  reopen(tab, "Continue {coast}, year 99")
  tab.click("Resume")
  wait(250ms)
  tab
}

// Clicks a button that opens a game, and waits while that grows again.
pub fn reopen(tab: BrowserTab, button: Str) {
  tab.click(button)
  wait(250ms)
}

pub fn reload(tab: BrowserTab) {
  tab.reload()
  tab.set_frame_rate(4)
}

pub fn press_with(tab: BrowserTab, is_finger: Bool, target: Str) {
  if is_finger { tab.tap(target) } else { tab.click(target) }
}

// The first whole millisecond after this many ticks, at the Steady pace.
fn ms_after(ticks: Int) -> Int {
  if ticks == 0 { 0 } else { ticks * 1000 / 60 + 1 }
}

// Takes a game at the Steady pace from one tick to just another, in few frames.
pub fn run_between(tab: BrowserTab, from: Int, to: Int) {
  var left = ms_after(to) - ms_after(from)
  for frame in [250, 50, 10, 1] {
    if left < frame { continue }
    tab.set_frame_rate(1000 / frame)
    wait(Duration.from_ms(left - left % frame))
    left %= frame
  }

  tab.set_frame_rate(4)
}

// Lets this many ticks pass in a game whose clock has just been started.
pub fn run_for(tab: BrowserTab, ticks: Int) { run_between(tab, 0, ticks) }

pub fn offer(tab: BrowserTab) -> List<Text> { tab.texts(css(".ready .share")) }
pub fn water(tab: BrowserTab) -> List<Text> { tab.texts(css(".water li")) }
pub fn logbook(tab: BrowserTab) -> List<Text> { tab.texts(css(".logbook li")) }
pub fn figures(tab: BrowserTab) -> List<Text> { tab.texts(css(".goals b")) }
pub fn ways_to_begin(tab: BrowserTab) -> List<Text> { tab.texts(css(".begin button")) }
pub fn stored_unfinished(tab: BrowserTab) -> Text? { tab.stored(:local, "unfinished") }

pub fn color(tab: BrowserTab, at: Point) -> TestColor { tab.color_at(css(".map"), at.x, at.y) }

// Clear water is blue and muddy water is pale, but whatever grows is a dark green.
pub fn is_sea(pixel: TestColor) -> Bool { pixel.b > pixel.g or pixel.b > 100 }

pub fn wait_for_portrait(tab: BrowserTab) {
  expect becomes_true(30s, () => tab.is_enabled("Save the portrait"))
}

pub fn saved_picture(tab: BrowserTab) -> List<u8> {
  count = tab.downloads().size
  wait_for_portrait(tab)
  tab.click("Save the portrait")
  expect becomes_true(10s, () => tab.downloads().size > count)
  tab.downloads()[count].body
}

// What the page saves of a game that has only forks.
pub fn forks_json(forks: [Int]) -> Text { "[{forks.map(tick => "[{tick},\"fork\"]").join(",")}]" }

pub fn unfinished_json(coast: Str, forks: [Int], ticks: Int) -> Text {
  "\{\"coast\":\"{coast}\",\"moves\":{forks_json(forks)},\"ticks\":{ticks}}"
}

// On Ochre Gulf these leave 25, 25, 2, 28 and 20, and the ships wait until the 2 chokes.
pub const gulf_forks = [75, 150, 234, 1495]

// What Heron Bay ends with after forks at ticks 75 and 150, as that's saved.
pub const heron_bay_best = `{"stars":2,"square_km":87,"moves":[[75,"fork"],[150,"fork"]]}`

// What the page saves when it has just one best.
pub fn progress_json(coast: Str, best: Str, pace: Str = "steady") -> Text {
  "\{\"bests\":\{\"{coast}\":{best}},\"pace\":\"{pace}\"}"
}
