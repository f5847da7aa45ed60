// What the page's tests share.
import test_tabs { BrowserTab, css, open_tab, wait }

// The first whole millisecond after this many ticks, at the Steady pace.
fn ms_after(ticks: Int) -> Int {
  if ticks == 0 { 0 } else { ticks * 1000 / 60 + 1 }
}

// Takes a game at the Steady pace from one tick to just another, in few frames.
pub fn run_between(tab: BrowserTab, from: Int, to: Int) {
  var left = ms_after(to) - ms_after(from)
  for frame in [250, 50, 10, 1] {
    if left < frame { continue }
    tab.set_frame_rate(1000 / frame)
    wait(Duration.from_ms(left - left % frame))
    left %= frame
  }

  tab.set_frame_rate(4)
}

pub fn offered(tab: BrowserTab) -> List<Text> { tab.texts(css(".ready .share")) }
pub fn water(tab: BrowserTab) -> List<Text> { tab.texts(css(".water li")) }
pub fn logbook(tab: BrowserTab) -> List<Text> { tab.texts(css(".logbook li")) }
pub fn figures(tab: BrowserTab) -> List<Text> { tab.texts(css(".goals b")) }

// Forks at each of these ticks of a game that has just begun, and runs it on to another.
pub fn fork_at(tab: BrowserTab, presses: [Int], until: Int) {
  var now = 0
  for press in presses {
    run_between(tab, now, press)
    tab.press("space")
    now = press
  }

  run_between(tab, now, until)
}

pub fn played_to(coast: Str, presses: [Int], until: Int) -> BrowserTab {
  tab = open_tab("/")
  tab.set_frame_rate(4)
  tab.click(coast)
  tab.click("Play {coast}")
  fork_at(tab, presses, until)
  tab
}

// Lets this many ticks pass in a game whose clock has just been started.
pub fn run_for(tab: BrowserTab, ticks: Int) { run_between(tab, 0, ticks) }

// What the page saves of a game that has only forks.
pub fn forks_json(presses: [Int]) -> Text {
  "[{presses.map(tick => "[{tick},\"fork\"]").join(",")}]"
}

pub fn unfinished_json(coast: Str, presses: [Int], ticks: Int) -> Text {
  "\{\"coast\":\"{coast}\",\"moves\":{forks_json(presses)},\"ticks\":{ticks}}"
}

// Clicks a button that opens a game, and waits while that grows again.
pub fn reopen(tab: BrowserTab, button: Str) {
  tab.click(button)
  wait(250ms)
}
