// What the page's tests share.
import test_tabs { BrowserTab, css, wait }

// The first whole millisecond after this many ticks, at the Steady pace.
fn ms_after(ticks: Int) -> Int {
  if ticks == 0 { 0 } else { ticks * 1000 / 60 + 1 }
}

// Takes a game at the Steady pace from one tick to just another, in few frames.
pub fn run_between(tab: BrowserTab, from: Int, to: Int) {
  var left = ms_after(to) - ms_after(from)
  for frame in [250, 50, 10, 1] {
    if left < frame { continue }
    tab.set_frame_rate(1000 / frame)
    wait(Duration.from_ms(left - left % frame))
    left %= frame
  }

  tab.set_frame_rate(4)
}

pub fn offered(tab: BrowserTab) -> List<Text> { tab.texts(css(".ready .share")) }
pub fn water(tab: BrowserTab) -> List<Text> { tab.texts(css(".water li")) }
