// The latest clicks and taps, by which the second half of a double click is told from a first.

const double_click_ms = 1000
const double_click_pixels = 40

// When a click was made, and where on the screen.
pub data Click { ms: Size, x: Int, y: Int, is_on_take_back: Bool = false }

pub type Clicks { recent: List<Click> = [] }

pub fn Clicks.new() -> Clicks { Clicks {} }

pub fn Clicks.add(edit self, click: Click) {
  // Other clicks in between don't cut a click's second short, and nothing else starts one.
  claim @recent.has(click)
  claim every first in old @recent { click.ms >= first.ms + 1000 or @recent.has(first) }
  claim every first in @recent { first == click or (old @recent).has(first) }

  @recent.retain(first => click.ms - first.ms < double_click_ms)
  @recent.push(click)
}

// Take back can be clicked again and again, since its first click asked for the same thing.
pub fn Clicks.is_second(self, click: Click) -> Bool {
  claim result == any first in @recent {
    click.ms < first.ms + 1000
      and (click.x - first.x) * (click.x - first.x) + (click.y - first.y) * (click.y - first.y)
        < 40 * 40
      and not (first.is_on_take_back and click.is_on_take_back)
  }

  @recent.any(first => {
    (across, down) = (click.x - first.x, click.y - first.y)
    click.ms - first.ms < double_click_ms
      and across * across + down * down < double_click_pixels * double_click_pixels
      and not (first.is_on_take_back and click.is_on_take_back)
  })
}

fn with_clicks(before: Clicks, first: Click, other: Click) -> Clicks {
  var clicks = before
  clicks.add(first)
  clicks.add(other)
  clicks
}

// A double click is caught whatever came before it, and wherever else is clicked between its
// halves.
pub proof fn catches_a_double_click(before: Clicks, first: Click, other: Click, ms: Size) {
  require first.ms <= other.ms <= ms < first.ms + 1000

  claim with_clicks(before, first, other).is_second(Click { ms, x: first.x, y: first.y })
}

test "a click is a second one for under a second, and under 40 pixels away" {
  var clicks = Clicks()
  clicks.add(Click { ms: 5000, x: 100, y: 200 })
  clicks.add(Click { ms: 5400, x: 300, y: 200 })
  expect clicks.is_second(Click { ms: 5999, x: 76, y: 231 })
  expect not clicks.is_second(Click { ms: 5999, x: 76, y: 232 })
  expect not clicks.is_second(Click { ms: 6000, x: 100, y: 200 })
  expect clicks.is_second(Click { ms: 6000, x: 300, y: 200 })
}
