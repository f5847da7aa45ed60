// For a second after any button is clicked, a click at that spot can't cost the unfinished game.
//
// The first half of a double click can change the screen, and bring Play, Start over, Next, Play
// again, "Play from year" or Take back under the second half. So each of their actions takes a
// `FirstClick`, which only `first_click` can give.
import browser

const double_click_ms = 1000
const double_click_pixels = 40

// Take back has to have this id, by which its clicks are told from others.
pub const take_back_id = "take-back"

// A press that isn't the second half of a double click.
pub check FirstClick { pub event: PointerEvent }

var remembered = Clicks {}

// The page's frame calls this for each click, after its button has heard it. A dialog or a toast
// keeps its clicks from what's round it, so each has to call this itself.
pub fn remember(event: PointerEvent) {
  if click_of(event) is some(click) { @remembered.add(click) }
}

// A click that's refused goes no further, so that it doesn't prolong the second.
pub fn first_click(event: PointerEvent) -> FirstClick? {
  if click_of(event) is some(click) and @remembered.is_second(click) {
    event.stop_propagation()
    return none
  }

  FirstClick { event }
}

// It's none for a keyboard's click, and for one that's not on a button or a dialog, which a click
// outside closes. Its place is on the screen, since the window can move as the page scrolls.
fn click_of(event: PointerEvent) -> Click? {
  if event.click_count == 0 { return none }
  click = try browser.event_of(event.handle)?.as<MouseEvent>()
  pressed = try click.target_element?.closest("button, dialog")
  Click {
    ms: event.time_stamp.to_int_clamped(),
    x: click.screen_x.to_int_clamped(),
    y: click.screen_y.to_int_clamped(),
    is_on_take_back: pressed.id == take_back_id,
  }
}

// When a click was made, and where on the screen.
pub data Click { ms: Size, x: Int, y: Int, is_on_take_back: Bool = false }

pub type Clicks { recent: List<Click> = [] }

pub fn Clicks.add(edit self, click: Click) {
  // Other clicks in between don't cut a click's second short, and nothing else starts one.
  claim @recent.has(click)
  claim every first in old @recent { click.ms >= first.ms + 1000 or @recent.has(first) }
  claim every first in @recent { first == click or (old @recent).has(first) }

  @recent.retain(first => click.ms - first.ms < double_click_ms)
  @recent.push(click)
}

// Take back can be clicked again and again, since its first click asked for the same thing.
pub fn Clicks.is_second(self, click: Click) -> Bool {
  claim result == any first in @recent {
    click.ms < first.ms + 1000
      and (click.x - first.x) * (click.x - first.x) + (click.y - first.y) * (click.y - first.y)
        < 40 * 40
      and not (first.is_on_take_back and click.is_on_take_back)
  }

  @recent.any(first => {
    (across, down) = (click.x - first.x, click.y - first.y)
    click.ms - first.ms < double_click_ms
      and across * across + down * down < double_click_pixels * double_click_pixels
      and not (first.is_on_take_back and click.is_on_take_back)
  })
}

fn with_clicks(before: Clicks, first: Click, other: Click) -> Clicks {
  var clicks = before
  clicks.add(first)
  clicks.add(other)
  clicks
}

// A double click is caught whatever came before it, and wherever else is clicked between its
// halves.
pub proof fn catches_a_double_click(before: Clicks, first: Click, other: Click, ms: Size) {
  require first.ms <= other.ms <= ms < first.ms + 1000

  claim with_clicks(before, first, other).is_second(Click { ms, x: first.x, y: first.y })
}

test "a click is a second one for under a second, and under 40 pixels away" {
  var clicks = Clicks {}
  clicks.add(Click { ms: 5000, x: 100, y: 200 })
  clicks.add(Click { ms: 5400, x: 300, y: 200 })
  expect clicks.is_second(Click { ms: 5999, x: 76, y: 231 })
  expect not clicks.is_second(Click { ms: 5999, x: 76, y: 232 })
  expect not clicks.is_second(Click { ms: 6000, x: 100, y: 200 })
  expect clicks.is_second(Click { ms: 6000, x: 300, y: 200 })
}
