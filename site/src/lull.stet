// The lull is the half second after a click in which a pointer can't fork.
//
// A button that opens a game or starts its clock goes at its first click. The second half of a
// double click would then land on the map or the Fork button, and make a fork that nobody meant.
// Each such action begins the lull itself, so that no button has to remember to.
import ./chart { Point, point }

const lull_ms = 500.0
const spot_pixels = 40.0

// What was clicked. Every lull covers the map, and the spot that was clicked, where scrolling can
// bring the Fork button. Most cover the whole of that button too.
pub table Cause | covers_fork_button: Bool {
  // Play, Next, Play again and "Play from year" can each give way to a panel with Fork in it.
  play          | true
  // So does Continue. Its game opens paused, but P can resume that before the half second is up.
  continue_game | true
  // Fork is already in sight above Resume and Start over, so a press on it is meant.
  resume        | false
  start_over    | false
}

// Its times are events' own, in milliseconds, since a busy page may hear of a press much later.
data Lull { cause: Cause, ends_at: F64, spot: Point }

var latest: Lull? = none

// A click with no count is a keyboard's, and has no second half.
pub fn begin(cause: Cause, click: PointerEvent) {
  if click.click_count == 0 { return }
  @latest = Lull { cause, ends_at: click.time_stamp + lull_ms, spot: spot_of(click) }
}

// Pausing ends it, so that a game which is then resumed with a key can be forked at once.
pub fn end() { @latest = none }

pub fn covers_map(press: PointerEvent) -> Bool { lull_at(press) is not none }

pub fn covers_fork_button(press: PointerEvent) -> Bool {
  lull = lull_at(press) else return false
  lull.cause.covers_fork_button or chart.distance(spot_of(press), lull.spot) < spot_pixels
}

fn lull_at(press: PointerEvent) -> Lull? {
  lull = try @latest
  if press.time_stamp < lull.ends_at { lull } else { none }
}

fn spot_of(event: PointerEvent) -> Point { point(event.client_x, event.client_y) }
