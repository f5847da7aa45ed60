// Which of a game's years is being looked at. Looking never changes the game.
//
// The timeline's stops are numbered by their years, up to the `present` one.
import ./chimes
import ./frames

const watched_year_ms = 100.0

// The year whose start is being looked at. It's none at the present.
pub var earlier_year: Int? = none

// This counts the jumps to another time, at each of which the map throws away its muddy water.
pub var jumps = 0

// Leaves the past with no jump, for when the map is new, or already shows the right time.
pub fn end() {
  watch.stop()
  @earlier_year = none
}

pub fn jump_to_present() {
  end()
  @jumps += 1
}

pub fn jump_to(stop: Int, present: Int) {
  watch.stop()
  show(stop, present)
  @jumps += 1
}

// Runs a finished game's timeline from its start. Only that first step is a jump, since the water
// can keep up with the others.
pub action watch(present: Int) {
  restart if running

  claim never uses chimes.ring

  show(0, present)
  @jumps += 1
  var stopwatch = await frames.start_stopwatch(), watched_ms = 0.0
  while @earlier_year is not none {
    watched_ms += await stopwatch.lap()
    show((watched_ms / watched_year_ms).to_int_clamped(), present)
  }
}

fn show(stop: Int, present: Int) {
  @earlier_year = if stop < present { stop } else { none }
}
