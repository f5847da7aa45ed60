// Measures time by the screen's frames.

// A stalled frame counts as a short one, so that nothing, such as the pulse, slips past unseen.
const longest_frame_ms = 250.0

pub type Stopwatch { last_frame: F64 }

// Starts at the next frame.
pub fn start_stopwatch() -> Stopwatch { Stopwatch { last_frame: await Window.next_frame() } }

// Waits for the next frame, and gives the milliseconds that it counts for.
pub fn Stopwatch.lap(edit self) -> F64 {
  now = await Window.next_frame()
  min(now - replace(edit @last_frame, now), longest_frame_ms)
}
