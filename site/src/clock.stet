// The clock that runs the game on show, and that stops when the player leaves the page.
import ./demonstration
import ./frames
import ./game { ticks_per_second }
import ./session
import ./stored

task keep_time {
  run while session.screen == :menu or session.screen == :playing
  restart on session.round

  var stopwatch = await frames.start_stopwatch(), owed_ticks = 0.0
  while not session.game.is_over() {
    frame_ms = await stopwatch.lap()
    owed_ticks += frame_ms / 1000.0 * F64(ticks_per_second) * speed()
    while owed_ticks >= 1.0 {
      owed_ticks -= 1.0
      if session.screen == :menu { demonstration.tick() } else { session.tick() }
    }
  }

  if session.screen == :playing { session.finish() }
}

fn speed() -> F64 {
  if session.screen == :menu { demonstration.speed() } else { stored.progress.value.pace.speed }
}

task pause_when_left {
  loop {
    await Window.wait_for(["blur", "visibilitychange"])
    session.pause()
  }
}
