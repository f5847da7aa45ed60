// The player's buttons. The big one, which forks, also shows the split that's on offer.
import icons { Icon }

import ./clicks { first_click }
import ./lookback
import ./progress { Pace }
import ./pulse { sweep_ticks }
import ./session
import ./stored
import ./timeline { PlayFromYear, Timeline }

pub view Moves() {
  live offer = session.game.offer()
  live is_paused = session.screen == :paused
  live is_risky = not @is_paused and @offer is some(offer) and session.game.would_stop_ships(offer)
  live swept = if @offer is not none and session.game.pulse.moment() is some(moment) {
    F64(moment) * 100.0 / F64(sweep_ticks - 1)
  } else {
    0.0
  }

  <div class="moves">
    // A pointer forks as it goes down, since timing matters. A click with no count is a keyboard's.
    // Stet gives a held Enter just one click, though a keydown handler would hear every repeat.
    <button
      id="fork"
      class="fork plain"
      class.ready={@offer is not none}
      class.risky={@is_risky}
      aria-label="Fork"
      disabled={@is_paused}
      autofocus={session.screen == :playing}
      on.pointerdown={if event.button == 0 { session.press_fork_button(event) }}
      on.click={if event.click_count == 0 { session.fork() }}
    >
      <span class="sweep" style.width="{@swept}%"></span>
      <b class="share left">
        if @offer is some(offer) { "{offer.left}" }
      </b>
      <span class="verb">"Fork" <small>{advice(@is_risky)}</small></span>
      <b class="share right">
        if @offer is some(offer) { "{offer.right}" }
      </b>
    </button>
    <button class="pass" disabled={@is_paused} on.click={session.pass()}>
      <Icon name={icons.skip_forward}/>"Pass"
    </button>
  </div>
}

// Take back stays where it is as it pauses the game, so that it can be pressed again.
pub view Breaks() {
  <div class="breaks">
    <header>
      if session.screen == :paused { <h2>"Paused"</h2> }
      <button
        id={clicks.take_back_id}
        class="small"
        disabled={session.played.last_fork() is none}
        on.click={session.click_take_back(first_click(event) else return)}
      >
        <Icon name={icons.undo_2}/>"Take back"
      </button>
    </header>
    if session.screen == :paused { <PauseMenu/> }
  </div>
}

fn advice(is_risky: Bool) -> Str {
  if session.screen == :paused { return "paused" }
  if is_risky { return "would stop the ships" }
  if session.game.offer() is not none { return "now, to split like this" }
  if session.game.visited().flow < 2 { "one unit can't be split" } else { "the pulse is coming" }
}

pub view Toolbar(on.help) {
  live has_sound = stored.progress.value.has_sound

  <footer class="toolbar">
    <div class="segmented" role="group" aria-label="Pace">
      for pace in Pace.all {
        <button
          class="small"
          aria-pressed={pace == stored.progress.value.pace}
          on.click={stored.set_pace(pace)}
        >
          {pace.title}
        </button>
      }
    </div>
    <button
      class="icon ghost"
      aria-label="Sound"
      data-tip="Sound"
      aria-pressed={@has_sound}
      on.click={stored.set_sound(not @has_sound)}
    >
      <Icon name={if @has_sound { icons.volume_2 } else { icons.volume_x }}/>
    </button>
    <button class="icon ghost" aria-label="How to play" data-tip="How to play" on.click={on.help()}>
      <Icon name={icons.circle_question_mark}/>
    </button>
  </footer>
}

view PauseMenu() {
  <div class="pause-menu">
    <Timeline/>
    <button
      class="primary"
      class.alone={lookback.earlier_year is none}
      autofocus
      on.click={session.resume(event)}
    >
      "Resume"
    </button>
    <PlayFromYear/>
    <button on.click={session.start_over(first_click(event) else return)}>"Start over"</button>
    <button on.click={session.show_menu(session.game.coast())}>"Choose a coast"</button>
    if stored.unfinished.has_failed {
      <small role="status">"This browser couldn't save the game."</small>
    }
  </div>
}

// This lies over the map until the player has made a fork.
pub view Hint() {
  <p class="hint">
    <b>"Tap or press Space as the needle crosses the mouth."</b>
    <span>" Early sends a small branch left, and late sends one right."</span>
  </p>
}
