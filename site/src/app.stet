// A game about building a river's delta. This file has the page's frame and its keys.
import widgets/shortcuts { Command }
import widgets/toasts { ToastList }
import widgets/tooltips { Tooltips }

import ./clicks
import ./clock
import ./controls { Hint, Toolbar }
import ./dashboard { Dashboard }
import ./help { Help }
import ./history
import ./map { LiveMap }
import ./menu { Menu }
import ./portrait { Portrait, Results }
import ./progress
import ./session

// Only playing a game to its end records a best.
claim never uses progress.Progress.record except [session.finish]
claim never uses session.finish except [clock.keep_time]

// Going back takes a key or a `FirstClick`.
claim never uses history.History.go_back_to_year except [session.play_from]
claim never uses history.History.take_back except [session.click_take_back, press]

type Action = fork | pass | take_back | pause | resume

const take_back_key = Command { id: Action.take_back, label: "Take back the last fork", keys: "z" }

const play_keys: List<Command<Action>> = [
  Command { id: :fork, label: "Fork the mouth that the pulse is at", keys: "space" },
  Command { id: :pass, label: "Pass, and send the pulse on at once", keys: "right" },
  take_back_key,
  Command { id: :pause, label: "Pause or resume", keys: "p" },
]

const pause_keys: List<Command<Action>> = [
  take_back_key,
  Command { id: :resume, label: "Resume", keys: "p" },
]

var listener = shortcuts.Listener()
var is_help_open = false

fn press(key: KeyEvent) {
  command = match session.screen {
    :playing => @listener.press(key, play_keys)
    :paused => @listener.press(key, pause_keys)
    else => none
  }

  // A key that's held down counts once, or it would fork every mouth at its first moment.
  if key.repeat { return }
  action = command else return
  match action {
    :fork => session.fork()
    :pass => session.pass()
    :take_back => session.take_back()
    :pause => session.pause()
    :resume => session.resume(none)
  }
}

fn open_help() {
  session.pause()
  @is_help_open = true
}

// On a phone the buttons are below the map, which may have been scrolled away to reach them.
task show_map {
  restart on session.round, session.screen

  await next_draw()
  Window.scroll_into_view("stage")
}

view Page() {
  <main class="dark on-{session.screen.name}" on.keydown={press(event)}>
    <div class="parts" role="presentation" on.click={clicks.remember(event)}>
      <div id="stage" class="stage">
        <div class="frame">
          <LiveMap/>
          if session.screen == :playing and session.game.delta.river.forks.is_empty() { <Hint/> }
          if session.screen == :portrait { <Portrait/> }
        </div>
      </div>
      <aside class="panel">
        match session.screen {
          :menu => <Menu/>
          :playing | :paused => <Dashboard/>
          :portrait => <Results/>
        }
        <Toolbar on.help={open_help()}/>
      </aside>
    </div>
    if @is_help_open {
      <Help on.close={@is_help_open = false}><shortcuts.Sheet commands={play_keys}/></Help>
    }
    <Tooltips/>
    // The click that dismisses a toast doesn't reach the list.
    <ToastList on.mouseup={clicks.remember(event)}/>
  </main>
}
