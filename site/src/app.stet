// A game about building a river's delta. This file has the page's frame and its keys.
import widgets/shortcuts { Command }

import ./controls { Moves }
import ./dashboard { Calendar, Goals, Logbook, Water }
import ./map { LiveMap }
import ./session

type Action = fork | pass | pause | resume

live commands = commands_on(session.screen)

fn commands_on(screen: session.Screen) -> List<Command<Action>> {
  match screen {
    :playing => [
      Command { id: :fork, label: "Fork the mouth that the pulse is at", keys: "space" },
      Command { id: :pass, label: "Send the pulse on", keys: "right" },
      Command { id: :pause, label: "Pause", keys: "p" },
    ]
    :paused => [Command { id: :resume, label: "Resume", keys: "p" }]
    else => []
  }
}

fn run(action: Action) {
  match action {
    :fork => session.fork()
    :pass => session.pass()
    :pause => session.pause()
    :resume => session.resume()
  }
}

view Page() {
  var listener = shortcuts.Listener()

  <main
    class="dark on-{session.screen.name}"
    on.keydown={
      // A key that's held down counts once, or it would fork every mouth at its first moment.
      if @listener.press(event, @commands) is some(action) and not event.repeat { run(action) }
    }
  >
    <div class="stage">
      <div class="frame">
        <LiveMap/>
        if session.screen == :paused {
          <div class="veil">
            <h2>"Paused"</h2>
            <button class="primary" autofocus on.click={session.resume()}>"Resume"</button>
          </div>
        }
      </div>
    </div>
    <aside class="panel">
      if session.screen == :menu {
        <h1>"A Hundred Mouths"</h1>
        <button class="primary" autofocus on.click={session.begin(0)}>"Begin"</button>
      } else {
        <Calendar/>
        <Moves/>
        <Water/>
        <Goals/>
        <Logbook/>
      }
    </aside>
  </main>
}
