// The figures beside the map: the year, the three goals, where the water is, and the logbook.
import icons { Icon }

import ./controls { Breaks, Moves }
import ./game { Goal, years }
import ./river { river_flow }
import ./session
import ./shipping

pub view Dashboard() {
  <Calendar/>
  <Moves/>
  <Breaks/>
  <Water/>
  <Goals/>
  <Logbook/>
}

view Calendar() {
  live year = session.game.year()

  <header class="calendar">
    <h2>{session.game.coast().name}</h2>
    <p role="timer">"Year " <b>"{@year}"</b> " of {years}"</p>
    <button
      class="icon ghost"
      aria-label="Pause"
      data-tip="Pause"
      disabled={session.screen == :paused}
      on.click={session.pause()}
    >
      <Icon name={icons.pause}/>
    </button>
    <progress aria-label="Years gone" max={years} value={@year}></progress>
  </header>
}

pub view Goals() {
  live coast = session.game.coast()

  <ul class="goals" aria-label="Goals">
    <GoalRow
      goal={:islands}
      title="Reach every island"
      figure="{session.game.reached_count()} of {@coast.islands.size}"
    >
      for island in @coast.islands key island.name {
        <span class="island" class.reached={session.game.has_reached(island)}>{island.name}</span>
        " "
      }
    </GoalRow>
    <GoalRow
      goal={:port}
      title="Keep a ship channel"
      figure={session.game.main_mouth().flow.with_noun("unit", "units")}
    >
      <span class.trouble={session.game.is_port_in_trouble()}>{port_report()}</span>
    </GoalRow>
    <GoalRow
      goal={:land}
      title="Build {@coast.land_goal} km² of land"
      figure="{session.game.square_km()} km²"
    >
      "Many small mouths build the most."
    </GoalRow>
  </ul>
}

// The port's star can be lost until the very end, so it isn't lit before then.
view GoalRow(goal: Goal, title: Str, figure: Str, children: view()) {
  live is_won = session.game.meets(goal) and (goal != :port or session.game.is_over())

  <li class="goal-{goal.name}" class.won={@is_won}>
    <span class="star" role="img" aria-label={if @is_won { "Earned" } else { "Not earned" }}>
      <Icon name={icons.star}/>
    </span>
    <span>{title}</span>
    <b>{figure}</b>
    <small>children()</small>
  </li>
}

fn port_report() -> Text {
  draft = session.game.coast().draft
  if not session.game.is_port_open() { return "The port has closed." }
  if session.game.is_over() {
    if session.game.is_navigable() { return "The port stayed open." }
    return "No mouth had {draft} units at the end."
  }

  if session.game.is_navigable() { return "Ships need one mouth of {draft} units." }
  match session.game.months_until_ships_leave().map(months => shipping.years_left(months)) {
    some(0) => "No mouth has {draft}. Ships leave within a year!"
    some(left) => "No mouth has {draft}. Ships leave in {left.with_noun("year", "years")}!"
    none => "No mouth has {draft}. The star needs one by year {years}!"
  }
}

// The whole river as one bar, which is divided among its mouths from left to right.
pub view Water() {
  live mouths = session.game.mouths().map(mouth => (mouth.reach, mouth.flow))

  <section class="water">
    <h3>"{river_flow} units of water in {@mouths.size.with_noun("mouth", "mouths")}"</h3>
    <ol>
      for at, (reach, flow) in @mouths key reach {
        <li
          style.width="{flow}%"
          class.deep={flow >= session.game.coast().draft}
          aria-current={at == session.game.pulse.at}
        >
          <span class.sr-only={flow < 4}>"{flow}"</span>
        </li>
      }
    </ol>
  </section>
}

pub view Logbook() {
  <ol class="logbook" role="log" aria-label="Logbook">
    if session.entries.is_empty() {
      <li><small>"Year 0"</small> " " <span>"The river meets the sea."</span></li>
    }
    for entry in session.entries[max(session.entries.size - 4, 0)..].reversed() {
      <li><small>"Year {entry.year()}"</small> " " <span>{entry.words()}</span></li>
    }
  </ol>
}
