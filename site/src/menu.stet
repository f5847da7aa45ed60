// The first screen's panel, where a coast is chosen.
import icons { Icon }
import time

import ./clicks { first_click }
import ./coast { Coast, coasts }
import ./daily
import ./game { ticks_per_year }
import ./reopening
import ./session
import ./stored

pub view Menu() {
  var today = time.date(Clock.now())
  live todays_coasts = coasts + [daily.coast_of(@today)]
  live chosen = session.game.coast().name
  live unfinished_coast = if stored.unfinished.value is some(unfinished) {
    daily.coast_named(unfinished.coast)
  } else {
    none
  }

  // An earlier day's coast stays on the list for as long as it's the chosen one.
  live choices = if @todays_coasts.any(coast => coast.name == @chosen) {
    @todays_coasts
  } else {
    @todays_coasts + [session.game.coast()]
  }

  // One long sleep until midnight would end late on a device that had been asleep too.
  task follow_the_date {
    loop {
      await sleep(1m)
      @today = time.date(Clock.now())
    }
  }

  <hgroup>
    <h1>"A Hundred Mouths"</h1>
    <p>
      "Fork a muddy river at the right moments, and build its delta out to the islands before "
      "the small streams silt up."
    </p>
  </hgroup>
  <div class="begin">
    if stored.unfinished.value is some(unfinished) and @unfinished_coast is some(coast) {
      <button
        class="primary"
        autofocus
        on.click={await reopening.continue_game(coast, unfinished, event)}
      >
        <Icon name={icons.history}/>
        "Continue {coast.name}, year {unfinished.ticks / ticks_per_year}"
      </button>
    }
    <button
      class.primary={@unfinished_coast is none}
      autofocus={@unfinished_coast is none}
      on.click={session.play(session.game.coast(), first_click(event) else return)}
    >
      <Icon name={icons.play}/>"Play {@chosen}"
    </button>
  </div>
  <ul class="coasts" aria-label="Coasts">
    for coast in @choices key coast.name {
      <CoastRow coast={coast} is_chosen={coast.name == @chosen}/>
    }
  </ul>
}

view CoastRow(coast: Coast, is_chosen: Bool) {
  live best = stored.progress.value.bests.get(coast.name)
  live stars = @best?.stars else 0

  <li class.chosen={is_chosen}>
    <button
      class="plain"
      aria-label={coast.name}
      aria-pressed={is_chosen}
      on.click={if not is_chosen { session.show_menu(coast) }}
    >
      <b>{coast.name}</b>
      if @best is some(best) { <small class="best">"{best.square_km} km²"</small> }
      <span class="stars" role="img" aria-label="{@stars} of 3 stars">
        for star in 0..3 {
          if star < @stars {
            <span class="lit">"★"</span>
          } else {
            <span class="unlit">"★"</span>
            <span class="hollow">"☆"</span>
          }
        }
      </span>
    </button>
    if is_chosen { <p>{coast.blurb}</p> }
    if is_chosen and @best is some(best) and best.moves is not none {
      <button class="small see-best" on.click={await reopening.see_best(coast, best)}>
        "See your best"
      </button>
    }
  </li>
}
