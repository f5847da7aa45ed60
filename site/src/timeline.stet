// The slider that looks back through a game's years, and the button that plays on from one.
import ./clicks { first_click }
import ./game { years }
import ./lookback
import ./session

pub view Timeline() {
  live present = session.played.present_stop()
  live stop: Int = lookback.earlier_year else @present
  live words = match lookback.earlier_year {
    some(year) => "{year}"
    none => if session.played.now.game.is_over() { "{years}" } else { "now" }
  }

  <div class="timeline">
    <label for="year">"Year"</label>
    <input
      id="year"
      type="range"
      min="0"
      max={@present}
      value={@stop}
      aria-valuetext={@words}
      on.input={lookback.jump_to(value, session.played.present_stop())}
    />
    <b aria-hidden="true">{@words}</b>
  </div>
}

pub view PlayFromYear() {
  if lookback.earlier_year is some(year) {
    <button on.click={session.play_from(year, first_click(event) else return)}>
      "Play from year {year}"
    </button>
  }
}
