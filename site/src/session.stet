// Which screen is showing, the game on it, and what the player can do to those.
import ./chimes
import ./clicks { FirstClick }
import ./coast { Coast, coasts }
import ./demonstration
import ./game { ticks_per_year }
import ./history { History, Move }
import ./lookback
import ./lull
import ./stored

pub type Screen = menu | playing | paused | portrait

pub var screen = Screen.menu

// The player's game.
pub var played = History(coasts[0])

// What the map and the panel show.
pub live game = match (@screen, lookback.earlier_year) {
  (:menu, _) => demonstration.game
  (_, some(year)) => @played.start_of(year).game
  (_, none) => @played.now.game
}

pub live entries = match lookback.earlier_year {
  some(year) => @played.start_of(year).entries
  none => @played.now.entries
}

// This counts the games that have been opened. Each gets a new map and a new clock, and going back
// within one doesn't count.
pub var round = 0

// Whether the game on the results screen is the player's best on its coast.
pub var is_best = false

fn open(next: Screen) {
  lookback.end()
  @round += 1
  @screen = next
}

pub fn show_menu(coast: Coast) {
  demonstration.begin(coast)
  open(:menu)
}

pub fn play(coast: Coast, click: FirstClick) { begin(coast, :play, click) }
pub fn start_over(click: FirstClick) { begin(@game.coast(), :start_over, click) }

fn begin(coast: Coast, cause: lull.Cause, click: FirstClick) {
  lull.begin(cause, click.event)
  @played = History(coast)
  open(:playing)
  stored.save_unfinished(@played)
}

pub fn open_paused(take unfinished: History) {
  @played = unfinished
  open(:paused)
}

pub fn open_best(take finished: History) {
  @played = finished
  @is_best = true
  open(:portrait)
}

// Plays on, and rings a chime for each thing that this adds to the logbook.
fn play_aloud(step: fn(edit History)) {
  heard = @played.now.entries.size
  step(edit @played)
  chimes.ring(@played.now.entries[heard..])
}

pub fn tick() {
  play_aloud(played => played.tick())
  if @played.ticks() % ticks_per_year == 0 { stored.save_unfinished(@played) }
}

pub fn finish() {
  @is_best = stored.record_score(@played)
  stored.drop_unfinished()
  @screen = :portrait
}

fn make(move: Move) {
  if @screen != :playing { return }
  play_aloud(played => played.make(move))
  stored.save_unfinished(@played)
}

pub fn fork() { make(:fork) }
pub fn pass() { make(:pass) }

pub fn press_map(press: PointerEvent) {
  if not lull.covers_map(press) { fork() }
}

pub fn press_fork_button(press: PointerEvent) {
  if not lull.covers_fork_button(press) { fork() }
}

pub fn take_back() {
  if @played.last_fork() is none { return }
  lookback.jump_to_present()
  @played.take_back()
  pause()
  stored.save_unfinished(@played)
}

pub fn click_take_back(_: FirstClick) { take_back() }

// The map already shows that year, so there's no jump.
pub fn play_from(year: Int, click: FirstClick) {
  lull.begin(:play, click.event)
  lookback.end()
  @played.go_back_to_year(year)
  @screen = :playing
  stored.save_unfinished(@played)
}

pub fn pause() {
  if @screen != :playing { return }
  @screen = :paused
  lull.end()
  stored.save_unfinished(@played)
}

// The `click` is none when P resumes.
pub fn resume(click: PointerEvent?) {
  if click is some(event) { lull.begin(:resume, event) }
  if @screen != :paused { return }
  if lookback.earlier_year is not none { lookback.jump_to_present() }
  @screen = :playing

  // Another tab's game may have taken this one's place.
  stored.save_unfinished(@played)
}
