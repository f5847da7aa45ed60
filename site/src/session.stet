// The page's state: which screen is showing, the game on it, and the clock that drives that.
import widgets/toasts

import ./chimes
import ./clicks { FirstClick }
import ./coast { Coast, coasts }
import ./demonstration
import ./frames
import ./game { last_tick, ticks_per_year }
import ./history { History, Move, Moves }
import ./lull
import ./progress { Score, Unfinished }
import ./stored

pub type Screen = menu | playing | paused | portrait

pub var screen = Screen.menu

// The player's game.
pub var played = History(coasts[0])

// The year whose start is being looked at. It's none at the present.
pub var earlier_year: Int? = none
const watched_year_ms = 100.0

// What the map and the panel show.
pub live game = match (@screen, @earlier_year) {
  (:menu, _) => demonstration.game
  (_, some(year)) => @played.start_of(year).game
  (_, none) => @played.now.game
}

pub live entries = match @earlier_year {
  some(year) => @played.start_of(year).entries
  none => @played.now.entries
}

// This counts the games, so that whatever draws one can tell when to start afresh.
pub var round = 0

// This counts the times that the game on show has jumped to another time.
pub var jumps = 0

// Whether the game on the results screen is the player's best on its coast.
pub var is_best = false

fn open(next: Screen) {
  watch.stop()
  @earlier_year = none
  @round += 1
  @screen = next
}

pub fn show_menu(coast: Coast) {
  demonstration.begin(coast)
  open(:menu)
}

pub fn play(coast: Coast, click: FirstClick) { begin(coast, :play, click) }
pub fn start_over(click: FirstClick) { begin(@game.coast(), :start_over, click) }

fn begin(coast: Coast, cause: lull.Cause, click: FirstClick) {
  lull.begin(cause, click.event)
  @played = History(coast)
  open(:playing)
  stored.save_unfinished(@played)
}

// A whole game takes a second or so to grow, so the page gets a turn after each few years. It's
// none if one of the moves can't be made.
fn replay(coast: Coast, moves: Moves, ticks: Int) -> History? {
  var regrown = History(coast)
  loop {
    regrown.follow(moves, min(regrown.ticks() + 5 * ticks_per_year, ticks))
    if regrown.ticks() == ticks { break }
    await sleep(1ms)
  }

  if regrown.moves == moves { regrown } else { none }
}

pub fn continue_game(coast: Coast, unfinished: Unfinished, click: PointerEvent) {
  lull.begin(:continue_game, click)
  asked_in = @round
  found = await replay(coast, unfinished.moves, unfinished.ticks)

  // The player may have chosen something else meanwhile.
  if @round != asked_in { return }
  @played = found else {
    stored.drop_unfinished()
    toasts.show("That game was damaged, and can't be continued.", kind: :error)
    return
  }

  open(:paused)
}

pub fn see_best(coast: Coast, best: Score) {
  asked_in = @round
  found = if best.read_moves() is some(moves) {
    await replay(coast, moves, last_tick)
  } else {
    none
  }

  if @round != asked_in { return }
  if take found is some(finished) and best.is_earned_by(finished.now.game) {
    @played = finished
    @is_best = true
    open(:portrait)
  } else {
    toasts.show("That game was damaged, and can't be shown. It still counts.", kind: :error)
  }
}

fn make(move: Move) {
  if @screen != :playing { return }
  heard = @played.now.entries.size
  @played.make(move)
  ring_from(heard)
  stored.save_unfinished(@played)
}

pub fn fork() { make(:fork) }
pub fn pass() { make(:pass) }

pub fn press_map(press: PointerEvent) {
  if not lull.covers_map(press) { fork() }
}

pub fn press_fork_button(press: PointerEvent) {
  if not lull.covers_fork_button(press) { fork() }
}

pub fn take_back() {
  if @played.last_fork() is none { return }
  @earlier_year = none
  @played.take_back()
  @jumps += 1
  pause()
  stored.save_unfinished(@played)
}

pub fn click_take_back(_: FirstClick) { take_back() }

fn show_stop(stop: Int) {
  @earlier_year = if stop < @played.present_stop() { stop } else { none }
}

pub fn look_at(stop: Int) {
  watch.stop()
  show_stop(stop)
  @jumps += 1
}

// Runs a finished game's timeline from its start.
pub action watch() {
  restart if running

  claim never uses chimes.ring

  show_stop(0)
  @jumps += 1
  var stopwatch = await frames.start_stopwatch(), watched_ms = 0.0
  while @earlier_year is not none {
    watched_ms += await stopwatch.lap()
    show_stop((watched_ms / watched_year_ms).to_int_clamped())
  }
}

pub fn play_from(year: Int, click: FirstClick) {
  lull.begin(:play, click.event)
  watch.stop()
  @earlier_year = none
  @played.go_back_to_year(year)
  @screen = :playing
  stored.save_unfinished(@played)
}

fn ring_from(first_entry: Int) {
  if not stored.progress.value.has_sound { return }
  for entry in @played.now.entries[first_entry..] { chimes.ring(entry.news) }
}

pub fn pause() {
  if @screen != :playing { return }
  @screen = :paused
  lull.end()
  stored.save_unfinished(@played)
}

// The `click` is none when P resumes.
pub fn resume(click: PointerEvent?) {
  if click is some(event) { lull.begin(:resume, event) }
  if @screen != :paused { return }
  if @earlier_year is not none { look_at(@played.present_stop()) }
  @screen = :playing

  // Another tab's game may have taken this one's place.
  stored.save_unfinished(@played)
}

pub fn finish() {
  @is_best = stored.record_score(@played)
  stored.drop_unfinished()
  @screen = :portrait
}

pub fn tick() {
  heard = @played.now.entries.size
  @played.tick()
  ring_from(heard)
  if @played.ticks() % ticks_per_year == 0 { stored.save_unfinished(@played) }
}
