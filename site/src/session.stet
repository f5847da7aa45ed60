// The page's state: which screen is showing, the game on it, and the clock that drives that.
import storage

import ./chimes
import ./coast { Coast, coasts }
import ./game { Game, News, ticks_per_second }
import ./logbook { Entry }
import ./pilot { Pilot }
import ./progress { Pace, Progress, Score }

pub type Screen = menu | playing | paused | portrait

pub var screen = Screen.menu
pub live saved = storage.slot("progress", Progress {})

// Behind the menu this is the pilot's game, and on the other screens it's the player's.
pub var game = Game(coasts[0])
var pilot = Pilot()
pub var entries = List<Entry>()

// This counts the games, so that whatever draws one can tell when to start afresh.
pub var round = 0

// Whether the game that has just ended was the player's best on its coast.
pub var is_new_best = false

// The map ignores presses before this time, in the milliseconds of an event's `time_stamp`.
var map_wakes_at = 0.0
const double_click_ms = 500.0

fn open(coast: Coast, next: Screen) {
  @game = Game(coast)
  @pilot = Pilot()
  @entries.clear()
  @round += 1
  @screen = next
}

pub fn show_menu(coast: Coast) { open(coast, :menu) }
pub fn begin(coast: Coast) { open(coast, :playing) }

pub fn set_pace(pace: Pace) { @saved.change(it => it.pace = pace) }
pub fn set_sound(is_on: Bool) { @saved.change(it => it.has_sound = is_on) }

pub fn fork() {
  if @screen != :playing { return }
  position = @game.delta.tip_of(@game.visited()).position
  if @game.fork() is some(split) { report(:forked(split, position)) }
}

// This goes by when the press was made, since a busy page may hear of it much later.
pub fn press_map(press: PointerEvent) {
  if press.time_stamp >= @map_wakes_at { fork() }
}

// A button that lies over the map goes at its first click, so a second would land on the map. A
// click with no count is a keyboard's.
pub fn ignore_map_after(click: PointerEvent) {
  if click.click_count > 0 { @map_wakes_at = click.time_stamp + double_click_ms }
}

fn report(take news: News) {
  if @saved.value.has_sound { chimes.ring(news) }
  @entries.push(Entry { id: @entries.size, ticks: @game.ticks, news })
}

pub fn pass() {
  if @screen == :playing { @game.pass() }
}

pub fn pause() {
  if @screen != :playing { return }
  @screen = :paused
  @map_wakes_at = 0.0
}

pub fn resume() {
  if @screen == :paused { @screen = :playing }
}

task pause_when_left {
  loop {
    await Window.wait_for(["blur", "visibilitychange"])
    pause()
  }
}

task keep_time {
  run while @screen == :menu or @screen == :playing
  restart on @round

  var last_frame = await Window.next_frame()
  var owed_ticks = 0.0
  while not @game.is_over() {
    now = await Window.next_frame()

    // A stalled frame counts as a short one, so that the pulse can't slip past unseen.
    owed_ticks += min(now - last_frame, 250.0) / 1000.0 * F64(ticks_per_second) * speed()
    last_frame = now
    while owed_ticks >= 1.0 {
      owed_ticks -= 1.0
      tick()
    }
  }

  if @screen == :playing { finish() }
}

fn finish() {
  name = @game.coast().name
  score = Score { stars: @game.stars(), square_km: @game.square_km() }
  @is_new_best = @saved.change(it => it.record(name, score))
  @screen = :portrait
}

// The demonstration is a time-lapse, which hurries through the early years.
fn speed() -> F64 {
  if @screen != :menu { return @saved.value.pace.speed }
  if @game.year() < 25 { 9.0 } else { 3.0 }
}

fn tick() {
  if @screen == :menu { @pilot.act(edit @game) }
  for news in @game.tick() {
    if @screen == :playing { report(news) }
  }
}
