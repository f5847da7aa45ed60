// The page's state: which screen is showing, the game on it, and the clock that drives that.
import ./coast { coasts }
import ./game { Game, News, ticks_per_second }
import ./logbook { Entry }
import ./pilot { Pilot }

pub type Screen = menu | playing | paused | portrait

pub var screen = Screen.menu
pub var coast_index = 0

// Behind the menu this is the pilot's game, and on the other screens it's the player's.
pub var game = Game(coasts[0])
var pilot = Pilot()
pub var entries = List<Entry>()

// This counts the games, so that whatever draws one can tell when to start afresh.
pub var round = 0

fn open(index: Int, next: Screen) {
  @coast_index = index
  @game = Game(coasts[index])
  @pilot = Pilot()
  @entries.clear()
  @round += 1
  @screen = next
}

pub fn show_menu(index: Int) { open(index, :menu) }
pub fn begin(index: Int) { open(index, :playing) }

pub fn fork() {
  if @screen != :playing { return }
  position = @game.delta.tip_of(@game.visited()).position
  if @game.fork() is some(split) { report(:forked(split, position)) }
}

fn report(take news: News) {
  @entries.push(Entry { id: @entries.size, ticks: @game.ticks, news })
}

pub fn pass() {
  if @screen == :playing { @game.pass() }
}

pub fn pause() {
  if @screen == :playing { @screen = :paused }
}

pub fn resume() {
  if @screen == :paused { @screen = :playing }
}

task pause_when_left {
  loop {
    await Window.wait_for(["blur", "visibilitychange"])
    pause()
  }
}

task keep_time {
  run while @screen == :menu or @screen == :playing
  restart on @round

  var last_frame = await Window.next_frame()
  var owed_ticks = 0.0
  while not @game.is_over() {
    now = await Window.next_frame()

    // A stalled frame counts as a short one, so that the pulse can't slip past unseen.
    owed_ticks += min(now - last_frame, 250.0) / 1000.0 * F64(ticks_per_second) * speed()
    last_frame = now
    while owed_ticks >= 1.0 {
      owed_ticks -= 1.0
      tick()
    }
  }

  if @screen == :playing { @screen = :portrait }
}

// The demonstration is a time-lapse, which hurries through the early years.
fn speed() -> F64 {
  if @screen != :menu { 1.0 } else if @game.year() < 25 { 9.0 } else { 3.0 }
}

fn tick() {
  if @screen == :menu { @pilot.act(edit @game) }
  for news in @game.tick() {
    if @screen == :playing { report(news) }
  }
}
