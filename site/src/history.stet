// A game with its past: the moves that were made, and how it stood as each year began.
import json { Json }

import ./coast { Coast }
import ./game { Game, News, last_tick, ticks_per_year }
import ./logbook { Entry }

pub type Move = fork | pass
pub Move is Json

// Each move is under the tick that it was made at. It leaves nothing on offer, so a tick has just
// one.
pub type Moves = Map<Int, Move>

// A game as it stood at one moment, and its logbook up to then.
pub data Stage { game: Game, entries: List<Entry> = [] }

fn Stage.log(edit self, take news: News) {
  @entries.push(Entry { id: @entries.size, ticks: @game.ticks, news })
}

fn Stage.allows(self, move: Move) -> Bool {
  match move {
    :fork => @game.offer() is not none
    :pass => @game.pulse.phase == :sweeping and not @game.is_over()
  }
}

fn ticked(take stage: Stage) -> Stage {
  for news in stage.game.tick() { stage.log(news) }
  stage
}

fn moved(take stage: Stage, move: Move?) -> Stage {
  position = stage.game.delta.tip_of(stage.game.target()).position
  if move == :pass { stage.game.pass() }
  if move == :fork and stage.game.fork() is some(split) { stage.log(:forked(split, position)) }
  stage
}

// What some moves grow from the start, as it stands on a tick before any move is made on that.
spec fn grown(start: Stage, moves: Moves, ticks: Int) -> Stage {
  if ticks <= 0 { return start }
  ticked(moved(grown(start, moves, ticks - 1), moves.get(ticks - 1)))
}

// The past doesn't depend on the moves that come after it.
proof fn the_past_stays(start: Stage, moves: Moves, others: Moves, until: Int) {
  require every tick in 0..until { moves.get(tick) == others.get(tick) }
  claim every ticks in 0..=until {
    identical(grown(start, moves, ticks), grown(start, others, ticks))
  }

  if until > 0 { the_past_stays(start, moves, others, until - 1) }
}

// A year takes several milliseconds to grow, so each one's start is kept for the timeline.
pub type History { pub readonly moves: Moves = Map(), pub readonly now: Stage, years: List<Stage> }
  // The present and each year's start are just what the moves grow.
  claim @years.size == @now.game.ticks / 72 + 1
  claim identical(
    @now,
    moved(grown(@years[0], @moves, @now.game.ticks), @moves.get(@now.game.ticks)),
  )
  claim every year, stage in @years {
    stage.game.ticks == year * 72 and identical(stage, grown(@years[0], @moves, year * 72))
  }
  // Every move was one that the game allowed then, and it sent the pulse on with no slack.
  claim every tick, move in @moves {
    0 <= tick <= @now.game.ticks and grown(@years[0], @moves, tick).allows(move)
  }
  claim if @moves.has(@now.game.ticks) {
    @now.game.pulse.phase == :traveling and @now.game.pulse.slack is none
  }
  // It's always the same coast that they grow from.
  claim every method { identical(@years[0], old @years[0]) }

pub fn History.new(coast: Coast) -> History {
  claim identical(result.now.game.coast(), coast) and result.ticks() == 0
  claim result.moves.is_empty() and result.now.entries.is_empty()

  start = Stage { game: Game(coast) }
  History { now: start, years: [start] }
}

pub fn History.ticks(self) -> Int { @now.game.ticks }

pub fn History.tick(edit self) {
  claim @moves == old @moves and @ticks() == min(old @ticks() + 1, 7200)

  if @now.game.is_over() { return }
  @now = ticked(@now)
  if @now.game.ticks % ticks_per_year == 0 { @years.push(@now) }
}

// A press that does nothing isn't a move.
pub fn History.make(edit self, move: Move) {
  claim @ticks() == old @ticks()
  claim if (old @now).allows(move) {
    @moves.get(@ticks()) == move and not (old @moves).has(@ticks())
  } else {
    identical(self, old self)
  }

  claim every tick: Int {
    tick == @ticks() or @moves.get(tick) == (old @moves).get(tick)
  }

  if not @now.allows(move) { return }
  spec before = @moves
  @moves[@now.game.ticks] = move
  proof the_past_stays(@years[0], before, @moves, @now.game.ticks)
  @now = moved(@now, move)
}

// Plays on to a tick, with each of these moves as its time comes, if it can be made then.
pub fn History.follow(edit self, moves: Moves, until: Int) {
  require @ticks() <= until <= last_tick
  claim @ticks() == until

  loop {
    if moves.get(@ticks()) is some(move) { @make(move) }
    if @ticks() >= until { return }
    @tick()
  }
}

// The timeline's stops are numbered by their years, and the present comes after the last of those.
pub fn History.present_stop(self) -> Int {
  // A year has a stop just if its start is past, if only by a move.
  claim every year in 0..=100 {
    (year < result) == (year * 72 < @ticks() or (year * 72 == @ticks() and @moves.has(@ticks())))
  }

  is_years_start = @ticks() % ticks_per_year == 0 and not @moves.has(@ticks())
  if is_years_start { @years.size - 1 } else { @years.size }
}

pub fn History.start_of(self, year: Int) -> read Stage {
  require 0 <= year <= @now.game.year()
  claim result.game.ticks == year * 72 and identical(result, grown(@years[0], @moves, year * 72))

  @years[year]
}

// The moves before `first_dropped` are as they were, and there are no others.
spec fn keeps_before(before: Moves, after: Moves, first_dropped: Int) -> Bool {
  every tick: Int {
    after.get(tick) == if tick < first_dropped { before.get(tick) } else { none }
  }
}

// Goes back to an earlier tick, and drops every move from `first_dropped` on.
fn History.go_back(edit self, ticks: Int, first_dropped: Int) {
  require 0 <= ticks <= @ticks() and ticks <= first_dropped <= ticks + 1
  claim @ticks() == ticks and keeps_before(old @moves, @moves, first_dropped)

  spec before = @moves
  @moves.retain((tick, _) => tick < first_dropped)
  proof the_past_stays(@years[0], before, @moves, ticks)
  year = ticks / ticks_per_year
  @years.truncate(year + 1)
  var stage = @years[year]
  for tick in year * ticks_per_year..ticks {
    invariant stage.game.ticks == tick and identical(stage, grown(@years[0], @moves, tick))

    stage = ticked(moved(stage, @moves.get(tick)))
  }

  @now = moved(stage, @moves.get(ticks))
}

pub fn History.go_back_to_year(edit self, year: Int) {
  require 0 <= year <= @now.game.year()
  claim @ticks() == year * 72 and keeps_before(old @moves, @moves, year * 72)

  // The game goes on from just what the timeline showed.
  claim identical(@now, (old self).start_of(year))

  @go_back(year * ticks_per_year, year * ticks_per_year)
}

pub fn History.last_fork(self) -> Int? {
  claim if result is some(last) { @moves.get(last) == :fork }
  claim every tick, move in @moves { move != :fork or (result is some(last) and tick <= last) }

  @moves.keys().filter(tick => @moves.get(tick) == :fork).max()
}

// Undoes the last fork, back to when the pulse set out for its sweep.
pub fn History.take_back(edit self) {
  claim if old @last_fork() is some(last) {
    was_late = grown(@years[0], old @moves, last).game.pulse.slack is not none
    (if was_late { 123 <= last - @ticks() <= 134 } else { 27 <= last - @ticks() <= 122 })
      and keeps_before(old @moves, @moves, @ticks() + 1)
  } else {
    identical(self, old self)
  }

  fork = @last_fork() else return
  spec before = @moves
  @go_back(fork, fork)
  proof the_past_stays(@years[0], before, @moves, fork)
  prove identical(@now, grown(@years[0], before, fork))
  set_out = fork - @now.game.pulse.ticks_since_setting_out()
  @go_back(set_out, set_out + 1)
}
