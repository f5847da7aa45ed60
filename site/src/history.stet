// A game with its past: the moves that were made, and how it stood as each year began.
import json { Json }

import ./coast { Coast }
import ./game { Game, News, last_tick, ticks_per_year }
import ./logbook { Entry }
import ./pulse { travel_ticks }

pub type Move = fork | pass
pub Move is Json

// Each move is under the tick that it was made at. It sends the pulse away, so a tick has just one.
pub type Moves = Map<Int, Move>

// A game as it stood at one moment, and its logbook up to then.
pub data Stage { game: Game, entries: List<Entry> = [] }

fn Stage.log(edit self, take news: News) {
  @entries.push(Entry { id: @entries.size, ticks: @game.ticks, news })
}

fn Stage.allows(self, move: Move) -> Bool {
  match move {
    :fork => @game.split() is not none
    :pass => @game.pulse.phase == :sweeping and not @game.is_over()
  }
}

fn started(coast: Coast) -> Stage { Stage { game: Game(coast) } }

fn ticked(take stage: Stage) -> Stage {
  for news in stage.game.tick() { stage.log(news) }
  stage
}

fn moved(take stage: Stage, move: Move?) -> Stage {
  position = stage.game.delta.tip_of(stage.game.visited()).position
  if move == :pass { stage.game.pass() }
  if move == :fork and stage.game.fork() is some(split) { stage.log(:forked(split, position)) }
  stage
}

// A year takes several milliseconds to grow, so each one's start is kept for the timeline.
pub type History { pub readonly moves: Moves = Map(), pub readonly now: Stage, years: List<Stage> }

pub fn History.new(coast: Coast) -> History {
  start = started(coast)
  History { now: start, years: [start] }
}

pub fn History.ticks(self) -> Int { @now.game.ticks }

pub fn History.tick(edit self) {
  if @now.game.is_over() { return }
  @now = ticked(@now)
  if @ticks() % ticks_per_year == 0 { @years.push(@now) }
}

// A press that does nothing isn't a move.
pub fn History.make(edit self, move: Move) {
  if not @now.allows(move) { return }
  @moves[@ticks()] = move
  @now = moved(@now, move)
}

// Plays on to a tick, with each of these moves as its time comes, if it can be made then.
pub fn History.follow(edit self, moves: Moves, until: Int) {
  require until <= last_tick

  loop {
    if moves.get(@ticks()) is some(move) { @make(move) }
    if @ticks() >= until { return }
    @tick()
  }
}

// The timeline's stops are numbered by their years, and the present comes after the last of those.
pub fn History.present_stop(self) -> Int {
  is_years_start = @ticks() % ticks_per_year == 0 and not @moves.has(@ticks())
  if is_years_start { @years.size - 1 } else { @years.size }
}

pub fn History.start_of(self, year: Int) -> read Stage { @years[year] }

// Goes back to an earlier tick, and drops every move from `first_dropped` on.
fn History.go_back(edit self, ticks: Int, first_dropped: Int) {
  @moves.retain((tick, _) => tick < first_dropped)
  year = ticks / ticks_per_year
  @years.truncate(year + 1)
  var stage = @years[year]
  for tick in year * ticks_per_year..ticks { stage = ticked(moved(stage, @moves.get(tick))) }
  @now = moved(stage, @moves.get(ticks))
}

pub fn History.go_back_to_year(edit self, year: Int) {
  require 0 <= year <= @now.game.year()

  @go_back(year * ticks_per_year, year * ticks_per_year)
}

pub fn History.last_fork(self) -> Int? {
  @moves.keys().filter(tick => @moves.get(tick) == :fork).max()
}

// Undoes the last fork, back to when the pulse set out for its sweep.
pub fn History.take_back(edit self) {
  fork = @last_fork() else return
  @go_back(fork, fork)
  set_out = fork - @now.game.pulse.ticks - travel_ticks
  @go_back(set_out, set_out + 1)
}
