// A century on one coast: the clock, the player's two moves, and the goals.
import ./chart
import ./coast { Coast, Island }
import ./delta { Delta, has_forked, is_a_month_later, is_reached }
import ./pulse { Pulse, has_ticked, left_share, sweep_ticks }
import ./river { Mouth }
import ./shipping { Change, Shipping, has_waited, patience_years }

pub const ticks_per_second = 60
pub const ticks_per_month = 6
pub const ticks_per_year = 12 * ticks_per_month
pub const years = 100
pub const last_tick = years * ticks_per_year

// A way to divide a mouth's water.
pub data Split { left: Int, right: Int }

// Something that the player should hear about.
pub type News = forked(Split, at: chart.Point) | choked(Mouth) | reached(Island) | ships(Change)

pub type Game {
  pub readonly delta: Delta,
  pub readonly pulse: Pulse = Pulse {},
  pub readonly ticks: Size = 0,
  pub readonly shipping: Shipping = Shipping(),
  pub readonly hectares: Int = 0,
  pub readonly most_mouths: Int = 1,
}
  // The pulse is always at an open mouth, or on its way to one.
  claim @pulse.at < @delta.river.mouths.size
  // There's slack only early in a trip, and only for an open mouth that can be split.
  claim has_sound_slack(@pulse, @delta.river.mouths)
  // Nothing grows faster than the months allow.
  claim @ticks <= last_tick and @delta.could_grow_in(@ticks / ticks_per_month)
  // The land that's counted is never more than there is. At each quarter, and so at the end, it's
  // all counted, and every island that it joins to the shore has been reached.
  claim 0 <= @hectares <= @delta.waters.seabed.filled_cells()
  claim if @ticks >= 6 and @ticks / 6 % 3 == 0 { is_surveyed(@delta, @hectares) }
  // Only a fork or the clock changes anything but the pulse.
  claim every pub method except [fork, tick] { identical(self, Game { ..old self, pulse: @pulse }) }

spec fn has_sound_slack(pulse: Pulse, mouths: [Mouth]) -> Bool {
  if pulse.slack is some(slack) {
    pulse.phase == :traveling
      and pulse.ticks <= slack.ticks
      and slack.at < mouths.size
      and mouths[slack.at].flow >= 2
  }
}

spec fn is_surveyed(delta: Delta, hectares: Int) -> Bool {
  hectares == delta.waters.seabed.filled_cells()
    and every island in delta.waters.unreached { not is_reached(island, delta.waters.seabed) }
}

pub fn Game.new(coast: Coast) -> Game {
  claim identical(result.coast(), coast)
    and result.ticks == 0
    and result.shipping.months_waited == 0

  Game { delta: Delta(coast) }
}

pub fn Game.coast(self) -> read Coast { @delta.waters.coast }
pub fn Game.mouths(self) -> [Mouth] { @delta.river.mouths }
pub fn Game.month(self) -> Int { @ticks / ticks_per_month }
pub fn Game.year(self) -> Int { @month() / 12 }
pub fn Game.months_left(self) -> Int { years * 12 - @month() }
pub fn Game.is_over(self) -> Bool { @ticks >= last_tick }

// The mouth that the pulse is at, or is on its way to.
pub fn Game.visited(self) -> read Mouth { @delta.river.mouths[@pulse.at] }

// The mouth that a press is for. During the slack, it's the one that the pulse has just left.
pub fn Game.target(self) -> read Mouth { @delta.river.mouths[@pulse.target()] }

// The split that the needle is at.
pub fn Game.needle_split(self) -> Split? {
  claim never panics
  claim (result is not none)
    == (not @is_over() and @pulse.phase == :sweeping and @visited().flow >= 2)
  claim if result is some(split) {
    split.left == left_share(@visited().flow, @pulse.ticks)
      and split.right == @visited().flow - split.left
  }

  if @pulse.phase == :sweeping { @offer() } else { none }
}

// What a press would do right now. It divides the water that the mouth has now, since a neighbor
// that chokes during the slack can give it more.
pub fn Game.offer(self) -> Split? {
  claim never panics
  claim (result is not none)
    == (not @is_over()
      and (@pulse.slack is not none or (@pulse.phase == :sweeping and @visited().flow >= 2)))
  claim if result is some(split) {
    (at, pressed) = if @pulse.slack is some(slack) {
      (slack.at, 95)
    } else {
      (@pulse.at, @pulse.ticks)
    }

    split.left == left_share(@mouths()[at].flow, pressed)
      and split.right == @mouths()[at].flow - split.left
  }

  (flow, moment) = (@target().flow, try @pulse.moment())
  if @is_over() or flow < 2 { return none }
  left = left_share(flow, moment)
  Split { left, right: flow - left }
}

// Makes the split that's on offer, if there is one, and sends the pulse on past both branches.
pub fn Game.fork(edit self) -> Split? {
  claim never panics

  // The player gets just the split that was on offer, and nothing else changes the river.
  claim result == old @offer()
  claim if result is none { identical(self, old self) }
  claim identical(self, Game {
    ..old self,
    delta: @delta,
    pulse: @pulse,
    most_mouths: @most_mouths,
  })

  claim if result is some(split) {
    at = if old @pulse.slack is some(slack) { slack.at } else { old @pulse.at }
    (old @pulse.phase == :sweeping or old @pulse.slack is not none)
      and split.left + split.right == (old @mouths())[at].flow
      and has_forked(old @delta, @delta, at, split.left)
      and @pulse == Pulse { at: (at + 2) % @mouths().size }
      and @most_mouths == max(old @most_mouths, @mouths().size)
  }

  (split, at) = (try @offer(), @pulse.target())
  @delta.fork(at, split.left)
  @pulse = Pulse { at: (at + 2) % @delta.river.mouths.size }
  @most_mouths = max(@most_mouths, @mouths().size)
  split
}

// Sends the pulse on from the mouth that it's at, without waiting for the end of its sweep.
pub fn Game.pass(edit self) {
  claim never panics
  claim @pulse
    == if old @pulse.phase == :sweeping and not @is_over() {
      Pulse { at: (old @pulse.at + 1) % @mouths().size }
    } else {
      old @pulse
    }

  if @pulse.phase == :sweeping and not @is_over() { @pulse.move_on(@mouths().size) }
}

spec fn choked_in(news: [News]) -> [Mouth] {
  news.filter_map(item => if item is :choked(mouth) { mouth } else { none })
}

// The mouth that should have slack a tick from now, and how many ticks of it will have gone.
spec fn slack_due(pulse: Pulse, mouths: [Mouth]) -> (Mouth, Int)? {
  if pulse.phase == :sweeping {
    swept = try mouths.get(pulse.at)
    return if pulse.ticks == 95 and swept.flow >= 2 { (swept, 0) } else { none }
  }

  slack = try pulse.slack
  if slack.ticks < 11 { (try mouths.get(slack.at), slack.ticks + 1) } else { none }
}

spec fn has_slack_left(due: (Mouth, Int)?, pulse: Pulse, mouths: [Mouth], closed: Mouth?) -> Bool {
  (swept, ticks) = due else return pulse.slack is none
  if closed == swept { return pulse.slack is none }
  pulse.slack is some(slack) and slack.ticks == ticks and mouths.get(slack.at)?.reach == swept.reach
}

pub fn Game.tick(edit self) -> List<News> {
  claim never panics
  claim if old @is_over() { identical(self, old self) } else { @ticks == old @ticks + 1 }

  // A month passes once in six ticks, and the player hears of the one mouth that may close in it.
  claim if @month() > old @month() {
    choked_in(result).size <= 1
      and is_a_month_later(old @delta, @delta, choked_in(result).first())
      and has_waited(old @shipping, @shipping, @is_navigable())
  } else {
    result.is_empty() and identical(self, Game { ..old self, ticks: @ticks, pulse: @pulse })
  }

  claim result.has(:ships(:gave_up)) == (old @is_port_open() and not @is_port_open())

  // The pulse goes on round the mouths, and the most that there have been isn't forgotten.
  claim if not old @is_over() and choked_in(result).is_empty() {
    has_ticked(old @pulse, @pulse, @mouths().size)
  }

  claim @most_mouths == old @most_mouths

  // The needle never jumps to another mouth, and only its own mouth's closing cuts its sweep short.
  claim if @pulse.phase == :sweeping { @visited().reach == old @visited().reach }
  claim if not old @is_over()
      and old @pulse.phase == :sweeping
      and old @pulse.ticks + 1 < sweep_ticks {
    choked_in(result).first() == old @visited()
      or (@pulse.phase == :sweeping and @pulse.ticks == old @pulse.ticks + 1)
  }

  // A sweep that ends with a split on offer leaves 12 ticks of slack, and nothing else leaves any.
  // It stays with its own mouth, and only that mouth's closing cuts it short.
  claim if not old @is_over() {
    has_slack_left(
      slack_due(old @pulse, old @mouths()),
      @pulse,
      @mouths(),
      choked_in(result).first(),
    )
  }

  // A player who's a moment late gets the very numbers that they saw, unless a mouth has choked.
  claim if @pulse.slack is not none and not @is_over() and choked_in(result).is_empty() {
    @offer() is not none and @offer() == old @offer()
  }

  if @is_over() { return [] }
  @pulse.tick(@mouths().size, has_split: @needle_split() is not none)
  prove has_slack_left(slack_due(old @pulse, old @mouths()), @pulse, old @mouths(), none)
  @ticks += 1
  if @ticks % ticks_per_month != 0 { return [] }

  closed = grow(edit @delta, edit @pulse)
  change = @shipping.pass_month(has_ship_channel(@delta))

  // The survey covers the whole map, so it's only made once a quarter.
  if @ticks % (3 * ticks_per_month) != 0 { return news_of(closed, change, []) }
  @hectares = @delta.waters.seabed.new_hectares()
  news_of(closed, change, @delta.reach_islands())
}

fn news_of(closed: Mouth?, change: Change?, reached: [Island]) -> List<News> {
  claim choked_in(result).size <= 1 and choked_in(result).first() == closed
  claim every told: Change { result.has(:ships(told)) == (change == told) }

  var news = List<News>()
  if closed is some(mouth) { news.push(:choked(mouth)) }
  if change is some(ships) { news.push(:ships(ships)) }
  for island in reached { news.push(:reached(island)) }
  news
}

// Grows the delta by a month, and keeps the pulse with its mouth.
fn grow(edit delta: Delta, edit pulse: Pulse) -> Mouth? {
  spec visited = (old delta).river.mouths[old pulse.at]
  proved require pulse.at < delta.river.mouths.size and delta.could_grow_in(years * 12)
  proved require has_sound_slack(pulse, delta.river.mouths)
  claim never panics
  claim is_a_month_later(old delta, delta, result) and pulse.at < delta.river.mouths.size
  claim delta.waters.seabed.filled_cells() >= (old delta).waters.seabed.filled_cells()
  claim if result is none { pulse == old pulse }
  claim if result == visited {
    pulse.phase == :traveling
  } else {
    delta.river.mouths[pulse.at].reach == visited.reach
      and pulse == Pulse { ..old pulse, at: pulse.at, slack: pulse.slack }
  }

  claim has_sound_slack(pulse, delta.river.mouths)
  claim if old pulse.slack is some(slack) {
    swept = (old delta).river.mouths[slack.at]
    has_slack_left((swept, slack.ticks), pulse, delta.river.mouths, result)
  } else {
    pulse.slack is none
  }

  reaches = delta.river.mouths.map(mouth => mouth.reach)
  closed = try delta.grow()
  at = reaches.find(closed.reach) else panic("a mouth closed that wasn't open")
  pulse.skip_closed(at, delta.river.mouths.size)
  closed
}

// The strongest mouth is the one that ships make for.
pub fn Game.main_mouth(self) -> read Mouth {
  claim never panics
  claim @mouths().has(result) and every mouth in @mouths() { mouth.flow <= result.flow }

  @delta.river.mouths.max_by(mouth => mouth.flow) else panic("the river has no mouth")
}

fn has_ship_channel(delta: Delta) -> Bool {
  delta.river.mouths.any(mouth => mouth.flow >= delta.waters.coast.draft)
}

pub fn Game.is_navigable(self) -> Bool {
  claim result == any mouth in @mouths() { mouth.flow >= @coast().draft }

  has_ship_channel(@delta)
}

pub fn Game.is_port_open(self) -> Bool { @shipping.is_port_open() }

// How many more months of waiting would close the port. It's none if the game would end first.
pub fn Game.months_until_ships_leave(self) -> Int? {
  // The player is never promised time that the game doesn't have, or that the ships won't give.
  claim if result is some(months) {
    @ticks / 6 + months <= 1200 and @shipping.months_waited + months == 120
  }

  // It's left unsaid only if ships could wait out the whole game, and the port would still be open.
  claim if result is none { @shipping.months_waited + (1200 - @ticks / 6) < 120 }

  patience = patience_years * 12 - @shipping.months_waited
  if patience > @months_left() { none } else { patience }
}

// Whether this split of the target would take away the last channel that ships can use.
pub fn Game.would_stop_ships(self, split: Split) -> Bool {
  spec stays_deep = max(split.left, split.right) >= @coast().draft
    or any at, mouth in @mouths() { at != @pulse.target() and mouth.flow >= @coast().draft }
  claim result == (@is_port_open() and @is_navigable() and not stays_deep)

  if not @is_port_open() { return false }
  draft = @coast().draft
  deep_mouths = @mouths().count(mouth => mouth.flow >= draft)
  deep_mouths == 1 and @target().flow >= draft and max(split.left, split.right) < draft
}

// The warning is given just when a fork makes a difference to the ships: they'd sail next month
// with the mouths as they are, and wouldn't with the mouths as the fork leaves them.
pub proof fn the_warning_is_true(game: Game, split: Split, forked: Delta) {
  require game.offer() == split and has_forked(game.delta, forked, game.pulse.target(), split.left)
  claim every left_alone: Shipping {
    every after_fork: Shipping {
      if has_waited(game.shipping, left_alone, has_ship_channel(game.delta))
          and has_waited(game.shipping, after_fork, has_ship_channel(forked)) {
        game.would_stop_ships(split) == (after_fork.months_waited > left_alone.months_waited)
      }
    }
  }

  // Each mouth but the two branches is one that was there before.
  prove every i, mouth in forked.river.mouths {
    at = game.pulse.target()
    0 <= i - at <= 1 or mouth == game.mouths()[if i < at { i } else { i - 1 }]
  }
}

pub fn Game.has_reached(self, island: Island) -> Bool { not @delta.waters.unreached.has(island) }
pub fn Game.reached_count(self) -> Int { @coast().islands.size - @delta.waters.unreached.size }
pub fn Game.square_km(self) -> Int { @hectares / chart.cells_per_square_km }

pub type Goal = islands | port | land

// What each star is for.
spec fn Game.deserves(self, goal: Goal) -> Bool {
  seabed = @delta.waters.seabed
  match goal {
    :islands => every island in @coast().islands { is_reached(island, seabed) }
    :port => @shipping.months_waited < 120
      and any mouth in @mouths() { mouth.flow >= @coast().draft }
    :land => seabed.filled_cells() >= 100 * @coast().land_goal
  }
}

// During the game a goal is met only if it's deserved, though that may wait for the next survey.
pub fn Game.meets(self, goal: Goal) -> Bool {
  claim if result { @deserves(goal) }
  claim if @is_over() { result == @deserves(goal) }

  match goal {
    :islands => @delta.waters.unreached.is_empty()
    :port => @is_port_open() and @is_navigable()
    :land => @square_km() >= @coast().land_goal
  }
}

// Whether the port's star is lost, or is on its way to being lost.
pub fn Game.is_port_in_trouble(self) -> Bool {
  claim result == not @deserves(:port)

  not @meets(:port)
}

pub fn Game.stars(self) -> Int {
  claim never panics
  claim if @is_over() {
    result == Int(@deserves(:islands)) + Int(@deserves(:port)) + Int(@deserves(:land))
  }

  Goal.all.count(goal => @meets(goal))
}
