// The pulse of floodwater, which visits each mouth in turn. Time is in ticks, 60 to the second.

// It runs down to a mouth, and then sweeps across that from the left bank to the right.
pub const travel_ticks = 27
pub const sweep_ticks = 96

// A press can be this late for a sweep, and still get its last split.
const slack_ticks = 12

pub type Phase = traveling | sweeping
pub type Moment = Int where 0 <= it < sweep_ticks

// The mouth whose sweep has just run to its end, and how long ago. It has its own clock, since the
// pulse's starts again if the mouth that it's making for closes.
pub data Slack { at: Size, ticks: Size = 0 } where ticks < slack_ticks

// `at` is a position among the open mouths.
pub data Pulse { at: Size = 0, phase: Phase = :traveling, ticks: Moment = 0, slack: Slack? = none }

// The position of the mouth that a press is for.
pub fn Pulse.target(self) -> Size { @slack?.at else @at }

// The moment of that mouth's sweep that a press counts as made at, if it counts at all.
pub fn Pulse.moment(self) -> Moment? {
  if @slack is not none { return sweep_ticks - 1 }
  if @phase == :sweeping { @ticks } else { none }
}

// How long ago the pulse set out for that mouth.
pub fn Pulse.ticks_since_setting_out(self) -> Int {
  if @slack is some(slack) { return travel_ticks + sweep_ticks + slack.ticks }
  if @phase == :sweeping { travel_ticks + @ticks } else { @ticks }
}

// It takes 27 ticks to reach a mouth and 96 to sweep it, and then it makes for the next.
pub spec fn has_ticked(before: Pulse, after: Pulse, mouths: Int) -> Bool {
  Pulse { ..after, slack: none } == match (before.phase, before.ticks) {
    (:traveling, ticks) if ticks >= 26 => Pulse { at: before.at, phase: :sweeping, ticks: 0 }
    (:sweeping, 95) => Pulse { at: (before.at + 1) % max(mouths, 1), phase: :traveling, ticks: 0 }
    (_, ticks) => Pulse { ..before, ticks: ticks + 1, slack: none }
  }
}

// Only a sweep that `has_split` on offer leaves any slack.
pub fn Pulse.tick(edit self, mouths: Size, has_split: Bool) {
  require @at < mouths
  claim has_ticked(old self, self, mouths)

  match @phase {
    :traveling if @ticks + 1 >= travel_ticks => self = Pulse { at: @at, phase: :sweeping }
    :sweeping if @ticks + 1 == sweep_ticks => {
      swept = @at
      @move_on(mouths)
      if has_split { @slack = Slack { at: swept } }
    }
    else => {
      @ticks += 1
      if @slack is some(slack) { @slack = slack.a_tick_later() }
    }
  }
}

fn Slack.a_tick_later(self) -> Slack? {
  if @ticks + 1 < slack_ticks { Slack { at: @at, ticks: @ticks + 1 } } else { none }
}

pub fn Pulse.move_on(edit self, mouths: Size) {
  require mouths > 0

  self = Pulse { at: (@at + 1) % mouths }
}

// Keeps the pulse with its mouth when the one at `closed` is taken out, which leaves `mouths`. If
// that was its own, it sets out afresh, so that a late press can't fork the neighbor by mistake.
pub fn Pulse.skip_closed(edit self, closed: Size, mouths: Int) {
  require mouths > 0 and @at <= mouths and closed <= mouths
  claim @at < mouths
  claim if closed == old @at { @phase == :traveling }

  if @slack is some(slack) { @slack = slack.after_closing(closed) }
  if closed == @at {
    self = Pulse { at: @at % mouths, slack: @slack }
  } else if closed < @at {
    @at -= 1
  }
}

// The slack stays with its mouth too, and ends if that closes.
fn Slack.after_closing(self, closed: Size) -> Slack? {
  if closed == @at { return none }
  Slack { at: if closed < @at { @at - 1 } else { @at }, ticks: @ticks }
}

// The units that go left if a mouth is forked at this moment of the sweep.
pub fn left_share(flow: Int, moment: Moment) -> Int {
  require 2 <= flow <= 100
  claim 0 < result < flow

  // Every split has an equal part of the sweep, to within a tick.
  claim (result - 1) * 96 <= (flow - 1) * moment < result * 96

  // This follows from the claim above, and is here for the prover. Without it, the proof of
  // `History.go_back` isn't found.
  claim if moment == 0 { result == 1 }

  1 + (flow - 1) * moment / sweep_ticks
}

pub proof fn a_later_press_never_sends_less_left(flow: Int, earlier: Moment, later: Moment) {
  require 2 <= flow <= 100 and earlier <= later
  claim left_share(flow, earlier) <= left_share(flow, later)
}
