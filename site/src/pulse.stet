// The pulse of floodwater, which visits each mouth in turn. Time is in ticks, 60 to the second.

// It runs down to a mouth, and then sweeps across that from the left bank to the right.
pub const travel_ticks = 27
pub const sweep_ticks = 96

pub type Phase = traveling | sweeping
pub type Moment = Int where 0 <= it < sweep_ticks

// `at` is a position among the open mouths.
pub data Pulse { at: Size = 0, phase: Phase = :traveling, ticks: Moment = 0 }

// It takes 27 ticks to reach a mouth and 96 to sweep it, and then it makes for the next.
pub spec fn has_ticked(before: Pulse, after: Pulse, mouths: Int) -> Bool {
  after == match (before.phase, before.ticks) {
    (:traveling, ticks) if ticks >= 26 => Pulse { at: before.at, phase: :sweeping, ticks: 0 }
    (:sweeping, 95) => Pulse { at: (before.at + 1) % max(mouths, 1), phase: :traveling, ticks: 0 }
    (_, ticks) => Pulse { ..before, ticks: ticks + 1 }
  }
}

pub fn Pulse.tick(edit self, mouths: Size) {
  require @at < mouths
  claim @at == old @at or (@at == (old @at + 1) % mouths and @phase == :traveling)

  claim has_ticked(old self, self, mouths)

  match @phase {
    :traveling if @ticks + 1 >= travel_ticks => self = Pulse { at: @at, phase: :sweeping }
    :sweeping if @ticks + 1 == sweep_ticks => @move_on(mouths)
    else => @ticks += 1
  }
}

pub fn Pulse.move_on(edit self, mouths: Size) {
  require mouths > 0

  self = Pulse { at: (@at + 1) % mouths }
}

// Keeps the pulse with its mouth when the one at `closed` is taken out, which leaves `mouths`. If
// that was its own, it sets out afresh, so that a late press can't fork the neighbor by mistake.
pub fn Pulse.skip_closed(edit self, closed: Size, mouths: Int) {
  require mouths > 0 and @at <= mouths and closed <= mouths
  claim @at < mouths
  claim if closed == old @at { @phase == :traveling }

  if closed == @at { self = Pulse { at: @at % mouths } } else if closed < @at { @at -= 1 }
}

// The units that go left if a mouth is forked at this moment of the sweep.
pub fn left_share(flow: Int, moment: Moment) -> Int {
  require 2 <= flow <= 100
  claim 0 < result < flow
  claim if moment == 0 { result == 1 }

  // Every split has an equal part of the sweep, to within a tick.
  claim (result - 1) * 96 <= (flow - 1) * moment < result * 96

  1 + (flow - 1) * moment / sweep_ticks
}

pub proof fn a_later_press_never_sends_less_left(flow: Int, earlier: Moment, later: Moment) {
  require 2 <= flow <= 100 and earlier <= later
  claim left_share(flow, earlier) <= left_share(flow, later)
}
