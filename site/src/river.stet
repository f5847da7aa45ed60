// The river's water: how it divides at forks, and when a channel chokes. There's no geometry here.
//
// A reach is a stretch of channel that begins at a fork, and is known by a number. Only the mouths
// store any water. What a reach carries is whatever comes out of the mouths below it.

pub const river_flow = 100

// One unit of water can keep this many meters of clean channel open.
pub const meters_per_unit = 4500

// A channel stays clean only while it has a unit of water for each stretch of this many meters.
const clean_meters_per_unit = 900

// The growing end of a channel. Its `length` is in meters from the old shore, and its `silt` is
// counted as the extra meters that would hold the water back as much.
pub data Mouth { reach: Int, upstream: List<Int> = [], flow: Int, length: Size = 0, silt: Size = 0 }

pub data Fork { arriving: Int, left: Int, right: Int }

// What a month does to a mouth. It grows by `meters`, and takes in `silt` if it has no way out.
// Its `muddiness` is how fast it silts for each unit of water that it's short of.
pub data Wear { meters: u16, silt: u16, muddiness: u8 }

pub fn Mouth.is_too_weak(self) -> Bool {
  claim result == (@length + @silt > 4500 * @flow)

  @flow * meters_per_unit < @length + @silt
}

// Nobody loses a channel for making it stronger, shorter or cleaner, or loses one that's short
// and clean.
pub proof fn weakness_is_fair(mouth: Mouth, better: Mouth) {
  require 1 <= mouth.flow <= river_flow and 1 <= better.flow <= river_flow
  claim if better.flow >= mouth.flow
      and better.length <= mouth.length
      and better.silt <= mouth.silt {
    mouth.is_too_weak() or not better.is_too_weak()
  }

  claim if mouth.silt == 0 and mouth.length <= 4500 { not mouth.is_too_weak() }
}

// How near the mouth is to choking, from 0 up to 1.
pub fn Mouth.strain(self) -> F64 {
  claim if 1 <= @flow <= river_flow and @length + @silt <= 100_000_000 {
    (result * F64(4500 * @flow) - F64(@length + @silt)).abs() < 0.001
  }

  F64(@length + @silt) / F64(@flow * meters_per_unit)
}

// A channel that's short of water silts up, and one that has water to spare scours itself clean.
pub spec fn is_worn(before: Mouth, after: Mouth, wear: Wear) -> Bool {
  shortage = after.length / 900 - after.flow
  after.length == before.length + wear.meters
    and after.silt == max(0, before.silt + wear.silt + shortage * wear.muddiness)
}

pub fn Mouth.wear(edit self, wear: Wear) {
  claim identical(self, Mouth { ..old self, length: old @length + wear.meters, silt: @silt })
  claim is_worn(old self, self, wear)

  @length += wear.meters
  shortage = @length / clean_meters_per_unit - @flow
  @silt = max(0, @silt + wear.silt + shortage * wear.muddiness)
}

// The branch that would get `flow` of this mouth's water, along with its part of the silt.
pub fn Mouth.branch(self, reach: Int, flow: Int) -> Mouth {
  require 0 < flow < @flow

  upstream = @upstream + [@reach]
  Mouth { reach, upstream, flow, length: @length, silt: @silt * flow / @flow }
}

fn Mouth.is_fed_by(self, reach: Int) -> Bool { @reach == reach or @upstream.has(reach) }

fn Mouth.flow_in(self, reach: Int) -> Int {
  if @is_fed_by(reach) { @flow } else { 0 }
}

// How many reaches two mouths have in common.
fn Mouth.kinship(self, other: Mouth) -> Int { @upstream.count(reach => other.upstream.has(reach)) }

// Water that arrives at a fork leaves by just one of its branches.
spec fn takes_one_branch(mouth: Mouth, fork: Fork) -> Bool {
  goes_left = mouth.is_fed_by(fork.left)
  goes_right = mouth.is_fed_by(fork.right)
  mouth.is_fed_by(fork.arriving) == (goes_left or goes_right) and not (goes_left and goes_right)
}

// Two mouths that share a reach share all those above it, which have lower numbers.
spec fn never_rejoin(a: Mouth, b: Mouth) -> Bool {
  every shared in a.upstream {
    every above in a.upstream {
      if above < shared and b.upstream.has(shared) { b.upstream.has(above) }
    }
  }
}

// The mouths are in order from the left bank to the right.
pub type River { pub readonly mouths: List<Mouth>, pub readonly forks: List<Fork> }
  // All of the river's water reaches the sea, and no open mouth is dry.
  claim @mouths.sum(mouth => mouth.flow) == 100
  claim @mouths.size >= 1 and every mouth in @mouths { 1 <= mouth.flow <= river_flow }
  // The rest say that the channels form a tree, from which `forks_conserve_water` follows.
  claim every fork in @forks {
    every mouth in @mouths { takes_one_branch(mouth, fork) }
  }
  claim every i, a in @mouths {
    every j, b in @mouths { i == j or not a.is_fed_by(b.reach) }
  }
  claim every a in @mouths {
    every b in @mouths { never_rejoin(a, b) }
  }
  claim every mouth in @mouths {
    mouth.reach >= 0 and every reach in mouth.upstream { 0 <= reach < mouth.reach }
  }
  claim every fork in @forks {
    max(fork.arriving, max(fork.left, fork.right)) <= 2 * @forks.size
  }
  claim every mouth in @mouths {
    mouth.reach <= 2 * @forks.size and every reach in mouth.upstream { reach <= 2 * @forks.size }
  }

pub fn River.new() -> River {
  River { mouths: [Mouth { reach: 0, flow: river_flow }], forks: [] }
}

pub fn River.reach_count(self) -> Int { 2 * @forks.size + 1 }

// The units of water that run through a reach. It's 0 once the reach has silted up.
pub fn River.flow_in(self, reach: Int) -> Int { @mouths.sum(mouth => mouth.flow_in(reach)) }

pub fn River.is_open(self, reach: Int) -> Bool {
  claim result == (@flow_in(reach) > 0)

  @mouths.any(mouth => mouth.is_fed_by(reach))
}

// Says of each reach whether any water still runs through it.
pub fn River.open_reaches(self) -> List<Bool> {
  List.filled_by(@reach_count(), reach => @is_open(reach))
}

// At every fork, the whole units of water leaving equal those arriving.
pub proof fn forks_conserve_water(river: River) {
  claim every fork in river.forks {
    river.flow_in(fork.arriving) == river.flow_in(fork.left) + river.flow_in(fork.right)
  }
}

pub fn River.wear(edit self, at: Int, wear: Wear) {
  require 0 <= at < @mouths.size
  claim @mouths.size == old @mouths.size and @forks == old @forks
  claim every i, before in old @mouths {
    @mouths[i] == Mouth { ..before, length: @mouths[i].length, silt: @mouths[i].silt }
  }

  claim every i, before in old @mouths {
    if i == at { is_worn(before, @mouths[i], wear) } else { @mouths[i] == before }
  }

  @mouths[at].wear(wear)
}

// Splits the mouth at `at` in two, and sends `left` units of its water down the left branch.
pub fn River.fork(edit self, at: Int, left: Int) {
  require 0 <= at < @mouths.size and 0 < left < @mouths[at].flow
  claim @mouths.size == old @mouths.size + 1
  claim @mouths[at].flow == left and @mouths[at + 1].flow == old @mouths[at].flow - left
  claim @forks
    == old @forks + [
      Fork {
        arriving: old @mouths[at].reach,
        left: @mouths[at].reach,
        right: @mouths[at + 1].reach,
      },
    ]
  claim every i, before in old @mouths {
    i == at or @mouths[if i < at { i } else { i + 1 }] == before
  }

  parent = @mouths[at]
  fork = Fork { arriving: parent.reach, left: @reach_count(), right: @reach_count() + 1 }
  left_branch = parent.branch(fork.left, left)
  right_branch = parent.branch(fork.right, parent.flow - left)
  @mouths[at] = right_branch
  @mouths.insert(at, left_branch)
  @forks.push(fork)
}

// The rule for closing, as it leaves the water. It says nothing of the open mouths' lengths or
// silt.
pub spec fn has_choked(before: River, after: River, closed: Mouth?) -> Bool {
  were = before.mouths
  after.forks == before.forks
    and (closed is none) == (were.size == 1 or not were.any(mouth => mouth.is_too_weak()))
    and match closed {
      none => stay_open(were, after.mouths)
        and every i, was in were { after.mouths[i].flow == was.flow }
      some(mouth) => mouth.is_too_weak() and any at in 0..were.size {
        were[at] == mouth and is_shared_out(mouth, were.without(at), after.mouths)
      }
    }
}

// The mouths keep their places, and lose no water.
spec fn stay_open(before: [Mouth], after: [Mouth]) -> Bool {
  after.size == before.size and every i, was in before {
    after[i].reach == was.reach and after[i].upstream == was.upstream and after[i].flow >= was.flow
  }
}

// Closes the first mouth that's too weak, and returns it. Only one closes at a time, since its
// water may be just what saves the next. The last mouth stays, as its water has nowhere else to go.
pub fn River.choke(edit self) -> Mouth? {
  claim has_choked(old self, self, result)
  claim if result is none { identical(self, old self) }

  // Every other mouth stays open, and is changed only by gaining water.
  claim every before in old @mouths {
    result == before or any after in @mouths {
      after.flow >= before.flow and after == Mouth { ..before, flow: after.flow }
    }
  }

  if @mouths.size == 1 { return none }
  at = try @mouths.find_where(mouth => mouth.is_too_weak())
  closed = @mouths.remove(at)
  share_out(edit @mouths, closed.flow, heirs_of(closed, @mouths))
  closed
}

// A closed channel's water backs up to the last fork that has another way out. So a mouth is on
// the nearest other branch if it shares every reach with the closed one that any of the others do.
spec fn is_nearest(mouth: Mouth, closed: Mouth, others: [Mouth]) -> Bool {
  every other in others {
    every reach in closed.upstream {
      if other.upstream.has(reach) { mouth.upstream.has(reach) }
    }
  }
}

// Only the mouths on the nearest branch gain water, and they gain the same, to within a unit.
spec fn is_shared_out(closed: Mouth, before: [Mouth], after: [Mouth]) -> Bool {
  stay_open(before, after)
    and (every i, mouth in before {
      is_nearest(mouth, closed, before) or after[i].flow == mouth.flow
    })
    and every i, mouth in before {
      every j, other in before {
        if is_nearest(mouth, closed, before) {
          after[j].flow - other.flow <= after[i].flow - mouth.flow + 1
        }
      }
    }
}

// The positions of the mouths that get a closed channel's water.
fn heirs_of(closed: Mouth, mouths: [Mouth]) -> List<Int> {
  proved require mouths.size > 0 and every mouth in mouths { never_rejoin(closed, mouth) }
  claim result.size > 0 and are_places(result, mouths.size)
  claim every at, mouth in mouths { result.has(at) == is_nearest(mouth, closed, mouths) }

  kinships = mouths.map(mouth => closed.kinship(mouth))
  closest = kinships.max()
  List.filled_by(mouths.size, at => at).filter(at => kinships[at] == closest)
}

// Deals the water out a unit at a time, so that none is lost to rounding.
fn share_out(edit mouths: List<Mouth>, units: Int, heirs: [Int]) {
  require units >= 0
  proved require heirs.size > 0 and are_places(heirs, mouths.size)
  claim every at, before in old mouths {
    if heirs.has(at) {
      0 <= mouths[at].flow - before.flow - units / heirs.size <= 1
    } else {
      mouths[at] == before
    }
  }

  claim mouths.sum(mouth => mouth.flow) == old mouths.sum(mouth => mouth.flow) + units
  claim only_gained(old mouths, mouths)

  for unit in 0..units {
    invariant every at, before in old mouths { heirs.has(at) or mouths[at] == before }
    invariant every turn, at in heirs {
      mouths[at].flow - (old mouths)[at].flow == unit / heirs.size + Int(turn < unit % heirs.size)
    }

    mouths[heirs[unit % heirs.size]].flow += 1
  }
}

// Positions in a list of this size, with none given twice.
spec fn are_places(places: [Int], size: Int) -> Bool {
  every i, place in places {
    0 <= place < size and every j in 0..i { places[j] < place }
  }
}

spec fn only_gained(before: [Mouth], after: [Mouth]) -> Bool {
  after.size == before.size and every i, mouth in after {
    mouth.flow >= before[i].flow and identical(mouth, Mouth { ..before[i], flow: mouth.flow })
  }
}
