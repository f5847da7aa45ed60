// A delta as it grows: the river's channels laid out on the map, and the land that they make.
import random

import ./chart { Point, cell_count, direction, spot_at }
import ./coast { Coast, Island }
import ./river { Fork, Mouth, River, Wear, has_choked, is_worn, river_flow }
import ./seabed { Drift, Seabed, is_in_plume, land_lasts, touches_plume }
import ./waters { Tip, Waters, is_growth }

// Each unit of water carries this many loads of sediment a month.
const loads_per_unit = 20

// The angle between the two branches of a new fork.
const fork_angle = 1.25

// A course has a point each time that its tip has gone this far.
const point_spacing = 3.0

// Where a reach runs. Once it has forked or closed, its tip stays where that happened.
pub data Course { points: List<Point>, tip: Tip } where points.size > 0

// Where a branch would go if nothing else changed, and whether it would choke there.
pub data Forecast { flow: Int, points: List<Point>, chokes: Bool } where points.size > 0

// The courses are in the order of their reaches' numbers.
pub type Delta {
  pub readonly river: River,
  pub readonly waters: Waters,
  pub readonly courses: List<Course>,
  scatter: random.Rng,
}
  // Every reach has a course of its own, and every bed on the map belongs to one that's still open.
  claim @courses.size == @river.reach_count()
  claim every reach, course in @courses { course.tip.reach == reach }
  claim @waters.beds.size == cell_count and every bed in @waters.beds {
    if bed is some(reach) { 0 <= reach < @courses.size and @river.is_open(reach) }
  }
  // An island is off the list only if land joins it to the shore, and the list has no strangers.
  claim every island in @waters.coast.islands {
    is_among(island, @waters.unreached) or is_reached(island, @waters.seabed)
  }
  claim every island in @waters.unreached { is_among(island, @waters.coast.islands) }

fn Course.new(take tip: Tip) -> Course { Course { points: [tip.position], tip } }

fn Course.extend(edit self) {
  if @tip.traveled >= F64(@points.size) * point_spacing { @points.push(@tip.position) }
}

// Whether this course's line would go across the other's, if its tip took a step with `flow`.
fn Course.would_cross(self, other: Course, flow: Int) -> Bool {
  claim never panics

  (from, to) = (@points[@points.size - 1], @tip.next_position(flow))
  for i, point in other.points {
    next = other.points.get(i + 1) else other.tip.position
    if chart.lines_cross(from, to, point, next) { return true }
  }

  false
}

pub fn Delta.new(coast: Coast) -> Delta {
  claim result.waters.seabed.sediment.all(loads => loads == 0)
  claim result.river.mouths == [Mouth { reach: 0, flow: river_flow, length: 0, silt: 0 }]

  first = Course(Tip { reach: 0, position: chart.source, bearing: 0.0, heading: 0.0 })
  Delta { river: River(), waters: Waters(coast), courses: [first], scatter: random.new(coast.seed) }
}

pub fn Delta.tip_of(self, mouth: Mouth) -> read Tip { @courses[mouth.reach].tip }

// The tips that a fork would start with. The smaller branch is the one that turns further.
fn Delta.branch_tips(self, mouth: Mouth, left: Int) -> (Tip, Tip) {
  parent = @tip_of(mouth)
  share = F64(left) / F64(mouth.flow)
  middle = (parent.bearing + parent.heading) / 2.0
  reach = @river.reach_count()
  kin: List<Int> = [parent.reach, reach, reach + 1]
  (to_left, to_right) = (middle - fork_angle * (1.0 - share), middle + fork_angle * share)
  (
    Tip { reach, position: parent.position, bearing: to_left, heading: to_left, kin },
    Tip { reach: reach + 1, position: parent.position, bearing: to_right, heading: to_right, kin },
  )
}

// A branch sets out from where its parent's tip is, as long as that was, and with its part of the
// silt.
spec fn branches_from(parent: Mouth, tip: Tip, branch: Mouth, course: Course) -> Bool {
  branch.upstream == parent.upstream + [parent.reach]
    and branch.length == parent.length
    and branch.silt == parent.silt * branch.flow / max(parent.flow, 1)
    and identical(course.points, [tip.position])
    and identical(course.tip.position, tip.position)
    and course.tip.traveled == 0.0
}

// A fork puts two branches in one mouth's place, and changes no other mouth, course or land.
pub spec fn has_forked(before: Delta, after: Delta, at: Int, left: Int) -> Bool {
  (were, are) = (before.river.mouths, after.river.mouths)
  0 <= at < were.size
    and are.size == were.size + 1
    and are[at].flow == left
    and are[at + 1].flow == were[at].flow - left
    and after.river.forks
      == before.river.forks
        + [Fork { arriving: were[at].reach, left: are[at].reach, right: are[at + 1].reach }]
    and (every i in at..=at + 1 {
      branches_from(were[at], before.tip_of(were[at]), are[i], after.courses[are[i].reach])
    })
    and (every i, was in were {
      i == at or are[if i < at { i } else { i + 1 }] == was
    })
    and identical(after.courses[..before.courses.size], before.courses)
    and identical(after.waters, before.waters)
}

pub fn Delta.fork(edit self, at: Int, left: Int) {
  require 0 <= at < @river.mouths.size and 0 < left < @river.mouths[at].flow
  claim has_forked(old self, self, at, left)

  (left_tip, right_tip) = @branch_tips(@river.mouths[at], left)
  @courses.push(Course(left_tip))
  @courses.push(Course(right_tip))
  @river.fork(at, left)
}

// The most that some months can come to. These bounds are loose, but they rule out an overflow.
pub spec fn Delta.could_grow_in(self, months: Int) -> Bool {
  @waters.seabed.sediment.sum() <= 2000 * months and every mouth in @river.mouths {
    mouth.length <= 28 * months and mouth.silt <= 10_000 * months
  }
}

// Far longer than any game.
const most_months = 1_000_000

// Lets a month pass, and returns the mouth that choked in it, if one did.
pub fn Delta.grow(edit self) -> Mouth? {
  proved require @could_grow_in(most_months)
  claim never panics
  claim is_a_month_later(old self, self, result)
  claim identical(@waters.unreached, old @waters.unreached)

  choked = @choke()
  @advance_tips()
  @deposit()
  choked
}

// All that a month may do to the river and the seabed, where `closed` is the mouth that choked.
pub spec fn is_a_month_later(before: Delta, after: Delta, closed: Mouth?) -> Bool {
  identical(after.waters.coast, before.waters.coast)
    and has_choked(before.river, after.river, closed)
    and have_grown(before, after)
    and has_delivered(before.waters.seabed, after)
}

// Each open mouth gets longer by just what its course does, and takes in just a month's silt. The
// other courses stay as they are.
spec fn have_grown(before: Delta, after: Delta) -> Bool {
  after.courses.size == before.courses.size
    and (every mouth in after.river.mouths {
      (from, to) = (before.courses[mouth.reach], after.courses[mouth.reach])
      is_cut_off = meets_a_line(from, mouth.flow, after.river, before.courses)
        or meets_a_tip(from, mouth.flow, after.river.mouths, after.courses)
      any was in before.river.mouths {
        was.reach == mouth.reach and has_grown(was, from, mouth, to, after.waters, is_cut_off)
      }
    })
    and every reach, course in before.courses {
      identical(after.courses[reach], course)
        or after.river.mouths.any(mouth => mouth.reach == reach)
    }
}

// A course's next step would cross an open channel.
spec fn meets_a_line(course: Course, flow: Int, river: River, courses: [Course]) -> Bool {
  any reach, other in courses { river.is_open(reach) and course.would_cross(other, flow) }
}

// The tips move one at a time, so a step may also cross what another has grown in the same month.
spec fn meets_a_tip(course: Course, flow: Int, mouths: [Mouth], grown: [Course]) -> Bool {
  any mouth in mouths {
    grown.get(mouth.reach) is some(other) and course.would_cross(other, flow)
  }
}

spec fn has_grown(
  was: Mouth,
  from: Course,
  mouth: Mouth,
  to: Course,
  waters: Waters,
  is_cut_off: Bool,
) -> Bool {
  (identical(to.points, from.points) or identical(to.points, from.points + [to.tip.position]))
    and any wear: Wear {
      wear.muddiness == waters.coast.muddiness
        and (wear.silt == 0 or is_cut_off or waters.bars(from.tip))
        and is_growth(from.tip, to.tip, mouth.flow, wear)
        and is_worn(was, mouth, wear)
    }
}

// Land forms only where sediment has been delivered, and only an open mouth delivers any. No part
// of the map gains more than 20 loads for each unit of water in the mouths that are near it.
spec fn has_delivered(before: Seabed, delta: Delta) -> Bool {
  after = delta.waters.seabed
  after.depth == before.depth
    and (every cell in 0..cell_count { after.sediment[cell] >= before.sediment[cell] })
    and (every cell in 0..cell_count {
      after.sediment[cell] == before.sediment[cell] or delta.is_near_a_mouth(cell)
    })
    and after.sediment.sum() - before.sediment.sum() <= 20 * river_flow
    and every area: Set<Int> {
      after.loads_in(area) - before.loads_in(area)
        <= 20 * flow_near(area, delta.river.mouths, delta.courses)
    }
}

spec fn flow_near(area: Set<Int>, mouths: [Mouth], courses: [Course]) -> Int {
  mouths.sum(
    mouth => if courses.get(mouth.reach) is some(course)
        and touches_plume(area, spot_at(course.tip.position)) {
      mouth.flow
    } else {
      0
    }
  )
}

spec fn Delta.is_near_a_mouth(self, cell: Int) -> Bool {
  any mouth in @river.mouths {
    is_in_plume(cell, spot_at(@courses[mouth.reach].tip.position))
  }
}

fn Delta.choke(edit self) -> Mouth? {
  claim has_choked(old @river, @river, result)
  claim every mouth in @river.mouths {
    any was in old @river.mouths { mouth == Mouth { ..was, flow: mouth.flow } }
  }

  closed = try @river.choke()
  is_open = @river.open_reaches()
  for edit bed in @waters.beds {
    if bed is some(reach) and not is_open[reach] { bed = none }
  }

  closed
}

fn Delta.advance_tips(edit self) {
  proved require @could_grow_in(most_months)
  claim never panics
  claim @river.mouths.size == old @river.mouths.size and @river.forks == old @river.forks
  claim every at, was in old @river.mouths {
    (mouth, from) = (@river.mouths[at], (old @courses)[was.reach])
    was_cut_off = meets_a_line(from, mouth.flow, @river, old @courses)
      or meets_a_tip(from, mouth.flow, @river.mouths, @courses)
    mouth == Mouth { ..was, length: mouth.length, silt: mouth.silt }
      and has_grown(was, from, mouth, @courses[was.reach], @waters, was_cut_off)
  }

  claim every reach, course in old @courses {
    identical(@courses[reach], course) or @river.mouths.any(mouth => mouth.reach == reach)
  }

  is_open = @river.open_reaches()
  for at in 0..@river.mouths.size {
    invariant @river.mouths.size == old @river.mouths.size and @river.forks == old @river.forks
    invariant every i, was in old @river.mouths {
      mouth = @river.mouths[i]
      (from, to) = ((old @courses)[was.reach], @courses[was.reach])
      was_cut_off = meets_a_line(from, was.flow, old @river, old @courses)
        or meets_a_tip(from, was.flow, (old @river.mouths)[..at], @courses)
      mouth == Mouth { ..was, length: mouth.length, silt: mouth.silt }
        and if i < at {
          has_grown(was, from, mouth, to, @waters, was_cut_off)
        } else {
          mouth == was and identical(to, from)
        }
    }

    invariant every reach, course in old @courses {
      identical(@courses[reach], course)
        or (old @river.mouths)[..at].any(mouth => mouth.reach == reach)
    }

    (reach, flow) = (@river.mouths[at].reach, @river.mouths[at].flow)
    is_cut_off = meets_a_channel(@courses[reach], flow, @courses, is_open)
    prove if is_cut_off {
      meets_a_line((old @courses)[reach], flow, old @river, old @courses)
        or meets_a_tip((old @courses)[reach], flow, (old @river.mouths)[..at], @courses)
    }

    edit course = @courses[reach]
    @river.wear(at, @waters.steer(edit course.tip, flow, is_cut_off: is_cut_off))
    @waters.carve(course.tip)
    course.extend()
  }

  prove every reach in 0..@courses.size { @river.is_open(reach) == old @river.is_open(reach) }
}

// The beds are too coarse to keep channels from crossing, so each step is tried against the lines
// that the map draws.
fn meets_a_channel(course: Course, flow: Int, courses: [Course], is_open: [Bool]) -> Bool {
  proved require is_open.size == courses.size
  claim result == any reach, other in courses { is_open[reach] and course.would_cross(other, flow) }

  for reach, other in courses {
    if is_open[reach] and course.would_cross(other, flow) { return true }
  }

  false
}

fn Delta.deposit(edit self) {
  proved require @waters.seabed.sediment.sum() <= 2000 * most_months
  claim never panics
  claim has_delivered(old @waters.seabed, self)

  for at, mouth in @river.mouths {
    invariant @waters.seabed.sediment.sum() - old @waters.seabed.sediment.sum()
      <= 20 * @river.mouths[..at].sum(done => done.flow)
    invariant every area: Set<Int> {
      @waters.seabed.loads_in(area) - old @waters.seabed.loads_in(area)
        <= 20 * flow_near(area, @river.mouths[..at], @courses)
    }

    tip = @courses[mouth.reach].tip
    @waters.seabed.deliver(spot_at(tip.position), drifts(tip, mouth.flow, edit @scatter))
  }

  proof land_lasts(old @waters.seabed, @waters.seabed)
}

// A month's loads. Most settle on the banks just behind the tip, and the rest are carried further.
// A mouth's spread grows much more slowly than its flow, which is why small ones make more land.
fn drifts(tip: Tip, flow: Int, edit scatter: random.Rng) -> List<Drift> {
  proved require 1 <= flow <= river_flow
  claim result.size <= 20 * flow

  spread = 7.5 + 0.55 * F64(flow).sqrt()
  center = tip.position - direction(tip.heading) * spread * 1.3
  from = spot_at(tip.position)
  var found = List<Drift>()
  for load in 0..flow * loads_per_unit {
    reach = if load % 2 == 0 { spread * 2.0 } else { spread }
    to = spot_at(center + chart.point(scatter.normal(), scatter.normal()) * reach)
    across = seabed.Offset.of(to.column - from.column) else continue
    down = seabed.Offset.of(to.row - from.row) else continue
    found.push(Drift { across, down })
  }

  found
}

// The map's last cell is a corner of the old land.
const shore = cell_count - 1

pub spec fn is_reached(island: Island, seabed: Seabed) -> Bool {
  chart.cell_at(island.center) is some(cell) and seabed.is_joined(shore, cell)
}

spec fn is_among(island: Island, islands: [Island]) -> Bool {
  any other in islands { identical(other, island) }
}

fn lies_on(island: Island, land: [Bool]) -> Bool {
  chart.cell_at(island.center) is some(cell) and land[cell]
}

// Takes the islands that land now joins to the old shore off the list, and returns them.
pub fn Delta.reach_islands(edit self) -> List<Island> {
  claim never panics
  claim every island in @waters.unreached { not is_reached(island, @waters.seabed) }
  claim identical(
    result,
    old @waters.unreached.filter(island => is_reached(island, @waters.seabed)),
  )
  claim identical(self, Delta {
    ..old self,
    waters: Waters { ..old @waters, unreached: @waters.unreached },
  })

  if @waters.unreached.is_empty() { return [] }
  mainland = @waters.seabed.joined_to(shore)
  reached = @waters.unreached.filter(island => lies_on(island, mainland))
  @waters.unreached.retain(island => not lies_on(island, mainland))
  reached
}

// Where a mouth would go in the next `months` if it were left alone.
pub fn Delta.forecast(self, at: Int, months: Int) -> Forecast {
  proved require 0 <= at < @river.mouths.size
    and @could_grow_in(most_months)
    and months <= most_months
  claim never panics

  mouth = @river.mouths[at]
  @follow(mouth, @tip_of(mouth), months)
}

// Where its two branches would go if it were forked now.
pub fn Delta.forecast_fork(self, at: Int, left: Int, months: Int) -> (Forecast, Forecast) {
  proved require 0 <= at < @river.mouths.size and 0 < left < @river.mouths[at].flow
  proved require @could_grow_in(most_months) and months <= most_months
  claim never panics

  mouth = @river.mouths[at]
  (left_tip, right_tip) = @branch_tips(mouth, left)
  (
    @follow(mouth.branch(left_tip.reach, left), left_tip, months),
    @follow(mouth.branch(right_tip.reach, mouth.flow - left), right_tip, months),
  )
}

fn Delta.follow(self, take mouth: Mouth, take tip: Tip, months: Int) -> Forecast {
  proved require 1 <= mouth.flow <= river_flow

  var points: List<Point> = [tip.position]
  for _ in 0..months {
    if mouth.is_too_weak() { break }
    mouth.wear(@waters.steer(edit tip, mouth.flow))
    points.push(tip.position)
  }

  Forecast { flow: mouth.flow, points, chokes: mouth.is_too_weak() }
}
