// The sea as a growing channel feels it, and how the channel's tip finds a way through.
import math { pi, tau }

import ./chart { Point, direction }
import ./coast { Coast, Island }
import ./river { Wear, river_flow }
import ./seabed { Seabed }

// The growing end of a reach. It holds to its `bearing`, and meanders to either side of that.
pub data Tip {
  reach: Int,
  position: Point,
  bearing: F64,
  heading: F64,
  traveled: F64 = 0.0,
  // The reaches that it touches at its fork, which aren't obstacles until it has left that.
  kin: List<Int> = [],
  // The way that it's turning to get round an obstacle, or 0 if it's free.
  veer: F64 = 0.0,
}

pub data Waters {
  coast: Coast,
  seabed: Seabed,
  // For each cell, the open reach that marked it first. When that closes, the cell is left clear.
  beds: List<Int?>,
  // The islands that the delta hasn't reached yet.
  unreached: List<Island>,
}

// A channel that comes this near to an island's shore is drawn into the calm water behind it.
pub const lure_range = 46.0

// These are how sharply a tip turns, in radians for each point that it grows.
const spreading_turn = 0.0035
const shoal_turn = 0.016
const lure_turn = 0.035
const current_turn = 0.012

// How far a blocked tip will turn from the way out to sea.
const widest_detour = 1.55

// A mouth that's shut in takes this much silt a month.
const blocked_silt = 450

pub fn Waters.new(take coast: Coast) -> Waters {
  beds = List<Int?>.filled(chart.cell_count, none)
  Waters { seabed: coast.seabed(), beds, unreached: coast.islands, coast }
}

// In a month a tip either takes a step the way it's heading, which its channel is the longer by,
// to the nearest meter, or else stays put and takes in silt.
pub spec fn is_growth(from: Tip, to: Tip, flow: Int, wear: Wear) -> Bool {
  step = speed(flow, chart.distance(from.position, chart.source))
  has_stepped = identical(to.position, from.position + direction(from.heading) * step)
    and identical(to.traveled, from.traveled + step)
    and wear.meters == whole_meters(step)
    and wear.silt == 0
  has_stayed = identical(to.position, from.position)
    and identical(to.traveled, from.traveled)
    and wear.meters == 0
    and wear.silt == 450
  to.reach == from.reach and wear.meters <= 28 and (has_stepped or has_stayed)
}

// Just ahead of the tip is the edge of the map, the old land or another channel's bed.
pub spec fn Waters.bars(self, tip: Tip) -> Bool {
  cell = chart.cell_at(tip.position + direction(tip.heading) * 9.0) else return true
  @seabed.depth[cell] <= 0 or (@beds.get(cell) is some(some(reach)) and reach != tip.reach)
}

// Where a tip that carries `flow` will be in a month, if nothing stops it.
pub fn Tip.next_position(self, flow: Int) -> Point {
  @position + direction(@heading) * speed(flow, chart.distance(@position, chart.source))
}

// Grows a tip that carries `flow` by a month, and returns what that does to its channel. A tip
// `is_cut_off` if its caller knows of a channel in its way, whatever the beds show.
pub fn Waters.steer(self, edit tip: Tip, flow: Int, is_cut_off: Bool = false) -> Wear {
  proved require 1 <= flow <= river_flow and @beds.size == chart.cell_count
  claim never panics
  claim is_growth(old tip, tip, flow, result) and result.muddiness == @coast.muddiness
  claim result.silt == 0 or is_cut_off or @bars(old tip)
  claim (result.silt > 0)
    == (is_cut_off or @is_blocked(old tip, old tip.position + direction(old tip.heading) * 9.0))
  claim result.silt > 0 or identical(tip.position, (old tip).next_position(flow))

  muddiness = @coast.muddiness
  pull = @room_toward(tip, 0.6) - @room_toward(tip, -0.6)
  if is_cut_off or @is_blocked(tip, tip.position + direction(tip.heading) * 9.0) {
    look_for_a_way(edit tip, pull)
    return Wear { meters: 0, silt: blocked_silt, muddiness }
  }

  step = speed(flow, chart.distance(tip.position, chart.source))
  tip.veer = 0.0
  tip.position += direction(tip.heading) * step
  tip.traveled += step
  tip.bearing += (@lure(tip) else (pull * shoal_turn + @drift(tip, flow))) * step
  tip.heading = tip.bearing + meander(tip)
  Wear { meters: whole_meters(step), silt: 0, muddiness }
}

fn whole_meters(step: F64) -> u16 {
  claim if 0.0 <= step <= 1.1 { result <= 28 and (F64(result) - step * 25.0).abs() < 0.501 }

  claim if step.is_nan() { result == 0 }

  u16((step * chart.meters_per_point).round().to_int_clamped(0, 1000))
}

// A blocked tip turns toward the side that has more room. It never doubles back toward the river,
// so one that's shut in swings to and fro, and chokes unless it has the water to scour its silt.
fn look_for_a_way(edit tip: Tip, pull: F64) {
  if tip.veer == 0.0 { tip.veer = 0.2.copysign(pull) }
  turn = turn_toward(tip.heading, outward(tip))
  if turn.abs() > widest_detour { tip.veer = 0.2.copysign(turn) }
  tip.heading += tip.veer
  tip.bearing += tip.veer
}

fn outward(tip: Tip) -> Point { tip.position - chart.source + chart.point(0.0, -40.0) }

// The points that a tip grows in a month. It's slower in the deep water offshore.
fn speed(flow: Int, offshore: F64) -> F64 {
  claim if 1 <= flow <= river_flow and offshore >= 0.0 { 0.0 <= result <= 1.1 }
  claim if offshore.is_nan() { result.is_nan() }

  0.345 * F64(flow).sqrt().sqrt() / (1.0 + offshore / 650.0)
}

// A channel steers clear of the map's edge, the old land and the other channels' beds.
fn Waters.is_blocked(self, tip: Tip, at: Point) -> Bool {
  cell = chart.cell_at(at) else return true
  if @seabed.is_old_land(cell) { return true }
  reach = @beds[cell] else return false
  reach != tip.reach and not (tip.traveled < 16.0 and tip.kin.has(reach))
}

// This is 0 in open sea and -1 at an obstacle. New land counts for little, since a forecast can't
// know where that will be.
fn Waters.room_at(self, tip: Tip, at: Point) -> F64 {
  if @is_blocked(tip, at) { return -1.0 }
  -0.3 * (chart.cell_at(at).map(cell => @seabed.fullness(cell)) else 1.0)
}

fn Waters.room_toward(self, tip: Tip, turn: F64) -> F64 {
  way = direction(tip.bearing + turn)
  [18.0, 32.0, 48.0].sum(distance => @room_at(tip, tip.position + way * distance)) / 3.0
}

fn Waters.lure(self, tip: Tip) -> F64? {
  for island in @unreached {
    turn = turn_toward(tip.bearing, island.center - tip.position)
    is_near = chart.distance(tip.position, island.center) < island.radius + lure_range
    if is_near and turn.abs() < 1.9 { return turn.clamp(-1.0, 1.0) * lure_turn }
  }

  none
}

// Channels tend to spread out from the river, and the weak ones go with the current.
fn Waters.drift(self, tip: Tip, flow: Int) -> F64 {
  swept = @coast.current * tip.bearing.cos() / F64(flow).sqrt()
  turn_toward(tip.bearing, outward(tip)) * spreading_turn + swept * current_turn
}

// The shortest turn from a heading to a direction.
fn turn_toward(heading: F64, way: Point) -> F64 {
  (way.x.atan2(-way.y) - heading + pi).floor_mod(tau) - pi
}

// Each reach has bends of its own, which only begin once it has left its fork.
fn meander(tip: Tip) -> F64 {
  phase = F64(tip.reach) * 2.4
  tightness = min(1.0 + F64(tip.reach) / 14.0, 2.0)
  along = tip.traveled * tightness
  wobble = 1.6 * (along / 41.0 + phase * 0.6).sin()
  bends = 0.52 * (along / 18.0 + phase + wobble).sin() + 0.26 * (along / 7.3 + phase * 1.7).sin()
  bends * min(tip.traveled / 25.0, 1.0)
}

// Marks the cells around a tip as its channel's bed.
pub fn Waters.carve(edit self, tip: Tip) {
  proved require @beds.size == chart.cell_count
  claim never panics
  claim @beds.size == old @beds.size and every cell, bed in old @beds {
    @beds[cell] == bed or (bed is none and @beds[cell] == tip.reach)
  }

  spot = chart.spot_at(tip.position)
  for row in spot.row - 1..=spot.row + 1 {
    for column in spot.column - 1..=spot.column + 1 {
      cell = chart.Spot { column, row }.cell() else continue
      if @beds[cell] is none { @beds[cell] = tip.reach }
    }
  }
}
