// A new coast for each day, which is the same for everyone.
import random
import time

import ./chart
import ./coast { Coast, Island, coasts }

const island_names: List<Text> = [
  "Alder", "Bittern", "Cockle", "Dunlin", "Eider", "Fathom", "Godwit", "Heather", "Ibis", "Juniper",
  "Knot", "Limpet", "Merlin", "Osprey", "Plover", "Samphire",
]

const island_count = 5

pub fn coast_of(day: time.Date) -> Coast {
  var chance = random.new(day.day_number())
  var islands = List<Island>()

  // Each island has its own slice of the sea, so that no two overlap.
  for slice, name in chance.sample(island_names, island_count) {
    heading = (F64(slice - island_count / 2) + (chance.float() - 0.5) * 0.2) * 0.5
    offshore = 290.0 + chance.float() * (130.0 + 90.0 * heading.cos().powi(2))
    center = chart.source + chart.direction(heading) * offshore
    islands.push(Island { name, center, radius: 18.0 + chance.float() * 10.0 })
  }

  Coast {
    name: "Uncharted {day}",
    blurb: "A new coast each day, the same for everyone. Nobody knows if it can be won.",
    seed: u32(chance.below(1_000_000)),
    islands,
    draft: 20 + chance.below(9),
    land_goal: 115,
    muddiness: u8(3 + chance.below(3)),
    current: chance.float() - 0.5,
  }
}

// One of the five coasts, or any day's.
pub fn coast_named(name: Str) -> Coast? {
  if coasts.first_where(coast => coast.name == name) is some(coast) { return coast }
  coast_of(try time.Date.parse(try name.strip_prefix("Uncharted ")))
}

test "a day's coast is found again by its name" (day: time.Date) {
  expect coast_named(coast_of(day).name) == coast_of(day)
}

expect coast_named("Longshore") == coasts[2]
expect coast_named("Atlantis") is none and coast_named("Uncharted 2027-02-30") is none

test "a day's islands are on the map, apart from each other and clear of the shore" (
  day: time.Date,
) {
  islands = coast_of(day).islands
  for i, island in islands {
    expect 40.0 < island.center.x < chart.width - 40.0 and 100.0 < island.center.y < 600.0
    for other in islands[..i] {
      expect other.name != island.name
      expect chart.distance(other.center, island.center) > 2.0 * (island.radius + other.radius)
    }
  }
}

test "a day's islands are land that's cut off from the shore, which the river comes through" (
  day: time.Date,
) {
  set_time_limit(2m)
  coast = coast_of(day)
  seabed = coast.seabed()
  mainland = seabed.joined_to(chart.cell_count - 1)
  expect chart.cell_at(chart.source + chart.point(0.0, 4.0)) is some(inland) and mainland[inland]
  for island in coast.islands {
    expect chart.cell_at(island.center) is some(cell)
      and seabed.is_land(cell)
      and not mainland[cell]
  }
}
