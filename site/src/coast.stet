// The coasts that can be played, and the shape of each one's seabed.
import extra/perlin

import ./chart { Point, point }
import ./seabed { Seabed }

pub data Island { name: Text, center: Point, radius: F64 }

pub data Coast {
  name: Text,
  blurb: Text,
  seed: u32,
  islands: List<Island>,
  // The units of water that one mouth has to carry for ships to use it.
  draft: Int,
  // The square kilometers of new land that earn a star.
  land_goal: Int,
  muddiness: u8 = 3,
  // How hard the sea pushes to the right, from -1 to 1.
  current: F64 = 0.0,
}

fn island(name: Str, x: F64, y: F64, radius: F64) -> Island {
  Island { name, center: point(x, y), radius }
}

pub const coasts: List<Coast> = [
  Coast {
    name: "Heron Bay",
    blurb: "Calm water and three near islands. A good place to learn the pulse.",
    seed: 11,
    islands: [
      island("Teal", 235.0, 440.0, 27.0), island("Egret", 520.0, 270.0, 32.0),
      island("Rail", 745.0, 470.0, 24.0),
    ],
    draft: 20,
    land_goal: 100,
  },
  Coast {
    name: "The Scatters",
    blurb: "Five islands, spread wide. Fork early, and fork evenly.",
    seed: 23,
    islands: [
      island("Crumb", 150.0, 560.0, 20.0),
      island("Button", 255.0, 335.0, 26.0),
      island("Thimble", 490.0, 215.0, 22.0),
      island("Pip", 700.0, 345.0, 19.0),
      island("Morsel", 825.0, 545.0, 27.0),
    ],
    draft: 22,
    land_goal: 120,
  },
  Coast {
    name: "Longshore",
    blurb: "A current sweeps every channel east, and the weakest drift furthest.",
    seed: 37,
    islands: [
      island("Upwind", 225.0, 480.0, 25.0),
      island("Tack", 385.0, 265.0, 24.0),
      island("Leeward", 700.0, 270.0, 30.0),
      island("Flotsam", 860.0, 500.0, 22.0),
    ],
    draft: 25,
    land_goal: 120,
    current: 0.7,
  },
  Coast {
    name: "Ochre Gulf",
    blurb: "The river runs thick with mud here, and small streams don't last.",
    seed: 41,
    islands: [
      island("Umber", 190.0, 520.0, 28.0),
      island("Sienna", 330.0, 330.0, 21.0),
      island("Rust", 560.0, 400.0, 18.0),
      island("Madder", 610.0, 205.0, 27.0),
      island("Clay", 790.0, 490.0, 24.0),
    ],
    draft: 30,
    land_goal: 115,
    muddiness: 6,
  },
  Coast {
    name: "Far Skerries",
    blurb: "Seven rocks, some at the very end of a river's strength.",
    seed: 59,
    islands: [
      island("Stack", 130.0, 590.0, 19.0),
      island("Gannet", 175.0, 350.0, 23.0),
      island("Shag", 375.0, 420.0, 16.0),
      island("Ultima", 440.0, 155.0, 26.0),
      island("Fulmar", 680.0, 255.0, 20.0),
      island("Skua", 690.0, 500.0, 16.0),
      island("Holm", 860.0, 460.0, 24.0),
    ],
    draft: 25,
    land_goal: 125,
    current: -0.25,
  },
]

// The ground falls this many loads for each point away from a shore, until it meets the shelf.
const shore_slope = 1.3

pub fn Coast.seabed(self) -> Seabed {
  Seabed(
    List.filled_by(
      chart.cell_count,
      cell => @depth_at(chart.center_of(cell)).ceil().to_int_clamped(-999, 999),
    )
  )
}

fn Coast.depth_at(self, at: Point) -> F64 {
  roughness =
    perlin.Noise { grid_spacing: 70.0, seed: @seed, octaves: 4, gain: 0.55 }.sample(at.x, at.y)
  var offshore = @shore_y(at.x, roughness) - at.y
  for island in @islands {
    offshore = min(offshore, chart.distance(at, island.center) - island.radius * (1.0 + roughness))
  }

  if offshore <= 0.0 { return offshore * shore_slope }

  // This rises steeply at first, and levels off at the shelf.
  shelf = @shelf_depth(at)
  shelf * (1.0 - (-offshore * shore_slope / shelf).exp())
}

// The old shore wanders in and out, except where the river comes through it.
fn Coast.shore_y(self, x: F64, roughness: F64) -> F64 {
  bays = perlin.Noise { grid_spacing: 420.0, seed: @seed + 1 }.sample(x, 0.0)
  freedom = min((x - chart.source.x).abs() / 200.0, 1.0)
  chart.source.y + (bays * 26.0 + roughness * 30.0) * freedom
}

// The shelf deepens away from the river, and has banks and hollows that become spits and lakes.
fn Coast.shelf_depth(self, at: Point) -> F64 {
  banks =
    perlin.Noise { grid_spacing: 105.0, seed: @seed + 2, octaves: 3, gain: 0.7 }.sample(at.x, at.y)
  (26.0 + chart.distance(at, chart.source) / 22.0) * (banks * 1.7).exp()
}
