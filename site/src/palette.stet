// The colors that a satellite would see.
import ./texture { Color, hex }

pub data Palette {
  deep_sea: Color,
  shelf: Color,
  shallows: Color,
  plume: Color,
  river: Color,
  pond: Color,
  mud: Color,
  marsh: Color,
  meadow: Color,
  forest: Color,
  stubble: Color,
  sand: Color,
  desert: Color,
  rock: Color,
}

pub const natural = Palette {
  deep_sea: hex(0x071c33),
  shelf: hex(0x0e4059),
  shallows: hex(0x3c9a94),
  plume: hex(0xbba271),
  river: hex(0xb9a575),
  pond: hex(0x1b4a4d),
  mud: hex(0x8d7d5c),
  marsh: hex(0x6d7a42),
  meadow: hex(0x47702f),
  forest: hex(0x21482a),
  stubble: hex(0xa59d62),
  sand: hex(0xe6d7b0),
  desert: hex(0xb69c70),
  rock: hex(0x7a6548),
}

// The false colors of a survey satellite, in which whatever grows is red.
pub const infrared = Palette {
  deep_sea: hex(0x04061c),
  shelf: hex(0x0b1c4d),
  shallows: hex(0x2b78b8),
  plume: hex(0xa9e2e4),
  river: hex(0x9fdbe3),
  pond: hex(0x101c44),
  mud: hex(0x7c7284),
  marsh: hex(0x96505e),
  meadow: hex(0xc8303c),
  forest: hex(0x7e1026),
  stubble: hex(0xe6a090),
  sand: hex(0xf2f0e6),
  desert: hex(0xb4b6a6),
  rock: hex(0x5f6c6c),
}

pub table Bands | title: Str {
  natural       | "Natural color"
  infrared      | "Infrared"
}

pub table Bands.colors(self) -> Palette {
  :natural  => natural
  :infrared => infrared
}
