// Colors and noise for painting pixels. This noise is ten times as fast in a page as extra/perlin,
// which matters for the three million pixels of a portrait.

// Each part runs from 0 to 255.
pub data Color { r: F64, g: F64, b: F64 }

pub fn hex(code: Int) -> Color {
  Color { r: F64(code >> 16), g: F64((code >> 8) & 255), b: F64(code & 255) }
}

pub fn Color.mix(self, other: Color, amount: F64) -> Color {
  Color {
    r: @r + (other.r - @r) * amount,
    g: @g + (other.g - @g) * amount,
    b: @b + (other.b - @b) * amount,
  }
}

pub fn Color.lit(self, light: F64) -> Color {
  Color { r: @r * light, g: @g * light, b: @b * light }
}

pub fn Color.css(self, opacity: F64 = 1.0) -> Text {
  "rgb({@r.round()} {@g.round()} {@b.round()} / {opacity})"
}

// Writes a pixel into a picture that has four bytes for each.
pub fn Color.put(self, edit bytes: [u8], pixel: Int, opacity: F64) {
  bytes[pixel * 4] = byte(@r)
  bytes[pixel * 4 + 1] = byte(@g)
  bytes[pixel * 4 + 2] = byte(@b)
  bytes[pixel * 4 + 3] = byte(opacity * 255.0)
}

fn byte(level: F64) -> u8 { u8(level.to_int_clamped(0, 255)) }

// Rises smoothly from 0 at `from` to 1 at `to`, which may be the lower of the two.
pub fn ramp(value: F64, from: F64, to: F64) -> F64 {
  t = ((value - from) / (to - from)).clamp(0.0, 1.0)
  t * t * (3.0 - 2.0 * t)
}

pub fn whole(value: F64) -> Int { value.floor().to_int_clamped(-1_000_000, 1_000_000) }

// A number from 0 to 1 that looks random, and is always the same for a pair.
pub fn hash(a: Int, b: Int) -> F64 {
  var bits = (u32.wrap(a) *% 0x27d4eb2d) ^ (u32.wrap(b) *% 0x165667b1)
  bits = (bits ^ (bits >> 15)) *% 0x85ebca6b
  bits = (bits ^ (bits >> 13)) *% 0x2c1b3c6d
  F64(bits >> 8) / 16777216.0
}

// Smooth noise from 0 to 1, with bumps about `size` apart. Its grid is turned, so as not to show.
pub fn noise(x: F64, y: F64, size: F64, seed: Int) -> F64 {
  (u, v) = ((0.8 * x + 0.6 * y) / size, (0.8 * y - 0.6 * x) / size)
  (across, down) = (ramp(u - u.floor(), 0.0, 1.0), ramp(v - v.floor(), 0.0, 1.0))
  (i, j) = (whole(u) + seed * 1013, whole(v))
  upper = hash(i, j) * (1.0 - across) + hash(i + 1, j) * across
  lower = hash(i, j + 1) * (1.0 - across) + hash(i + 1, j + 1) * across
  upper * (1.0 - down) + lower * down
}

// The same, with finer and finer bumps on top.
pub fn rough_noise(x: F64, y: F64, size: F64, seed: Int) -> F64 {
  0.5 * noise(x, y, size, seed)
    + 0.3 * noise(y, x, size * 0.41, seed + 1)
    + 0.2 * noise(x, y, size * 0.17, seed + 2)
}

expect hex(0x102030).mix(hex(0x304050), 0.5) == hex(0x203040)
expect [-1.0, 3.0, 9.0].map(value => ramp(value, 4.0, 2.0)) == [1.0, 0.5, 0.0]

test "noise stays from 0 to 1" (x: i16, y: i16, seed: u8) {
  expect 0.0 <= rough_noise(F64(x) / 7.0, F64(y) / 7.0, 20.0, seed) <= 1.0
}
