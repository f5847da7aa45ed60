// What the water looks like from above: its depths, and the plumes of mud from each mouth.
import ./chart { Point }
import ./coast
import ./delta { Delta }
import ./ground { sample }
import ./palette { Palette }
import ./seabed { Seabed }
import ./texture { hash, noise, ramp, whole }

// How muddy the water is, on a grid whose squares are `spacing` points wide. It's only for show.
pub type Plumes {
  spacing: F64,
  pub readonly across: Int,
  pub readonly down: Int,
  mud: List<F64>,
  stirs: Int = 0,
}

const wisp_step = 2.5

pub fn Plumes.new(spacing: F64) -> Plumes {
  (across, down) = (whole(chart.width / spacing), whole(chart.height / spacing))
  Plumes { spacing, across, down, mud: List.filled(across * down, 0.0) }
}

// Replaces a `fraction` of the mud with fresh wisps from the mouths that are open now.
pub fn Plumes.stir(edit self, delta: Delta, fraction: F64) {
  for edit mud in @mud { mud *= 1.0 - fraction }
  for mouth in delta.river.mouths {
    tip = delta.tip_of(mouth)
    length = 90.0 + 26.0 * F64(mouth.flow).sqrt()
    for _ in 0..4 + mouth.flow {
      @stirs += 1
      heading = tip.heading + (hash(@stirs, 1) + hash(@stirs, 2) - 1.0) * 1.7
      @trail(tip.position, chart.direction(heading), length, delta.waters.coast.current, fraction)
    }
  }
}

// A wisp leaves its mouth as a jet, and then gives itself up to the eddies and the current.
fn Plumes.trail(edit self, from: Point, jet: Point, length: F64, current: F64, strength: F64) {
  var at = from
  steps = whole(length / wisp_step)
  for step in 0..steps {
    spent = F64(step) / F64(steps)
    push = (1.0 - spent) * (1.0 - spent)
    wander = chart.point(hash(@stirs, step + 3) - 0.5, hash(step + 3, @stirs) - 0.5)
    drift = eddy(at) + chart.point(current * 0.6, -0.15)
    at += (jet * push + drift * (1.0 - push) + wander * 0.7) * wisp_step
    (column, row) = (whole(at.x / @spacing), whole(at.y / @spacing))
    if 0 <= column < @across and 0 <= row < @down {
      @mud[row * @across + column] += strength * (1.0 - spent) * 18.0 / (@spacing * @spacing)
    }
  }
}

// The sea swirls along the contours of some noise, so that it never piles the mud up in one place.
fn eddy(at: Point) -> Point {
  here = swirl(at.x, at.y)
  chart.point(swirl(at.x, at.y + 1.0) - here, here - swirl(at.x + 1.0, at.y))
}

fn swirl(x: F64, y: F64) -> F64 { 70.0 * noise(x, y, 70.0, 30) + 16.0 * noise(y, x, 21.0, 31) }

// The mud in a square, softened by its neighbors'.
fn Plumes.mud_at(self, column: Int, row: Int) -> F64 {
  at = row * @across + column
  if column == 0 or row == 0 or column == @across - 1 or row == @down - 1 { return @mud[at] }
  (2.0 * @mud[at] + @mud[at - 1] + @mud[at + 1] + @mud[at - @across] + @mud[at + @across]) / 6.0
}

// A picture of the whole sea, with a pixel for each square.
pub fn Plumes.pixels(self, seabed: Seabed, colors: Palette) -> List<u8> {
  var bytes = List.filled(@across * @down * 4, u8(0))
  for row in 0..@down {
    y = (F64(row) + 0.5) * @spacing
    for column in 0..@across {
      x = (F64(column) + 0.5) * @spacing
      (depth, sediment) = (max(sample(seabed.depth, x, y), 1.0), sample(seabed.sediment, x, y))
      murk = @mud_at(column, row) + 1.2 * sediment / (sediment + 0.3 * depth)
      cloudiness = murk / (murk + 1.0)
      color = colors.deep_sea
        .mix(colors.shelf, ramp(depth + (chart.height - y) / 9.0, 150.0, 10.0))
        .mix(colors.shallows, max(ramp(depth, 26.0, -4.0), ramp(cloudiness, -0.15, 0.7) * 0.85))
        .mix(colors.plume, ramp(cloudiness, 0.3, 1.0))

      color.put(edit bytes, row * @across + column, 1.0)
    }
  }

  bytes
}

test "the water is muddy off an open mouth, and clear far from it" {
  delta = Delta(coast.coasts[0])
  var plumes = Plumes(4.0)
  plumes.stir(delta, 1.0)
  pixels = plumes.pixels(delta.waters.seabed, palette.natural)
  off_mouth = (174 * plumes.across + 120) * 4
  expect pixels[off_mouth] > pixels[off_mouth + 2]
  expect pixels[0] < pixels[2]
}
