// Eases the map's numbers apart, where they'd cover each other.
import ./chart { Point, point }

// The room that a number takes up. One that `is_fixed` pushes the others, and stays where it is.
pub data Label { center: Point, radius: F64, is_fixed: Bool = false }

const most_nudges = 200

// Labels that overlap by less than this many points are left alone.
const allowed_overlap = 1.0

// The pen moves words in from the map's edge, which would undo the spacing.
fn Label.keep_on_map(edit self) {
  margin = @radius * 1.5
  @center = point(
    @center.x.clamp(margin, chart.width - margin),
    @center.y.clamp(margin, chart.height - margin),
  )
}

// Every overlap is pushed on at once, and gently, so that labels seldom hop from frame to frame.
pub fn eased_apart(take labels: List<Label>) -> List<Point> {
  claim result.size == labels.size

  for edit label in labels { label.keep_on_map() }
  for _ in 0..most_nudges {
    nudges = List.filled_by(labels.size, at => nudge(labels, at))
    if nudges.all(push => push == point(0.0, 0.0)) { break }
    for at, edit label in labels {
      label.center += nudges[at]
      label.keep_on_map()
    }
  }

  labels.map(label => label.center)
}

fn nudge(labels: [Label], at: Int) -> Point {
  label = labels[at]
  var push = point(0.0, 0.0)
  if label.is_fixed { return push }
  for other_at, other in labels {
    gap = chart.distance(label.center, other.center)
    overlap = label.radius + other.radius - gap
    if other_at == at or overlap <= allowed_overlap { continue }

    // Two in the very same place, such as a corner, each take their own way toward the open map.
    away = if gap > 0.0 {
      (label.center - other.center) / gap
    } else {
      inward = point(chart.width, chart.height) / 2.0 - label.center
      chart.direction(inward.x.atan2(-inward.y) + (F64(at) * 2.4).sin() * 0.6)
    }

    push += away * (overlap / 3.0)
  }

  push
}

test "labels that have room stay put, and those that haven't are parted, even in a corner" {
  alone = Label { center: point(100.0, 100.0), radius: 20.0 }
  expect eased_apart([]) == [] and eased_apart([alone]) == [alone.center]

  heaped = Label { center: each(point(500.0, 400.0), point(0.0, 0.0)), radius: 20.0 }
  centers = eased_apart(List.filled(12, heaped))
  for at, center in centers {
    expect center.x >= 30.0 and center.y >= 30.0
    expect centers[..at].all(other => chart.distance(center, other) >= 38.0)
  }
}
