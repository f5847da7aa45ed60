fn flows(river: River) -> List<Int> { river.mouths.map(mouth => mouth.flow) }

test "a fork divides one mouth's water, and the reaches above it carry what they did" {
  var river = River()
  river.fork(0, 30)
  river.fork(1, 45)
  expect flows(river) == [30, 45, 25]
  expect List.filled_by(5, reach => river.flow_in(reach)) == [100, 30, 70, 45, 25]
}

test "branches are as long as their parent, and divide its silt" {
  var river = River()
  river.wear(0, Wear { meters: 900, silt: 400, muddiness: 0 })
  river.fork(0, 25)
  expect river.mouths.map(mouth => (mouth.length, mouth.silt)) == [(900, 100), (900, 300)]
}

test "a weak channel silts up, and a strong one scours itself clean" {
  var weak = Mouth { reach: 1, flow: 4, length: 8990, silt: 50 }
  var strong = Mouth { ..weak, flow: 20 }
  month = Wear { meters: 10, silt: 0, muddiness: 3 }
  weak.wear(month)
  strong.wear(month)
  expect (weak.silt, strong.silt) == (68, 20)
  strong.wear(month)
  expect strong.silt == 0
}

expect not Mouth { reach: 1, flow: 2, length: 4000, silt: 5000 }.is_too_weak()
expect Mouth { reach: 1, flow: 2, length: 4000, silt: 5001 }.is_too_weak()
expect Mouth { reach: 1, flow: 2, length: 9001 }.is_too_weak()

// Makes the mouth at `at` as long and as silted as it can be without choking, plus `extra`.
fn strain(edit river: River, at: Int, extra: Int) {
  mouth = river.mouths[at]
  room = mouth.flow * meters_per_unit - mouth.length - mouth.silt + extra
  river.wear(at, Wear { meters: 0, silt: u16(room), muddiness: 0 })
}

test "a choked channel's water goes down the other branch of its fork, in whole units" {
  var river = River()
  river.fork(0, 40)
  river.fork(1, 5)
  river.fork(2, 30)
  expect flows(river) == [40, 5, 30, 25]

  strain(edit river, 1, 0)
  expect river.choke() is none
  strain(edit river, 1, 1)
  expect river.choke()?.flow == 5
  expect flows(river) == [40, 33, 27]
  expect List.filled_by(7, reach => river.flow_in(reach)) == [100, 40, 60, 0, 60, 33, 27]
}

test "the water backs up past a fork whose other branch has silted up too" {
  var river = River()
  river.fork(0, 40)
  river.fork(1, 10)
  river.fork(1, 3)
  expect flows(river) == [40, 3, 7, 50]

  strain(edit river, 1, 1)
  _ = river.choke()
  expect flows(river) == [40, 10, 50]
  strain(edit river, 1, 1)
  _ = river.choke()
  expect flows(river) == [40, 60]
}

test "when two neighbors are both too weak, the first one's water saves the second" {
  var river = River()
  river.fork(0, 6)
  river.fork(0, 3)
  strain(edit river, 0, 1)
  strain(edit river, 1, 1)
  expect river.choke() is not none
  expect river.choke() is none
  expect flows(river) == [6, 94]
}

test "the last mouth stays open however silted it is" {
  var river = River()
  for _ in 0..8 { river.wear(0, Wear { meters: 0, silt: 60000, muddiness: 0 }) }
  expect river.mouths[0].is_too_weak() and river.choke() is none
}

test "the river can have a hundred mouths" {
  var river = River()
  for at in 0..99 { river.fork(at, 1) }
  expect flows(river) == List.filled(100, 1)
}

type Step = fork(at: u8, left: u8) | wear(at: u8, wear: Wear) | choke

test "whatever happens, each fork passes on the water that it gets" (steps: List<Step>) {
  var river = River()
  for step in steps {
    match step {
      :fork(place, left) => {
        at = Int(place) % river.mouths.size
        flow = river.mouths[at].flow
        if flow > 1 { river.fork(at, 1 + Int(left) % (flow - 1)) }
      }
      :wear(place, wear) => river.wear(Int(place) % river.mouths.size, wear)
      :choke => _ = river.choke()
    }

    expect river.flow_in(0) == 100
    for fork in river.forks {
      expect river.flow_in(fork.arriving) == river.flow_in(fork.left) + river.flow_in(fork.right)
    }
  }
}
