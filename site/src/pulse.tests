test "the pulse sweeps each mouth in turn, and then starts again" {
  var pulse = Pulse {}, swept = List<Int>()
  for _ in 0..4 * (travel_ticks + sweep_ticks) {
    if pulse.phase == :sweeping { swept.push(pulse.at) }
    pulse.tick(3, has_split: true)
  }

  expect swept == [0, 1, 2, 0].flat_map(at => List.filled(sweep_ticks, at))
}

test "the pulse stays with its mouth when another closes" {
  var pulse = Pulse { at: 2, phase: :sweeping, ticks: 40 }
  pulse.skip_closed(3, 3)
  expect pulse == Pulse { at: 2, phase: :sweeping, ticks: 40 }
  pulse.skip_closed(0, 2)
  expect pulse == Pulse { at: 1, phase: :sweeping, ticks: 40 }
  pulse.skip_closed(1, 1)
  expect pulse == Pulse {}
}

expect [0, 24, 48, 95].map(moment => left_share(100, moment)) == [1, 25, 50, 98]
expect [0, 31, 32, 63, 64, 95].map(moment => left_share(4, moment)) == [1, 1, 2, 2, 3, 3]
expect left_share(2, 95) == 1
