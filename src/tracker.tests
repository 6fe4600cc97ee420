import ./taps { Tap, at }

fn ticks(times: [F64], period: F64) -> List<Int> {
  follow(onsets(times.map(time => at(time))), period).landings.map(landing => landing.tick)
}

test "keeps count while a tap slows to a third of its speed" {
  recording = Tap { first_period: 0.4, last_period: 1.2, beat_count: 60 }.record(each(1, 2, 3))
  landings = follow(onsets(recording.drips), 0.42).landings
  expect landings.map(landing => landing.tick) == List.filled_by(60, beat => beat * 12)
}

test "counts through a half, a missing beat and a stray" {
  expect ticks([0.0, 0.5, 1.0, 1.25, 1.5, 2.5, 2.56, 3.0, 3.5], 0.5)
    == [0, 12, 24, 30, 36, 60, 72, 84]
}

test "keeps count when the tap is suddenly turned down" {
  times = List.filled_by(24, beat => 0.5 * F64(beat) + 0.12 * F64(max(beat - 12, 0)))
  expect ticks(times, 0.5) == List.filled_by(24, beat => beat * 12)
}

test "picks the beat up again after a long pause" {
  expect ticks([0.0, 0.5, 1.0, 1.5, 51.7, 52.2, 52.7], 0.5) == [0, 12, 24, 36, 1236, 1248, 1260]
}

test "the true tempo scores above half or twice of it" {
  heard = onsets(Tap { last_period: 0.5 }.record(1).drips)
  expect follow(heard, 0.5).score > follow(heard, each(0.25, 1.0)).score
}

test "a drip that's late on its own, or a whole beat late, isn't a hesitation" {
  expect ticks([0.0, 0.5, 1.0, 1.5, 2.25, 2.5, 3.0, 3.5], 0.5) == [0, 12, 24, 36, 54, 60, 72, 84]
  expect ticks([0.0, 0.5, 1.0, 1.5, 2.5, 3.0, 3.5, 4.0], 0.5) == [0, 12, 24, 36, 60, 72, 84, 96]
}
