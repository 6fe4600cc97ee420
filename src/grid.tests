import ./taps { at }

const two_beats = [0, 1200, 3600]

expect locate(0, two_beats, :halves) == Spot { beat: 0, part: 0 }
expect locate(100, two_beats, :halves) == Spot { beat: 0, part: 0 }
expect locate(101, two_beats, :halves) == Spot { beat: 0, part: none }
expect locate(1100, two_beats, :halves) == Spot { beat: 1, part: 0 }
expect locate(2400, two_beats, :halves) == Spot { beat: 1, part: 1 }
expect locate(2400, two_beats, :thirds) == Spot { beat: 1, part: none }
expect locate(3000, two_beats, :quarters) == Spot { beat: 1, part: 3 }
expect covers(two_beats, 3399) and not covers(two_beats, 3400) and not covers(two_beats, -1)

// Chooses for twelve beats of a second, which take turns to have a drip at each offset.
fn division_for(offsets: [F64]) -> Division {
  drips = List.filled_by(12, beat => at(F64(beat) + offsets[beat % offsets.size]))
  choose_division(drips, List.filled_by(13, beat => beat * 1_000_000))
}

expect division_for([0.0]) == :halves
expect division_for([0.0, 0.52]) == :halves
expect division_for([0.66]) == :thirds
expect division_for([0.25, 0.5, 0.75]) == :quarters
expect division_for([0.5, 0.33, 0.67]) == :sixths

test "scattered strays don't earn a finer grid" {
  expect division_for([0.12, 0.2, 0.3, 0.39, 0.47, 0.6, 0.72, 0.86]) == :halves
}

test "a finer grid has to beat luck, even if no drip is on a half" {
  offsets = [0.14, 0.22, 0.39, 0.65, 0.82, 0.9]
  drips = List.filled_by(90, beat => at(F64(beat) + offsets[beat % 6]))
  expect choose_division(drips, List.filled_by(91, beat => beat * 1_000_000)) == :halves
}
