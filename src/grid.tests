import ./taps { at }

const two_beats = [0, 1200, 3600]

expect locate(0, two_beats, :halves) == Spot { beat: 0, part: 0 }
expect locate(100, two_beats, :halves) == Spot { beat: 0, part: 0 }
expect locate(101, two_beats, :halves) == Spot { beat: 0, part: none }
expect locate(1100, two_beats, :halves) == Spot { beat: 1, part: 0 }
expect locate(2400, two_beats, :halves) == Spot { beat: 1, part: 1 }
expect locate(2400, two_beats, :thirds) == Spot { beat: 1, part: none }
expect locate(3000, two_beats, :quarters) == Spot { beat: 1, part: 3 }
expect covers(two_beats, 3399) and not covers(two_beats, 3400) and not covers(two_beats, -1)

// Chooses for twelve beats of a second, which take turns to have a drip at each offset.
fn division_for(offsets: [F64]) -> Division {
  drips = List.filled_by(12, beat => at(F64(beat) + offsets[beat % offsets.size]))
  choose_division(drips, List.filled_by(13, beat => beat * 1_000_000))
}

expect division_for([0.0]) == :halves
expect division_for([0.0, 0.52]) == :halves
expect division_for([0.66]) == :thirds
expect division_for([0.25, 0.5, 0.75]) == :quarters
expect division_for([0.5, 0.33, 0.67]) == :sixths

test "scattered strays don't earn a finer grid" {
  expect division_for([0.12, 0.2, 0.3, 0.39, 0.47, 0.6, 0.72, 0.86]) == :halves
}

test "a finer grid has to beat luck, even if no drip is on a half" {
  offsets = [0.14, 0.22, 0.39, 0.65, 0.82, 0.9]
  drips = List.filled_by(90, beat => at(F64(beat) + offsets[beat % 6]))
  expect choose_division(drips, List.filled_by(91, beat => beat * 1_000_000)) == :halves
}

// Chooses for beats of 0.48 seconds, each with a drip this many 480ths of the way through it.
fn division_at(offsets: [Int]) -> Division {
  drips =
    List.filled_by(offsets.size, i => Drip { time: (480 * i + offsets[i]) * 1000, strength: 1.0 })

  choose_division(drips, List.filled_by(offsets.size + 2, beat => beat * 480_000))
}

test "a typed rhythm is charted just where its drips are" (picks: List<u8>) {
  (division, bar) = each(
    (Division.thirds, [160, 160]),
    (:thirds, [160, 320]),
    (:thirds, [320, 320]),
    (:quarters, [120, 120]),
    (:quarters, [120, 360]),
    (:quarters, [360, 360]),
  )

  others = picks.first_items(4).map(pick => Int(pick) % division.parts * 480 / division.parts)
  expect division_at(List.filled_by(each(12, 100), i => bar[i % 2]) + others) == division
}

// A drip from 120 to 150 is close to both the first quarter, at 120, and the first third, at 160.
test "drips that thirds and quarters both hold get the nearer grid" (picks: List<(u8, Bool)>) {
  drawn = [(u8(20), false); 8] + picks
  offsets = drawn.map(((pick, _)) => 120 + Int(pick) % 31)
  from_quarters = offsets.sum(offset => offset - 120)
  from_thirds = offsets.sum(offset => 160 - offset)
  mirrored = List.filled_by(drawn.size, i => if drawn[i].1 { 480 - offsets[i] } else { offsets[i] })
  expect division_at(mirrored) == if from_quarters < from_thirds { :quarters } else { :thirds }
}

test "thirds win a tie, or if they hold a drip that quarters don't" {
  expect division_at([130, 150, 140, 340, 330, 350]) == :thirds
  expect division_at([360, 360, 360, 360, 360, each(320, 35)]) == :thirds
}
