import ./drips { Drip }
import ./phrases
import ./pulse
import ./taps { at }

// Twelve drips at 120 bpm that end at 6.5 seconds, and twelve more that start at this time.
fn resuming_at(time: F64) -> List<Drip> {
  [1.0, time].flat_map(start => List.filled_by(12, i => at(start + 0.5 * F64(i))))
}

// Returns how many phrases and how many stretches the drips fall into.
fn runs_in(heard: [Drip]) -> (Int, Int) {
  found = pulse.find(heard)
  (phrases.split(heard, found.beats).size, found.stretches.size)
}

test "a pause ends both a phrase and a stretch" {
  expect runs_in(resuming_at(7.0)) == (1, 1)
  expect runs_in(resuming_at(9.5)) == (2, 2)
}

test "a drip that the beat didn't land on undoes the pause between phrases, but not stretches" {
  landed = resuming_at(9.5)
  landings = landed.map(drip => Landing {
    time: drip.time,
    tick: (drip.time - landed[0].time) * ticks_per_beat / 500_000,
  })

  beats = pulse.find(landed).beats
  heard = (landed + [at(8.1, 0.1)]).sorted_by(drip => drip.time)
  expect phrases.split(heard, beats).size == 1 and split(landings, beats).size == 2
}

test "a hesitation ends a stretch, but not a phrase" { expect runs_in(resuming_at(7.25)) == (1, 2) }
