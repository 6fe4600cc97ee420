import ./meter
import ./taps { at }

test "a drip is passed over if it's no more than 37.5 ms from one that's taken" {
  expect leave_out([at(0.9625, 0.5), at(1.0), at(1.0375, 0.5)]) == [at(1.0)]
  expect leave_out([at(0.962499, 0.5), at(1.0), at(1.037501, 0.5)]).size == 3
}

test "the earlier of equals is taken, and a drip that's passed over hides no other" {
  expect leave_out([at(1.0), at(1.03), at(1.06), at(1.09)]) == [at(1.0), at(1.06)]
  expect leave_out([at(1.0, 0.2), at(1.03, 0.5), at(1.06)]) == [at(1.0, 0.2), at(1.06)]
}

test "a pile of drips doesn't take long" {
  expect leave_out(List.filled(100_000, at(1.0))) == [at(1.0)]
}

// Groups these beats in threes, and then makes room for one double.
fn with_double(beats: Beats, times: [F64], double: F64) -> Phrasing {
  taken = times.map(time => at(time))
  grouped = meter.group(beats, meter.find_accents(taken, beats), :three)
  cover(grouped, taken, (taken + [at(double)]).sorted_by(drip => drip.time))
}

fn covering(taken: [F64], double: F64) -> List<Int> {
  with_double([1_000_000, 1_360_000], taken, double).beats.map(time => time / 1000)
}

test "an early double starts the first beat, unless a drip would then be off it" {
  expect covering([1.0], 0.97) == [970, 1360]
  expect covering([1.0], 0.969) == [640, 1000, 1360]
  expect covering([1.0, 1.025], 0.99) == [640, 1000, 1360]
}

test "the beats go on to reach a late double" {
  expect covering([1.0, 1.3], 1.32) == [1000, 1360]
  expect covering([1.0, 1.3], 1.33) == [1000, 1360, 1720]
}

test "a double can widen a phrase, or renumber the beats, but it moves no downbeat" {
  beats = List.filled_by(11, beat => 1_000_000 + beat * 360_000)
  (double, spans) =
    each((0.965, [(0, 3), (9, 11)]), (1.73, [(0, 3), (8, 10)]), (3.86, [(0, 2), (7, 10)]))

  covered = with_double(beats, [1.0, 1.36, 1.7, 3.88, 4.24], double)
  expect covered.phrases.map(phrase => (phrase.first_beat, phrase.end_beat)) == spans[..]
  expect covered.downbeats.map(beat => covered.beats[beat]) == [1_000_000, 3_880_000]
}
