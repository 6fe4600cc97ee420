import ./taps { at }

// Judges a beat a second, with these strengths. A strength of 0 leaves the drip out.
fn verdict(strengths: [F64]) -> Verdict {
  drips = List.filled_by(strengths.size, beat => at(F64(beat), strengths[beat]))
  beats = List.filled_by(strengths.size + 1, beat => beat * 1_000_000)
  judge(weigh(find_accents(drips.filter(drip => drip.strength > 0.0), beats)))
}

fn repeated(bar: [F64]) -> List<F64> { List.filled_by(36, beat => bar[beat % bar.size]) }

fn reported(strengths: [F64]) -> List<Meter> {
  Verdict { best, rivals } = verdict(strengths)
  [best.meter] + rivals.map(fit => fit.meter)
}

expect reported(repeated([1.0, 0.4])) == [:two]
expect reported(repeated([1.0, 0.4, 0.5])) == [:three]
expect reported(repeated([1.0, 0.0, 1.0])) == [:three]
expect reported(repeated([1.0, 0.4, 0.7, 0.4])) == [:four]
expect reported(repeated([1.0, 0.4, 0.4, 0.4])) == [:four]

test "both meters are reported when every other downbeat is just a little weaker" {
  expect reported(repeated([1.0, 0.4, 0.8, 0.4])).sorted_by(meter => meter.beats) == [:two, :four]
}

test "even drips are a waltz, with the others as rivals" {
  expect reported(repeated([0.7])) == [:three, :two, :four]
  expect reported([1.0]) == [:three, :two, :four]
}

test "finds the downbeat after a pickup" {
  expect verdict(repeated([0.4, 0.4, 1.0])).best == Fit { meter: :three, score: 100, downbeat: 2 }
}

test "a fading tap and a freak drip don't hide the meter" {
  var strengths = repeated([1.0, 0.5, 0.5])
  for beat in 0..strengths.size { strengths[beat] *= 0.9.powi(beat) }
  expect reported(strengths) == [:three]
  strengths[19] = 50.0
  expect reported(strengths) == [:three]
}
