import ./analysis
import ./meter { Meter }
import ./pulse
import ./taps { Tap, at, pausing_tap }

test "a pause is stretched or squeezed, and the phrases' own beats don't move" {
  beats = List.filled_by(11, beat => beat * 60_000_000)
  found = split([0.0, 60.0, 480.0, 540.0].map(time => at(time)), beats)
  expect found == [Phrase { first_beat: 0, end_beat: 2 }, Phrase { first_beat: 8, end_beat: 10 }]
  phrasing = Phrasing { beats, per_bar: 3, phrases: found, downbeats: [0, 9] }
  expect phrasing.join() == beats
  expect Phrasing { ..phrasing, downbeats: [0, 10] }.join().map(time => time / 1_000_000)
    == [0, 60, 120, 192, 264, 336, 408, 480, 540, 600]
}

test "a named drip that's a little early is on the next beat, at either end of a pause" {
  beats = List.filled_by(13, beat => beat * 1_000_000)
  heard = [0.0, 1.0, 1.98, 8.98, 10.0, 11.0].map(time => at(time))
  found = split(heard, beats)
  expect found == [Phrase { first_beat: 0, end_beat: 2 }, Phrase { first_beat: 8, end_beat: 12 }]
  expect found.map(phrase => phrase.named_beat([1_980_000], beats)) == [2, none]
  expect found.map(phrase => phrase.named_beat([8_980_000, 11_000_000], beats)) == [none, 9]
}

test "the strong drips stay on the downbeat after a pause of any length" {
  phrase = Tap { beat_count: 18, last_period: 0.5 }.record(1).drips
  delay = each(12_300_000, 12_800_000, 13_300_000, 600_000_000)
  found = analysis.analyze(phrase + phrase.map(drip => Drip { ..drip, time: drip.time + delay }))
  expect found.verdict.best.meter == :three and found.verdict.best.score > 90
  for i, spot in found.chart.spots {
    expect spot.part == 0 and found.chart.count_of(spot.beat) == i % 3
  }
}

test "fitting the pauses moves no beat that has a drip in it" (steps: List<u8>, wanted: Meter) {
  heard = pausing_tap(steps.first_items(24) + [1, 2, 3], :long)
  before = pulse.find(heard).beats
  after = analysis.analyze(heard, wanted).chart.beats
  for drip in heard { expect beat_around(drip, after) == beat_around(drip, before) }
}

fn beat_around(drip: Drip, beats: [Int]) -> (Int?, Int?) {
  (beats.last_where(time => time <= drip.time), beats.first_where(time => time > drip.time))
}
