import ./analysis
import ./fixtures { Mark }
import ./taps { Tap, at }

fn strokes(chart: Chart, index: Int) -> List<Stroke> {
  bar = chart.bars[index]
  List.filled_by(bar.beat_count(), i => stroke_at(chart, index, bar.first_beat + i))
}

test "a waltz grows from drips to bass to chords, and ends on a cadence" {
  waltz = analysis.analyze(Tap { beat_count: 30 }.record(1).drips).chart
  expect strokes(waltz, 0) == [:rest, :rest, :rest]
  expect strokes(waltz, 1) == [:root, :rest, :rest]
  expect strokes(waltz, 2) == [:root, :chord, :chord]
  expect strokes(waltz, 9) == [:ending, :rest, :rest]
  expect chord_of(waltz, 8) == :a_seven and chord_of(waltz, 9) == :d_minor
}

test "a short piece is accompanied from its first bar, in its own meter" {
  heard = Tap { accents: [1.0, 0.4, 0.6, 0.4], beat_count: 12 }.record(1).drips
  expect strokes(analysis.analyze(heard).chart, 0) == [:root, :chord, :fifth, :chord]
  expect strokes(analysis.analyze(heard, :two).chart, 0) == [:root, :chord]
}

test "the bass lands exactly on the strong drips of a slowing tap" {
  heard = Tap { last_period: 1.2, halves: 0.2, strays: 0.1 }.record(each(1, 2, 3)).drips
  bass = accompaniment(analysis.analyze(heard).chart).filter(note => note.voice == :bass)
  strong = heard.filter(drip => drip.strength > 0.8)
  expect bass.map(note => note.start) == strong[1..].map(drip => drip.time)
}

test "the band waits while the tap is silent" {
  heard = [0.0, 0.5, 1.0, 1.5, 2.0, 2.5, 60.0, 60.5, 61.0, 61.5].map(time => at(time))
  notes = accompaniment(analysis.analyze(heard).chart)
  expect notes.any(note => note.start == 60 * second)
  expect not notes.any(note => 3 * second < note.start < 60 * second)
}

test "the last chord is played even if the last drip falls just short of its bar" {
  heard = List.filled_by(12, quarter => at(F64(quarter) / 4.0)) + [at(2.93)]
  fit = meter.Fit { meter: :three, score: 100, downbeat: 0 }
  charted = chart.lay_out(heard, List.filled_by(5, beat => beat * second), fit)
  expect charted.bars[1].drips.is_empty() and strokes(charted, 1) == [:ending]
}

test "the band doesn't play on a beat that starts before the sound does" {
  fit = meter.Fit { meter: :three, score: 100, downbeat: 0 }
  one_bar = chart.lay_out([at(0.0)], [-500_000, 500_000, 1_500_000], fit)
  expect strokes(one_bar, 0) == [:rest, :ending]
  two_bars = chart.lay_out([at(0.0)], List.filled_by(5, beat => beat * second - 500_000), fit)
  expect strokes(two_bars, 0) == [:rest, :chord, :chord]
}

test "a drip rings on a note of its bar's chord" (marks: List<Mark>, meter: Meter, pickup: u8) {
  charted = fixtures.sample(marks, meter, pickup, :halves).chart
  notes = drip_notes(charted)
  for index, bar in charted.bars {
    upper = chord_of(charted, index).upper
    for drip in bar.drips {
      expect upper.any(pitch => (notes[drip].pitch - pitch) % 12 == 0)
    }
  }
}

test "a stronger drip is lower and louder" {
  heard = List.filled_by(5, i => at(F64(i) / 2.0, F64(i) / 4.0))
  fit = meter.Fit { meter: :three, score: 100, downbeat: 0 }
  notes = drip_notes(chart.lay_out(heard, List.filled_by(4, beat => beat * second), fit))
  for i in 1..5 {
    expect notes[i].pitch < notes[i - 1].pitch and notes[i].loudness > notes[i - 1].loudness
  }
}
