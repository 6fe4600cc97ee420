// Made-up charts, in which every drip's place is known from how it was made.
import ./analysis { Analysis }
import ./chart { Chart }
import ./drips { Drip }
import ./ends { Ends }
import ./grid { Division }
import ./meter { Fit, Meter, Score }
import ./pulse { Pulse, Tempo }
import ./taps { at }

// A drip is made on a subdivision, or as a stray just after the start of its beat.
pub data Mark { beat: MarkedBeat, part: u8?, is_strong: Bool }

type MarkedBeat = Int where 0 <= it < 18

// Where a reader should find a drip. `count` is from 0 for the downbeat, and a stray has no part.
pub data Place { bar: Int, count: Int, part: Int?, drip: Drip }

pub data Sample { chart: Chart, places: List<Place>, per_bar: Int, parts: Int }

// Charts a slowing tap that has up to ten marks. Its first ten beats also have a drip on every
// subdivision, which is enough to settle the grid. The places are in order of time.
pub fn sample(marks: [Mark], meter: Meter, pickup: u8, division: Division) -> Sample {
  per_bar = match meter {
    :two => 2
    :three => 3
    :four => 4
  }

  parts = match division {
    :halves => 2
    :thirds => 3
    :quarters => 4
    :sixths => 6
  }

  downbeat = Int(pickup) % per_bar
  beats = List.filled_by(19, beat => 600_000 * beat + 6_000 * beat * beat)
  settling = List.filled_by(10 * parts, i => Mark {
    beat: i / parts,
    part: u8(i % parts),
    is_strong: i == 0,
  })

  places = (settling + marks.first_items(10))
    .map(mark => {
      (start, length) = (beats[mark.beat], beats[mark.beat + 1] - beats[mark.beat])
      part = mark.part.map(any_part => Int(any_part) % parts)
      offset = if part is some(on) { length * on / parts } else { length / 10 }
      since_pickup = mark.beat + per_bar - downbeat
      drip = Drip { time: start + offset, strength: if mark.is_strong { 1.0 } else { 0.0 } }
      Place { bar: since_pickup / per_bar, count: since_pickup % per_bar, part, drip }
    })
    .sorted_by(place => place.drip.time)

  charted =
    chart.lay_out(places.map(place => place.drip), beats, Fit { meter, score: 100, downbeat })
  expect charted.division == division
  Sample { chart: charted, places, per_bar, parts }
}

// An analysis of one beat, in which the meters have these scores.
pub fn scored(twos: Score, threes: Score, fours: Score) -> Analysis {
  fits: List<Fit> = [
    Fit { meter: :three, score: threes, downbeat: 0 },
    Fit { meter: :two, score: twos, downbeat: 0 },
    Fit { meter: :four, score: fours, downbeat: 0 },
  ]

  verdict = meter.judge(fits)
  charted = chart.lay_out([at(0.0)], [0, 1_000_000], verdict.best)
  Analysis {
    tempos: [Tempo { bpm: 60.0, score: 3.0 }],
    ends: Ends { first_bpm: 60.0, last_bpm: 60.0 },
    fits,
    verdict,
    chart: charted,
  }
}

// Three bars of two beats, each with beats half as long again as the bar before. Returns them with
// their tempos, which are from 0.1 to 400 bpm according to the pace.
pub fn slowing(pace: u8) -> (Analysis, List<F64>) {
  first = 0.15 * (F64(pace) / 23.7).exp2()
  beats = [0.0, 1.0, 2.0, 3.5, 5.0, 7.25, 9.5].map(firsts => at(firsts * first).time)
  heard = beats[..6].map(time => Drip { time, strength: 1.0 })
  bpms = [1.0, 1.5, 2.25].map(firsts => 60.0 / (firsts * first))
  tempos = bpms.map(bpm => Tempo { bpm, score: 3.0 })
  charted = chart.lay_out(heard, beats, Fit { meter: :two, score: 0, downbeat: 0 })
  measured = ends.measure(Pulse { tempos, beats, stretches: [beats] }, charted)
  (Analysis { ..scored(0, 0, 0), tempos, ends: measured, chart: charted }, bpms)
}

// Whether a tempo is written to two figures or more, and to the nearest whole number or better.
pub fn is_written_as(bpm: F64, written: Str) -> Bool {
  written.to_float() is some(read) and (read - bpm).abs() <= min(bpm * 0.051, 0.51)
}
