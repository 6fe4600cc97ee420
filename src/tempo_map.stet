// Lays the chart out in MIDI's ticks: a lead-in, and then a quarter note for each beat.
import ./chart { Chart }
import ./drips { second }

// This keeps a tick under a millisecond in the longest beat, and every grid divides it.
pub const ticks_per_quarter = 19_200

// A quarter note's length is written in microseconds, in three bytes.
const longest_quarter = 0xff_ffff

type Quarter = Int where 0 < it <= longest_quarter

// A 1024th note is the shortest that has a whole number of ticks.
const max_halvings = 8

// From this tick on, which is played at this time, a quarter note has this length.
pub data Change { tick: Int, time: Int, quarter: Quarter }

// From this tick on, a bar has `count` notes, each of which is a quarter halved so many times.
pub data Signature { tick: Int, count: Int, halvings: Int = 0 }

pub type TempoMap { pub readonly changes: List<Change>, pub readonly signatures: List<Signature> }

data LeadIn { changes: List<Change>, signatures: List<Signature>, ticks: Int }

pub data BeatTooLong { bar_number: Int }

pub fn of(chart: Chart) -> TempoMap {
  check_beats(chart)
  beats = chart.beats
  first = first_downbeat(chart)

  // The lead-in counts at about the pace of the beat that follows it, but no slower than 60 bpm.
  paced = min(first, beats.size - 2)
  pace = min(beats[paced + 1] - beats[paced], second)
  lead = lead_in(beats[first], pace, chart.meter.beats)
  charted = List.filled_by(beats.size - 1 - first, i => Change {
    tick: lead.ticks + i * ticks_per_quarter,
    time: beats[first + i],
    quarter: beats[first + i + 1] - beats[first + i],
  })

  TempoMap { changes: lead.changes + charted, signatures: lead.signatures }
}

fn check_beats(chart: Chart) {
  for index, bar in chart.bars {
    for beat in bar.first_beat..bar.end_beat {
      if chart.beats[beat + 1] - chart.beats[beat] > longest_quarter {
        fail BeatTooLong { bar_number: chart.bar_number(index) }
      }
    }
  }
}

// Returns the first downbeat that isn't before time 0, or if there's none, the end of the beats.
fn first_downbeat(chart: Chart) -> Int {
  for beat in 0..chart.beats.size - 1 {
    if chart.count_of(beat) == 0 and chart.beats[beat] >= 0 { return beat }
  }

  chart.beats.size - 1
}

// Fills exactly this much time with whole bars, and leaves the signature at `per_bar` over 4.
fn lead_in(length: Int, pace: Int, per_bar: Int) -> LeadIn {
  require length >= 0 and pace > 0

  if length == 0 {
    return LeadIn { changes: [], signatures: [Signature { tick: 0, count: per_bar }], ticks: 0 }
  }

  if 2 * length < pace { return short_lead_in(length, pace, per_bar) }

  // The microseconds that are left over go to the first beats, one each.
  count = (2 * length + pace) / (2 * pace)
  (quarter, spare) = (length / count, length % count)
  var changes = List<Change>(), signatures = List<Signature>()
  if spare > 0 {
    changes.push(Change { tick: 0, time: 0, quarter: quarter + 1 })
  }

  changes.push(Change { tick: spare * ticks_per_quarter, time: spare * (quarter + 1), quarter })

  odd_beats = count % per_bar
  if odd_beats > 0 { signatures.push(Signature { tick: 0, count: odd_beats }) }
  signatures.push(Signature { tick: odd_beats * ticks_per_quarter, count: per_bar })
  LeadIn { changes, signatures, ticks: count * ticks_per_quarter }
}

// Less than half a beat becomes a bar of one short note, so that it needs no wild tempo.
fn short_lead_in(length: Int, pace: Int, per_bar: Int) -> LeadIn {
  var halvings = 0
  while halvings < max_halvings and 2 * (length << halvings) < pace { halvings += 1 }
  ticks = ticks_per_quarter >> halvings
  LeadIn {
    changes: [Change { tick: 0, time: 0, quarter: length << halvings }],
    signatures: [
      Signature { tick: 0, count: 1, halvings },
      Signature { tick: ticks, count: per_bar },
    ],
    ticks,
  }
}

// Returns the tick that's played nearest to this time. The last tempo goes on for ever.
pub fn TempoMap.tick_at(self, time: Int) -> Int {
  require time >= 0

  change = @changes[@changes.partition_point(each => each.time <= time) - 1]
  change.tick + ((time - change.time) * ticks_per_quarter + change.quarter / 2) / change.quarter
}
