// Lays the chart out in MIDI's ticks: a lead-in, and then a quarter note for each beat.
import ./chart { Chart }
import ./drips { second }

// This keeps a tick under a millisecond in the longest beat, and every grid divides it.
pub const ticks_per_quarter = 19_200

// A quarter note's length is written in microseconds, in three bytes.
const longest_quarter = 0xff_ffff

type Quarter = Int where 0 < it <= longest_quarter

// A 1024th note is the shortest that has a whole number of ticks.
const max_halvings = 8

// From this tick on, which is played at this time, a quarter note has this length.
pub data Change { tick: Int, time: Int, quarter: Quarter }

// From this tick on, a bar has `count` notes, each of which is a quarter halved so many times.
pub data Signature { tick: Int, count: Int, halvings: Int = 0 }

pub type TempoMap { pub readonly changes: List<Change>, pub readonly signatures: List<Signature> }
  claim keeps_time(@changes)

// The changes start at 0, and the ticks from each to the next last exactly until the next's time.
spec fn keeps_time(changes: [Change]) -> Bool {
  changes.size > 0
    and changes[0].tick == 0
    and changes[0].time == 0
    and every i in 1..changes.size { leads_to(changes[i - 1], changes[i].tick, changes[i].time) }
}

spec fn leads_to(change: Change, tick: Int, time: Int) -> Bool {
  change.tick < tick
    and (tick - change.tick) * change.quarter == (time - change.time) * ticks_per_quarter
}

// When a player reaches a tick, in 19,200ths of a microsecond. It sees only the ticks and the
// tempos.
spec fn played_at(changes: [Change], tick: Int) -> Int {
  last = changes.last() else return 0
  played_at(changes[..changes.size - 1], min(tick, last.tick))
    + max(tick - last.tick, 0) * last.quarter
}

proof fn plays_from(changes: [Change], index: Int, tick: Int) {
  require keeps_time(changes) and 0 <= index < changes.size and changes[index].tick <= tick
  require every i in index + 1..changes.size { tick <= changes[i].tick }
  claim played_at(changes, tick)
    == changes[index].time * ticks_per_quarter
      + (tick - changes[index].tick) * changes[index].quarter

  last = changes.size - 1
  if index < last {
    plays_from(changes[..last], index, tick)
  } else if last > 0 {
    plays_from(changes[..last], last - 1, changes[last].tick)
  }
}

data LeadIn { changes: List<Change>, signatures: List<Signature>, ticks: Int }

pub data BeatTooLong { bar_number: Int }

spec fn is_downbeat_from_zero(chart: Chart, beat: Int) -> Bool {
  0 <= beat < chart.beats.size
    and chart.beats[beat] >= 0
    and (beat - chart.downbeat) % chart.meter.beats == 0
}

pub fn of(chart: Chart) -> TempoMap {
  require chart.beats[chart.beats.size - 1] > 0  // as it is if there's any drip
  claim fails
    == any beat in 1..chart.beats.size { chart.beats[beat] - chart.beats[beat - 1] > 16_777_215 }

  // From a downbeat that isn't before time 0, each beat is one quarter note at its own tempo.
  claim if succeeds {
    every downbeat in 0..chart.beats.size - 1 {
      if is_downbeat_from_zero(chart, downbeat) {
        every beat in downbeat..chart.beats.size - 1 {
          at = result.changes.size - (chart.beats.size - 1 - beat)
          at >= 0
            and result.changes[at].time == chart.beats[beat]
            and result.changes[at].quarter == chart.beats[beat + 1] - chart.beats[beat]
        }
      }
    }
  }

  check_beats(chart)
  beats = chart.beats
  first = first_downbeat(chart)

  // The lead-in counts at about the pace of the beat that follows it, but no slower than 60 bpm.
  paced = min(first, beats.size - 2)
  pace = min(beats[paced + 1] - beats[paced], second)
  lead = lead_in(beats[first], pace, chart.meter.beats)
  charted = List.filled_by(beats.size - 1 - first, i => Change {
    tick: lead.ticks + i * ticks_per_quarter,
    time: beats[first + i],
    quarter: beats[first + i + 1] - beats[first + i],
  })

  TempoMap { changes: lead.changes + charted, signatures: lead.signatures }
}

fn check_beats(chart: Chart) {
  for beat in 1..chart.beats.size {
    if chart.beats[beat] - chart.beats[beat - 1] > longest_quarter {
      index = chart.bars.partition_point(bar => bar.end_beat < beat)
      fail BeatTooLong { bar_number: chart.bar_number(index) }
    }
  }
}

// Returns the first downbeat that isn't before time 0, or if there's none, the end of the beats.
fn first_downbeat(chart: Chart) -> Int {
  claim every beat in 0..result { not is_downbeat_from_zero(chart, beat) }

  for beat in 0..chart.beats.size - 1 {
    if chart.count_of(beat) == 0 and chart.beats[beat] >= 0 { return beat }
  }

  chart.beats.size - 1
}

// Fills exactly this much time with whole bars, and leaves the signature at `per_bar` over 4.
fn lead_in(length: Int, pace: Int, per_bar: Int) -> LeadIn {
  require length >= 0 and pace > 0

  if length == 0 {
    return LeadIn { changes: [], signatures: [Signature { tick: 0, count: per_bar }], ticks: 0 }
  }

  if 2 * length < pace { return short_lead_in(length, pace, per_bar) }

  // The microseconds that are left over go to the first beats, one each.
  count = (2 * length + pace) / (2 * pace)
  (quarter, spare) = (length / count, length % count)
  var changes = List<Change>(), signatures = List<Signature>()
  if spare > 0 {
    changes.push(Change { tick: 0, time: 0, quarter: quarter + 1 })
  }

  changes.push(Change { tick: spare * ticks_per_quarter, time: spare * (quarter + 1), quarter })

  odd_beats = count % per_bar
  if odd_beats > 0 { signatures.push(Signature { tick: 0, count: odd_beats }) }
  signatures.push(Signature { tick: odd_beats * ticks_per_quarter, count: per_bar })
  LeadIn { changes, signatures, ticks: count * ticks_per_quarter }
}

// Less than half a beat becomes a bar of one short note, so that it needs no wild tempo.
fn short_lead_in(length: Int, pace: Int, per_bar: Int) -> LeadIn {
  var halvings = 0
  while halvings < max_halvings and 2 * (length << halvings) < pace { halvings += 1 }
  ticks = ticks_per_quarter >> halvings
  LeadIn {
    changes: [Change { tick: 0, time: 0, quarter: length << halvings }],
    signatures: [
      Signature { tick: 0, count: 1, halvings },
      Signature { tick: ticks, count: per_bar },
    ],
    ticks,
  }
}

// Returns the tick that's played nearest to this time. The last tempo goes on for ever.
pub fn TempoMap.tick_at(self, time: Int) -> Int {
  require time >= 0

  // It's within half a millisecond, however long the piece.
  claim (played_at(@changes, result) - time * ticks_per_quarter).abs() <= 500 * ticks_per_quarter

  index = @changes.partition_point(each => each.time <= time) - 1
  change = @changes[index]
  tick =
    change.tick + ((time - change.time) * ticks_per_quarter + change.quarter / 2) / change.quarter
  proof plays_from(@changes, index, tick)
  tick
}
