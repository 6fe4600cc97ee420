// Writes the notes: one for each drip, and bass and chords on the drips' own beats.
import ./chart { Bar, Chart }
import ./drips { second }
import ./meter { Meter }

pub type Voice = drip | stray | bass | chord

// The start and the length are in microseconds, and the pitch is a MIDI note number.
pub data Note { start: Int, length: Int, voice: Voice, pitch: Int, loudness: F64 }

pub const longest_note = 3 * second

pub const drip_length = second / 2

// The upper notes are voiced so that they move little from one chord to the next.
pub table Chord | title: Str | root: Int | fifth: Int | upper: [Int; 3] {
  d_minor       | "Dm"       | 38        | 45         | [57, 62, 65]
  g_minor       | "Gm"       | 43        | 38         | [58, 62, 67]
  a_minor       | "Am"       | 45        | 40         | [57, 60, 64]
  c_major       | "C"        | 48        | 43         | [55, 60, 64]
  f_major       | "F"        | 41        | 48         | [57, 60, 65]
  b_flat        | "Bb"       | 46        | 41         | [58, 62, 65]
  a_seven       | "A7"       | 45        | 40         | [55, 61, 64]
}

const progression: List<Chord> = [
  :d_minor,
  :g_minor,
  :c_major,
  :f_major,
  :b_flat,
  :g_minor,
  :a_seven,
  :d_minor,
  :f_major,
  :c_major,
  :d_minor,
  :a_minor,
  :b_flat,
  :f_major,
  :g_minor,
  :a_seven,
]

// However many bars there are, the last two make a cadence.
pub fn chord_of(chart: Chart, index: Int) -> Chord {
  if index == chart.bars.size - 1 { return :d_minor }
  if index == chart.bars.size - 2 and index > 0 { return :a_seven }
  progression[(chart.bar_number(index) - 1).floor_mod(progression.size)]
}

pub type Stroke = rest | root | fifth | chord | ending

table pattern(meter: Meter, count: Int) -> Stroke {
  _     | 0 => :root
  :four | 2 => :fifth
  _     | _ => :chord
}

// What the band plays on one beat of a bar. The music grows out of the drips: if there's room, they
// have a bar to themselves, and then a bar with just the bass. It waits while the tap is silent.
pub fn stroke_at(chart: Chart, index: Int, beat: Int) -> Stroke {
  require 0 <= index < chart.bars.size
  require chart.bars[index].first_beat <= beat < chart.bars[index].end_beat
  claim (result is :root | :fifth | :ending) == is_due(chart, index, beat, :bass)
  claim (result is :chord | :ending) == is_due(chart, index, beat, :chord)
  claim if result == :ending { index == chart.bars.size - 1 }

  bar = chart.bars[index]
  if chart.beats[beat] < 0 { return :rest }
  if index == chart.bars.size - 1 {
    return if beat == bar.first_beat or chart.beats[beat - 1] < 0 { :ending } else { :rest }
  }

  if bar.drips.is_empty() { return :rest }
  stroke = pattern(chart.meter, chart.count_of(beat))
  entry = if chart.bars.size < 8 { 1 } else if stroke == :chord { 3 } else { 2 }
  if chart.bar_number(index) < entry { :rest } else { stroke }
}

pub fn is_accompanied(chart: Chart, index: Int) -> Bool {
  bar = chart.bars[index]
  for beat in bar.first_beat..bar.end_beat {
    if stroke_at(chart, index, beat) != :rest { return true }
  }

  false
}

spec fn have_strengths_in_range(chart: Chart) -> Bool {
  every drip in chart.drips { 0.0 <= drip.strength <= 1.0 }
}

// Returns a note for each drip, in the drips' order.
pub fn drip_notes(chart: Chart) -> List<Note> {
  claim result.size == chart.drips.size and every i, drip in chart.drips {
    result[i].start == drip.time
      and result[i].length >= 100_000
      and result[i].voice is :drip | :stray
  }

  // What's heard as a stray is what the chart marks as one.
  claim every i, note in result { (note.voice == :stray) == (chart.spots[i].part is none) }

  claim if have_strengths_in_range(chart) {
    every note in result { note.loudness >= 0.25 }
  }

  List.filled_by(chart.drips.size, i => {
    (drip, spot) = (chart.drips[i], chart.spots[i])
    upper = chord_of(chart, chart.bars.partition_point(bar => bar.end_beat <= spot.beat)).upper

    // A heavier drop rings lower. Each takes a note of its bar's chord, which a stray slides past.
    step = ((1.0 - drip.strength) * 5.0).to_int_clamped(0, 4)
    Note {
      start: drip.time,
      length: drip_length,
      voice: if spot.part is none { :stray } else { :drip },
      pitch: upper[step % 3] + 12 * (step / 3) + 24,
      loudness: 0.25 + 0.75 * drip.strength,
    }
  })
}

// Whether the band owes a note in this voice on this beat of a bar. It's worded from NOTES.md, and
// counts from the bar line, so that it shares nothing with `stroke_at`.
spec fn is_due(chart: Chart, index: Int, beat: Int, voice: Voice) -> Bool {
  if not 0 <= index < chart.bars.size or voice is :drip | :stray { return false }
  bar = chart.bars[index]
  if not bar.first_beat <= beat < bar.end_beat or chart.beats[beat] < 0 { return false }
  count = beat - bar.first_beat

  // Both end the piece, on the last bar's first beat that isn't before time 0.
  if index == chart.bars.size - 1 { return count == 0 or chart.beats[beat - 1] < 0 }

  number = if chart.downbeat > 0 { index } else { index + 1 }
  entry = if chart.bars.size < 8 { 1 } else if voice == :bass { 2 } else { 3 }
  is_strong = count == 0 or (chart.meter == :four and count == 2)
  bar.drips.size > 0 and number >= entry and is_strong == (voice == :bass)
}

// Whether the note starts with this beat, and lasts for it, or else for three seconds.
spec fn fills(note: Note, chart: Chart, beat: Int) -> Bool {
  0 <= beat < chart.beats.size - 1
    and note.start == chart.beats[beat]
    and min(chart.beats[beat + 1] - note.start, 3_000_000) <= note.length <= 3_000_000
}

// Whether a chord is over by the next beat, or a bass note within twice its beat's length.
spec fn gives_way(note: Note, chart: Chart, beat: Int) -> Bool {
  0 <= beat < chart.beats.size - 1
    and note.length
      <= (chart.beats[beat + 1] - note.start) * if note.voice == :bass { 2 } else { 1 }
}

spec fn has_all_that_is_due(notes: [Note], chart: Chart) -> Bool {
  every index in 0..chart.bars.size {
    every beat in 0..chart.beats.size {
      every voice: Voice {
        if is_due(chart, index, beat, voice) {
          any note in notes { note.voice == voice and fills(note, chart, beat) }
        }
      }
    }
  }
}

spec fn is_called_for(note: Note, chart: Chart) -> Bool {
  any index in 0..chart.bars.size {
    any beat in 0..chart.beats.size {
      is_due(chart, index, beat, note.voice)
        and fills(note, chart, beat)
        and (index == chart.bars.size - 1 or gives_way(note, chart, beat))
    }
  }
}

pub fn accompaniment(chart: Chart) -> List<Note> {
  claim has_all_that_is_due(result, chart)
  claim every note in result { is_called_for(note, chart) }
  claim every note in result { chart.beats.has(note.start) }

  // The drips aren't left to play alone, unless every beat starts before the sound does.
  claim if chart.beats[chart.beats.size - 2] >= 0 {
    result.any(note => note.voice == :bass) and result.any(note => note.voice == :chord)
  }

  claim if have_strengths_in_range(chart) {
    every note in result { note.loudness >= 0.4 }
  }

  var notes = List<Note>()
  for index, bar in chart.bars {
    (chord, loudness) = (chord_of(chart, index), loudness_of(chart, bar))
    for beat in bar.first_beat..bar.end_beat {
      stroke = stroke_at(chart, index, beat)
      notes.extend(play(stroke, chord, chart.beats[beat], chart.beats[beat + 1], loudness))
    }
  }

  notes
}

// The band plays more softly as the drips do.
fn loudness_of(chart: Chart, bar: Bar) -> F64 {
  claim if have_strengths_in_range(chart) { result >= 0.4 }

  0.4 + 0.6 * (bar.drips.map(drip => chart.drips[drip].strength).max() else 0.0)
}

fn play(stroke: Stroke, chord: Chord, start: Int, end: Int, loudness: F64) -> List<Note> {
  require start < end
  claim every note in result { identical(note.loudness, loudness) }
  claim every note in result {
    note.start == start
      and min(end - start, 3_000_000) <= note.length <= 3_000_000
      and note.voice is :bass | :chord
  }

  claim stroke == :ending or every note in result {
    note.length <= (end - start) * if note.voice == :bass { 2 } else { 1 }
  }

  claim result.any(note => note.voice == :bass) == (stroke is :root | :fifth | :ending)
  claim result.any(note => note.voice == :chord) == (stroke is :chord | :ending)

  low = Note {
    start,
    length: min((end - start) * 2, longest_note),
    voice: :bass,
    pitch: chord.root,
    loudness,
  }

  high = Note { ..low, length: min(end - start, longest_note), voice: :chord }
  match stroke {
    :rest => []
    :root => [low]
    :fifth => [Note { ..low, pitch: chord.fifth }]
    :chord => chord.upper.map(pitch => Note { ..high, pitch })
    :ending => [Note { ..low, length: longest_note }]
      + chord.upper.map(pitch => Note { ..high, length: longest_note, pitch })
  }
}
