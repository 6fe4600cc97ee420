import ./analysis
import ./drips { Drip, second }
import ./meter { Fit, Meter }
import ./player { Played, Song }
import ./taps { Splash }

fn steady(beat_count: Int, pace: Int = second) -> Chart {
  beats = List.filled_by(beat_count + 1, beat => beat * pace)
  chart.lay_out([Drip { time: 0, strength: 1.0 }], beats, Fit {
    meter: :two,
    score: 0,
    downbeat: 0,
  })
}

fn drip_at(start: Int, loudness: F64 = 1.0) -> Note {
  Note { start, length: second / 2, voice: :drip, pitch: 81, loudness }
}

test "a file has the tempo map and four named tracks, even if they're empty" {
  expect encode(steady(1), [drip_at(0)]) == concat([
    "MThd".bytes,
    [0, 0, 0, 6, 0, 1, 0, 5, 0x4b, 0],
    "MTrk".bytes,
    [0, 0, 0, 28, 0, 0xff, 0x58, 4, 2, 2, 24, 8, 0, 0xff, 0x51, 3, 0x0f, 0x42, 0x40],
    concat([[0, 0xff, 6, 5], "Bar 1".bytes, [0, 0xff, 0x2f, 0]]),
    concat(["MTrk".bytes, [0, 0, 0, 22, 0, 0xff, 3, 5], "Drips".bytes]),
    [0, 0x90, 81, 127, 0xcb, 0, 0x80, 81, 64, 0, 0xff, 0x2f, 0],
    concat(["MTrk".bytes, [0, 0, 0, 14, 0, 0xff, 3, 6], "Strays".bytes, [0, 0xff, 0x2f, 0]]),
    concat(["MTrk".bytes, [0, 0, 0, 12, 0, 0xff, 3, 4], "Bass".bytes, [0, 0xff, 0x2f, 0]]),
    concat(["MTrk".bytes, [0, 0, 0, 14, 0, 0xff, 3, 6], "Chords".bytes, [0, 0xff, 0x2f, 0]]),
  ])
}

test "quantities are written as in the standard's examples" {
  examples: List<(Int, List<u8>)> = [
    (0, [0]),
    (0x7f, [0x7f]),
    (0x80, [0x81, 0]),
    (0x3fff, [0xff, 0x7f]),
    (0x4000, [0x81, 0x80, 0]),
    (0x20_0000, [0x81, 0x80, 0x80, 0]),
    (0x0fff_ffff, [0xff, 0xff, 0xff, 0x7f]),
  ]

  for (quantity, expected) in examples {
    var bytes = List<u8>()
    put_quantity(edit bytes, quantity)
    expect bytes == expected
  }
}

// Returns each note's start and end in milliseconds, and its velocity, for the first two tracks.
fn heard(notes: [Note]) -> List<(Int, Int, Int)> {
  player.play(encode(steady(2), notes)).parts[..2]
    .flat_map(part => part.notes.map(note => (note.start / 1000, note.end / 1000, note.velocity)))
}

test "a note ends early only if its own track starts its own pitch" {
  (first, later) = (drip_at(0), drip_at(200_000, 0.25))
  expect heard([later, first]) == [(0, 200, 127), (200, 700, 32)]
  expect heard([first, Note { ..later, pitch: 86 }]) == [(0, 500, 127), (200, 700, 32)]
  expect heard([first, Note { ..later, voice: :stray }]) == [(0, 500, 127), (200, 700, 32)]
  expect heard([first, drip_at(500_000)]) == [(0, 500, 127), (500, 1000, 127)]
}

test "drips at one time get a note each, and the loudest rings on" {
  expect heard([drip_at(0, 0.9), drip_at(0), drip_at(0, 0.95)])
    == [(0, 0, 114), (0, 0, 121), (0, 500, 127)]
}

test "a wait that's too long for one event keeps its time" {
  // At this pace, the longest wait is a little over 35 minutes.
  late = each(2_097_000_000, 2_097_300_000, drips.latest_time)
  song = player.play(encode(steady(2, 150_000), [drip_at(late)]))
  expect song.parts[0].notes.map(note => (note.start, note.end)) == [(late, late + 500_000)]
}

fn is_near(time: Int, wanted: Int) -> Bool { (time - wanted).abs() <= 500 }

// Each beat is a quarter note of just its length, from the first downbeat that isn't before 0.
fn expect_bars(song: Song, charted: Chart) {
  var bars = song.bars[..], has_begun = false
  expect song.markers.size == charted.bars.size
  for index, bar in charted.bars {
    start = charted.beats[bar.first_beat]
    number = index + if charted.downbeat == 0 { 1 } else { 0 }
    expect song.markers[index].0 == "Bar {number}" and is_near(song.markers[index].1, max(start, 0))
    if number == 0 or start < 0 { continue }

    while not has_begun and bars[0].time < start { bars = bars[1..] }
    has_begun = true
    expect (bars[0].time, bars[0].count, bars[0].note_value) == (start, charted.meter.beats, 4)
    for beat in bar.first_beat..bar.end_beat {
      length = charted.beats[beat + 1] - charted.beats[beat]
      expect bars[0].beat_lengths[beat - bar.first_beat] == length
    }

    bars = bars[1..]
  }
}

// Each of the sound's notes is played once, until it ends or the next of its pitch begins.
fn expect_notes(played: [Played], channel: Int, notes: [Note]) {
  expect played.size == notes.size
  wanted = notes.sorted_by(note => (note.start, note.loudness))
  for i, note in wanted {
    again = wanted[i + 1..].filter(other => other.pitch == note.pitch).map(other => other.start)
    end = (again + [note.start + note.length]).min() else panic("it has an end")
    expect is_near(played[i].start, note.start) and is_near(played[i].end, end)
    expect (played[i].channel, played[i].pitch) == (channel, note.pitch)
    expect (F64(played[i].velocity) - 127.0 * note.loudness).abs() <= 0.5
  }
}

fn expect_played_as_charted(charted: Chart) {
  notes = music.drip_notes(charted) + music.accompaniment(charted)
  song = player.play(encode(charted, notes))
  expect_bars(song, charted)
  expect song.parts.map(part => part.name) == ["Drips", "Strays", "Bass", "Chords"]
  for i, voice in [Voice.drip, :stray, :bass, :chord] {
    expect_notes(song.parts[i].notes, i + 1, notes.filter(note => note.voice == voice))
  }

  expect song.parts[1].notes.size == charted.stray_count()
  expect song.parts[0].notes.size + song.parts[1].notes.size == charted.drips.size
}

test "any drips are played in time, unless a beat is too long" (
  waits: List<u16>,
  unit: u8,
  added: List<Splash>,
  last_delay: u8,
  wanted: Meter?,
) {
  set_time_limit(120s)
  stretch = each(1, 16)
  all = taps.with_splashes(taps.any_drips(waits, unit), added, last_delay)
    .map(drip => Drip { ..drip, time: drip.time * stretch })
  charted = analysis.analyze(all, wanted).chart
  lengths = List.filled_by(charted.beats.size - 1, i => charted.beats[i + 1] - charted.beats[i])
  if lengths.all(length => length <= 16_777_215) {
    expect_played_as_charted(charted)
  } else {
    expect encode(charted, []) fails tempo_map.BeatTooLong { .. }
  }
}

test "any beats that MIDI can hold are played in time, after any lead-in" (
  shortfalls: List<u32>,
  offsets: List<u32>,
  lead: u32,
  meter: Meter,
  pickup: u8,
) {
  set_time_limit(120s)
  scale = each(1, 8, 128)
  var beats: List<Int> = [each(Int(lead) % 2_000_000 - 50_000, Int(lead) / 16)]
  for shortfall in [0] + shortfalls.first_items(12) {
    beats.push(beats[beats.size - 1] + (16_777_215 - Int(shortfall) % 9_000_000) / scale)
  }

  // A drip can't be in the last twelfth of the beats.
  (from, to) = (max(beats[0], 0), beats[beats.size - 1] - 1_500_000 / scale)
  dripping = offsets.first_items(12)
    .map(offset => Drip { time: from + Int(offset) % (to - from), strength: F64(offset % 9) / 8.0 })
    .sorted_by(drip => drip.time)
  fit = Fit { meter, score: 0, downbeat: Int(pickup) % meter.beats }
  expect_played_as_charted(chart.lay_out(dripping, beats, fit))
}

test "the last bar of a piece that drifts for 13 hours is still in time" {
  set_time_limit(120s)
  var beats: List<Int> = [123_457]
  while beats[beats.size - 1] < drips.latest_time {
    beats.push(beats[beats.size - 1] + 400_001 + beats.size * 7)
  }

  // One drip in each thousand beats leaves the band little to play.
  dripping = beats[..beats.size - 1].chunks(1000)
    .map(chunk => Drip { time: chunk[0] + 77_777, strength: 1.0 })
  expect_played_as_charted(chart.lay_out(dripping, beats, Fit {
    meter: :three,
    score: 0,
    downbeat: 0,
  }))
}
