import ./drips { Drip, second }
import ./meter { Fit }
import ./player

fn steady(beat_count: Int, pace: Int = second) -> Chart {
  beats = List.filled_by(beat_count + 1, beat => beat * pace)
  chart.lay_out([Drip { time: 0, strength: 1.0 }], beats, Fit {
    meter: :two,
    score: 0,
    downbeat: 0,
  })
}

fn drip_at(start: Int, loudness: F64 = 1.0) -> Note {
  Note { start, length: second / 2, voice: :drip, pitch: 81, loudness }
}

test "a file has the tempo map and four named tracks, even if they're empty" {
  expect encode(steady(1), [drip_at(0)]) == concat([
    "MThd".bytes,
    [0, 0, 0, 6, 0, 1, 0, 5, 0x4b, 0],
    "MTrk".bytes,
    [0, 0, 0, 28, 0, 0xff, 0x58, 4, 2, 2, 24, 8, 0, 0xff, 0x51, 3, 0x0f, 0x42, 0x40],
    concat([[0, 0xff, 6, 5], "Bar 1".bytes, [0, 0xff, 0x2f, 0]]),
    concat(["MTrk".bytes, [0, 0, 0, 22, 0, 0xff, 3, 5], "Drips".bytes]),
    [0, 0x90, 81, 127, 0xcb, 0, 0x80, 81, 64, 0, 0xff, 0x2f, 0],
    concat(["MTrk".bytes, [0, 0, 0, 14, 0, 0xff, 3, 6], "Strays".bytes, [0, 0xff, 0x2f, 0]]),
    concat(["MTrk".bytes, [0, 0, 0, 12, 0, 0xff, 3, 4], "Bass".bytes, [0, 0xff, 0x2f, 0]]),
    concat(["MTrk".bytes, [0, 0, 0, 14, 0, 0xff, 3, 6], "Chords".bytes, [0, 0xff, 0x2f, 0]]),
  ])
}

test "quantities are written as in the standard's examples" {
  examples: List<(Int, List<u8>)> = [
    (0, [0]),
    (0x7f, [0x7f]),
    (0x80, [0x81, 0]),
    (0x3fff, [0xff, 0x7f]),
    (0x4000, [0x81, 0x80, 0]),
    (0x20_0000, [0x81, 0x80, 0x80, 0]),
    (0x0fff_ffff, [0xff, 0xff, 0xff, 0x7f]),
  ]

  for (quantity, expected) in examples {
    var bytes = List<u8>()
    put_quantity(edit bytes, quantity)
    expect bytes == expected
  }
}

// Returns each note's start and end in milliseconds, and its velocity, for the first two tracks.
fn heard(notes: [Note]) -> List<(Int, Int, Int)> {
  player.play(encode(steady(2), notes)).parts[..2]
    .flat_map(part => part.notes.map(note => (note.start / 1000, note.end / 1000, note.velocity)))
}

test "a note ends early only if its own track starts its own pitch" {
  (first, later) = (drip_at(0), drip_at(200_000, 0.25))
  expect heard([later, first]) == [(0, 200, 127), (200, 700, 32)]
  expect heard([first, Note { ..later, pitch: 86 }]) == [(0, 500, 127), (200, 700, 32)]
  expect heard([first, Note { ..later, voice: :stray }]) == [(0, 500, 127), (200, 700, 32)]
  expect heard([first, drip_at(500_000)]) == [(0, 500, 127), (500, 1000, 127)]
}

test "drips at one time get a note each, and the loudest rings on" {
  expect heard([drip_at(0, 0.9), drip_at(0), drip_at(0, 0.95)])
    == [(0, 0, 114), (0, 0, 121), (0, 500, 127)]
}

test "a wait that's too long for one event keeps its time" {
  // At this pace, the longest wait is a little over 35 minutes.
  late = each(2_097_000_000, 2_097_300_000, drips.latest_time)
  song = player.play(encode(steady(2, 150_000), [drip_at(late)]))
  expect song.parts[0].notes.map(note => (note.start, note.end)) == [(late, late + 500_000)]
}
