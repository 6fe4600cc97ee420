// Writes the piece as a standard MIDI file: the tempo map, and then a track for each voice.
import ./chart { Chart }
import ./music { Note, Voice }
import ./tempo_map { TempoMap }

// The file counts channels from 0, where an editor counts them from 1.
table Track | title: Str | channel: u8 | voice: Voice {
  drips     | "Drips"    | 0           | :drip
  strays    | "Strays"   | 1           | :stray
  bass      | "Bass"     | 2           | :bass
  chords    | "Chords"   | 3           | :chord
}

table Meta     | code: u8 {
  text         | 0x01
  track_name   | 0x03
  marker       | 0x06
  end_of_track | 0x2f
  tempo        | 0x51
  signature    | 0x58
}

const note_off: u8 = 0x80
const note_on: u8 = 0x90

// The ticks from one event to the next have to fit in 28 bits.
const longest_wait = 0x0fff_ffff

data Event { tick: Int, bytes: List<u8> }

pub fn encode(chart: Chart, notes: [Note]) -> List<u8> {
  map = tempo_map.of(chart)
  var bytes = copy "MThd".bytes
  bytes.put_be32(6)  // the size of the fields below
  bytes.put_be16(1)  // the format, in which the tracks play together
  bytes.put_be16(u16(1 + Track.all.size))
  bytes.put_be16(tempo_map.ticks_per_quarter)
  put_track(edit bytes, tempo_events(chart, map))
  for track in Track.all { put_track(edit bytes, note_events(track, notes, map)) }
  bytes
}

pub fn summary(notes: [Note]) -> Text {
  counts = Track.all.map(track => "{track.name} {notes.count(note => note.voice == track.voice)}")
  "MIDI notes: {counts.join(", ")}."
}

fn tempo_events(chart: Chart, map: TempoMap) -> List<Event> {
  var events = List<Event>()
  for signature in map.signatures {
    // The last two say that a metronome clicks on quarter notes, and that one has eight 32nds.
    fields = [u8(signature.count), u8(2 + signature.halvings), 24, 8]
    events.push(Event { tick: signature.tick, bytes: meta(:signature, fields) })
  }

  for change in map.changes {
    events.push(Event {
      tick: change.tick,
      bytes: meta(:tempo, u32(change.quarter).be_bytes()[1..]),
    })
  }

  for index, bar in chart.bars {
    tick = map.tick_at(max(chart.beats[bar.first_beat], 0))
    events.push(Event { tick, bytes: meta(:marker, "Bar {chart.bar_number(index)}") })
  }

  events
}

// Each note's end is listed before the next note's start, and events at one tick keep this order.
// So a note that ends just as its pitch is struck again doesn't cut that off.
fn note_events(track: Track, notes: [Note], map: TempoMap) -> List<Event> {
  var events: List<Event> = [Event { tick: 0, bytes: meta(:track_name, track.title) }]
  for note in part_of(notes, track.voice) {
    pitch = u8(note.pitch)
    velocity =
      (127.0 * note.loudness).round().to_int(1, 127) else panic("a loudness is from 0.25 to 1")
    (start, end) = (map.tick_at(note.start), map.tick_at(note.start + note.length))
    events.push(Event { tick: start, bytes: [note_on | track.channel, pitch, u8(velocity)] })
    events.push(Event { tick: end, bytes: [note_off | track.channel, pitch, 64] })
  }

  events
}

spec fn as_struck(notes: [Note]) -> [(Int, Int, F64)] {
  notes.map(note => (note.start, note.pitch, note.loudness))
}

// Returns one voice's notes in order, each cut short if its pitch starts again. Of those that start
// together the loudest comes last, so that it's the one that rings on.
fn part_of(notes: [Note], voice: Voice) -> List<Note> {
  // No note is lost, repeated, moved or changed in pitch or loudness.
  claim is_permutation(as_struck(result), as_struck(notes.filter(note => note.voice == voice)))

  var part = notes.filter(note => note.voice == voice), next_starts = Map<Int, Int>()
  part.sort_by(note => (note.start, note.loudness))
  for edit note in reverse part {
    if next_starts.get(note.pitch) is some(next) {
      note.length = min(note.length, next - note.start)
    }

    next_starts[note.pitch] = note.start
  }

  part
}

fn meta(kind: Meta, fields: [u8]) -> List<u8> {
  var bytes: List<u8> = [0xff, kind.code]
  put_quantity(edit bytes, fields.size)
  bytes.extend(fields)
  bytes
}

fn put_track(edit bytes: List<u8>, take events: List<Event>) {
  events.sort_by_int(event => event.tick)
  var track = List<u8>(), tick = 0
  for event in events {
    while event.tick - tick > longest_wait {
      put_event(edit track, longest_wait, meta(:text, ""))
      tick += longest_wait
    }

    put_event(edit track, event.tick - tick, event.bytes)
    tick = event.tick
  }

  put_event(edit track, 0, meta(:end_of_track, ""))
  bytes.extend("MTrk")
  bytes.put_be32(u32(track.size))
  bytes.extend(track)
}

fn put_event(edit track: List<u8>, wait: Int, event: [u8]) {
  put_quantity(edit track, wait)
  track.extend(event)
}

// Writes seven bits to a byte, highest first. Every byte but the last has its top bit set.
fn put_quantity(edit bytes: List<u8>, quantity: Int) {
  require 0 <= quantity <= longest_wait

  for shift in [21, 14, 7] {
    if quantity >> shift > 0 { bytes.push(0x80 | u8((quantity >> shift) & 0x7f)) }
  }

  bytes.push(u8(quantity & 0x7f))
}
