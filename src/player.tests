// Plays a MIDI file by its own tempo map. Nothing here comes from the code that wrote it.

// Times are in microseconds, and channels count from 1.
pub data Played { start: Int, end: Int, channel: Int, pitch: Int, velocity: Int }

pub data Part { name: Text, notes: List<Played> }

pub data BarLine { time: Int, count: Int, note_value: Int, beat_lengths: List<Int> }

pub data Song { markers: List<(Text, Int)>, bars: List<BarLine>, parts: List<Part> }

// `kind` is a meta event's type, or else 0.
data Message { tick: Int, status: Int, kind: Int, fields: List<u8> }

type Reader { rest: [u8] }

fn Reader.bytes(edit self, count: Int) -> List<u8> {
  front = copy @rest[..count]
  @rest = @rest[count..]
  front
}

fn Reader.number(edit self, size: Int) -> Int { number_in(@bytes(size)) }

fn number_in(bytes: [u8]) -> Int {
  var number = 0
  for byte in bytes { number = number * 256 + Int(byte) }
  number
}

fn Reader.quantity(edit self) -> Int {
  var quantity = 0
  for _ in 0..4 {
    byte = @number(1)
    quantity = quantity * 128 + byte % 128
    if byte < 128 { return quantity }
  }

  panic("a quantity has at most four bytes")
}

fn Reader.track(edit self) -> List<Message> {
  expect @bytes(4) == "MTrk".bytes
  size = @number(4)
  left_at_end = @rest.size - size
  var messages = List<Message>(), tick = 0
  while messages.last()?.kind != 0x2f {
    tick += @quantity()
    status = @number(1)
    kind = if status == 0xff { @number(1) } else { 0 }
    length = if status == 0xff { @quantity() } else { 2 }
    messages.push(Message { tick, status, kind, fields: @bytes(length) })
  }

  expect @rest.size == left_at_end
  messages
}

// Each tempo has its tick, its quarter note's length, and its time multiplied by `division`.
data Timing { division: Int, tempos: List<(Int, Int, Int)> }

fn timing_of(division: Int, track: [Message]) -> Timing {
  var tempos: List<(Int, Int, Int)> = [(0, 500_000, 0)]
  for message in track.filter(message => message.kind == 0x51) {
    expect message.fields.size == 3 and number_in(message.fields) > 0
    (tick, quarter, elapsed) = tempos[tempos.size - 1]
    tempos.push(
      (message.tick, number_in(message.fields), elapsed + (message.tick - tick) * quarter)
    )
  }

  Timing { division, tempos }
}

fn Timing.time(self, tick: Int) -> Int {
  (from, quarter, elapsed) = @tempos[@tempos.partition_point(tempo => tempo.0 <= tick) - 1]
  (elapsed + (tick - from) * quarter) / @division
}

// Returns the bars up to the track's end. A signature has to fall on a bar line.
fn Timing.bars(self, track: [Message]) -> List<BarLine> {
  signatures = track.filter(message => message.kind == 0x58)
  expect signatures[0].tick == 0
  var bars = List<BarLine>(), tick = 0
  for i, signature in signatures {
    expect signature.tick == tick and signature.fields.size == 4
    (count, note_value) = (Int(signature.fields[0]), 2.pow(Int(signature.fields[1])))
    beat = 4 * @division / note_value
    expect count > 0 and beat * note_value == 4 * @division
    while tick < (signatures.get(i + 1)?.tick else track[track.size - 1].tick + 1) {
      beat_lengths =
        List.filled_by(count, n => @time(tick + (n + 1) * beat) - @time(tick + n * beat))
      bars.push(BarLine { time: @time(tick), count, note_value, beat_lengths })
      tick += count * beat
    }
  }

  bars
}

// A pitch mustn't start while it's sounding, stop while it isn't, or be left hanging.
fn Timing.part(self, track: [Message]) -> Part {
  var notes = List<Played>(), sounding = Map<(Int, Int), Int>()
  for message in track.filter(message => message.status != 0xff) {
    (channel, time) = (message.status % 16 + 1, @time(message.tick))
    (pitch, velocity) = (Int(message.fields[0]), Int(message.fields[1]))
    expect message.status / 16 is 8 | 9 and pitch < 128 and velocity < 128
    if message.status / 16 == 9 {
      expect velocity > 0 and not sounding.has((channel, pitch))
      sounding[(channel, pitch)] = notes.size
      notes.push(Played { start: time, end: time, channel, pitch, velocity })
    } else {
      index = sounding.swap_remove((channel, pitch)) else panic("the note wasn't sounding")
      notes[index].end = time
    }
  }

  expect sounding.is_empty() and track[0].kind == 0x03
  Part { name: track[0].fields.utf8_lossy(), notes }
}

pub fn play(file: [u8]) -> Song {
  var reader = Reader { rest: file }
  expect reader.bytes(4) == "MThd".bytes and reader.number(4) == 6 and reader.number(2) == 1
  (track_count, division) = (reader.number(2), reader.number(2))
  var tracks = List<List<Message>>()
  for _ in 0..track_count { tracks.push(reader.track()) }
  expect reader.rest.is_empty() and 0 < division < 0x8000
  expect tracks[0].all(message => message.status == 0xff)

  timing = timing_of(division, tracks[0])
  Song {
    markers: tracks[0]
      .filter(message => message.kind == 0x06)
      .map(message => (message.fields.utf8_lossy(), timing.time(message.tick))),
    bars: timing.bars(tracks[0]),
    parts: tracks[1..].map(track => timing.part(track)),
  }
}
