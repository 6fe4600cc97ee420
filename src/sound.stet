// Synthesizes the notes, and writes them as a 16-bit mono WAV.
import math { tau }
import ./drips { second }
import ./music { Note, Voice }

pub const sample_rate = 44_100

// The mix is a ring that holds what's still sounding, so memory doesn't grow with the piece.
const ring_size = sample_at(music.longest_note) + 1

// Every note fades out over this many samples, so that it ends without a click.
const release = 2500

pub fn sample_at(time: Int) -> Int {
  require time >= 0

  // A note starts on the nearest sample.
  claim (result * 1_000_000 - time * 44_100).abs() <= 500_000

  (time * sample_rate + second / 2) / second
}

pub type Stem = drips | bass | chords

table stem_of(voice: Voice) -> Stem {
  :drip or :stray => :drips
  :bass           => :bass
  :chord          => :chords
}

// Passes the file to `add`, a piece at a time.
pub fn write_wav<E>(notes: [Note], add: fn([u8]) fails E) {
  write_samples(notes, end_of(notes), add)
}

// Writes just one part of the notes, in a file that's as long as the mix of them all.
pub fn write_stem<E>(notes: [Note], stem: Stem, add: fn([u8]) fails E) {
  write_samples(notes.filter(note => stem_of(note.voice) == stem), end_of(notes), add)
}

fn end_of(notes: [Note]) -> Int {
  notes.map(note => sample_at(note.start) + sample_at(note.length)).max() else 0
}

fn write_samples<E>(notes: [Note], end: Int, add: fn([u8]) fails E) {
  add(header(end))

  var ring = List.filled(ring_size, 0.0), written = 0, waves = Map<(Voice, Int), List<F64>>()
  for note in notes.sorted_by(note => note.start) {
    start = sample_at(note.start)
    drain(edit ring, written, start, add)
    written = start
    wave = waves.get_or_insert_by((note.voice, note.pitch), () => waveform(note.voice, note.pitch))
    length = sample_at(note.length)
    for i in 0..length {
      fade = min(F64(length - i) / F64(release), 1.0)
      ring[(start + i) % ring_size] += wave[i] * note.loudness * fade
    }
  }

  drain(edit ring, written, end, add)
}

fn header(sample_count: Int) -> List<u8> {
  var bytes = copy "RIFF".bytes
  bytes.put_le32(u32(36 + 2 * sample_count))
  bytes.extend("WAVEfmt ")
  bytes.put_le32(16)  // the size of the fields below
  bytes.put_le16(1)   // PCM
  bytes.put_le16(1)   // channels
  bytes.put_le32(sample_rate)
  bytes.put_le32(2 * sample_rate)  // bytes a second
  bytes.put_le16(2)                // bytes a sample
  bytes.put_le16(16)               // bits a sample
  bytes.extend("data")
  bytes.put_le32(u32(2 * sample_count))
  bytes
}

// Writes these samples, and clears their places in the ring.
fn drain<E>(edit ring: [F64], from: Int, to: Int, add: fn([u8]) fails E) {
  for first in from..to by sample_rate {
    var bytes = List<u8>()
    for at in first..min(first + sample_rate, to) {
      level = limit(replace(edit ring[at % ring_size], 0.0))
      sample = (level * 32_000.0).round().to_int() else panic("a level is finite")
      bytes.put_le16(u16.wrap(i16(sample)))
    }

    add(bytes)
  }
}

// Leaves ordinary levels alone, and bends a pile-up of drips smoothly toward 1.
fn limit(level: F64) -> F64 {
  knee = 0.7
  if level.abs() <= knee { return level }
  (knee + (1.0 - knee) * ((level.abs() - knee) / (1.0 - knee)).tanh()).copysign(level)
}

fn waveform(voice: Voice, pitch: Int) -> List<F64> {
  hertz = 440.0 * (F64(pitch - 69) / 12.0).exp2()
  match voice {
    :drip => drop(time => hertz * (1.0 - 0.4 * (-time / 0.012).exp()), ring_time: 0.12)
    :stray => drop(time => hertz * (0.6 + 9.0 * time), ring_time: 0.03)
    :bass => string(hertz, [0.2, 0.11, 0.05, 0.025, 0.01], ring_time: 0.9)
    :chord => string(hertz, [0.075, 0.028, 0.012, 0.007], ring_time: 0.6)
  }
}

// A drip is the click of the impact, and then the ring of a trapped bubble, whose pitch rises as it
// nears the surface. The click is at its loudest on the very first sample.
fn drop(hertz_at: fn(F64) -> F64, ring_time: F64) -> List<F64> {
  var wave = List<F64>(), phase = 0.0
  for i in 0..sample_at(music.drip_length) {
    time = F64(i) / F64(sample_rate)
    click = 0.1 * (tau * 5200.0 * time).cos() * (-time / 0.0008).exp()
    envelope = 0.3 * (-time / 0.025).exp() + 0.1 * (-time / ring_time).exp()
    wave.push(click + envelope * phase.sin())
    phase += tau * hertz_at(time) / F64(sample_rate)
  }

  wave
}

// A plucked string, whose higher harmonics die away sooner.
fn string(hertz: F64, harmonics: [F64], ring_time: F64) -> List<F64> {
  var wave = List.filled(ring_size, 0.0)
  for index, level in harmonics {
    number = F64(index + 1)
    turn = tau * hertz * number / F64(sample_rate)
    decay = (-number / (ring_time * F64(sample_rate))).exp()

    // A point that turns and shrinks a little for each sample traces a fading sine.
    (cosine, sine) = (decay * turn.cos(), decay * turn.sin())
    var point = (level, 0.0)
    for edit sample in wave {
      sample += point.1
      point = (point.0 * cosine - point.1 * sine, point.0 * sine + point.1 * cosine)
    }
  }

  attack = sample_rate / 250
  for i in 0..attack { wave[i] *= F64(i) / F64(attack) }
  wave
}
