// Listens to a WAV. Nothing here comes from the code that wrote it.
import math { tau }

pub fn samples_in(wav: [u8]) -> List<Int> {
  wav[44..].chunks(2).map(pair => Int(i16.wrap(pair.le16(0) else panic("half a sample"))))
}

// Returns the samples at which a drip's click begins. Nothing else makes the signal bend so
// sharply.
pub fn clicks_in(samples: [Int]) -> List<Int> {
  var clicks = List<Int>(), before = (0, 0)
  for at, sample in samples {
    bend = sample - 2 * before.1 + before.0
    if bend.abs() > 1000 and at > (clicks.last() else -3000) + 2000 { clicks.push(at) }
    before = (before.1, sample)
  }

  clicks
}

pub fn position_of(seconds: F64) -> Int {
  (seconds * 44_100.0).round().to_int() else panic("not a time")
}

// Returns the amplitude at this MIDI pitch between two times in seconds, where full scale is 1.
pub fn level(samples: [Int], pitch: Int, from: F64, to: F64) -> F64 {
  turn = tau * 440.0 * 2.0.pow(F64(pitch - 69) / 12.0) / 44_100.0
  (first, end) = (position_of(from), position_of(to))
  var real = 0.0, imaginary = 0.0
  for at in first..end {
    // A Hann window keeps other pitches out.
    weight = 1.0 - (tau * F64(at - first) / F64(end - first)).cos()
    sample = weight * F64(samples.get(at) else 0) / 32_768.0
    real += sample * (turn * F64(at)).cos()
    imaginary += sample * (turn * F64(at)).sin()
  }

  2.0 * real.hypot(imaginary) / F64(end - first)
}

// Whether a note of this pitch begins at this time: it's plainly there just after, and louder than
// it was just before.
pub fn is_struck(samples: [Int], pitch: Int, time: F64) -> Bool {
  after = level(samples, pitch, time, time + 0.15)
  after > 0.02 and after > 1.3 * level(samples, pitch, time - 0.15, time)
}
