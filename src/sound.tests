import ./ears
import ./music { Chord }

fn wav_of(notes: [Note]) -> List<u8> {
  var bytes = List<u8>()
  write_wav(notes, piece => bytes.extend(piece))
  bytes
}

fn samples_of(notes: [Note]) -> List<Int> { ears.samples_in(wav_of(notes)) }

fn drip_at(start: Int, voice: Voice = :drip) -> Note {
  Note { start, length: music.drip_length, voice, pitch: 86, loudness: 0.25 }
}

test "the header describes the samples that follow" {
  bytes = wav_of([drip_at(500_000)])
  expect bytes.size == 44 + 88_200
  expect bytes[..44] == concat([
    "RIFF".bytes,
    u32(88_236).le_bytes(),
    "WAVEfmt ".bytes,
    [16, 0, 0, 0, 1, 0, 1, 0],
    [0x44, 0xac, 0, 0, 0x88, 0x58, 1, 0, 2, 0, 16, 0],
    "data".bytes,
    u32(88_200).le_bytes(),
  ])
}

test "the faintest drip is heard from its own sample, and not before" {
  (start, first_sample) = each((0, 0), (11, 0), (12, 1), (2_999_990, 132_300), (7_000_000, 308_700))
  samples = samples_of([drip_at(start, each(:drip, :stray))])
  expect samples.find_where(sample => sample != 0) == first_sample
  expect samples[first_sample] >= 800
}

test "the faintest drip rings after its click, and only a stray slides past its pitch" {
  (drip, stray) = (samples_of([drip_at(0)]), samples_of([drip_at(0, :stray)]))
  expect ears.level(drip, 86, 0.05, 0.15) > 0.01 and ears.level(stray, 86, 0.05, 0.15) < 0.001
  expect ears.level(stray, 80, 0.0, 0.025) > 0.01 and ears.level(stray, 86, 0.03, 0.06) > 0.01
}

test "notes that overlap, in any order, add up to what each sounds like alone" {
  bass = Note {
    start: 1_000_000,
    length: music.longest_note,
    voice: :bass,
    pitch: 38,
    loudness: 1.0,
  }

  notes = [drip_at(3_900_000), bass, drip_at(1_000_000), drip_at(2_950_000, :stray)]
  var rest = samples_of(notes)
  for note in notes {
    for i, sample in samples_of([note]) { rest[i] -= sample }
  }

  // Each was rounded by itself.
  expect rest.all(sample => sample.abs() <= 2)
}

test "a pile of drips is loud, but doesn't wrap around" {
  (one, pile) = (samples_of([drip_at(0)]), samples_of(List.filled(100, drip_at(0))))
  for i, sample in one {
    expect sample * pile[i] >= 0 and pile[i].abs() >= sample.abs()
  }
}

test "a bass note is in tune, and ends without a click" {
  samples =
    samples_of([Note { start: 0, length: 2 * second, voice: :bass, pitch: 45, loudness: 1.0 }])
  var cycles = 0
  for i in 30_000..74_100 {
    if samples[i] < 0 and samples[i + 1] >= 0 { cycles += 1 }
  }

  expect cycles == 110
  expect samples[samples.size - 1].abs() <= 1
}

// Every voice and pitch that the band has.
fn band_sounds() -> List<(Voice, Int)> {
  var sounds = List<(Voice, Int)>()
  for chord in Chord.all {
    for pitch in [chord.root, chord.fifth] { sounds.push_unique((:bass, pitch)) }
    for pitch in chord.upper { sounds.push_unique((:chord, pitch)) }
  }

  sounds
}

test "the band's softest notes are heard at once, and in tune" {
  for (voice, pitch) in band_sounds() {
    samples = samples_of([Note { start: 10_000, length: 500_000, voice, pitch, loudness: 0.4 }])
    expect samples[..441].all(sample => sample == 0)
    expect samples[441..441 + 220].any(sample => sample.abs() > 500)  // within 5 ms

    heard = ears.level(samples, pitch, 0.0, 0.5)
    expect heard > 0.015
    expect [pitch - 1, pitch + 1].all(other => ears.level(samples, other, 0.0, 0.5) < heard / 5.0)
  }
}

// Adds the notes up in one long list.
fn plain_mix(notes: [Note]) -> List<F64> {
  var mix = List<F64>()
  for note in notes {
    start = ears.position_of(F64(note.start) / 1e6)
    length = ears.position_of(F64(note.length) / 1e6)
    mix.grow_to(start + length, 0.0)
    for i, level in waveform(note.voice, note.pitch)[..length] {
      mix[start + i] += 32_000.0 * level * note.loudness * min(F64(length - i) / 2500.0, 1.0)
    }
  }

  mix
}

type Tenths = Int where 0 <= it <= 70

// Times are coarse and pitches are few, so that notes often share them.
data Played { start: Tenths, length: Tenths, voice: Voice, is_high: Bool, is_soft: Bool }

fn expect_plain_mix(played: [Played]) {
  // They're soft enough that the limiter leaves them alone.
  notes = played.map(each => Note {
    start: each.start * 100_000,
    length: min(1 + each.length, if each.voice is :bass | :chord { 30 } else { 5 }) * 100_000,
    voice: each.voice,
    pitch: if each.is_high { 62 } else { 57 },
    loudness: if each.is_soft { 0.1 } else { 0.25 },
  })

  (samples, mix) = (samples_of(notes), plain_mix(notes))
  expect samples.size == mix.size
  var worst = 0.0
  for i, sample in samples { worst = max(worst, (F64(sample) - mix[i]).abs()) }
  expect worst < 0.501
}

test "the mix is the sum of all its notes" (played: List<Played>) {
  set_time_limit(120s)
  expect_plain_mix(played.first_items(5))
}

test "notes that share a start or a pitch are all mixed in, each in its own voice" {
  note = Played { start: 3, length: 4, voice: :chord, is_high: true, is_soft: true }
  expect_plain_mix(
    Voice.all.map(voice => Played { ..note, voice }) + [note, Played { ..note, is_high: false }]
  )
}

fn stem_wav(notes: [Note], stem: Stem) -> List<u8> {
  var bytes = List<u8>()
  write_stem(notes, stem, piece => bytes.extend(piece))
  bytes
}

test "a stem is its own part's sound, and then silence until the mix ends" {
  // The pile of drips is held back, which mustn't make the other stems any softer.
  dripping = List.filled(10, drip_at(100_000)) + [drip_at(300_000, :stray)]
  bass = Note { start: 50_000, length: second, voice: :bass, pitch: 38, loudness: 1.0 }
  chord = Note { ..bass, length: 600_000, voice: :chord, pitch: 62 }
  notes = dripping + [bass, chord]
  whole = wav_of(notes)
  parts: List<(Stem, List<Note>)> = [(:drips, dripping), (:bass, [bass]), (:chords, [chord])]
  for (stem, own) in parts {
    var expected = concat([whole[..44], wav_of(own)[44..]])
    expected.grow_to(whole.size, 0)
    expect stem_wav(notes, stem) == expected
  }
}

test "a stem with no notes is silent throughout" {
  expect ears.samples_in(stem_wav([drip_at(0)], each(:bass, :chords))) == List.filled(22_050, 0)
}
