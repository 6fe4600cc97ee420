fn wav_of(notes: [Note]) -> List<u8> {
  var bytes = List<u8>()
  write_wav(notes, piece => bytes.extend(piece))
  bytes
}

fn samples_of(notes: [Note]) -> List<Int> {
  wav_of(notes)[44..].chunks(2).map(pair => Int(i16.wrap(pair.le16(0) else panic("half a sample"))))
}

fn drip_at(start: Int, voice: Voice = :drip) -> Note {
  Note { start, length: music.drip_length, voice, pitch: 86, loudness: 0.25 }
}

test "the header describes the samples that follow" {
  bytes = wav_of([drip_at(500_000)])
  expect bytes.size == 44 + 88_200
  expect bytes[..44] == concat([
    "RIFF".bytes,
    u32(88_236).le_bytes(),
    "WAVEfmt ".bytes,
    [16, 0, 0, 0, 1, 0, 1, 0],
    [0x44, 0xac, 0, 0, 0x88, 0x58, 1, 0, 2, 0, 16, 0],
    "data".bytes,
    u32(88_200).le_bytes(),
  ])
}

test "the faintest drip is heard from its own sample, and not before" {
  (start, first_sample) = each((0, 0), (11, 0), (12, 1), (2_999_990, 132_300), (7_000_000, 308_700))
  samples = samples_of([drip_at(start, each(:drip, :stray))])
  expect samples.find_where(sample => sample != 0) == first_sample
  expect samples[first_sample] >= 800
}

test "notes that overlap, in any order, add up to what each sounds like alone" {
  bass = Note {
    start: 1_000_000,
    length: music.longest_note,
    voice: :bass,
    pitch: 38,
    loudness: 1.0,
  }

  notes = [drip_at(3_900_000), bass, drip_at(1_000_000), drip_at(2_950_000, :stray)]
  var rest = samples_of(notes)
  for note in notes {
    for i, sample in samples_of([note]) { rest[i] -= sample }
  }

  // Each was rounded by itself.
  expect rest.all(sample => sample.abs() <= 2)
}

test "a pile of drips is loud, but doesn't wrap around" {
  (one, pile) = (samples_of([drip_at(0)]), samples_of(List.filled(100, drip_at(0))))
  for i, sample in one {
    expect sample * pile[i] >= 0 and pile[i].abs() >= sample.abs()
  }
}

test "a bass note is in tune, and ends without a click" {
  samples =
    samples_of([Note { start: 0, length: 2 * second, voice: :bass, pitch: 45, loudness: 1.0 }])
  var cycles = 0
  for i in 30_000..74_100 {
    if samples[i] < 0 and samples[i + 1] >= 0 { cycles += 1 }
  }

  expect cycles == 110
  expect samples[samples.size - 1].abs() <= 1
}
