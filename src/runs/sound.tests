// Listens to the WAV and the stems that a whole run saves.
import server/scenarios { run_command }
import ../drips
import ../ears
import ../main { list_of, saved, saved_samples, stem_files, waltz, with_tool }

test "every drip is heard at its time in the saved sound" with scenarios {
  with_tool(() => {
    expect run_command("tap.txt").exit_code == 0
    expect ears.clicks_in(saved_samples("waltz.wav"))
      == drips.parse(waltz).map(drip => drip.time * 441 / 10_000)
  })
}

// Each beat is 4% longer than the one before.
const slowing_beats = [
  0.5, 1.0, 1.52, 2.061, 2.623, 3.208, 3.816, 4.449, 5.107, 5.791, 6.503, 7.243, 8.013,
]

// The MIDI pitches that the band should strike on each of those beats.
fn band_part(per_bar: Int) -> List<List<Int>> {
  d_minor: List<Int> = [57, 62, 65]
  g_minor: List<Int> = [58, 62, 67]
  c_major: List<Int> = [55, 60, 64]
  a_seven: List<Int> = [55, 61, 64]
  bars: List<List<List<Int>>> = match per_bar {
    2 => [
      [[38], d_minor],
      [[43], g_minor],
      [[48], c_major],
      [[41], [57, 60, 65]],
      [[46], [58, 62, 65]],
      [[45], a_seven],
    ]
    3 => [
      [[38], d_minor, d_minor],
      [[43], g_minor, g_minor],
      [[48], c_major, c_major],
      [[45], a_seven, a_seven],
    ]
    else => [
      [[38], d_minor, [45], d_minor],
      [[43], g_minor, [38], g_minor],
      [[45], a_seven, [40], a_seven],
    ]
  }

  bars.flat_map(bar => bar) + [[38, 57, 62, 65]]
}

test "the saved sound has the bass and chords on the beats of a slowing tap" with scenarios {
  per_bar = each(2, 3, 4)
  with_tool(() => {
    list = list_of(slowing_beats, [9.0, 4.0, 4.0, 4.0][..per_bar])
    expect run_command("-", input: list).exit_code == 0
    samples = saved_samples("waltz.wav")
    for beat, pitches in band_part(per_bar) {
      time = slowing_beats[beat]
      for pitch in pitches {
        expect ears.is_struck(samples, pitch, time)
        expect not ears.is_struck(samples, pitch, time + 0.25)
      }

      // The bass stays off the chords' beats.
      if pitches[0] > 48 {
        expect [38, 43, 48].all(low => not ears.is_struck(samples, low, time))
      }
    }
  })
}

test "the stems add up to the mix, and only the first has the drips" with scenarios {
  with_tool(() => {
    expect run_command("tap.txt --stems tap {each("", "--meter 4 --splash 0.3")}").exit_code == 0
    var rest = saved_samples("waltz.wav")
    for name in stem_files {
      expect saved(name)[..44] == saved("waltz.wav")[..44]
      for i, sample in saved_samples(name) { rest[i] -= sample }
    }

    expect rest.all(sample => sample.abs() <= 2)
    (bass, chords) = (saved_samples("tap-bass.wav"), saved_samples("tap-chords.wav"))
    expect ears.clicks_in(saved_samples("tap-drips.wav"))
      == drips.parse(waltz).map(drip => drip.time * 441 / 10_000)
    expect ears.clicks_in(bass).is_empty() and ears.clicks_in(chords).is_empty()

    // The last bar has both a bass note and a chord.
    expect ears.level(bass, 38, 4.6, 5.6) > 0.01 and ears.level(chords, 38, 4.6, 5.6) < 0.001
    expect ears.level(chords, 65, 4.6, 5.6) > 0.005 and ears.level(bass, 65, 4.6, 5.6) < 0.001
  })
}
