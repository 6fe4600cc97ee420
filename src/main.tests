// These tests run the real main on a simulated machine. This file has the helpers, and the tests of
// reading a list and of --meter. The others are in runs/, by subject.
import server/scenarios { CommandResult, read_file, read_file_bytes, run_command, write_file }
import ./ears
import ./player

pub const waltz = "0 9\n0.5 4\n1 4\n1.5 9\n2 4\n2.25 2\n2.5 4\n3 9\n3.5 4\n3.69 1\n4 4\n4.5 9\n"

pub const waltz_report = """
  12 drips: 11 on beats or their halves, and 1 stray.
  The pulse starts at 120 bpm and ends at 120.
  The beats group in threes.
  Tempos weighed: 120 bpm (4.2), 80 bpm (2.5), 60 bpm (2.0)
  Meters weighed: threes (100), fours (1), twos (0)

   bar    start  bpm | 1 & 2 & 3 & | strays
     1     0.00  120 | O . o . o . |
     2     1.50  120 | O . o o o . |
     3     3.00  120 | O . o . o . | x3.690
     4     4.50  120 | O .         |
  """

pub const stem_files = ["tap-drips.wav", "tap-bass.wav", "tap-chords.wav"]

pub fn with_tool(scene: fn()) {
  scenarios.run(main, autostart: false, files: [("tap.txt", waltz)], scene)
}

pub fn refusal(exit_code: u8, message: Str) -> CommandResult {
  CommandResult { exit_code, stderr: "waltz: {message}\n" }
}

// Runs the tool on this list, as tap.txt, and expects it to succeed with just this report.
pub fn expect_report(list: Str, expected: Str, options: Str = "") {
  write_file("tap.txt", list)
  expect run_command("tap.txt {options}") == CommandResult { stdout: expected }
}

pub fn saved(name: Str) -> List<u8> { read_file_bytes(name) else panic("it wasn't saved") }

pub fn saved_samples(name: Str) -> List<Int> { ears.samples_in(saved(name)) }

// Returns a list in which drips of these strengths take turns, at these times.
pub fn list_of(times: [F64], strengths: [F64]) -> Text {
  var list = ""
  for i, time in times {
    list.add("{time.to_fixed(3)} {strengths[i % strengths.size]}\n")
  }

  list
}

pub fn steady(start: F64, period: F64, count: Int) -> List<F64> {
  List.filled_by(count, i => start + period * F64(i))
}

test "reads a file or standard input" with scenarios {
  with_tool(() => {
    expect run_command("tap.txt") == CommandResult { stdout: "{waltz_report}\n" }
    expect run_command("-", input: waltz) == run_command("tap.txt")
  })
}

test "--meter overrides the best meter" with scenarios {
  with_tool(() => {
    expect run_command("tap.txt --meter 4").stdout.contains("| 1 & 2 & 3 & 4 & |")
    expect run_command("tap.txt --meter 5").exit_code == 2
  })
}

test "the saved chart and the report are in the meter that was asked for" with scenarios {
  (beats, wanted) = each((2, Meter.two), (3, :three), (4, :four))
  with_tool(() => {
    found = analysis.analyze(drips.parse(waltz), wanted)
    expect run_command("tap.txt --meter {beats}") == CommandResult { stdout: report.text(found) }
    expect read_file("waltz.svg") == picture.svg(found)
  })
}

test "says what's wrong with the input" with scenarios {
  with_tool(() => {
    expect run_command("x") == refusal(2, "\"x\": no such file or folder")
    expect run_command("-", input: "1 1\n") == refusal(1, "too few separate drips to find a pulse")
    expect run_command("-", input: "1 1\n2 loud\n")
      == refusal(1, "line 2: the strength must be a number, 0 or more")
  })
}

test "times with decimal commas are refused, and nothing is saved" with scenarios {
  list = "# kitchen tap, take no. 2\n1\n1,5\n2\n2,5\n3\n3,5\n4\n4,5\n"
  advice = "write decimal points, or add the heading `time,strength`"
  with_tool(() => {
    write_file("tap.txt", list)
    expect run_command("tap.txt") == refusal(1, "line 3: this could be one number or two: {advice}")
    expect read_file_bytes("waltz.wav") is none and read_file_bytes("waltz.svg") is none
  })
}

test "commas part the fields if there's a heading or a decimal point" with scenarios {
  with_tool(() => {
    expect run_command("-", input: "time,strength\n1,9\n2,4\n3,5\n4,9\n5,4\n6,5\n").stdout == """
      6 drips: 6 on beats or their halves, and 0 stray.
      The pulse starts at 60 bpm and ends at 60.
      The beats group in threes.
      Tempos weighed: 60 bpm (3.8), 120 bpm (2.1), 30 bpm (1.8)
      Meters weighed: threes (96), fours (21), twos (0)

       bar    start  bpm | 1 & 2 & 3 & | strays
         1     1.00   60 | O . o . o . |
         2     4.00   60 | O . o . o . |

      """

    expect run_command("-", input: "1,9\n1.5,4\n2,5\n2.5,9\n3,4\n3.5,5\n").stdout == """
      6 drips: 6 on beats or their halves, and 0 stray.
      The pulse starts at 120 bpm and ends at 120.
      The beats group in threes.
      Tempos weighed: 120 bpm (3.9), 60 bpm (2.0), 240 bpm (0.8)
      Meters weighed: threes (96), fours (21), twos (0)

       bar    start  bpm | 1 & 2 & 3 & | strays
         1     1.00  120 | O . o . o . |
         2     2.50  120 | O . o . o . |

      """
  })
}

test "every drip is heard at its time in the saved sound" with scenarios {
  with_tool(() => {
    expect run_command("tap.txt").exit_code == 0
    expect ears.clicks_in(saved_samples("waltz.wav"))
      == drips.parse(waltz).map(drip => drip.time * 441 / 10_000)
  })
}

// Each beat is 4% longer than the one before.
const slowing_beats = [
  0.5, 1.0, 1.52, 2.061, 2.623, 3.208, 3.816, 4.449, 5.107, 5.791, 6.503, 7.243, 8.013,
]

// The MIDI pitches that the band should strike on each of those beats.
fn band_part(per_bar: Int) -> List<List<Int>> {
  d_minor: List<Int> = [57, 62, 65]
  g_minor: List<Int> = [58, 62, 67]
  c_major: List<Int> = [55, 60, 64]
  a_seven: List<Int> = [55, 61, 64]
  bars: List<List<List<Int>>> = match per_bar {
    2 => [
      [[38], d_minor],
      [[43], g_minor],
      [[48], c_major],
      [[41], [57, 60, 65]],
      [[46], [58, 62, 65]],
      [[45], a_seven],
    ]
    3 => [
      [[38], d_minor, d_minor],
      [[43], g_minor, g_minor],
      [[48], c_major, c_major],
      [[45], a_seven, a_seven],
    ]
    else => [
      [[38], d_minor, [45], d_minor],
      [[43], g_minor, [38], g_minor],
      [[45], a_seven, [40], a_seven],
    ]
  }

  bars.flat_map(bar => bar) + [[38, 57, 62, 65]]
}

test "the saved sound has the bass and chords on the beats of a slowing tap" with scenarios {
  per_bar = each(2, 3, 4)
  with_tool(() => {
    list = list_of(slowing_beats, [9.0, 4.0, 4.0, 4.0][..per_bar])
    expect run_command("-", input: list).exit_code == 0
    samples = saved_samples("waltz.wav")
    for beat, pitches in band_part(per_bar) {
      time = slowing_beats[beat]
      for pitch in pitches {
        expect ears.is_struck(samples, pitch, time)
        expect not ears.is_struck(samples, pitch, time + 0.25)
      }

      // The bass stays off the chords' beats.
      if pitches[0] > 48 {
        expect [38, 43, 48].all(low => not ears.is_struck(samples, low, time))
      }
    }
  })
}

test "the list of drips is never overwritten" with scenarios {
  with_tool(() => {
    expect run_command("tap.txt {each("--wav", "--svg", "--midi")} ./tap.txt")
      == refusal(2, "an output would overwrite the list of drips")
    expect read_file("tap.txt") == waltz
  })
}

test "a list that's piped in isn't overwritten" with scenarios {
  with_tool(() => {
    result = run_command("- {each("--wav", "--svg", "--midi")} tap.txt", input: waltz)
    expect read_file("tap.txt") == waltz and result.exit_code == 2
  })
}

test "whatever the piped list was made from, it's left as it was" (source: List<u8>)
    with scenarios {
  (options, name) = each(
    ("--wav a", "a"),
    ("--svg a", "a"),
    ("--midi a", "a"),
    ("", "waltz.wav"),
    ("", "waltz.svg"),
  )
  list = concat([each("#", "0", "time", "\u{feff}"), source])
  with_tool(() => {
    write_file(name, list)
    result = run_command("- {options}", input: waltz)
    expect read_file_bytes(name) == list and result.exit_code == 2
  })
}

test "a run from a pipe replaces empty files and earlier outputs" with scenarios {
  with_tool(() => {
    for name in ["waltz.wav", "waltz.svg"] { write_file(name, "") }
    expect run_command("- --meter 2", input: waltz).exit_code == 0
    expect run_command("-", input: waltz).exit_code == 0
    expect read_file("waltz.svg") == picture.svg(analysis.analyze(drips.parse(waltz)))
  })
}

test "a list that has an output's usual name isn't overwritten" with scenarios {
  name = each("waltz.wav", "waltz.svg")
  with_tool(() => {
    write_file(name, waltz)
    expect run_command(name) == refusal(2, "an output would overwrite the list of drips")
    expect read_file(name) == waltz
  })
}

test "the sound and the chart go where they're sent, but not to one file" with scenarios {
  with_tool(() => {
    expect run_command("tap.txt --wav a --svg b").exit_code == 0
    expect read_file_bytes("a")?.starts_with("RIFF") == true
    expect read_file("b")?.starts_with("<svg") == true
    expect run_command("tap.txt --wav c --svg ./c")
      == refusal(2, "the sound and the chart need different files")
    expect read_file_bytes("c") is none
  })
}

test "outputs that share a file leave it as it was" with scenarios {
  with_tool(() => {
    write_file("waltz.svg", "earlier")
    expect run_command("tap.txt --wav {each("waltz.svg", "./waltz.svg")}")
      == refusal(2, "the sound and the chart need different files")
    expect read_file("waltz.svg") == "earlier"
  })
}

test "two new names for one file are noticed on a disk that ignores case" with scenarios {
  with_tool(() => {
    scenarios.main_host().edit_disk(disk => disk.ignores_case = true)
    expect run_command("tap.txt --wav new --svg NEW")
      == refusal(2, "the sound and the chart need different files")
  })
}

test "the stems add up to the mix, and only the first has the drips" with scenarios {
  with_tool(() => {
    expect run_command("tap.txt --stems tap {each("", "--meter 4 --splash 0.3")}").exit_code == 0
    var rest = saved_samples("waltz.wav")
    for name in stem_files {
      expect saved(name)[..44] == saved("waltz.wav")[..44]
      for i, sample in saved_samples(name) { rest[i] -= sample }
    }

    expect rest.all(sample => sample.abs() <= 2)
    (bass, chords) = (saved_samples("tap-bass.wav"), saved_samples("tap-chords.wav"))
    expect ears.clicks_in(saved_samples("tap-drips.wav"))
      == drips.parse(waltz).map(drip => drip.time * 441 / 10_000)
    expect ears.clicks_in(bass).is_empty() and ears.clicks_in(chords).is_empty()

    // The last bar has both a bass note and a chord.
    expect ears.level(bass, 38, 4.6, 5.6) > 0.01 and ears.level(chords, 38, 4.6, 5.6) < 0.001
    expect ears.level(chords, 65, 4.6, 5.6) > 0.005 and ears.level(bass, 65, 4.6, 5.6) < 0.001
  })
}

test "no stem overwrites the list, and then nothing is saved" with scenarios {
  name = stem_files[each(0..3)]
  with_tool(() => {
    write_file(name, waltz)
    expect run_command("{name} --stems tap")
      == refusal(2, "an output would overwrite the list of drips")
    expect run_command("- --stems tap", input: waltz).exit_code == 2
    expect read_file(name) == waltz and read_file_bytes("waltz.wav") is none
    expect stem_files.all(other => other == name or read_file_bytes(other) is none)
  })
}

test "a stem can't share a file with another output" with scenarios {
  (option, title) =
    each(("--wav", "the sound"), ("--svg", "the chart"), ("--midi", "the MIDI notes"))
  name = stem_files[each(0..3)]
  with_tool(() => {
    write_file(name, "earlier")
    expect run_command("tap.txt --stems tap {option} {name}")
      == refusal(2, "{title} and a stem need different files")
    expect read_file(name) == "earlier"
  })
}

test "--midi saves a slowing tap's tempos and notes, and counts them" with scenarios {
  list = "1 5\n1.5 9\n2.01 4\n2.53 5\n3.06 9\n3.6 4\n4.15 5\n4.71 9\n"
    + "5.28 4\n5.42 2\n5.86 5\n6.45 9\n7.05 4\n7.66 5\n8.28 9\n8.91 4\n"
    + "9.55 5\n10.2 9\n10.86 4\n11.53 5\n12.21 9\n12.9 4\n13.6 5\n14.31 9\n"
    + "15.03 4\n15.76 5\n16.5 9\n"
  expected = """
    27 drips: 26 on beats or their halves, and 1 stray.
    The pulse starts at 115 bpm and ends at 82.
    The beats group in threes.
    Tempos weighed: 97 bpm (4.2), 48 bpm (2.3), 194 bpm (1.5)
    Meters weighed: threes (96), twos (1), fours (1)
    MIDI notes: drips 26, strays 1, bass 8, chords 39.

     bar    start  bpm | 1 & 2 & 3 & | strays
       0     1.00  120 |         o . |
       1     1.50  115 | O . o . o . |
       2     3.06  109 | O . o . o . |
       3     4.71  103 | O . o . o . | x5.420
       4     6.45   98 | O . o . o . |
       5     8.28   94 | O . o . o . |
       6    10.20   90 | O . o . o . |
       7    12.21   86 | O . o . o . |
       8    14.31   82 | O . o . o . |
       9    16.50   81 | O .         |

    """

  with_tool(() => {
    expect_report(list, expected, "--midi tap.mid --stems tap")
    song = player.play(saved("tap.mid"))
    expect song.parts.map(part => part.notes.size) == [26, 1, 8, 39]
    expect (song.parts[1].notes[0].start - 5_420_000).abs() < 100
    expect song.parts[0].notes[..3].map(note => note.velocity) == [85, 127, 74]
    expect song.markers[..3] == [("Bar 0", 1_000_000), ("Bar 1", 1_500_000), ("Bar 2", 3_060_000)]
    expect song.bars[1].beat_lengths == [510_000, 520_000, 530_000]
  })
}

test "--midi works with --meter and --splash" with scenarios {
  list = "1 9\n1.15 1\n2 4\n3.02 5\n4.06 9\n4.21 1\n5.12 4\n6.2 5\n"
    + "7.3 9\n7.45 1\n8.42 4\n9.56 5\n10.72 9\n10.87 1\n11.9 4\n13.1 5\n"
  expected = """
    16 drips: 12 on beats or their halves, and 4 stray.
    Splashes left out of the pulse: 4.
    The pulse starts at 57 bpm and ends at 53.
    The beats group in threes. They're charted in fours, as you asked.
    Tempos weighed: 55 bpm (4.0), 109 bpm (2.2), 27 bpm (1.9)
    Meters weighed: threes (96), twos (0), fours (0)
    MIDI notes: drips 12, strays 4, bass 5, chords 15.

     bar    start  bpm | 1 & 2 & 3 & 4 & | strays
       0     1.00   60 |             O . | x1.150
       1     2.00   57 | o . o . O . o . | x4.210
       2     6.20   53 | o . O . o . o . | x7.450
       3    10.72   50 | O . o . o .     | x10.870

    """

  with_tool(() => {
    expect_report(list, expected, "--midi tap.mid --meter 4 --splash 0.2")
    song = player.play(saved("tap.mid"))
    expect song.parts.map(part => part.notes.size) == [12, 4, 5, 15]
    expect song.bars.last_items(3).map(bar => (bar.time, bar.count))
      == [(2_000_000, 4), (6_200_000, 4), (10_720_000, 4)]
  })
}

test "a piped run replaces an earlier MIDI file" with scenarios {
  list = "100 9\n100 9\n100.6 4\n101.2 9\n101.8 4\n102.4 9\n103 4\n106 9\n"
    + "106.6 4\n107.2 9\n107.8 4\n"
  expected = """
    11 drips: 11 on beats or their halves, and 0 stray.
    The pulse starts at 100 bpm and ends at 100.
    The beats group in twos, but fours score nearly alike.
    Tempos weighed: 100 bpm (2.6), 50 bpm (2.0), 33 bpm (0.4)
    Meters weighed: twos (24), fours (20), threes (1)
    MIDI notes: drips 11, strays 0, bass 5, chords 15.

     bar    start  bpm | 1 & 2 & | strays
       1   100.00  100 | OO. o . |
       2   101.20  100 | O . o . |
       3   102.40  100 | O . o . |
       4   103.60  100 | . . . . |
       5   104.80  100 | . . . . |
       6   106.00  100 | O . o . |
       7   107.20  100 | O . o . |

    """

  with_tool(() => {
    write_file("tap.mid", "MThd, as an earlier run left it\n")
    expect run_command("- --midi tap.mid", input: list) == CommandResult { stdout: expected }
    song = player.play(saved("tap.mid"))
    expect song.parts[0].notes[..3].map(note => note.start)
      == [100_000_000, 100_000_000, 100_600_000]
  })
}

test "a tap that's too slow for MIDI saves nothing, but can have stems" with scenarios {
  set_time_limit(120s)
  list = list_of(steady(1.0, 20.0, 9), [9.0, 4.0, 5.0])
  expected = """
    9 drips: 9 on beats or their halves, and 0 stray.
    The pulse starts at 3.0 bpm and ends at 3.0.
    The beats group in threes.
    Tempos weighed: 3.0 bpm (3.3), 6.0 bpm (1.5), 4.5 bpm (0.5)
    Meters weighed: threes (96), fours (7), twos (4)

     bar    start  bpm | 1 & 2 & 3 & | strays
       1     1.00  3.0 | O . o . o . |
       2    61.00  3.0 | O . o . o . |
       3   121.00  3.0 | O . o . o . |

    """

  with_tool(() => {
    write_file("tap.txt", list)
    expect run_command("tap.txt --midi tap.mid --stems tap")
      == refusal(1, "bar 1 has a beat of over 16.777215 seconds, which MIDI can't hold")
    expect ["tap.mid", "waltz.wav", "waltz.svg", "tap-drips.wav"].all(
      name => read_file_bytes(name) is none
    )
    expect_report(list, expected, "--stems tap")
  })
}

test "the MIDI file can't share a file with another output" with scenarios {
  (option, title) = each(("--wav", "the sound"), ("--svg", "the chart"))
  with_tool(() => {
    write_file("older.txt", waltz)
    expect run_command("tap.txt {option} older.txt --midi older.txt")
      == refusal(2, "{title} and the MIDI notes need different files")
    expect read_file("older.txt") == waltz
    expect ["waltz.wav", "waltz.svg"].all(name => read_file_bytes(name) is none)
  })
}

test "--midi and --stems change nothing else" with scenarios {
  line = "MIDI notes: drips 11, strays 1, bass 4, chords 21.\n"
  (options, added) = each(("--midi m", line), ("--stems s", ""), ("--midi m --stems s", line))
  with_tool(() => {
    expect run_command("tap.txt --wav plain.wav --svg plain.svg").exit_code == 0
    expect run_command("tap.txt {options}").stdout
      == "{waltz_report}\n".replace("\n\n", "\n{added}\n")
    expect saved("waltz.wav") == saved("plain.wav") and saved("waltz.svg") == saved("plain.svg")
  })
}

test "a piped list that's named as an output is refused, and nothing is saved" with scenarios {
  list = "1 1\n1.5 0.4\n2 0.4\n2.5 1\n3 0.4\n3.5 0.4\n"
  with_tool(() => {
    write_file("tap.txt", list)
    expect run_command("- --svg tap.txt", input: list)
      == refusal(2, "an output would overwrite a file that the piped drips may have come from")
    expect read_file("tap.txt") == list and read_file_bytes("waltz.wav") is none
  })
}

test "a time past 13 hours is refused, and nothing is saved" with scenarios {
  list = "time,strength\n# kitchen\n1.0,9\n1.5,4\n46800.001,4\n"
  with_tool(() => {
    write_file("tap.txt", list)
    expect run_command("tap.txt")
      == refusal(1, "line 5: the time is past 13 hours, which is about all that a WAV file holds")
    expect read_file("tap.txt") == list
    expect read_file_bytes("waltz.wav") is none and read_file_bytes("waltz.svg") is none
  })
}
