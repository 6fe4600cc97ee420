// These tests run the real main on a simulated machine. This file has the helpers, and the tests of
// reading a list and of --meter. The others are in runs/, by subject.
import server/scenarios { CommandResult, read_file, read_file_bytes, run_command, write_file }
import ./ears
import ./player

pub const waltz = "0 9\n0.5 4\n1 4\n1.5 9\n2 4\n2.25 2\n2.5 4\n3 9\n3.5 4\n3.69 1\n4 4\n4.5 9\n"

pub const waltz_report = """
  12 drips: 11 on beats or their halves, and 1 stray.
  The pulse starts at 120 bpm and ends at 120.
  The beats group in threes.
  Tempos weighed: 120 bpm (4.2), 80 bpm (2.5), 60 bpm (2.0)
  Meters weighed: threes (100), fours (1), twos (0)

   bar    start  bpm | 1 & 2 & 3 & | strays
     1     0.00  120 | O . o . o . |
     2     1.50  120 | O . o o o . |
     3     3.00  120 | O . o . o . | x3.690
     4     4.50  120 | O .         |
  """

pub const stem_files = ["tap-drips.wav", "tap-bass.wav", "tap-chords.wav"]

pub fn with_tool(scene: fn()) {
  scenarios.run(main, autostart: false, files: [("tap.txt", waltz)], scene)
}

pub fn refusal(exit_code: u8, message: Str) -> CommandResult {
  CommandResult { exit_code, stderr: "waltz: {message}\n" }
}

// Runs the tool on this list, as tap.txt, and expects it to succeed with just this report.
pub fn expect_report(list: Str, expected: Str, options: Str = "") {
  write_file("tap.txt", list)
  expect run_command("tap.txt {options}") == CommandResult { stdout: expected }
}

pub fn saved(name: Str) -> List<u8> { read_file_bytes(name) else panic("it wasn't saved") }

pub fn saved_samples(name: Str) -> List<Int> { ears.samples_in(saved(name)) }

// Returns a list in which drips of these strengths take turns, at these times.
pub fn list_of(times: [F64], strengths: [F64]) -> Text {
  var list = ""
  for i, time in times {
    list.add("{time.to_fixed(3)} {strengths[i % strengths.size]}\n")
  }

  list
}

pub fn steady(start: F64, period: F64, count: Int) -> List<F64> {
  List.filled_by(count, i => start + period * F64(i))
}

test "reads a file or standard input" with scenarios {
  with_tool(() => {
    expect run_command("tap.txt") == CommandResult { stdout: "{waltz_report}\n" }
    expect run_command("-", input: waltz) == run_command("tap.txt")
  })
}

test "--meter overrides the best meter" with scenarios {
  with_tool(() => {
    expect run_command("tap.txt --meter 4").stdout.contains("| 1 & 2 & 3 & 4 & |")
    expect run_command("tap.txt --meter 5").exit_code == 2
  })
}

test "the saved chart and the report are in the meter that was asked for" with scenarios {
  (beats, wanted) = each((2, Meter.two), (3, :three), (4, :four))
  with_tool(() => {
    found = analysis.analyze(drips.parse(waltz), wanted)
    expect run_command("tap.txt --meter {beats}") == CommandResult { stdout: report.text(found) }
    expect read_file("waltz.svg") == picture.svg(found)
  })
}

test "says what's wrong with the input" with scenarios {
  with_tool(() => {
    expect run_command("x") == refusal(2, "\"x\": no such file or folder")
    expect run_command("-", input: "1 1\n") == refusal(1, "too few separate drips to find a pulse")
    expect run_command("-", input: "1 1\n2 loud\n")
      == refusal(1, "line 2: the strength must be a number, 0 or more")
  })
}

test "times with decimal commas are refused, and nothing is saved" with scenarios {
  list = "# kitchen tap, take no. 2\n1\n1,5\n2\n2,5\n3\n3,5\n4\n4,5\n"
  advice = "write decimal points, or add the heading `time,strength`"
  with_tool(() => {
    write_file("tap.txt", list)
    expect run_command("tap.txt") == refusal(1, "line 3: this could be one number or two: {advice}")
    expect read_file_bytes("waltz.wav") is none and read_file_bytes("waltz.svg") is none
  })
}

test "commas part the fields if there's a heading or a decimal point" with scenarios {
  with_tool(() => {
    expect run_command("-", input: "time,strength\n1,9\n2,4\n3,5\n4,9\n5,4\n6,5\n").stdout == """
      6 drips: 6 on beats or their halves, and 0 stray.
      The pulse starts at 60 bpm and ends at 60.
      The beats group in threes.
      Tempos weighed: 60 bpm (3.8), 120 bpm (2.1), 30 bpm (1.8)
      Meters weighed: threes (96), fours (21), twos (0)

       bar    start  bpm | 1 & 2 & 3 & | strays
         1     1.00   60 | O . o . o . |
         2     4.00   60 | O . o . o . |

      """

    expect run_command("-", input: "1,9\n1.5,4\n2,5\n2.5,9\n3,4\n3.5,5\n").stdout == """
      6 drips: 6 on beats or their halves, and 0 stray.
      The pulse starts at 120 bpm and ends at 120.
      The beats group in threes.
      Tempos weighed: 120 bpm (3.9), 60 bpm (2.0), 240 bpm (0.8)
      Meters weighed: threes (96), fours (21), twos (0)

       bar    start  bpm | 1 & 2 & 3 & | strays
         1     1.00  120 | O . o . o . |
         2     2.50  120 | O . o . o . |

      """
  })
}

test "the list of drips is never overwritten" with scenarios {
  with_tool(() => {
    expect run_command("tap.txt {each("--wav", "--svg", "--midi")} ./tap.txt")
      == refusal(2, "an output would overwrite the list of drips")
    expect read_file("tap.txt") == waltz
  })
}

test "a list that's piped in isn't overwritten" with scenarios {
  with_tool(() => {
    result = run_command("- {each("--wav", "--svg", "--midi")} tap.txt", input: waltz)
    expect read_file("tap.txt") == waltz and result.exit_code == 2
  })
}

test "whatever the piped list was made from, it's left as it was" (source: List<u8>)
    with scenarios {
  (options, name) = each(
    ("--wav a", "a"),
    ("--svg a", "a"),
    ("--midi a", "a"),
    ("", "waltz.wav"),
    ("", "waltz.svg"),
  )
  list = concat([each("#", "0", "time", "\u{feff}"), source])
  with_tool(() => {
    write_file(name, list)
    result = run_command("- {options}", input: waltz)
    expect read_file_bytes(name) == list and result.exit_code == 2
  })
}

test "a run from a pipe replaces empty files and earlier outputs" with scenarios {
  with_tool(() => {
    for name in ["waltz.wav", "waltz.svg"] { write_file(name, "") }
    expect run_command("- --meter 2", input: waltz).exit_code == 0
    expect run_command("-", input: waltz).exit_code == 0
    expect read_file("waltz.svg") == picture.svg(analysis.analyze(drips.parse(waltz)))
  })
}

test "a list that has an output's usual name isn't overwritten" with scenarios {
  name = each("waltz.wav", "waltz.svg")
  with_tool(() => {
    write_file(name, waltz)
    expect run_command(name) == refusal(2, "an output would overwrite the list of drips")
    expect read_file(name) == waltz
  })
}

test "the sound and the chart go where they're sent, but not to one file" with scenarios {
  with_tool(() => {
    expect run_command("tap.txt --wav a --svg b").exit_code == 0
    expect read_file_bytes("a")?.starts_with("RIFF") == true
    expect read_file("b")?.starts_with("<svg") == true
    expect run_command("tap.txt --wav c --svg ./c")
      == refusal(2, "the sound and the chart need different files")
    expect read_file_bytes("c") is none
  })
}

test "outputs that share a file leave it as it was" with scenarios {
  with_tool(() => {
    write_file("waltz.svg", "earlier")
    expect run_command("tap.txt --wav {each("waltz.svg", "./waltz.svg")}")
      == refusal(2, "the sound and the chart need different files")
    expect read_file("waltz.svg") == "earlier"
  })
}

test "two new names for one file are noticed on a disk that ignores case" with scenarios {
  with_tool(() => {
    scenarios.main_host().edit_disk(disk => disk.ignores_case = true)
    expect run_command("tap.txt --wav new --svg NEW")
      == refusal(2, "the sound and the chart need different files")
  })
}

test "no stem overwrites the list, and then nothing is saved" with scenarios {
  name = stem_files[each(0..3)]
  with_tool(() => {
    write_file(name, waltz)
    expect run_command("{name} --stems tap")
      == refusal(2, "an output would overwrite the list of drips")
    expect run_command("- --stems tap", input: waltz).exit_code == 2
    expect read_file(name) == waltz and read_file_bytes("waltz.wav") is none
    expect stem_files.all(other => other == name or read_file_bytes(other) is none)
  })
}

test "a stem can't share a file with another output" with scenarios {
  (option, title) =
    each(("--wav", "the sound"), ("--svg", "the chart"), ("--midi", "the MIDI notes"))
  name = stem_files[each(0..3)]
  with_tool(() => {
    write_file(name, "earlier")
    expect run_command("tap.txt --stems tap {option} {name}")
      == refusal(2, "{title} and a stem need different files")
    expect read_file(name) == "earlier"
  })
}

test "a piped run replaces an earlier MIDI file" with scenarios {
  list = "100 9\n100 9\n100.6 4\n101.2 9\n101.8 4\n102.4 9\n103 4\n106 9\n"
    + "106.6 4\n107.2 9\n107.8 4\n"
  expected = """
    11 drips: 11 on beats or their halves, and 0 stray.
    The pulse starts at 100 bpm and ends at 100.
    The beats group in twos, but fours score nearly alike.
    Tempos weighed: 100 bpm (2.6), 50 bpm (2.0), 33 bpm (0.4)
    Meters weighed: twos (24), fours (20), threes (1)
    MIDI notes: drips 11, strays 0, bass 5, chords 15.

     bar    start  bpm | 1 & 2 & | strays
       1   100.00  100 | OO. o . |
       2   101.20  100 | O . o . |
       3   102.40  100 | O . o . |
       4   103.60  100 | . . . . |
       5   104.80  100 | . . . . |
       6   106.00  100 | O . o . |
       7   107.20  100 | O . o . |

    """

  with_tool(() => {
    write_file("tap.mid", "MThd, as an earlier run left it\n")
    expect run_command("- --midi tap.mid", input: list) == CommandResult { stdout: expected }
    song = player.play(saved("tap.mid"))
    expect song.parts[0].notes[..3].map(note => note.start)
      == [100_000_000, 100_000_000, 100_600_000]
  })
}

test "the MIDI file can't share a file with another output" with scenarios {
  (option, title) = each(("--wav", "the sound"), ("--svg", "the chart"))
  with_tool(() => {
    write_file("older.txt", waltz)
    expect run_command("tap.txt {option} older.txt --midi older.txt")
      == refusal(2, "{title} and the MIDI notes need different files")
    expect read_file("older.txt") == waltz
    expect ["waltz.wav", "waltz.svg"].all(name => read_file_bytes(name) is none)
  })
}

test "a piped list that's named as an output is refused, and nothing is saved" with scenarios {
  list = "1 1\n1.5 0.4\n2 0.4\n2.5 1\n3 0.4\n3.5 0.4\n"
  with_tool(() => {
    write_file("tap.txt", list)
    expect run_command("- --svg tap.txt", input: list)
      == refusal(2, "an output would overwrite a file that the piped drips may have come from")
    expect read_file("tap.txt") == list and read_file_bytes("waltz.wav") is none
  })
}

test "a time past 13 hours is refused, and nothing is saved" with scenarios {
  list = "time,strength\n# kitchen\n1.0,9\n1.5,4\n46800.001,4\n"
  with_tool(() => {
    write_file("tap.txt", list)
    expect run_command("tap.txt")
      == refusal(1, "line 5: the time is past 13 hours, which is about all that a WAV file holds")
    expect read_file("tap.txt") == list
    expect read_file_bytes("waltz.wav") is none and read_file_bytes("waltz.svg") is none
  })
}
