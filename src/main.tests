// These tests run the real main on a simulated machine. This file has the helpers, and the tests of
// reading a list and of --meter. The others are in runs/, by subject.
import server/scenarios { CommandResult, read_file, read_file_bytes, run_command, write_file }
import ./ears

pub const waltz = "0 9\n0.5 4\n1 4\n1.5 9\n2 4\n2.25 2\n2.5 4\n3 9\n3.5 4\n3.69 1\n4 4\n4.5 9\n"

pub const waltz_report = """
  12 drips: 11 on beats or their halves, and 1 stray.
  The pulse starts at 120 bpm and ends at 120.
  The beats group in threes.
  Tempos weighed: 120 bpm (4.2), 80 bpm (2.5), 60 bpm (2.0)
  Meters weighed: threes (100), fours (1), twos (0)

   bar    start  bpm | 1 & 2 & 3 & | strays
     1     0.00  120 | O . o . o . |
     2     1.50  120 | O . o o o . |
     3     3.00  120 | O . o . o . | x3.690
     4     4.50  120 | O .         |
  """

pub const stem_files = ["tap-drips.wav", "tap-bass.wav", "tap-chords.wav"]

pub fn with_tool(scene: fn()) {
  scenarios.run(main, autostart: false, files: [("tap.txt", waltz)], scene)
}

pub fn refusal(exit_code: u8, message: Str) -> CommandResult {
  CommandResult { exit_code, stderr: "waltz: {message}\n" }
}

// Runs the tool on this list, as tap.txt, and expects it to succeed with just this report.
pub fn expect_report(list: Str, expected: Str, options: Str = "") {
  write_file("tap.txt", list)
  expect run_command("tap.txt {options}") == CommandResult { stdout: expected }
}

pub fn saved(name: Str) -> List<u8> { read_file_bytes(name) else panic("it wasn't saved") }

pub fn saved_samples(name: Str) -> List<Int> { ears.samples_in(saved(name)) }

// Returns a list in which drips of these strengths take turns, at these times.
pub fn list_of(times: [F64], strengths: [F64]) -> Text {
  var list = ""
  for i, time in times {
    list.add("{time.to_fixed(3)} {strengths[i % strengths.size]}\n")
  }

  list
}

pub fn steady(start: F64, period: F64, count: Int) -> List<F64> {
  List.filled_by(count, i => start + period * F64(i))
}

test "reads a file or standard input" with scenarios {
  with_tool(() => {
    expect run_command("tap.txt") == CommandResult { stdout: "{waltz_report}\n" }
    expect run_command("-", input: waltz) == run_command("tap.txt")
  })
}

test "--meter overrides the best meter" with scenarios {
  with_tool(() => {
    expect run_command("tap.txt --meter 4").stdout.contains("| 1 & 2 & 3 & 4 & |")
    expect run_command("tap.txt --meter 5").exit_code == 2
  })
}

test "the saved chart and the report are in the meter that was asked for" with scenarios {
  (beats, wanted) = each((2, Meter.two), (3, :three), (4, :four))
  with_tool(() => {
    found = analysis.analyze(drips.parse(waltz), wanted)
    expect run_command("tap.txt --meter {beats}") == CommandResult { stdout: report.text(found) }
    expect read_file("waltz.svg") == picture.svg(found)
  })
}

test "says what's wrong with the input" with scenarios {
  with_tool(() => {
    expect run_command("x") == refusal(2, "\"x\": no such file or folder")
    expect run_command("-", input: "1 1\n") == refusal(1, "too few separate drips to find a pulse")
    expect run_command("-", input: "1 1\n2 loud\n")
      == refusal(1, "line 2: the strength must be a number, 0 or more")
  })
}

test "a time past 13 hours is refused, and nothing is saved" with scenarios {
  list = "time,strength\n# kitchen\n1.0,9\n1.5,4\n46800.001,4\n"
  with_tool(() => {
    write_file("tap.txt", list)
    expect run_command("tap.txt")
      == refusal(1, "line 5: the time is past 13 hours, which is about all that a WAV file holds")
    expect read_file("tap.txt") == list
    expect read_file_bytes("waltz.wav") is none and read_file_bytes("waltz.svg") is none
  })
}

test "times with decimal commas are refused, and nothing is saved" with scenarios {
  list = "# kitchen tap, take no. 2\n1\n1,5\n2\n2,5\n3\n3,5\n4\n4,5\n"
  advice = "write decimal points, or add the heading `time,strength`"
  with_tool(() => {
    write_file("tap.txt", list)
    expect run_command("tap.txt") == refusal(1, "line 3: this could be one number or two: {advice}")
    expect read_file_bytes("waltz.wav") is none and read_file_bytes("waltz.svg") is none
  })
}

test "commas part the fields if there's a heading or a decimal point" with scenarios {
  with_tool(() => {
    expect run_command("-", input: "time,strength\n1,9\n2,4\n3,5\n4,9\n5,4\n6,5\n").stdout == """
      6 drips: 6 on beats or their halves, and 0 stray.
      The pulse starts at 60 bpm and ends at 60.
      The beats group in threes.
      Tempos weighed: 60 bpm (3.8), 120 bpm (2.1), 30 bpm (1.8)
      Meters weighed: threes (96), fours (21), twos (0)

       bar    start  bpm | 1 & 2 & 3 & | strays
         1     1.00   60 | O . o . o . |
         2     4.00   60 | O . o . o . |

      """

    expect run_command("-", input: "1,9\n1.5,4\n2,5\n2.5,9\n3,4\n3.5,5\n").stdout == """
      6 drips: 6 on beats or their halves, and 0 stray.
      The pulse starts at 120 bpm and ends at 120.
      The beats group in threes.
      Tempos weighed: 120 bpm (3.9), 60 bpm (2.0), 240 bpm (0.8)
      Meters weighed: threes (96), fours (21), twos (0)

       bar    start  bpm | 1 & 2 & 3 & | strays
         1     1.00  120 | O . o . o . |
         2     2.50  120 | O . o . o . |

      """
  })
}
