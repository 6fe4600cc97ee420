// Whole runs with --splash.
import server/scenarios { CommandResult, read_file, read_file_bytes, run_command }
import ../drips
import ../ears
import ../main { expect_report, list_of, refusal, saved, saved_samples, waltz_report, with_tool }

test "--splash keeps splashes from hiding a slow tap" with scenarios {
  times = [1.0, 4.0, 7.05, 10.15, 13.3, 16.5, 19.75, 23.05, 26.4, 29.8, 33.25, 36.75]
  list = list_of(times, [9.0, 4.0, 5.0])
    + list_of(times.map(time => time + 0.1), [2.0])
    + list_of(times.map(time => time + 0.18), [1.0])
  expected = """
    36 drips: 36 on beats or their halves, and 0 stray.
    Splashes left out of the pulse: 24.
    The pulse starts at 20 bpm and ends at 17.
    The beats group in threes.
    Tempos weighed: 18 bpm (3.8), 37 bpm (2.0), 28 bpm (0.4)
    Meters weighed: threes (96), twos (0), fours (0)

     bar    start  bpm | 1 & 2 & 3 & | strays
       1     1.00   20 | Oo. oo. oo. |
                       | o   o   o   |
       2    10.15   19 | Oo. oo. oo. |
                       | o   o   o   |
       3    19.75   18 | Oo. oo. oo. |
                       | o   o   o   |
       4    29.80   17 | Oo. oo. oo. |
                       | o   o   o   |

    """

  with_tool(() => expect_report(list, expected, "--splash 0.3"))
}

test "a splash that's on no subdivision is a stray" with scenarios {
  times = [1.0, 3.0, 5.05, 7.15, 9.3, 11.5, 13.75, 16.05, 18.4]
  list = list_of(times, [9.0, 4.0, 5.0])
    + list_of(times.map(time => time + 0.15), [2.0])
    + list_of(times.map(time => time + 0.3), [1.0])
  expected = """
    27 drips: 18 on beats or their halves, and 9 stray.
    Splashes left out of the pulse: 18.
    The pulse starts at 29 bpm and ends at 26.
    The beats group in threes.
    Tempos weighed: 27 bpm (3.7), 55 bpm (2.1), 41 bpm (1.0)
    Meters weighed: threes (96), fours (7), twos (4)

     bar    start  bpm | 1 & 2 & 3 & | strays
       1     1.00   29 | Oo. oo. oo. | x1.300 x3.300 x5.350
       2     7.15   27 | Oo. oo. oo. | x7.450 x9.600 x11.800
       3    13.75   26 | Oo. oo. oo. | x14.050 x16.350 x18.700

    """

  with_tool(() => expect_report(list, expected, "--splash 0.3"))
}

test "a splash is printed as weak however strong it is, and after its drip" with scenarios {
  list = "1 9\n1.4 7\n1.6 4\n2.2 5\n2.8 2\n2.8 9\n3.4 4\n4 5\n4.6 9\n4.9 9\n5.2 4\n5.8 5\n"
  expected = """
    12 drips: 11 on beats or their halves, and 1 stray.
    Splashes left out of the pulse: 3.
    The pulse starts at 100 bpm and ends at 100.
    The beats group in threes.
    Tempos weighed: 100 bpm (4.3), 50 bpm (2.7), 200 bpm (1.5)
    Meters weighed: threes (96), fours (7), twos (4)

     bar    start  bpm | 1 & 2 & 3 & | strays
       1     1.00  100 | O . o . o . | x1.400
       2     2.80  100 | Oo. o . o . |
       3     4.60  100 | O o o . o . |

    """

  with_tool(() => {
    expect run_command("- --splash 0.4", input: list) == CommandResult { stdout: expected }
  })
}

test "the beats go on to reach a splash beyond the last" with scenarios {
  expected = """
    8 drips: 7 on beats or their halves, and 1 stray.
    Splashes left out of the pulse: 1.
    The pulse starts at 120 bpm and ends at 120.
    The beats group in fours, but threes and twos score nearly alike. They're charted in threes, as you asked.
    Tempos weighed: 120 bpm (3.1), 60 bpm (2.2), 40 bpm (1.0)
    Meters weighed: fours (6), threes (2), twos (0)

     bar    start  bpm | 1 & 2 & 3 & | strays
       0     1.00  120 |     o . o . |
       1     2.00  120 | o . o . O . |
       2     3.50  120 | O . O . . . |
       3     5.00  120 | . . . .     | x5.600

    """

  list = "1 3\n1.5 4\n2 5\n2.5 6\n3 7\n3.5 8\n4 9\n5.6 1\n"
  with_tool(() => expect_report(list, expected, "--splash 2 --meter 3"))
}

test "every splash is heard at its time and drawn once, even beyond the last beat" with scenarios {
  list = "0 3\n0.1 1\n0.5 4\n1 5\n1.25 2\n1.5 6\n2 7\n2.5 9\n3.2 2\n4.5 1\n"
  times = drips.parse(list).map(drip => drip.time)
  with_tool(() => {
    result = run_command("- --splash 2 --meter {each(2, 3, 4)}", input: list)
    expect result.stdout.contains("out of the pulse: 4.\nThe pulse starts at 120 bpm")
    expect ears.clicks_in(saved_samples("waltz.wav")) == times.map(time => time * 441 / 10_000)

    drawn = read_file("waltz.svg") else panic("no chart was saved")
    expect drawn.count("<title>drip ") == times.size
    expect times.all(time => drawn.count(" at {drips.in_seconds(time).to_fixed(3)} s<") == 1)
  })
}

test "splashes are counted even if there are none" with scenarios {
  with_tool(() => {
    expect run_command("tap.txt --splash 0.01").stdout
      == "{waltz_report}\n".replace("stray.\n", "stray.\nSplashes left out of the pulse: 0.\n")
  })
}

test "splashes don't make up for too few drips" with scenarios {
  with_tool(() => {
    expect run_command("- --splash {each("0.5", "10")}", input: "1 9\n1.2 4\n1.4 2\n")
      == refusal(1, "too few separate drips to find a pulse")
    expect read_file_bytes("waltz.wav") is none
  })
}

test "--splash takes a number above 0 and at most 10" with scenarios {
  with_tool(() => {
    result =
      run_command("tap.txt --splash {each("0", "-1", "10.001", "nan", "inf", "0,3", "1s", "")}")
    expect result.exit_code == 2 and result.stdout == "" and result.stderr.contains("--splash")
  })
}
