// Whole runs with --downbeat.
import server/scenarios { read_file, read_file_bytes, run_command, write_file }
import ../ears
import ../main { expect_report, refusal, saved, saved_samples, stem_files, waltz_report, with_tool }
import ../player

const uneven_waltz = "1 9\n1.5 4\n2.01 5\n2.53 9\n3.06 4\n3.33 2\n3.6 5\n4.15 9\n4.71 4\n"
  + "5.28 5\n5.42 2\n5.86 9\n6.45 4\n7.05 5\n7.66 9\n8.28 4\n8.91 5\n9.55 9\n"

test "--downbeat begins a bar with a drip, and leaves a pickup" with scenarios {
  list = "1 5\n1.5 5\n2.01 5\n2.53 5\n3.06 5\n3.6 5\n4.15 5\n4.71 5\n5.28 5\n"
    + "5.86 5\n6.45 5\n7.05 5\n7.66 5\n8.28 5\n8.91 5\n9.55 5\n"
  expected = """
    16 drips: 16 on beats or their halves, and 0 stray.
    The pulse starts at 115 bpm and ends at 94.
    The beats group in threes, but twos and fours score nearly alike.
    Downbeats as you asked: 1.500.
    Tempos weighed: 105 bpm (3.1), 53 bpm (1.7), 211 bpm (1.4)
    Meters weighed: threes (0), twos (0), fours (0)

     bar    start  bpm | 1 & 2 & 3 & | strays
       0     1.00  120 |         o . |
       1     1.50  115 | o . o . o . |
       2     3.06  109 | o . o . o . |
       3     4.71  103 | o . o . o . |
       4     6.45   98 | o . o . o . |
       5     8.28   94 | o . o . o . |

    """

  with_tool(() => expect_report(list, expected, "--downbeat 1.5"))
}

test "--downbeat works with --meter, and the MIDI file has the new bars" with scenarios {
  expected = """
    18 drips: 17 on beats or their halves, and 1 stray.
    The pulse starts at 112 bpm and ends at 98.
    The beats group in threes. They're charted in fours, as you asked.
    Downbeats as you asked: 4.150, 8.910.
    Tempos weighed: 107 bpm (4.2), 53 bpm (2.0), 214 bpm (1.5)
    Meters weighed: threes (97), fours (1), twos (0)
    MIDI notes: drips 17, strays 1, bass 7, chords 21.

     bar    start  bpm | 1 & 2 & 3 & 4 & | strays
       0     1.00  119 |         O . o . |
       1     2.01  112 | o . O . o o o . |
       2     4.15  104 | O . o . o . O . | x5.420
       3     6.45   98 | o . o . O . o . |
       4     8.91   94 | o . O .         |

    """

  with_tool(() => {
    expect_report(
      uneven_waltz,
      expected,
      "--meter 4 --midi tap.mid --downbeat 8.96 --downbeat 4.12",
    )
    song = player.play(saved("tap.mid"))
    expect song.markers[1..]
      == [("Bar 1", 2_010_000), ("Bar 2", 4_150_000), ("Bar 3", 6_450_000), ("Bar 4", 8_910_000)]
    expect song.bars.last_items(4).map(bar => bar.time)
      == [2_010_000, 4_150_000, 6_450_000, 8_910_000]
  })
}

test "a pause is fitted between downbeats, which can be repeated and in any order" with scenarios {
  list = "1 5\n1.5 5\n2 5\n2.5 5\n3 5\n3.5 5\n4 5\n4.5 5\n5 5\n"
    + "9 5\n9.5 5\n10 5\n10.5 5\n11 5\n11.5 5\n12 5\n12.5 5\n13 5\n"
  expected = """
    18 drips: 18 on beats or their halves, and 0 stray.
    The pulse starts at 120 bpm and ends at 120.
    The beats group in threes, but twos and fours score nearly alike.
    Downbeats as you asked: 1.500, 10.000.
    Tempos weighed: 120 bpm (2.6), 60 bpm (1.9), 40 bpm (0.8)
    Meters weighed: threes (0), twos (0), fours (0)

     bar    start  bpm | 1 & 2 & 3 & | strays
       0     1.00  120 |         o . |
       1     1.50  120 | o . o . o . |
       2     3.00  120 | o . o . o . |
       3     4.50  125 | o . o . . . |
       4     5.94  137 | . . . . . . |
       5     7.25  137 | . . . . . . |
       6     8.56  125 | . . o . o . |
       7    10.00  120 | o . o . o . |
       8    11.50  120 | o . o . o . |
       9    13.00  120 | o .         |

    """

  with_tool(() => expect_report(list, expected, "--downbeat 10 --downbeat 1.5 --downbeat 10.01"))
}

test "a phrase with no named drip goes by its accents" with scenarios {
  list = "1 9\n1.5 4\n2 5\n2.5 9\n3 4\n3.5 5\n4 9\n4.5 4\n5 5\n"
    + "9 9\n9.5 4\n10 5\n10.5 9\n11 4\n11.5 5\n12 9\n12.5 4\n13 5\n"
  expected = """
    18 drips: 18 on beats or their halves, and 0 stray.
    The pulse starts at 120 bpm and ends at 120.
    The beats group in threes.
    Downbeats as you asked: 11.500.
    Tempos weighed: 120 bpm (3.7), 60 bpm (2.0), 40 bpm (0.9)
    Meters weighed: threes (96), fours (7), twos (4)

     bar    start  bpm | 1 & 2 & 3 & | strays
       1     1.00  120 | O . o . o . |
       2     2.50  120 | O . o . o . |
       3     4.00  120 | O . o . o . |
       4     5.50  120 | . . . . . . |
       5     7.00  120 | . . . . . . |
       6     8.50  120 | . . O . o . |
       7    10.00  120 | o . O . o . |
       8    11.50  120 | o . O . o . |
       9    13.00  120 | o .         |

    """

  with_tool(() => expect_report(list, expected, "--downbeat 11.5"))
}

test "--downbeat passes over splashes" with scenarios {
  list = "1 9\n2 4\n3.02 5\n3.06 1\n4.06 9\n4.25 1\n5.12 4\n6.2 5\n7.3 9\n" + "8.42 4\n9.56 5\n"
  expected = """
    11 drips: 10 on beats or their halves, and 1 stray.
    Splashes left out of the pulse: 2.
    The pulse starts at 57 bpm and ends at 54.
    The beats group in threes.
    Downbeats as you asked: 3.020.
    Tempos weighed: 56 bpm (4.0), 28 bpm (2.3), 111 bpm (2.2)
    Meters weighed: threes (96), fours (7), twos (4)

     bar    start  bpm | 1 & 2 & 3 & | strays
       0     1.00   59 |     O . o . |
       1     3.02   57 | oo. O . o . | x4.250
       2     6.20   54 | o . O . o . |
       3     9.56   53 | o .         |

    """

  with_tool(() => expect_report(list, expected, "--splash 0.2 --downbeat 3.06"))
}

test "naming a drip that already begins a bar only adds its line" with scenarios {
  with_tool(() => {
    expect run_command("tap.txt --wav plain.wav --svg plain.svg").exit_code == 0
    expect run_command("tap.txt --downbeat 0").stdout
      == "{waltz_report}\n".replace("threes.\n", "threes.\nDownbeats as you asked: 0.000.\n")
    expect saved("waltz.wav") == saved("plain.wav") and saved("waltz.svg") == saved("plain.svg")
  })
}

test "the picture and the band follow a named downbeat" with scenarios {
  with_tool(() => {
    expect run_command("tap.txt --downbeat 2 --stems tap").exit_code == 0
    drawn = read_file("waltz.svg") else panic("no chart was saved")
    for label in ["pickup</tspan> · 0.00 s", "1</tspan> · 0.50 s", "2</tspan> · 2.00 s"] {
      expect drawn.contains(label)
    }

    // Bar 1 is in D minor, and bar 2 in A7.
    for name in ["waltz.wav", "tap-bass.wav"] {
      samples = saved_samples(name)
      expect ears.is_struck(samples, 38, 0.5) and ears.is_struck(samples, 45, 2.0)
      expect not ears.is_struck(samples, 43, 1.5)
    }
  })
}

test "a downbeat that can't be used is refused with its reason, and nothing is saved"
    with scenarios {
  no_drip = "no drip that isn't a splash is within 0.05 seconds of it"
  (time, more, why) = each(
    ("3.33", "", "the drip at 3.330 is between beats"),
    ("5.4", "--downbeat 1", "the drip at 5.420 is a stray, and not on a beat"),
    ("4.201", "", no_drip),
    ("0", "", no_drip),
    ("50000", "", no_drip),
    ("3.33", "--splash 0.3", no_drip),
    (
      "4.7",
      "--downbeat 2.5 --downbeat 1",
      "the drip at 4.710 is on count 2 if a bar begins at 2.530",
    ),
    ("2.53", "--downbeat 1 --meter 4", "the drip at 2.530 is on count 4 if a bar begins at 1.000"),
  )
  with_tool(() => {
    write_file("tap.txt", uneven_waltz)
    expect run_command("tap.txt --midi tap.mid --stems tap --downbeat {time} {more}")
      == refusal(1, "the downbeat at {time} can't be used: {why}")
    for name in ["waltz.wav", "waltz.svg", "tap.mid"] { expect read_file_bytes(name) is none }
    expect stem_files.all(name => read_file_bytes(name) is none)
  })
}

test "--downbeat takes a number from 0 up" with scenarios {
  with_tool(() => {
    result =
      run_command("tap.txt --downbeat {each("soon", "-1", "-0.01", "nan", "inf", "1,5", "")}")
    expect result.exit_code == 2 and result.stdout == "" and result.stderr.contains("--downbeat")
  })
}
