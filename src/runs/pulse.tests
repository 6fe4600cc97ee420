// The pulse and the grid that a whole run reports, through pauses and hesitations.
import server/scenarios { run_command, write_file }
import ../main { expect_report, list_of, steady, with_tool }

test "a dotted rhythm is charted on quarters" with scenarios {
  expected = """
    32 drips: 32 on beats or their quarters, and 0 stray.
    The pulse starts at 100 bpm and ends at 100.
    The beats group in threes.
    Tempos weighed: 100 bpm (4.3), 200 bpm (2.2), 50 bpm (1.8)
    Meters weighed: threes (100), twos (0), fours (0)

     bar    start  bpm | 1 e & a 2 e & a 3 e & a | strays
       1     1.00  100 | O . . o o . . . o . . . |
       2     2.80  100 | O . . o o . . . o . . . |
       3     4.60  100 | O . . o o . . . o . . . |
       4     6.40  100 | O . . o o . . . o . . . |
       5     8.20  100 | O . . o o . . . o . . . |
       6    10.00  100 | O . . o o . . . o . . . |
       7    11.80  100 | O . . o o . . . o . . . |
       8    13.60  100 | O . . o o . . . o . . . |

    """

  beats = list_of(steady(1.0, 0.6, 24), [1.0, 0.6, 0.6])
  with_tool(() => expect_report(beats + list_of(steady(1.45, 1.8, 8), [0.2]), expected))
}

test "triplets are charted on thirds" with scenarios {
  expected = """
    24 drips: 24 on beats or their thirds, and 0 stray.
    The pulse starts at 100 bpm and ends at 100.
    The beats group in threes.
    Tempos weighed: 100 bpm (4.3), 50 bpm (1.8), 200 bpm (1.6)
    Meters weighed: threes (100), fours (2), twos (0)

     bar    start  bpm | 1 & a 2 & a 3 & a | strays
       1     1.00  100 | O . o o . . o . . |
       2     2.80  100 | O . o o . . o . . |
       3     4.60  100 | O . o o . . o . . |
       4     6.40  100 | O . o o . . o . . |
       5     8.20  100 | O . o o . . o . . |
       6    10.00  100 | O . o o . . o . . |

    """

  beats = list_of(steady(1.0, 0.6, 18), [1.0, 0.4, 0.4])
  with_tool(() => expect_report(beats + list_of(steady(1.4, 1.8, 6), [0.2]), expected))
}

test "drips with no clear pulse are charted by the best guess" with scenarios {
  expected = """
    20 drips: 16 on beats or their halves, and 4 stray.
    There's no clear pulse. The best guess starts at 118 bpm and ends at 89.
    The beats group in fours.
    Tempos weighed: 100 bpm (0.6), 111 bpm (0.6), 54 bpm (0.3)
    Meters weighed: fours (31), twos (16), threes (2)

     bar    start  bpm | 1 & 2 & 3 & 4 & | strays
       0    -0.17  118 |     . . O . o . | x0.190
       1     1.36   99 | O O O . o . . . | x1.560 x2.530
       2     3.78   94 | O o . o o . . o | x4.820
       3     6.33   89 | O . O O . . . . |
       4     9.02   81 | o . . o         |

    """

  list = "0.19 9\n0.31 8\n0.85 2\n1.36 8\n1.56 4\n1.72 8\n2.16 9\n2.53 3\n2.71 3\n3.78 9\n"
    + "4.07 1\n4.68 2\n4.82 1\n5.05 1\n5.96 5\n6.33 7\n7.01 7\n7.31 8\n9.02 3\n10.13 2\n"
  with_tool(() => expect_report(list, expected))
}

test "a pause before the last drip doesn't change the tempo that the pulse ends at" with scenarios {
  expected = """
    13 drips: 13 on beats or their halves, and 0 stray.
    The pulse starts at 120 bpm and ends at 120.
    The beats group in threes.
    Tempos weighed: 120 bpm (3.6), 60 bpm (1.8), 40 bpm (1.1)
    Meters weighed: threes (100), fours (2), twos (1)

     bar    start  bpm | 1 & 2 & 3 & | strays
       1     1.00  120 | O . o . o . |
       2     2.50  120 | O . o . o . |
       3     4.00  120 | O . o . o . |
       4     5.50  120 | O . o . o . |
       5     7.00  144 | . . . . . . |
       6     8.25  144 | . . . . . . |
       7     9.50  120 | O .         |

    """

  with_tool(() => expect_report(list_of(steady(1.0, 0.5, 12) + [9.5], [1.0, 0.4, 0.4]), expected))
}

test "a pause after the first drip doesn't change the tempo that the pulse starts at"
    with scenarios {
  expected = """
    25 drips: 25 on beats or their halves, and 0 stray.
    The pulse starts at 120 bpm and ends at 120.
    The beats group in threes.
    Tempos weighed: 120 bpm (4.0), 60 bpm (2.2), 40 bpm (1.6)
    Meters weighed: threes (100), fours (1), twos (0)

     bar    start  bpm | 1 & 2 & 3 & | strays
       1     1.00  106 | O . . . . . |
       2     2.70  100 | . . . . . . |
       3     4.50  120 | O . o . o . |
       4     6.00  120 | O . o . o . |
       5     7.50  120 | O . o . o . |
       6     9.00  120 | O . o . o . |
       7    10.50  120 | O . o . o . |
       8    12.00  120 | O . o . o . |
       9    13.50  120 | O . o . o . |
      10    15.00  120 | O . o . o . |

    """

  with_tool(() => expect_report("1 1\n" + list_of(steady(4.5, 0.5, 24), [1.0, 0.4, 0.4]), expected))
}

test "a stray in a pause doesn't change the tempo that the pulse ends at" with scenarios {
  expected = """
    22 drips: 21 on beats or their halves, and 1 stray.
    The pulse starts at 120 bpm and ends at 109.
    The beats group in threes.
    Tempos weighed: 120 bpm (2.4), 60 bpm (1.8), 40 bpm (1.3)
    Meters weighed: threes (36), fours (3), twos (0)

     bar    start  bpm | 1 & 2 & 3 & | strays
       1     1.00  120 | O . o . o . |
       2     2.50  120 | O . o . o . |
       3     4.00  120 | O . o . o . |
       4     5.50  120 | O . o . o . |
       5     7.00  120 | O . o . o . |
       6     8.50  120 | O . o . o . |
       7     9.99  121 | . . . . . . |
       8    11.48  119 | . . . . . . | x11.600
       9    12.99  119 | . . . . . . |
      10    14.50  109 | O . o . o . |

    """

  beats = list_of(steady(1.0, 0.5, 18) + steady(14.5, 0.55, 3), [1.0, 0.4, 0.4])
  with_tool(() => expect_report(beats + "11.6 0.1\n", expected))
}

test "a hesitation slows just its own bar" with scenarios {
  expected = """
    18 drips: 18 on beats or their halves, and 0 stray.
    The pulse starts at 120 bpm and ends at 120.
    The beats group in threes.
    Tempos weighed: 120 bpm (4.2), 60 bpm (2.6), 40 bpm (1.4)
    Meters weighed: threes (100), fours (2), twos (0)

     bar    start  bpm | 1 & 2 & 3 & | strays
       1     1.00  120 | O . o . o . |
       2     2.50  120 | O . o . o . |
       3     4.00  103 | O . o . o . |
       4     5.75  120 | O . o . o . |
       5     7.25  120 | O . o . o . |
       6     8.75  120 | O . o . o . |

    """

  list = list_of(steady(1.0, 0.5, 8) + steady(5.25, 0.5, 10), [1.0, 0.4, 0.4])
  with_tool(() => expect_report(list, expected))
}

// A tap of 48 drips, in which the gap after the first 24 is longer by `extra` seconds.
fn hesitating(period: F64, extra: F64, strengths: [F64]) -> Text {
  list_of(steady(1.0, period, 24) + steady(1.0 + 24.0 * period + extra, period, 24), strengths)
}

test "one hesitation is a long beat, and the count runs on through it" with scenarios {
  (list, bpm, bar, bars, downbeats, count) = each(
    (hesitating(1.0, 0.5, [1.0, 0.4, 0.4]), 60, "| O . o . o . |", 16, "1 --downbeat 2", 2),
    (hesitating(0.5, 0.25, [1.0, 0.4, 0.4]), 120, "| O . o . o . |", 16, "2.5 --downbeat 13.75", 2),
    (
      hesitating(0.5, 0.2, [1.0, 0.4, 0.6, 0.4]),
      120,
      "| O . o . o . o . |",
      12,
      "1 --downbeat 14.2",
      3,
    ),
  )

  with_tool(() => {
    write_file("tap.txt", list)
    printed = run_command("tap.txt").stdout
    expect printed.contains("The pulse starts at {bpm} bpm and ends at {bpm}.")
    expect printed.count(bar) == bars

    refused = run_command("tap.txt --downbeat {downbeats}")
    expect refused.exit_code == 1 and refused.stdout == ""
    expect refused.stderr.contains("is on count {count} ")
  })
}
