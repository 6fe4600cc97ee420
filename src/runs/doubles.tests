// Whole runs on drips that fall together.
import server/scenarios
import ../main { expect_report, list_of, steady, with_tool }

test "a faint drip just after each beat doesn't double the tempo" with scenarios {
  expected = """
    24 drips: 24 on beats or their halves, and 0 stray.
    The pulse starts at 60 bpm and ends at 60.
    The beats group in threes, but twos and fours score nearly alike.
    Tempos weighed: 60 bpm (3.0), 120 bpm (2.5), 30 bpm (1.7)
    Meters weighed: threes (0), twos (0), fours (0)

     bar    start  bpm | 1 & 2 & 3 & | strays
       1     1.00   60 | Oo. Oo. Oo. |
       2     4.00   60 | Oo. Oo. Oo. |
       3     7.00   60 | Oo. Oo. Oo. |
       4    10.00   60 | Oo. Oo. Oo. |

    """

  list = list_of(steady(1.0, 1.0, 12), [1.0]) + list_of(steady(1.02, 1.0, 12), [0.2])
  with_tool(() => expect_report(list, expected))
}

test "tripled drips have a clear pulse" with scenarios {
  expected = """
    72 drips: 72 on beats or their halves, and 0 stray.
    The pulse starts at 150 bpm and ends at 150.
    The beats group in fours.
    Tempos weighed: 150 bpm (4.1), 75 bpm (3.6), 50 bpm (1.6)
    Meters weighed: fours (99), twos (73), threes (0)

     bar    start  bpm | 1 & 2 & 3 & 4 & | strays
       1     1.00  150 | OO. oo. oo. oo. |
                       | O   o   o   o   |
       2     2.60  150 | OO. oo. oo. oo. |
                       | O   o   o   o   |
       3     4.20  150 | OO. oo. oo. oo. |
                       | O   o   o   o   |
       4     5.80  150 | OO. oo. oo. oo. |
                       | O   o   o   o   |
       5     7.40  150 | OO. oo. oo. oo. |
                       | O   o   o   o   |
       6     9.00  150 | OO. oo. oo. oo. |
                       | O   o   o   o   |

    """

  lists = [1.0, 1.015, 1.03].map(start => list_of(steady(start, 0.4, 24), [1.0, 0.5, 0.7, 0.5]))
  with_tool(() => expect_report(lists.join(""), expected))
}

test "an early double gets a beat before the first, and one after a pause can be named"
    with scenarios {
  expected = """
    26 drips: 25 on beats or their halves, and 1 stray.
    The pulse starts at 150 bpm and ends at 150.
    The beats group in threes.
    Downbeats as you asked: 8.580.
    Tempos weighed: 150 bpm (3.7), 75 bpm (1.9), 50 bpm (1.1)
    Meters weighed: threes (100), twos (0), fours (0)

     bar    start  bpm | 1 & 2 & 3 & | strays
       0     0.60  150 |         . . | x0.965
       1     1.00  150 | O . o . o . |
       2     2.20  150 | O . o . o . |
       3     3.40  150 | O . o . o . |
       4     4.60  150 | O . o . o . |
       5     5.80  125 | . . . . . . |
       6     7.24  132 | . . . . . . |
       7     8.60  150 | oO. o . o . |
       8     9.80  150 | O . o . o . |
       9    11.00  150 | O . o . o . |
      10    12.20  150 | O . o . o . |

    """

  beats = list_of(steady(1.0, 0.4, 12) + steady(8.6, 0.4, 12), [1.0, 0.4, 0.4])
  with_tool(() => expect_report(beats + list_of([0.965, 8.58], [0.2]), expected, "--downbeat 8.58"))
}
