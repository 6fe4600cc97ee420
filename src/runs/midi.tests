// Whole runs with --midi.
import server/scenarios { read_file_bytes, run_command, write_file }
import ../main { expect_report, list_of, refusal, saved, steady, waltz_report, with_tool }
import ../player

test "--midi saves a slowing tap's tempos and notes, and counts them" with scenarios {
  list = "1 5\n1.5 9\n2.01 4\n2.53 5\n3.06 9\n3.6 4\n4.15 5\n4.71 9\n"
    + "5.28 4\n5.42 2\n5.86 5\n6.45 9\n7.05 4\n7.66 5\n8.28 9\n8.91 4\n"
    + "9.55 5\n10.2 9\n10.86 4\n11.53 5\n12.21 9\n12.9 4\n13.6 5\n14.31 9\n"
    + "15.03 4\n15.76 5\n16.5 9\n"
  expected = """
    27 drips: 26 on beats or their halves, and 1 stray.
    The pulse starts at 115 bpm and ends at 82.
    The beats group in threes.
    Tempos weighed: 97 bpm (4.2), 48 bpm (2.3), 194 bpm (1.5)
    Meters weighed: threes (96), twos (1), fours (1)
    MIDI notes: drips 26, strays 1, bass 8, chords 39.

     bar    start  bpm | 1 & 2 & 3 & | strays
       0     1.00  120 |         o . |
       1     1.50  115 | O . o . o . |
       2     3.06  109 | O . o . o . |
       3     4.71  103 | O . o . o . | x5.420
       4     6.45   98 | O . o . o . |
       5     8.28   94 | O . o . o . |
       6    10.20   90 | O . o . o . |
       7    12.21   86 | O . o . o . |
       8    14.31   82 | O . o . o . |
       9    16.50   81 | O .         |

    """

  with_tool(() => {
    expect_report(list, expected, "--midi tap.mid --stems tap")
    song = player.play(saved("tap.mid"))
    expect song.parts.map(part => part.notes.size) == [26, 1, 8, 39]
    expect (song.parts[1].notes[0].start - 5_420_000).abs() < 100
    expect song.parts[0].notes[..3].map(note => note.velocity) == [85, 127, 74]
    expect song.markers[..3] == [("Bar 0", 1_000_000), ("Bar 1", 1_500_000), ("Bar 2", 3_060_000)]
    expect song.bars[1].beat_lengths == [510_000, 520_000, 530_000]
  })
}

test "--midi works with --meter and --splash" with scenarios {
  list = "1 9\n1.15 1\n2 4\n3.02 5\n4.06 9\n4.21 1\n5.12 4\n6.2 5\n"
    + "7.3 9\n7.45 1\n8.42 4\n9.56 5\n10.72 9\n10.87 1\n11.9 4\n13.1 5\n"
  expected = """
    16 drips: 12 on beats or their halves, and 4 stray.
    Splashes left out of the pulse: 4.
    The pulse starts at 57 bpm and ends at 53.
    The beats group in threes. They're charted in fours, as you asked.
    Tempos weighed: 55 bpm (4.0), 109 bpm (2.2), 27 bpm (1.9)
    Meters weighed: threes (96), twos (0), fours (0)
    MIDI notes: drips 12, strays 4, bass 5, chords 15.

     bar    start  bpm | 1 & 2 & 3 & 4 & | strays
       0     1.00   60 |             O . | x1.150
       1     2.00   57 | o . o . O . o . | x4.210
       2     6.20   53 | o . O . o . o . | x7.450
       3    10.72   50 | O . o . o .     | x10.870

    """

  with_tool(() => {
    expect_report(list, expected, "--midi tap.mid --meter 4 --splash 0.2")
    song = player.play(saved("tap.mid"))
    expect song.parts.map(part => part.notes.size) == [12, 4, 5, 15]
    expect song.bars.last_items(3).map(bar => (bar.time, bar.count))
      == [(2_000_000, 4), (6_200_000, 4), (10_720_000, 4)]
  })
}

test "a tap that's too slow for MIDI saves nothing, but can have stems" with scenarios {
  set_time_limit(120s)
  list = list_of(steady(1.0, 20.0, 9), [9.0, 4.0, 5.0])
  expected = """
    9 drips: 9 on beats or their halves, and 0 stray.
    The pulse starts at 3.0 bpm and ends at 3.0.
    The beats group in threes.
    Tempos weighed: 3.0 bpm (3.3), 6.0 bpm (1.5), 4.5 bpm (0.5)
    Meters weighed: threes (96), fours (7), twos (4)

     bar    start  bpm | 1 & 2 & 3 & | strays
       1     1.00  3.0 | O . o . o . |
       2    61.00  3.0 | O . o . o . |
       3   121.00  3.0 | O . o . o . |

    """

  with_tool(() => {
    write_file("tap.txt", list)
    expect run_command("tap.txt --midi tap.mid --stems tap")
      == refusal(1, "bar 1 has a beat of over 16.777215 seconds, which MIDI can't hold")
    expect ["tap.mid", "waltz.wav", "waltz.svg", "tap-drips.wav"].all(
      name => read_file_bytes(name) is none
    )
    expect_report(list, expected, "--stems tap")
  })
}

test "--midi and --stems change nothing else" with scenarios {
  line = "MIDI notes: drips 11, strays 1, bass 4, chords 21.\n"
  (options, added) = each(("--midi m", line), ("--stems s", ""), ("--midi m --stems s", line))
  with_tool(() => {
    expect run_command("tap.txt --wav plain.wav --svg plain.svg").exit_code == 0
    expect run_command("tap.txt {options}").stdout
      == "{waltz_report}\n".replace("\n\n", "\n{added}\n")
    expect saved("waltz.wav") == saved("plain.wav") and saved("waltz.svg") == saved("plain.svg")
  })
}
