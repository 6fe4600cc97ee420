// No output overwrites the list, or shares a file with another. test/feeds.sh and test/run.sh try
// real redirections and links.
import server/scenarios { CommandResult, read_file, read_file_bytes, run_command, write_file }
import ../analysis
import ../drips
import ../main { refusal, saved, stem_files, waltz, with_tool }
import ../picture
import ../player

test "the list of drips is never overwritten" with scenarios {
  with_tool(() => {
    expect run_command("tap.txt {each("--wav", "--svg", "--midi")} ./tap.txt")
      == refusal(2, "an output would overwrite the list of drips")
    expect read_file("tap.txt") == waltz
  })
}

test "a list that has an output's usual name isn't overwritten" with scenarios {
  name = each("waltz.wav", "waltz.svg")
  with_tool(() => {
    write_file(name, waltz)
    expect run_command(name) == refusal(2, "an output would overwrite the list of drips")
    expect read_file(name) == waltz
  })
}

test "no stem overwrites the list, and then nothing is saved" with scenarios {
  name = stem_files[each(0..3)]
  with_tool(() => {
    write_file(name, waltz)
    expect run_command("{name} --stems tap")
      == refusal(2, "an output would overwrite the list of drips")
    expect run_command("- --stems tap", input: waltz).exit_code == 2
    expect read_file(name) == waltz and read_file_bytes("waltz.wav") is none
    expect stem_files.all(other => other == name or read_file_bytes(other) is none)
  })
}

test "a list that's piped in isn't overwritten" with scenarios {
  with_tool(() => {
    result = run_command("- {each("--wav", "--svg", "--midi")} tap.txt", input: waltz)
    expect read_file("tap.txt") == waltz and result.exit_code == 2
  })
}

test "a piped list that's named as an output is refused, and nothing is saved" with scenarios {
  list = "1 1\n1.5 0.4\n2 0.4\n2.5 1\n3 0.4\n3.5 0.4\n"
  with_tool(() => {
    write_file("tap.txt", list)
    expect run_command("- --svg tap.txt", input: list)
      == refusal(2, "an output would overwrite a file that the piped drips may have come from")
    expect read_file("tap.txt") == list and read_file_bytes("waltz.wav") is none
  })
}

test "whatever the piped list was made from, it's left as it was" (source: List<u8>)
    with scenarios {
  (options, name) = each(
    ("--wav a", "a"),
    ("--svg a", "a"),
    ("--midi a", "a"),
    ("", "waltz.wav"),
    ("", "waltz.svg"),
  )
  list = concat([each("#", "0", "time", "\u{feff}"), source])
  with_tool(() => {
    write_file(name, list)
    result = run_command("- {options}", input: waltz)
    expect read_file_bytes(name) == list and result.exit_code == 2
  })
}

test "a run from a pipe replaces empty files and earlier outputs" with scenarios {
  with_tool(() => {
    for name in ["waltz.wav", "waltz.svg"] { write_file(name, "") }
    expect run_command("- --meter 2", input: waltz).exit_code == 0
    expect run_command("-", input: waltz).exit_code == 0
    expect read_file("waltz.svg") == picture.svg(analysis.analyze(drips.parse(waltz)))
  })
}

test "a piped run replaces an earlier MIDI file" with scenarios {
  list = "100 9\n100 9\n100.6 4\n101.2 9\n101.8 4\n102.4 9\n103 4\n106 9\n"
    + "106.6 4\n107.2 9\n107.8 4\n"
  expected = """
    11 drips: 11 on beats or their halves, and 0 stray.
    The pulse starts at 100 bpm and ends at 100.
    The beats group in twos, but fours score nearly alike.
    Tempos weighed: 100 bpm (2.6), 50 bpm (2.0), 33 bpm (0.4)
    Meters weighed: twos (24), fours (20), threes (1)
    MIDI notes: drips 11, strays 0, bass 5, chords 15.

     bar    start  bpm | 1 & 2 & | strays
       1   100.00  100 | OO. o . |
       2   101.20  100 | O . o . |
       3   102.40  100 | O . o . |
       4   103.60  100 | . . . . |
       5   104.80  100 | . . . . |
       6   106.00  100 | O . o . |
       7   107.20  100 | O . o . |

    """

  with_tool(() => {
    write_file("tap.mid", "MThd, as an earlier run left it\n")
    expect run_command("- --midi tap.mid", input: list) == CommandResult { stdout: expected }
    song = player.play(saved("tap.mid"))
    expect song.parts[0].notes[..3].map(note => note.start)
      == [100_000_000, 100_000_000, 100_600_000]
  })
}

test "the sound and the chart go where they're sent, but not to one file" with scenarios {
  with_tool(() => {
    expect run_command("tap.txt --wav a --svg b").exit_code == 0
    expect read_file_bytes("a")?.starts_with("RIFF") == true
    expect read_file("b")?.starts_with("<svg") == true
    expect run_command("tap.txt --wav c --svg ./c")
      == refusal(2, "the sound and the chart need different files")
    expect read_file_bytes("c") is none
  })
}

test "outputs that share a file leave it as it was" with scenarios {
  with_tool(() => {
    write_file("waltz.svg", "earlier")
    expect run_command("tap.txt --wav {each("waltz.svg", "./waltz.svg")}")
      == refusal(2, "the sound and the chart need different files")
    expect read_file("waltz.svg") == "earlier"
  })
}

test "a stem can't share a file with another output" with scenarios {
  (option, title) =
    each(("--wav", "the sound"), ("--svg", "the chart"), ("--midi", "the MIDI notes"))
  name = stem_files[each(0..3)]
  with_tool(() => {
    write_file(name, "earlier")
    expect run_command("tap.txt --stems tap {option} {name}")
      == refusal(2, "{title} and a stem need different files")
    expect read_file(name) == "earlier"
  })
}

test "the MIDI file can't share a file with another output" with scenarios {
  (option, title) = each(("--wav", "the sound"), ("--svg", "the chart"))
  with_tool(() => {
    write_file("older.txt", waltz)
    expect run_command("tap.txt {option} older.txt --midi older.txt")
      == refusal(2, "{title} and the MIDI notes need different files")
    expect read_file("older.txt") == waltz
    expect ["waltz.wav", "waltz.svg"].all(name => read_file_bytes(name) is none)
  })
}

test "two new names for one file are noticed on a disk that ignores case" with scenarios {
  with_tool(() => {
    scenarios.main_host().edit_disk(disk => disk.ignores_case = true)
    expect run_command("tap.txt --wav new --svg NEW")
      == refusal(2, "the sound and the chart need different files")
  })
}
