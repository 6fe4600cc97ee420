part guards

import cli
import file_details
import io
import system
import ./analysis { Analysis }
import ./downbeats { Seconds }
import ./drips
import ./meter { Meter }
import ./midi
import ./music { Note }
import ./picture
import ./pulse
import ./report
import ./sound { Stem }
import ./splashes { Reach }
import ./tempo_map

// Finds the pulse and meter in a list of drips, and plays along with them.
data Options {
  file: cli.FileOrDash,  // a time in seconds and a strength on each line, or - for standard input
  wav: cli.File?,  // where to save the sound, in place of waltz.wav
  svg: cli.File?,  // where to save the chart, in place of waltz.svg
  midi: cli.File?,  // also save the notes and the tempo map as a MIDI file
  stems: cli.File?,  // also save NAME-drips.wav, NAME-bass.wav and NAME-chords.wav
  meter: BeatsPerBar?,  // use this many beats in a bar, whichever scores best
  splash: Reach?,  // leave out of the pulse a drip this soon after one that's at least as strong
  downbeats: List<Seconds>,  // begin a bar with the drip at this time
}

type BeatsPerBar = Int where 2 <= it <= 4

Options is cli.Cli {
  file as "DRIPS",
  wav as "--wav FILE",
  svg as "--svg FILE",
  midi as "--midi FILE",
  stems as "--stems NAME",
  meter as "--meter BEATS",
  splash as "--splash SECONDS",
  downbeats as "--downbeat SECONDS"
}

type Content = sound | chart | midi | stem(Stem)

data Output { content: Content, path: Path }

table title(content: Content) -> LogLine {
  :sound   => "the sound"
  :chart   => "the chart"
  :midi    => "the MIDI notes"
  :stem(_) => "a stem"
}

// They're checked in this order, which decides which clash is reported.
fn Options.outputs(self) -> List<Output> {
  claim every output in result { is_asked_for(output.path, self) }

  var outputs: List<Output> = [
    Output { content: :sound, path: @wav_path() },
    Output { content: :chart, path: @svg_path() },
  ]

  if @midi is some(file) { outputs.push(Output { content: :midi, path: file.path() }) }
  if @stems is some(name) {
    for stem in Stem.all {
      outputs.push(Output { content: :stem(stem), path: stem_path(name.path(), stem) })
    }
  }

  outputs
}

fn Options.wav_path(self) -> Path { @wav?.path() else "waltz.wav" }

fn Options.svg_path(self) -> Path { @svg?.path() else "waltz.svg" }

table stem_path(name: Path, stem: Stem) -> Path {
  _ | :drips  => "{name}-drips.wav"
  _ | :bass   => "{name}-bass.wav"
  _ | :chords => "{name}-chords.wav"
}

spec fn is_asked_for(path: Path, options: Options) -> Bool {
  path == options.wav_path()
    or path == options.svg_path()
    or (options.midi is some(file) and path == file.path())
    or (options.stems is some(name)
      and any stem in Stem.all { path == stem_path(name.path(), stem) })
}

// The list of drips may be the only record of them.
claim before io.save_with(path, _, _) {
  any check_not_input(output, input) returned _ {
    output == path and last read_input returned read and identical(input, read)
  }
}

claim never uses files except [files.read, io.save_with]

fn run(options: Options) {
  // The drips that were read are analyzed, with the meter, splashes and downbeats that were asked
  // for.
  claim before drips.parse(text) { last read_input returned input and text == input.text }
  claim before analysis.analyze(heard, wanted, asked) {
    last drips.parse returned parsed
      and identical(
        heard,
        if options.splash is some(reach) { splashes.mark(parsed, reach) } else { parsed },
      )
      and wanted?.beats == options.meter
      and identical(asked, options.downbeats)
  }

  // Every output is made from that one analysis, and whatever is played from all of its notes.
  claim analysis.analyze.calls.size <= 1
  claim before sound.write_wav(notes, _) {
    last analysis.analyze returned found
      and identical(notes, music.drip_notes(found.chart) + music.accompaniment(found.chart))
  }

  claim before sound.write_stem(notes, _, _) {
    last analysis.analyze returned found
      and identical(notes, music.drip_notes(found.chart) + music.accompaniment(found.chart))
  }

  claim before midi.encode(charted, notes) {
    last analysis.analyze returned found
      and identical(charted, found.chart)
      and identical(notes, music.drip_notes(found.chart) + music.accompaniment(found.chart))
  }

  claim before picture.svg(drawn) {
    last analysis.analyze returned found and identical(drawn, found)
  }

  claim before report.text(told, _, _) {
    last analysis.analyze returned found and identical(told, found)
  }

  claim if succeeds {
    sound.write_wav called and picture.svg called and report.text called
  }

  // The limits allow any path, so this is what keeps a run to the files that it was asked for.
  claim before io.save_with(path, _, _) { is_asked_for(path, options) }

  // Nothing is saved until the outputs are known to be apart, and MIDI to hold the piece.
  claim before io.save_with(path, _, _) {
    (any check_apart(outputs) returned _ {
      any output in outputs { output.path == path }
    }) and (options.midi is none or midi.encode returned _)
  }

  input = read_input(options.file.path())
  outputs = options.outputs()
  for output in outputs { check_not_input(output.path, input) }
  check_apart(outputs)

  wanted = Meter.all.first_where(each => each.beats == options.meter)
  var heard = drips.parse(input.text)
  if options.splash is some(reach) { heard = splashes.mark(heard, reach) }
  found = analysis.analyze(heard, wanted, options.downbeats)
  notes = music.drip_notes(found.chart) + music.accompaniment(found.chart)

  // The MIDI file comes first, so that nothing is saved if it can't hold the piece.
  in_turn = outputs.sorted_by(output => output.content != :midi)
  prove every output in in_turn { is_asked_for(output.path, options) }
  prove if options.midi is not none { in_turn[0].content == :midi }
  for i, output in in_turn {
    invariant if i > 0 and options.midi is not none { midi.encode returned _ }
    invariant if in_turn[..i].any(done => done.content == :sound) { sound.write_wav called }
    invariant if in_turn[..i].any(done => done.content == :chart) { picture.svg called }

    save(output, found, notes)
  }

  // On a disk that ignores case, two new names may only now turn out to be one file.
  check_apart(outputs)

  midi_summary = options.midi.map(_ => midi.summary(notes))
  io.with_stdout(
    add => add(report.text(found, counts_splashes: options.splash is not none, midi_summary))
  )
}

fn save(output: Output, found: Analysis, notes: [Note]) {
  match output.content {
    :sound => io.save_with(output.path, fill: add => sound.write_wav(notes, add))
    :chart => io.save_with(output.path, fill: add => add(picture.svg(found)))
    :stem(stem) => io.save_with(output.path, fill: add => sound.write_stem(notes, stem, add))
    :midi => {
      bytes = midi.encode(found.chart, notes)
      io.save_with(output.path, fill: add => add(bytes))
    }
  }
}

fn main() -> u8 {
  options = cli.read<Options>("waltz") catch e { return cli.report(e) }
  run(options) catch e {
    return match e {
      drips.BadLine(line) => io.report(1, "waltz: line {line.number}: {line.mistake.message}")
      pulse.NoPulse(_) => io.report(1, "waltz: too few separate drips to find a pulse")
      downbeats.Unusable(downbeat) =>
        io.report(1, "waltz: {system.unquoted_line(downbeat.message())}")
      tempo_map.BeatTooLong(beat) => io.report(
        1,
        "waltz: bar {beat.bar_number} has a beat of over 16.777215 seconds, which MIDI can't hold",
      )
      Clash(clash) => io.report(2, "waltz: {clash.message}")
      SharedFile(both) =>
        io.report(2, "waltz: {title(both.first)} and {title(both.second)} need different files")
      io.Error(error) => io.report(2, "waltz: {error}")
    }
  }

  0
}
