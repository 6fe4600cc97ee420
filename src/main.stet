import cli
import io
import ./analysis
import ./drips
import ./meter { Meter }
import ./pulse
import ./report

// Finds the pulse and meter in a list of drips, and plays along with them.
data Options {
  file: cli.FileOrDash,  // a time in seconds and a strength on each line, or - for standard input
  meter: BeatsPerBar?,   // use this many beats in a bar, whichever scores best
}

type BeatsPerBar = Int where 2 <= it <= 4

Options is cli.Cli { file as "DRIPS", meter as "--meter BEATS" }

fn run(options: Options) {
  text = io.reader_or_stdin(options.file.path()).read_all().utf8_lossy()
  wanted = Meter.all.first_where(each => each.beats == options.meter)
  found = analysis.analyze(drips.parse(text), wanted)
  io.with_stdout(add => add(report.text(found)))
}

fn main() -> u8 {
  options = cli.read<Options>("waltz") catch e { return cli.report(e) }
  run(options) catch e {
    return match e {
      drips.BadLine(line) => io.report(1, "waltz: line {line.number}: {line.mistake.message}")
      pulse.NoPulse(_) => io.report(1, "waltz: too few separate drips to find a pulse")
      io.Error(error) => io.report(2, "waltz: {error}")
    }
  }

  0
}
