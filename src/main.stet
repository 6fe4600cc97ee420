import cli
import io
import ./drips
import ./meter
import ./pulse

// Finds the pulse and meter in a list of drips, and plays along with them.
data Options {
  file: cli.FileOrDash,  // a time in seconds and a strength on each line, or - for standard input
}

Options is cli.Cli { file as "DRIPS" }

fn run(options: Options) {
  text = io.reader_or_stdin(options.file.path()).read_all().utf8_lossy()
  all_drips = drips.parse(text)
  found = pulse.find(all_drips)
  verdict = meter.judge(meter.weigh(all_drips, found.beats))
  meters = ([verdict.best] + verdict.rivals).map(fit => fit.meter.title).join(" or ")
  Console.print("{all_drips.size} drips at {found.tempos[0].bpm.to_fixed(0)} bpm, in {meters}")
}

fn main() -> u8 {
  options = cli.read<Options>("waltz") catch e { return cli.report(e) }
  run(options) catch e {
    return match e {
      drips.BadLine(line) => io.report(1, "waltz: line {line.number}: {line.mistake.message}")
      pulse.NoPulse(_) => io.report(1, "waltz: too few separate drips to find a pulse")
      io.Error(error) => io.report(2, "waltz: {error}")
    }
  }

  0
}
