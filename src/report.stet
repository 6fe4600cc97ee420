// Says what was found, and writes the chart as text.
import ./analysis { Analysis }
import ./chart { Bar, Chart }
import ./drips { Drip, in_seconds, time_text }
import ./splashes

pub fn text(analysis: Analysis, counts_splashes: Bool = false, midi_summary: Text? = none) -> Text {
  var lines: List<Text> = [drips_sentence(analysis.chart)]
  if counts_splashes {
    count = analysis.chart.drips.count(drip => drip.is_splash)
    lines.push("Splashes left out of the pulse: {count}.")
  }

  lines.push(tempo_sentence(analysis))
  lines.push(meter_sentence(analysis))
  if not analysis.named.is_empty() {
    times = analysis.named.map(time => time_text(time))
    lines.push("Downbeats as you asked: {times.join(", ")}.")
  }

  tempos = analysis.tempos.first_items(3)
    .map(tempo => "{bpm_text(tempo.bpm)} bpm ({tempo.score.to_fixed(1)})")
  meters = analysis.fits.sorted_by(fit => -fit.score).map(fit => "{fit.meter.title} ({fit.score})")
  lines.push("Tempos weighed: {tempos.join(", ")}")
  lines.push("Meters weighed: {meters.join(", ")}")
  if midi_summary is some(line) { lines.push(line) }

  lines.push("")
  (lines + chart_lines(analysis.chart)).join("\n") + "\n"
}

// A slow tempo needs decimals to keep two figures. They still fit in four columns.
pub fn bpm_text(bpm: F64) -> Text {
  bpm.to_fixed(if bpm < 1.0 { 2 } else if bpm < 10.0 { 1 } else { 0 })
}

pub fn drips_sentence(chart: Chart) -> Text {
  strays = chart.stray_count()
  placed = "{chart.drips.size - strays} on beats or their {chart.division.title}"
  "{chart.drips.size} drips: {placed}, and {strays} stray."
}

pub fn tempo_sentence(analysis: Analysis) -> Text {
  (first, last) = (analysis.ends.first_bpm, analysis.ends.last_bpm)
  pulse = if analysis.tempos[0].is_faint() {
    "There's no clear pulse. The best guess"
  } else {
    "The pulse"
  }

  "{pulse} starts at {bpm_text(first)} bpm and ends at {bpm_text(last)}."
}

pub fn meter_sentence(analysis: Analysis) -> Text {
  best = analysis.verdict.best.meter
  rivals = analysis.verdict.rivals.map(fit => fit.meter.title)
  var sentence = "The beats group in {best.title}"
  if not rivals.is_empty() {
    sentence.add(", but {rivals.join(" and ")} score nearly alike")
  }

  if analysis.chart.meter != best {
    sentence.add(". They're charted in {analysis.chart.meter.title}, as you asked")
  }

  sentence + "."
}

const cell_width = 2

// A drip is read against the count above it, so nothing may push the columns along.
fn chart_lines(chart: Chart) -> List<Text> {
  unsplashed = splashes.leave_out(chart.drips)
  average = unsplashed.map(drip => drip.strength).sum() / F64(unsplashed.size)
  number_width = max("{chart.bars.size}".size, 4)
  var lines: List<Text> = [
    row("bar".pad_start(number_width), "start", "bpm", counts(chart), "strays"),
  ]
  for index, bar in chart.bars {
    start = in_seconds(chart.beats[bar.first_beat]).to_fixed(2)
    number = "{chart.bar_number(index)}".pad_start(number_width)
    bpm = bpm_text(chart.bpm(bar))
    layers = split_crowded(cells(chart, bar, average))
    lines.push(row(number, start, bpm, layers[0], strays(chart, bar)))
    for layer in layers[1..] { lines.push(row(" ".repeat(number_width), "", "", layer, "")) }
  }

  lines
}

fn row(bar: Str, start: Str, bpm: Str, cells: [Text], strays: Str) -> Text {
  grid = cells.map(cell => cell.pad_end(cell_width)).join("")
  "{bar} {start.pad_start(8)} {bpm.pad_start(4)} | {grid}| {strays}".trim_end()
}

// Returns the cells for each of a bar's lines. Drips that don't fit in a cell go on below it.
fn split_crowded(cells: [Text]) -> List<List<Text>> {
  longest = cells.map(cell => cell.size).max() else panic("a bar has cells")
  List.filled_by(longest.ceil_div(cell_width), layer => {
    cells.map(cell => copy cell[min(layer * cell_width, cell.size)..].first_bytes(cell_width))
  })
}

fn counts(chart: Chart) -> List<Text> {
  var cells = List<Text>()
  for count in 1..=chart.meter.beats {
    cells.push("{count}")
    for syllable in chart.division.counts.chars { cells.push("{syllable}") }
  }

  cells
}

// A strong drip is over this many times the average, so that a nearly even tap shows no accents.
const strong_ratio = 1.05

fn is_strong(drip: Drip, average: F64) -> Bool {
  not drip.is_splash and drip.strength > average * strong_ratio
}

// A cell has an O for each strong drip on it, and an o for each weak one. It's a dot if it has
// neither, and blank if a short bar doesn't reach it.
fn cells(chart: Chart, bar: Bar, average: F64) -> List<Text> {
  parts = chart.division.parts
  var cells = List.filled_by(chart.meter.beats * parts, _ => Text())
  for drip in bar.drips {
    spot = chart.spots[drip]
    part = spot.part else continue
    symbol = if is_strong(chart.drips[drip], average) { "O" } else { "o" }
    cells[chart.count_of(spot.beat) * parts + part].add(symbol)
  }

  first = chart.count_of(bar.first_beat) * parts
  for edit cell in cells[first..first + bar.beat_count() * parts] {
    if cell.is_empty() { cell = "." }
  }

  cells
}

fn strays(chart: Chart, bar: Bar) -> Text {
  bar.drips
    .filter(drip => chart.spots[drip].part is none)
    .map(drip => "x{time_text(chart.drips[drip].time)}")
    .join(" ")
}
