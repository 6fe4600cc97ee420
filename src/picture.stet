// Draws the rhythm chart as an SVG: the findings, and then the bars, twelve beats to a row.
import markup
import ./analysis { Analysis }
import ./chart { Bar, Chart }
import ./drips { in_seconds, time_text }
import ./grid { Spot }
import ./music
import ./report

const margin = 48
const beats_per_row = 12
const beat_width = 88
const width = 2 * margin + beats_per_row * beat_width
const header_height = 310
const row_height = 148

// These are measured down from the top of a row, apart from any headroom that it's given.
const drip_line = 74
const band_line = 108

// Drops that are this far apart, upward or across, can't hide each other.
const level_height = 30
const clearance = 18.0

const style: Html = embed "picture.html"

pub fn svg(analysis: Analysis) -> Text {
  chart = analysis.chart
  var bars = List<Html>(), bottom = header_height
  for row in chart.bars.map(bar => levels_in(chart, bar)).chunks(bars_per_row(chart)) {
    highest = row.flat_map(levels => levels).max() else 0
    headroom = max(highest - 1, 0) * level_height
    for levels in row {
      bars.push(draw_bar(chart, bars.size, levels, bottom + headroom, headroom))
    }

    bottom += headroom + row_height
  }

  height = bottom + 10
  page: Html = """
    <svg xmlns="http://www.w3.org/2000/svg" width="{width}" height="{height}" viewBox="0 0 {width} {height}">
    {style}
    <rect width="{width}" height="{height}" class="paper"/>
    <g transform="translate({margin} 0)">
    <text y="56" class="headline">{report.meter_sentence(analysis)}</text>
    <text y="84" class="summary">{report.tempo_sentence(analysis)} {report.drips_sentence(chart)}</text>
    <g transform="translate(0 124)">{draw_tempo(chart)}</g>
    <g transform="translate(760 124)">{draw_meters(analysis)}</g>
    <g transform="translate(0 280)">{draw_legend()}</g>
    {bars}</g>
    </svg>
    """

  page.xml() + "\n"
}

fn bars_per_row(chart: Chart) -> Int { beats_per_row / chart.meter.beats }

fn draw_tempo(chart: Chart) -> Html {
  tempos = chart.bars.map(bar => chart.bpm(bar))
  (some(slowest), some(fastest)) = (tempos.min(), tempos.max()) else panic("a chart has bars")

  // The axis is padded, so that a steady tap looks steady.
  (low, high) = ((slowest * 0.9).floor(), (fastest * 1.1).ceil())
  points = List.filled_by(tempos.size, index => {
    x = 36.0 + 660.0 * (F64(index) + 0.5) / F64(tempos.size)
    y = 112.0 - 100.0 * (tempos[index] - low) / (high - low)
    "{x.to_fixed(1)},{y.to_fixed(1)}"
  })

  """
    <text class="label">Beats a minute, bar by bar</text>
    <rect x="36" y="12" width="660" height="100" class="panel"/>
    <text x="28" y="22" class="small end">{high}</text><text x="28" y="112" class="small end">{low}</text>
    <polyline points="{points.join(" ")}" class="curve"/>
    """
}

fn draw_meters(analysis: Analysis) -> Html {
  var rows = List<Html>()
  for index, fit in analysis.fits.sorted_by(each => each.meter.beats) {
    is_reported = fit == analysis.verdict.best or analysis.verdict.rivals.has(fit)
    rows.push("""
      <g transform="translate(0 {16 + 35 * index})"><text y="16">{fit.meter.title}</text>
      <rect x="56" width="200" height="22" class="panel"/>
      <rect x="56" width="{2 * fit.score}" height="22" class="{if is_reported { "water" } else { "muted" }}"/>
      <text x="266" y="16">{fit.score}</text></g>
      """)
  }

  "<text class='label'>How well each meter fits, out of 100</text>{rows}"
}

fn draw_legend() -> Html {
  """
    <g transform="translate(8 -2) scale(0.7)" class="water">{drop_shape()}</g>
    <text x="22" class="small">a drip on a subdivision (larger is stronger)</text>
    <g transform="translate(300 -2) scale(0.7)" class="stray">{drop_shape()}</g>
    <text x="314" class="small">a stray, where it fell</text>
    <g transform="translate(470 -4)">{draw_stroke(:root)}</g><text x="484" class="small">bass</text>
    <g transform="translate(550 -4)">{draw_stroke(:chord)}</g><text x="564" class="small">chord</text>
    """
}

fn drop_shape() -> Html {
  "<path d='M0-17C3-10 9-6 9 0A9 9 0 0 1-9 0C-9-6-3-10 0-17Z'/>"
}

// The bar's panel reaches above `top` by its `headroom`, to hold the row's highest drop.
fn draw_bar(chart: Chart, index: Int, levels: [Int], top: Int, headroom: Int) -> Html {
  bar = chart.bars[index]
  bar_width = chart.meter.beats * beat_width
  column = index % bars_per_row(chart)
  var parts = List<Html>()
  for beat in bar.first_beat..bar.end_beat { parts.push(draw_beat(chart, index, beat)) }
  for i, drip in bar.drips { parts.push(draw_drip(chart, drip, levels[i])) }

  is_played = music.is_accompanied(chart, index)
  chord = if is_played { music.chord_of(chart, index).title } else { "" }
  name: Text = if chart.bar_number(index) == 0 { "pickup" } else { "{chart.bar_number(index)}" }
  start = in_seconds(chart.beats[bar.first_beat]).to_fixed(2)
  """
    <g class="bar" transform="translate({column * bar_width} {top})">
    <rect width="{bar_width - 4}" height="{headroom + row_height - 14}" y="{-headroom}" rx="6" class="panel"/>
    <text x="10" y="{19 - headroom}" class="small"><tspan class="number">{name}</tspan> · {start} s · {report.bpm_text(chart.bpm(bar))} bpm</text>
    <text x="{bar_width - 14}" y="{19 - headroom}" class="chord end">{chord}</text>
    {parts}</g>

    """
}

// Returns how far across its bar a moment is, given the fraction of its beat that has passed.
fn across(chart: Chart, beat: Int, fraction: F64) -> F64 {
  // The beats are a little narrower than their share, to leave room for a drop on the first.
  18.0 + (F64(chart.count_of(beat)) + fraction) * F64(beat_width - 12)
}

fn draw_beat(chart: Chart, index: Int, beat: Int) -> Html {
  (start, end) = (across(chart, beat, 0.0).to_fixed(1), across(chart, beat, 1.0).to_fixed(1))
  var lines = "M{start} {drip_line}H{end}M{start} {drip_line - 16}v32"
  for part in 1..chart.division.parts {
    x = across(chart, beat, F64(part) / F64(chart.division.parts))
    lines.add("M{x.to_fixed(1)} {drip_line - 5}v10")
  }

  stroke = draw_stroke(music.stroke_at(chart, index, beat))
  "<path d='{lines}' class='grid'/><g transform='translate({start} {band_line})'>{stroke}</g>"
}

fn draw_stroke(stroke: music.Stroke) -> Html {
  bass: Html = "<rect x='-7' y='-4' width='14' height='8' rx='4' class='bass'/>"
  chord: Html = "<path d='M-7-4h14M-7 0h14M-7 4h14' class='strum'/>"
  match stroke {
    :rest => ""
    :root | :fifth => bass
    :chord => chord
    :ending => "{chord}<g transform='translate(0 12)'>{bass}</g>"
  }
}

// A drip is drawn at its subdivision, and a stray where it fell.
fn drip_across(chart: Chart, index: Int) -> F64 {
  spot = chart.spots[index]
  (start, end) = (chart.beats[spot.beat], chart.beats[spot.beat + 1])
  fraction = match spot.part {
    some(part) => F64(part) / F64(chart.division.parts)
    none => F64(chart.drips[index].time - start) / F64(end - start)
  }

  across(chart, spot.beat, fraction)
}

// Returns how far above the line each of a bar's drips is drawn. The first on a subdivision sits on
// the line, at level 0, and any other drop takes the lowest level above it that has room.
fn levels_in(chart: Chart, bar: Bar) -> List<Int> {
  var levels = List<Int>(), last_on_line: Spot? = none
  var rightmost = List<F64>()  // how far across each level is filled, from level 1 up
  for drip in bar.drips {
    spot = chart.spots[drip]
    if spot.part is not none and last_on_line != spot {
      last_on_line = spot
      levels.push(0)
      continue
    }

    x = drip_across(chart, drip)
    free = rightmost.find_where(filled => x - filled >= clearance) else rightmost.size
    if free == rightmost.size { rightmost.push(x) } else { rightmost[free] = x }
    levels.push(free + 1)
  }

  levels
}

fn draw_drip(chart: Chart, index: Int, level: Int) -> Html {
  drip = chart.drips[index]
  kind = if chart.spots[index].part is none { "stray" } else { "water" }
  (x, y) = (drip_across(chart, index).to_fixed(1), drip_line - level * level_height)
  size = (0.35 + 0.85 * drip.strength).to_fixed(2)
  """
    <g class="{kind}" transform="translate({x} {y}) scale({size})"><title>drip {index + 1} at {time_text(drip.time)} s</title>{drop_shape()}</g>

    """
}
