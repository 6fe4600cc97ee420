import ./fixtures { Mark }
import ./drips { Drip }
import ./grid { Division }
import ./meter { Fit, Meter }
import ./taps { any_drips, at }

test "each drip is drawn once" (waits: List<u16>, unit: u8, wanted: Meter?) {
  heard = any_drips(waits, unit)
  found = analysis.analyze(heard, wanted)
  picture = svg(found)
  expect picture.count("<title>") == heard.size
  for number in 1..=heard.size { expect picture.count("<title>drip {number} at") == 1 }
  expect picture.count(`class="bar"`) == found.chart.bars.size
  expect not picture.contains("NaN")
}

test "a drip is drawn on its subdivision, and a stray above where it fell" {
  picture = svg(analysis.analyze([0.0, 0.5, 0.76, 1.0, 1.1, 1.5, 2.0, 2.5].map(time => at(time))))
  expect picture.contains(
    `class="water" transform="translate(132.0 74) scale(1.20)"><title>drip 3 `
  )
  expect picture.contains(
    `class="stray" transform="translate(185.2 44) scale(1.20)"><title>drip 5 `
  )
  expect picture.contains("in threes, but twos and fours score nearly alike.")
}

test "two drips on one beat don't hide each other" {
  picture = svg(analysis.analyze([0.0, 0.0, 0.5, 1.0, 1.5].map(time => at(time))))
  expect picture.contains(`translate(18.0 74) scale(1.20)"><title>drip 1 `)
  expect picture.contains(`translate(18.0 44) scale(1.20)"><title>drip 2 `)
}

// Returns what's between the first `start` and the `end` after it.
fn between(text: Str, start: Str, end: Str) -> Text {
  (_, some(rest)) = text.cut_text(start) else panic("the picture lacks a part")
  rest.cut_text(end).0
}

// Cuts the text at each `start`, and leaves out what's before the first.
fn pieces_from(text: Str, start: Str) -> List<Text> {
  text.split_text(start).map(piece => copy piece).split_off(1)
}

// The bars of a whole picture of this chart.
fn drawn_bars(chart: Chart) -> List<Text> {
  pieces_from(svg(Analysis { ..fixtures.scored(0, 0, 0), chart }), `<g class="bar"`)
}

test "each drip is drawn in its own bar, on its own tick" (
  marks: List<Mark>,
  meter: Meter,
  pickup: u8,
) {
  made = fixtures.sample(marks, meter, pickup, each(Division.all))
  bars = drawn_bars(made.chart)
  for i, place in made.places {
    title = "<title>drip {i + 1} at {(F64(place.drip.time) / 1e6).to_fixed(3)} s<"
    [bar] = bars.filter(drawn => drawn.contains(title)) else panic("not in exactly one bar")
    expect between(bar, `class="number">`, "<")
      == if place.bar == 0 { "pickup" } else { "{place.bar}" }

    drop = bar.lines().first_where(line => line.contains(title)) else panic("it was there")
    fraction = if place.part is some(part) { F64(part) / F64(made.parts) } else { 0.1 }
    x = (18.0 + 76.0 * (F64(place.count) + fraction)).to_fixed(1)
    kind = if place.part is none { "stray" } else { "water" }
    expect drop.contains("class=\"{kind}\" transform=\"translate({x} ")

    // A beat has a long tick, a subdivision a short one, and a stray none.
    expect bar.contains("M{x} 58v32") == (place.part == 0)
    expect bar.contains("M{x} 69v10") == ((place.part else 0) > 0)
  }
}

// A drop as it's drawn. Its tip is less than two radii above its center.
data Drawn { x: F64, y: F64, radius: F64 }

fn Drawn.covers_center_of(self, other: Drawn) -> Bool {
  (other.x - @x).abs() < @radius and -2.0 * @radius < other.y - @y < @radius
}

fn numbers_in(text: Str) -> List<F64> { text.words().filter_map(word => word.to_float()) }

fn drops_in(bar: Str) -> List<Drawn> {
  bar.lines().filter(line => line.contains("<title>")).map(line => {
    drop = line.split_text("<g class=").last() else panic("a drop is a group")
    center = numbers_in(between(drop, "translate(", ")"))
    scale = numbers_in(between(drop, "scale(", ")"))[0]
    outline = if drop.starts_with(`"stray"`) { 1.5 } else { 0.0 }
    Drawn { x: center[0], y: center[1], radius: (9.0 + outline) * scale }
  })
}

fn shows_every_drop(bar: Str) -> Bool {
  drops = drops_in(bar)
  drops.all(drop => drops.count(other => other.covers_center_of(drop)) == 1)
}

test "a faint drip isn't hidden by a strong one just after it" {
  close: List<Drip> = each(
    [at(1.1, 0.1), at(1.105)],
    [at(1.03, 0.1), at(1.035, 0.1), at(1.045)],
    [at(1.1), at(1.1, 0.1), at(1.1)],
  )

  heard = (List.filled_by(12, beat => at(F64(beat) / 2.0)) + close).sorted_by(drip => drip.time)
  expect drawn_bars(analysis.analyze(heard).chart).all(bar => shows_every_drop(bar))
}

// A drip at any point of a beat, and the splashes that follow it, a few milliseconds apart.
data Crowd { beat: u8, offset: u8, splashes: List<u8> }

// Charts these among the drips of a tap that has one on every subdivision.
fn crowded(crowds: [Crowd], meter: Meter, division: Division) -> Chart {
  beats = List.filled_by(19, beat => beat * 512_000)
  var heard = List.filled_by(17 * division.parts, i => at(F64(i) * 0.512 / F64(division.parts)))
  for crowd in crowds.first_items(6) {
    var time = beats[crowd.beat % 16] + Int(crowd.offset) * 2_000
    for splash in crowd.splashes.first_items(6) + [0] {
      heard.push(Drip { time, strength: F64(splash % 3) / 2.0 })
      time += Int(splash / 3) * 500
    }
  }

  chart.lay_out(heard.sorted_by(drip => drip.time), beats, Fit { meter, score: 0, downbeat: 0 })
}

test "no drop is hidden, however the drips crowd together" (crowds: List<Crowd>, meter: Meter) {
  for bar in drawn_bars(crowded(crowds, meter, each(Division.all))) { expect shows_every_drop(bar) }
}

// A bar's panel holds its drops, or the next panel could be painted over them.
fn expect_bars_apart(chart: Chart) {
  picture = svg(Analysis { ..fixtures.scored(0, 0, 0), chart })
  page_height = between(picture, `height="`, `"`).to_int() else panic("there's no height")
  var previous = (0, 0, 0)
  for bar in drawn_bars(chart) {
    corner = between(bar, "translate(", ")").words().filter_map(word => word.to_int())
    [wide, high, y] = [`width="`, `height="`, ` y="`].filter_map(
      name => between(bar, name, `"`).to_int()
    ) else panic("a bar has no panel")
    (left, top, right, bottom) = (corner[0], corner[1] + y, corner[0] + wide, corner[1] + y + high)
    expect top >= previous.2 or (top == previous.1 and left >= previous.0)
    expect left >= 0 and margin + right <= width and header_height <= top and bottom <= page_height
    for drop in drops_in(bar) {
      expect 0.0 < drop.x < F64(wide) and F64(y + 30) < drop.y < F64(y + high)
    }

    previous = (right, top, bottom)
  }
}

test "no bar is drawn over another or off the page" {
  found = analysis.analyze(List.filled_by(each(12, 13, 37), beat => at(F64(beat))), each(Meter.all))
  expect_bars_apart(found.chart)
}

test "a row grows to hold its crowds" (crowds: List<Crowd>, meter: Meter) {
  expect_bars_apart(crowded(crowds, meter, :halves))
}

test "each bar's tempo can be read back, at any pace" (pace: u8) {
  (found, bpms) = fixtures.slowing(pace)
  for i, bar in drawn_bars(found.chart) {
    expect fixtures.is_written_as(bpms[i], between(bar, " s · ", " bpm"))
  }
}

test "a bar is labeled with its start, and with its chord if the band plays" {
  bars = drawn_bars(analysis.analyze(List.filled_by(24, beat => at(F64(beat) + 0.25))).chart)
  for i, chord in ["", "Gm", "C", "F", "Bb", "Gm", "A7", "Dm"] {
    expect between(bars[i], "</tspan> · ", " s") == "{3 * i}.25"
    expect between(bars[i], `class="chord end">`, "<") == chord
  }
}

test "the tempo curve gives each bar's tempo on its axis" (pace: u8) {
  (found, bpms) = fixtures.slowing(pace)
  picture = svg(found)
  axis = pieces_from(picture, `class="small end">`).filter_map(end => end.cut('<').0.to_float())
  points = between(picture, `points="`, `"`).replace(",", " ")
  for i, point in numbers_in(points).chunks(2) {
    expect (point[1] - 12.0 - 100.0 * (axis[0] - bpms[i]) / (axis[0] - axis[1])).abs() < 0.1
  }

  expect numbers_in(points).size == 6
}

test "the faintest drop can be seen, and a stronger one is larger" {
  heard = [at(0.0, 0.0), at(0.5, 0.5), at(1.0, 1.0)]
  fit = Fit { meter: :two, score: 0, downbeat: 0 }
  drops = drops_in(drawn_bars(chart.lay_out(heard, [0, 1_000_000, 2_000_000], fit))[0])
  expect 3.0 <= drops[0].radius < drops[1].radius < drops[2].radius
}

test "the band is drawn on the beats that it plays" (marks: List<Mark>, meter: Meter, pickup: u8) {
  chart = fixtures.sample(marks, meter, pickup, :halves).chart
  notes = music.accompaniment(chart)
  drawn = drawn_bars(chart).flat_map(bar => pieces_from(bar, "class='grid'"))
  expect drawn.size == chart.beats.size - 1
  for beat, shapes in drawn {
    played = notes.filter(note => note.start == chart.beats[beat]).map(note => note.voice)
    expect shapes.contains("class='bass'") == played.has(:bass)
    expect shapes.contains("class='strum'") == played.has(:chord)
  }
}

test "the best meter and its rivals are marked and named, and no other is" {
  (twos, threes, fours) = (each(0, 50, 58, 59), each(0, 50, 58, 59), each(0, 50, 58, 59))
  picture = svg(fixtures.scored(twos, threes, fours))
  headline = between(picture, `class="headline">`, "<")
  for (title, score) in [("twos", twos), ("threes", threes), ("fours", fours)] {
    is_near_top = max(twos, max(threes, fours)) - score <= 8
    row = between(picture, ">{title}</text>", "</g>")
    color = if is_near_top { "water" } else { "muted" }
    expect row.contains("width=\"{2 * score}\" height=\"22\" class=\"{color}\"")
    expect row.ends_with(">{score}</text>")
    expect headline.contains(title) == is_near_top
  }
}

test "marked meters and strays don't look like the others" {
  picture = svg(fixtures.scored(0, 0, 0))
  fills = ["water", "muted", "stray"].map(class => between(picture, ".{class} \{ fill: #", " "))
  expect Set.of(fills).size == 3
}
