import random
import ./fixtures { Mark }
import ./downbeats { Seconds }
import ./grid { Division }
import ./meter { Fit, Meter }
import ./picture
import ./taps { Splash, any_drips, at, random_drips, with_splashes }

test "each drip is one symbol in the text" (waits: List<u16>, unit: u8, wanted: Meter?) {
  heard = any_drips(waits, unit)
  rows = chart_lines(analysis.analyze(heard, wanted).chart)[1..].join("\n")
  expect rows.count("O") + rows.count("o") + rows.count("x") == heard.size
}

fn sentence_for(accents: [F64], wanted: Meter? = none) -> Text {
  heard = List.filled_by(24, beat => at(F64(beat) * 0.6, accents[beat % accents.size]))
  meter_sentence(analysis.analyze(heard, wanted))
}

expect sentence_for([1.0, 0.4]) == "The beats group in twos."
expect sentence_for([1.0, 0.4, 0.7, 0.4]) == "The beats group in fours."

expect sentence_for([1.0, 0.4, 0.75, 0.4])
  == "The beats group in fours, but twos score nearly alike."

expect sentence_for([1.0, 0.4, 0.75, 0.4], :three)
  == "The beats group in fours, but twos score nearly alike. They're charted in threes, as you asked."

test "the report names the best meter and its rivals, and gives every score" {
  (twos, threes, fours) = (each(0, 50, 58, 59), each(0, 50, 58, 59), each(0, 50, 58, 59))
  lines = text(fixtures.scored(twos, threes, fours)).lines().map(line => copy line)
  top = max(twos, max(threes, fours))
  for (title, score) in [("twos", twos), ("threes", threes), ("fours", fours)] {
    expect lines[2].count(title) == if top - score <= 8 { 1 } else { 0 }
    expect score == top or not lines[2].starts_with("The beats group in {title}")
    expect lines[4].contains("{title} ({score})")
  }
}

test "two drips on one beat don't push the columns along" {
  heard = [0.0, 0.01, 0.5, 1.0, 1.5].map(time => at(time))
  expect chart_lines(analysis.analyze(heard).chart)[1].ends_with("| oo. o . o . |")
}

test "more drips than a column holds go on below it" {
  heard = [0.0, 0.004, 0.008, 0.012, 0.016, 0.5, 1.0, 1.5].map(time => at(time))
  expect chart_lines(analysis.analyze(heard).chart) == [
    " bar    start  bpm | 1 & 2 & 3 & | strays",
    "   1     0.00  120 | oo. o . o . |",
    "                   | oo          |",
    "                   | o           |",
    "   2     1.50  120 | o .         |",
  ]
}

test "the columns stay in line past bar 9,999" {
  beats = List.filled_by(20_001, beat => beat * 2_000_000)
  lines = chart_lines(chart.lay_out([at(0.0)], beats, Fit { meter: :two, score: 0, downbeat: 0 }))
  expect lines[0] == "  bar    start  bpm | 1 & 2 & | strays"
  expect lines[10_000] == "10000 39996.00   30 | . . . . |"
  expect lines.all(line => line.find('|') == 20)
}

test "each grid is counted aloud above its columns" {
  (division, heading) = each(
    (Division.halves, "| 1 & 2 & |"),
    (:thirds, "| 1 & a 2 & a |"),
    (:quarters, "| 1 e & a 2 e & a |"),
    (:sixths, "| 1 - - & - - 2 - - & - - |"),
  )

  expect chart_lines(fixtures.sample([], :two, 0, division).chart)[0].contains(heading)
}

// A drip as it's printed. A stray has no column.
data Printed { bar: Int, column: Int?, symbol: Text }

fn in_order(drips: [Printed]) -> List<Printed> {
  drips.sorted_by(drip => (drip.bar, drip.column else -1, drip.symbol[..]))
}

fn read_back(lines: [Text]) -> List<Printed> {
  left = lines[0].find('|') else panic("there's no heading")
  var seen = List<Printed>(), bar = -1
  for line in lines[1..] {
    if line[..4].trim().to_int() is some(number) { bar = number }
    (columns, some(margin)) = line[left + 2..].cut('|') else panic("a row isn't closed")
    for at, symbol in columns.bytes {
      if symbol is not ' ' | '.' {
        seen.push(Printed { bar, column: at / 2, symbol: "{Char(symbol)}" })
      }
    }

    for stray in margin.words() { seen.push(Printed { bar, column: none, symbol: stray }) }
  }

  seen
}

test "each drip is printed in its own bar and column" (
  marks: List<Mark>,
  meter: Meter,
  pickup: u8,
) {
  made = fixtures.sample(marks, meter, pickup, each(Division.all))
  expected = made.places.map(place => {
    symbol: Text = if place.part is none {
      "x{(F64(place.drip.time) / 1e6).to_fixed(3)}"
    } else if place.drip.strength == 1.0 {
      "O"
    } else {
      "o"
    }

    Printed {
      bar: place.bar,
      column: place.part.map(part => place.count * made.parts + part),
      symbol,
    }
  })

  expect in_order(read_back(chart_lines(made.chart))) == in_order(expected)
}

test "the beats that reach a late splash don't change the tempo that the pulse ends at" {
  heard = [0.0, 0.5, 1.0, 1.5, 2.0, 2.55, 3.15, 3.8].map(time => at(time))
  late = Drip { ..at(each(4.5, 9.0), 0.1), is_splash: true }
  expect tempo_sentence(analysis.analyze(heard + [late], :three))
    == "The pulse starts at 120 bpm and ends at 109."
}

test "splashes only add to the report: each is a weak drip or a stray" (
  waits: List<u16>,
  unit: u8,
  added: List<Splash>,
  last_delay: u8,
  wanted: Meter?,
) {
  heard = any_drips(waits, unit)
  all = with_splashes(heard, added, last_delay)
  (plain, found) = (analysis.analyze(heard, wanted), analysis.analyze(all, wanted))
  expect text(found).lines()[1..5] == text(plain).lines()[1..5]

  var printed = read_back(chart_lines(found.chart))
  expect printed.size == all.size
  for drip in read_back(chart_lines(plain.chart)) {
    printed.remove(printed.find(drip) else panic("a splash moved a drip, or changed its symbol"))
  }

  expect printed.all(splash => splash.symbol != "O")
}

test "drips that fall at random aren't passed off as a pulse" {
  var rng = random.new(each(1, 2, 3))
  heard = random_drips(edit rng, 60)
  expect tempo_sentence(analysis.analyze(heard)).starts_with("There's no clear pulse.")
}

expect tempo_sentence(analysis.analyze([at(0.0), at(1.0)]))
  == "The pulse starts at 60 bpm and ends at 60."

test "a very slow pulse isn't said to be 0 bpm" {
  heard = List.filled_by(6, beat => at(F64(beat) * 150.0))
  expect tempo_sentence(analysis.analyze(heard)) == "The pulse starts at 0.40 bpm and ends at 0.40."
}

test "every tempo in the report can be read back, at any pace" (pace: u8) {
  (found, bpms) = fixtures.slowing(pace)
  lines = text(found).lines().map(line => line.words().map(word => copy word))
  expect fixtures.is_written_as(bpms[0], lines[1][4])
  expect fixtures.is_written_as(bpms[2], lines[1][9].trim_suffix("."))
  for i, bpm in bpms {
    expect fixtures.is_written_as(bpm, lines[3][2 + 3 * i])
    expect fixtures.is_written_as(bpm, lines[7 + i][2])
  }

  expect chart_lines(found.chart).all(line => line.find('|') == 19)
}

// One to eight drips, and the pause that parts them from the rest of the tap.
data Burst { size: u8, pause: u8 }

// Returns how far its drips are from the drip across the pause, which lasts from 6 to 19 beats.
fn Burst.beats(self) -> List<F64> {
  List.filled_by(1 + Int(@size) % 8, i => 6.0 + F64(@pause) / 20.0 + F64(i))
}

test "a tap that keeps one tempo between its pauses starts and ends at it" (
  before: Burst?,
  after: List<Burst>,
  pace: u8,
  wanted: Meter?,
  named: u8?,
) {
  bpm = 40 + Int(pace) % 100
  var beats = List.filled_by(18, beat => 30.0 + F64(beat))
  if before is some(burst) {
    beats = burst.beats().reversed().map(beat => 30.0 - beat) + beats
  }

  for burst in after.first_items(2) {
    last = beats[beats.size - 1]
    beats.append(burst.beats().map(beat => last + beat))
  }

  heard = List.filled_by(beats.size, i => at(beats[i] * 60.0 / F64(bpm), [1.0, 0.4, 0.4][i % 3]))
  var asked = List<Seconds>()
  if named is some(pick) { asked.push(in_seconds(heard[Int(pick) % heard.size].time)) }
  found = analysis.analyze(heard, wanted, asked)
  sentence = "starts at {bpm} bpm and ends at {bpm}."
  expect text(found).contains(sentence) and picture.svg(found).contains(sentence)
}

test "a tempo that changes across a pause is still reported, even for a few drips" {
  (first, last) = each((3, 18), (18, 3), (18, 18))
  heard = List.filled_by(first, i => at(0.5 * F64(i)))
    + List.filled_by(last, i => at(15.3 + 0.55 * F64(i)))
  expect tempo_sentence(analysis.analyze(heard, each(Meter.all)))
    == "The pulse starts at 120 bpm and ends at 109."
}

test "a tap that's too short for a full bar starts and ends at its short bars' tempos" {
  heard = [at(1.0, 0.4), at(1.5), at(2.06, 0.4)]
  expect tempo_sentence(analysis.analyze(heard, :four))
    == "The pulse starts at 120 bpm and ends at 107."
}

// Twenty drips can have a pulse by chance, but allowing for hesitations mustn't make that likelier.
test "short lists of random drips seldom have a pulse" {
  var rng = random.new(1)
  lists = List.filled_by(200, _ => random_drips(edit rng, 20, least_gap: 0.04))
  expect lists.count(heard => not analysis.analyze(heard).tempos[0].is_faint()) <= 2
}
