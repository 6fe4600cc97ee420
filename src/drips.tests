test "drips are sorted, and their strengths are measured against the strongest" {
  expect parse("1.5 40\n0.25\t80\n1.5 0\n") == [
    Drip { time: 250_000, strength: 1.0 },
    Drip { time: 1_500_000, strength: 0.5 },
    Drip { time: 1_500_000, strength: 0.0 },
  ]
}

test "a spreadsheet's export, comments and a missing strength are read" {
  expect parse("\u{feff}Time,Strength\r\n# kitchen\r\n\r\n1, 0.5 # faint\r\n2\r\n")
    == [Drip { time: 1_000_000, strength: 0.5 }, Drip { time: 2_000_000, strength: 1.0 }]
}

test "a spreadsheet's empty cell is a strength that's left out" {
  expect parse("1,0.5\n2,\n") == parse("1,0.5\n2\n")
}

test "a line with numbers isn't passed over as a heading" {
  expect parse("time 0.5 9\n1 4\n2 4") fails BadLine { number: 1, mistake: :wrong_fields }
}

expect parse("") == []
expect parse("46800 0") == [Drip { time: latest_time, strength: 1.0 }]
expect parse("1 1\n\n1 2 3") fails BadLine { number: 3, mistake: :wrong_fields }
expect parse("-0.1 1") fails BadLine { number: 1, mistake: :bad_time }
expect parse("1 1\ntime 1") fails BadLine { number: 2, mistake: :bad_time }
expect parse("46800.001 1") fails BadLine { number: 1, mistake: :too_late }
expect parse("1e308 1") fails BadLine { number: 1, mistake: :too_late }
expect parse("1 nan") fails BadLine { number: 1, mistake: :bad_strength }
expect parse("1 -6") fails BadLine { number: 1, mistake: :bad_strength }

// A decimal comma mustn't be read as a time of 1 and a strength of 5.
expect parse("1,5 3") fails BadLine { number: 1, mistake: :bad_strength }

test "every time that's written is read back to the microsecond" (times: List<Time>) {
  text = times.map(time => "{time / second}.{(time % second).zero_pad(6)} 1\n").join("")
  expect parse(text).map(drip => drip.time) == times.sorted()
}

test "a list reads alike however its fields are set apart" (rows: List<(Time, u8?)>) {
  (between, after) = each((" ", ""), ("\t", " # a, b"), (",", ""), (" , ", "\r"), (",", "#"))
  var plain = "", spaced = ""
  for (time, strength) in rows {
    plain.add("{in_seconds(time)} {strength else 1}\n")
    spaced.add("{in_seconds(time)}{between}{strength.map(given => "{given}") else ""}{after}\n")
  }

  // Without a decimal point, it takes a heading to show that a comma isn't one.
  heading = if plain.has('.') { "" } else { "time{between}strength\n" }
  expect parse("{heading}{spaced}") == parse(plain)
}

type Notation = short | fixed | signed | scientific

fn with_decimal_comma(time: Time, notation: Notation) -> Text {
  fixed = "{time / second},{(time % second).zero_pad(6)}"
  match notation {
    :short => if time % second == 0 { "{time / second}" } else { fixed }
    :fixed => fixed
    :signed => "+{fixed}"
    :scientific => "{time / second / 10},{(time % (10 * second)).zero_pad(7)}E+01"
  }
}

fn refused_line(text: Str) -> Int? {
  _ = parse(text) catch bad { return bad.number }
  none
}

test "a column of times is read as it was meant, or refused at its first comma" (
  times: List<Time>,
) {
  notation = each(Notation.all)
  heading = each("", "\u{feff}Time", "time in sec.", "time # and, later, strength", "# 1.5,2")
  (before, after) = each(("", ""), (" \t", " \r"), ("", " # no. 2, faint"))
  written = times.map(time => with_decimal_comma(time, notation))
  text = "{heading}\n" + written.map(time => "{before}{time}{after}\n").join("")
  if written.find_where(time => time.has(',')) is some(index) {
    expect refused_line(text) == index + 2
  } else {
    expect parse(text).map(drip => drip.time) == times.sorted()
  }
}

test "one doubtful comma is enough, whatever the other lines are" {
  other = each("1 9", "1, 9", "1,", "1,9e0", "1 9 # 0.5")
  list = "time strength\n{other}\n2,5\n3,5"
  expect parse(list) fails BadLine { number: 3, mistake: :doubtful_comma }
}

test "a heading with a comma, or a decimal point on any drip's line, settles the commas" {
  list = each("time,strength\n1,8\n2,4", "1.0,8\n2,4", "1,8\n2,4.0", "1,8\n2. 4")
  expect parse(list)
    == [Drip { time: 1_000_000, strength: 1.0 }, Drip { time: 2_000_000, strength: 0.5 }]
}

test "a comma that can't be a decimal one needs no heading" {
  expect parse(each("1, 8\n2 ,4", "1 8\n2,4e0")) == parse("1 8\n2 4")
  expect parse("1,\n2,") == parse("1\n2")
}

type Field = heading | label | number

test "every line with a number is a drip, or else the list is refused" (lines: List<List<Field>>) {
  between = each(" ", ",")
  written = lines.first_items(3).map(fields => {
    fields.first_items(3).map(field => ["Time", "strength", "1.5"][Int(field)]).join(between)
  })

  read = parse(written.join("\n")) catch BadLine { .. } { return }
  expect read.size == written.count(line => line.contains("1.5"))
}

test "13 hours of drips, ten to a second, are all read" {
  set_time_limit(120s)
  times = List.filled_by(468_001, tenths => tenths * 100_000)
  text = times.map(time => "{time / second}.{time % second / 100_000} 1\n").join("")
  expect parse(text).map(drip => drip.time) == times
}

// The proof that no note is silent takes this for granted.
test "strengths on any scale come out from 0 to 1" (strengths: List<F64>) {
  text = strengths.filter(each => each.is_finite()).map(each => "1 {each.abs()}\n").join("")
  expect parse(text).all(drip => 0.0 <= drip.strength <= 1.0)
}

expect parse("1 1e999") fails BadLine { number: 1, mistake: :bad_strength }
