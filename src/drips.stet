// Reads the list of drips.

// Times are whole microseconds, so that the chart and the sound can be exact about them.
pub const second = 1_000_000

// A WAV file holds at most 4 GiB, which is a little over 13.5 hours of our sound.
pub const latest_time = 13 * 3600 * second

pub type Time = Int where 0 <= it <= latest_time

// The strength runs from 0 to 1, where 1 is the strongest drip in the list. A splash is heard
// and charted like any other drip, but has no say in the pulse.
pub data Drip { time: Time, strength: F64, is_splash: Bool = false }

pub table Mistake | message: LogLine {
  wrong_fields    | "expected a time in seconds and a strength, as in `1.25 0.8`"
  bad_time        | "the time must be a number of seconds, 0 or more"
  too_late        | "the time is past 13 hours, which is about all that a WAV file holds"
  bad_strength    | "the strength must be a number, 0 or more"
  doubtful_comma  | "this could be one number or two: write decimal points, or add the heading `time,strength`"
}

pub data BadLine { number: Int, mistake: Mistake }

// A drip's line, without its comment or the spaces at its ends.
data Line { number: Int, content: Str }

pub fn in_seconds(time: Int) -> F64 { F64(time) / F64(second) }

// How a drip's time is written, wherever it's shown.
pub fn time_text(time: Time) -> Text { in_seconds(time).to_fixed(3) }

// Returns the drips in order of time.
pub fn parse(text: Str) -> List<Drip> {
  var drips = List<Drip>(), lines = List<Line>(), has_comma_in_heading = false
  for index, line in text.trim_prefix("\u{feff}").lines() {
    (content, _) = line.cut('#')
    fields = split_fields(content)
    if fields.is_empty() { continue }
    if drips.is_empty() and is_heading(fields) {
      if content.has(',') { has_comma_in_heading = true }
      continue
    }

    drip = parse_drip(fields) catch mistake { fail BadLine { number: index + 1, mistake } }
    drips.push(drip)
    lines.push(Line { number: index + 1, content: content.trim() })
  }

  if not has_comma_in_heading and find_doubtful_comma(lines) is some(number) {
    fail BadLine { number, mistake: :doubtful_comma }
  }

  strongest = drips.map(drip => drip.strength).max() else 0.0
  for edit drip in drips {
    drip.strength = if strongest > 0.0 { drip.strength / strongest } else { 1.0 }
  }

  drips.sort_by_int(drip => drip.time)
  drips
}

fn split_fields(line: Str) -> List<Str> {
  if line.has(',') { line.split(',').map(field => field.trim()) } else { line.words().list() }
}

// A spreadsheet's export begins with a row such as "time,strength".
fn is_heading(fields: [Str]) -> Bool {
  fields[0].lower_ascii().starts_with("time") and fields.all(field => field.to_float() is none)
}

// Returns the number of the first line whose comma may be a decimal one, as in `1,5`.
fn find_doubtful_comma(lines: [Line]) -> Int? {
  if lines.any(line => line.content.has('.')) { return none }
  if lines.first_where(line => is_digit_pair(line.content)) is some(line) { return line.number }

  // A column of times could also be written in such forms as `1,5E+00`.
  if lines.any(line => line.content.replace(",", ".").to_float() is none) { return none }
  lines.first_where(line => line.content.trim_suffix(",").has(','))?.number
}

fn is_digit_pair(content: Str) -> Bool {
  (before, some(after)) = content.cut(',') else return false
  [before, after].all(field => not field.is_empty() and field.bytes.all(c => c.is_digit()))
}

fn parse_drip(fields: [Str]) -> Drip {
  match fields {
    [time] | [time, ""] => Drip { time: parse_time(time), strength: 1.0 }
    [time, strength] => Drip { time: parse_time(time), strength: parse_strength(strength) }
    else => fail Mistake.wrong_fields
  }
}

fn parse_time(field: Str) -> Time {
  seconds = field.to_float() else fail Mistake.bad_time
  if seconds < 0.0 { fail Mistake.bad_time }
  (seconds * F64(second)).round().to_int(0, latest_time) else fail Mistake.too_late
}

fn parse_strength(field: Str) -> F64 {
  strength = field.to_float() else fail Mistake.bad_strength
  if strength < 0.0 { fail Mistake.bad_strength }
  strength
}
