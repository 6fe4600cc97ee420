// Reads the list of drips.

// Times are whole microseconds, so that the chart and the sound can be exact about them.
pub const second = 1_000_000

// A WAV file holds at most 4 GiB, which is a little over 13.5 hours of our sound.
pub const latest_time = 13 * 3600 * second

pub type Time = Int where 0 <= it <= latest_time

// The strength runs from 0 to 1, where 1 is the strongest drip in the list.
pub data Drip { time: Time, strength: F64 }

pub table Mistake | message: LogLine {
  wrong_fields    | "expected a time in seconds and a strength, as in `1.25 0.8`"
  bad_time        | "the time must be a number of seconds, 0 or more"
  too_late        | "the time is past 13 hours, which is about all that a WAV file holds"
  bad_strength    | "the strength must be a number, 0 or more"
}

pub data BadLine { number: Int, mistake: Mistake }

pub fn in_seconds(time: Int) -> F64 { F64(time) / F64(second) }

// Returns the drips in order of time.
pub fn parse(text: Str) -> List<Drip> {
  var drips = List<Drip>()
  for index, line in text.trim_prefix("\u{feff}").lines() {
    (content, _) = line.cut('#')
    fields = split_fields(content)
    if fields.is_empty() or (drips.is_empty() and is_heading(fields)) { continue }
    drip = parse_drip(fields) catch mistake { fail BadLine { number: index + 1, mistake } }
    drips.push(drip)
  }

  strongest = drips.map(drip => drip.strength).max() else 0.0
  for edit drip in drips {
    drip.strength = if strongest > 0.0 { drip.strength / strongest } else { 1.0 }
  }

  drips.sort_by_int(drip => drip.time)
  drips
}

fn split_fields(line: Str) -> List<Str> {
  if line.has(',') { line.split(',').map(field => field.trim()) } else { line.words().list() }
}

// A spreadsheet's export begins with a row such as "time,strength".
fn is_heading(fields: [Str]) -> Bool {
  fields[0].lower_ascii().starts_with("time") and fields.all(field => field.to_float() is none)
}

fn parse_drip(fields: [Str]) -> Drip {
  match fields {
    [time] | [time, ""] => Drip { time: parse_time(time), strength: 1.0 }
    [time, strength] => Drip { time: parse_time(time), strength: parse_strength(strength) }
    else => fail Mistake.wrong_fields
  }
}

fn parse_time(field: Str) -> Time {
  seconds = field.to_float() else fail Mistake.bad_time
  if seconds < 0.0 { fail Mistake.bad_time }
  (seconds * F64(second)).round().to_int(0, latest_time) else fail Mistake.too_late
}

fn parse_strength(field: Str) -> F64 {
  strength = field.to_float() else fail Mistake.bad_strength
  if strength < 0.0 { fail Mistake.bad_strength }
  strength
}
