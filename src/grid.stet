// Decides how the beats divide, and which subdivision a drip is on, if any.
import ./drips { Drip }

// A drip is on a subdivision if it's within 1/precision of a beat of it. `counts` is how the parts
// after the first are counted aloud.
pub table Division | parts: Int | precision: Int | title: Str | counts: Str {
  halves           | 2          | 12             | "halves"   | "&"
  thirds           | 3          | 12             | "thirds"   | "&a"
  quarters         | 4          | 16             | "quarters" | "e&a"
  sixths           | 6          | 24             | "sixths"   | "--&--"
}

// The times at which the beats start, and then the time at which the last one ends. The first may
// be before 0, if the drips begin partway through a beat.
pub type Beats = List<Int> where it.size >= 2 and every i in 1..it.size { it[i - 1] < it[i] }

// How far a drip can be from a beat of this length, and still be on it. No grid allows more.
pub fn leeway(length: Int) -> Int { length / 12 }

// `part` counts from 0, which is on the beat. It's none for a stray, which falls during its beat.
pub data Spot { beat: Size, part: Size? }

// What "close" means to a user, as 1/this of a beat. It's apart from the table, which it checks.
spec fn closeness(parts: Int) -> Int {
  if parts == 6 { 24 } else if parts == 4 { 16 } else { 12 }
}

// Whether a moment that's `offset` into a beat is on this part of it. The last part is the end.
spec fn is_on(offset: Int, length: Int, division: Division, part: Int) -> Bool {
  (offset * division.parts - part * length).abs() * closeness(division.parts)
    <= length * division.parts
}

fn nearest_part(offset: Int, length: Int, division: Division) -> Size? {
  require 0 <= offset < length
  claim match result {
    some(part) => part <= division.parts and is_on(offset, length, division, part)
    none => every part in 0..=division.parts { not is_on(offset, length, division, part) }
  }

  // Whatever the table says, the chart never shifts a drip by more than a twelfth of a beat.
  claim if result is some(part) {
    (offset * division.parts - part * length).abs() * 12 <= length * division.parts
  }

  for part in 0..=division.parts {
    distance = (offset * division.parts - part * length).abs()
    if distance * division.precision <= length * division.parts { return part }
  }

  none
}

// Whether the beats reach this time, and it isn't so near their end as to be on the beat after.
pub fn covers(beats: [Int], time: Int) -> Bool {
  if beats.size < 2 { return false }
  (last_start, end) = (beats[beats.size - 2], beats[beats.size - 1])
  beats[0] <= time < end and end - time > leeway(end - last_start)
}

// Whether these are the beats, and then any number more that are each as long as the last of them.
pub spec fn carries_on(longer: [Int], beats: [Int]) -> Bool {
  2 <= beats.size <= longer.size
    and longer[..beats.size] == beats
    and every i in beats.size..longer.size {
      longer[i] - longer[i - 1] == beats[beats.size - 1] - beats[beats.size - 2]
    }
}

// Carries the beats on at their last pace until they cover this time.
pub fn extend_to(beats: Beats, time: Int) -> Beats {
  require beats[0] <= time
  claim carries_on(result, beats)

  pace = beats[beats.size - 1] - beats[beats.size - 2]
  var longer: List<Int> = beats
  while not covers(longer, time) { longer.push(longer[longer.size - 1] + pace) }
  longer
}

spec fn is_during(time: Int, beats: [Int], beat: Int) -> Bool {
  0 <= beat < beats.size - 1 and beats[beat] <= time < beats[beat + 1]
}

spec fn is_at(time: Int, beats: [Int], division: Division, beat: Int, part: Int) -> Bool {
  is_during(time, beats, beat)
    and is_on(time - beats[beat], beats[beat + 1] - beats[beat], division, part)
}

// A drip that's given a subdivision is close to it, and a stray is close to none.
pub spec fn is_true_spot(spot: Spot, time: Int, beats: [Int], division: Division) -> Bool {
  spot.beat < beats.size - 1 and match spot.part {
    some(part) => part < division.parts
      and (is_at(time, beats, division, spot.beat, part)
        or (part == 0 and is_at(time, beats, division, spot.beat - 1, division.parts)))
    none => is_during(time, beats, spot.beat)
      and every part in 0..=division.parts { not is_at(time, beats, division, spot.beat, part) }
  }
}

pub fn locate(time: Int, beats: [Int], division: Division) -> Spot {
  require covers(beats, time)
  claim is_true_spot(result, time, beats, division)

  var beat = 0, after = beats.size - 1
  while after - beat > 1 {
    invariant 0 <= beat < after < beats.size and beats[beat] <= time < beats[after]

    middle = (beat + after) / 2
    if beats[middle] <= time { beat = middle } else { after = middle }
  }

  part = nearest_part(time - beats[beat], beats[beat + 1] - beats[beat], division)
  if part == division.parts { Spot { beat: beat + 1, part: 0 } } else { Spot { beat, part } }
}

pub fn choose_division(drips: [Drip], beats: [Int]) -> Division {
  division = least_lucky_division(drips, beats)
  if division == :thirds and are_nearer_quarters(drips, beats) { :quarters } else { division }
}

// A fine grid would catch half of all strays by luck. So this chooses the one that catches the most
// drips beyond what luck would, and keeps to halves unless another clearly beats both it and luck.
fn least_lucky_division(drips: [Drip], beats: [Int]) -> Division {
  off_beat = drips.filter(drip => locate(drip.time, beats, :halves).part != 0)
  count = F64(off_beat.size)
  Division.all.min_by(division => {
    caught = off_beat.count(drip => locate(drip.time, beats, division).part is not none)

    // The drips that are off the beat fall in five sixths of it.
    share = F64(2 * (division.parts - 1)) / F64(division.precision) * 6.0 / 5.0
    beyond_luck = F64(caught) - count * share
    if division == :halves { -max(beyond_luck, 0.0) } else { count.sqrt() - beyond_luck }
  }) else panic("there are divisions")
}

// A quarter is close enough to a third to be caught by it. This says whether quarters hold every
// drip that thirds do, and those drips lie nearer to them overall.
fn are_nearer_quarters(drips: [Drip], beats: [Int]) -> Bool {
  var gain = 0
  for drip in drips {
    from_third = shift(drip.time, beats, :thirds) else continue
    from_quarter = shift(drip.time, beats, :quarters) else return false
    gain += from_third - from_quarter
  }

  gain > 0
}

// Every grid's number of parts divides this.
const common_parts = 12

// How far a drip is from its subdivision, or none for a stray. It's in microseconds times
// `common_parts`, so that a tie is exact.
fn shift(time: Int, beats: [Int], division: Division) -> Int? {
  spot = locate(time, beats, division)
  part = (try spot.part) * common_parts / division.parts
  (start, end) = (beats[spot.beat], beats[spot.beat + 1])
  ((time - start) * common_parts - (end - start) * part).abs()
}
