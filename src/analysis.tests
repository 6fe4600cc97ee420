import ./downbeats { Unusable }
import ./drips { in_seconds }
import ./phrases
import ./taps { Splash, Tap, any_drips, at, pausing_tap, with_splashes }

test "splashes change nothing that's found, and the beats go on just far enough to reach them" (
  waits: List<u16>,
  unit: u8,
  added: List<Splash>,
  last_delay: u8,
  wanted: Meter?,
) {
  heard = any_drips(waits, unit)
  all = with_splashes(heard, added, last_delay)
  (plain, found) = (analyze(heard, wanted), analyze(all, wanted))
  expect (found.tempos, found.fits, found.verdict) == (plain.tempos, plain.fits, plain.verdict)
  expect found.chart.meter == plain.chart.meter and found.chart.downbeat == plain.chart.downbeat
  expect found.chart.division == plain.chart.division

  (before, after) = (plain.chart.beats, found.chart.beats)
  pace = before[before.size - 1] - before[before.size - 2]
  expect after.starts_with(before)
  for beat in before.size..after.size { expect after[beat] - after[beat - 1] == pace }
  expect after.size == before.size or all[all.size - 1].time >= after[after.size - 2] - pace / 12
}

fn count_at(charted: Chart, time: Int) -> Int? {
  spot = charted.spots[try charted.drips.find_where(drip => drip.time == time)]
  if spot.part == 0 { charted.count_of(spot.beat) + 1 } else { none }
}

// A tap with a few half beats, strays and pauses, and with doubles that are just ahead of a beat.
fn ragged_tap(drawn: [u8]) -> List<Drip> {
  steps = drawn.first_items(24) + [5, 6, 7, 8]
  var heard = List<Drip>()
  for i, drip in pausing_tap(steps, :brief) {
    time = in_seconds(drip.time)
    if steps[i] % 8 == 1 { heard.push(at(time - 0.02, 0.2)) }
    if steps[i] % 16 == 2 { heard.push(at(time - 0.25, 0.2)) }
    if steps[i] % 16 == 10 { heard.push(at(time - 0.16, 0.2)) }
    heard.push(drip)
  }

  heard
}

test "each phrase is counted from its named drips, or else as it was, or the run is refused" (
  steps: List<u8>,
  offsets: List<u8>,
  picks: List<u8>,
  wanted: Meter?,
) {
  heard = doubled(ragged_tap(steps), offsets)
  times = picks.first_items(each(1, 2, 4)).map(pick => heard[Int(pick) % heard.size].time)
  plain = analyze(heard, wanted)
  per_bar = plain.chart.meter.beats

  // The phrases are numbered by the pauses before them. A double can be a little ahead of one.
  taken = taken_by_rule(heard)
  pulse_beats = pulse.find(taken).beats
  starts = phrases.split(taken, pulse_beats).map(phrase => pulse_beats[phrase.first_beat] - 37_500)
  phrase_at = Map.of(heard, drip => (drip.time, starts.count(start => start <= drip.time)))
  is_usable = times.all(
    one => count_at(plain.chart, one) is not none
      and times.all(
        other => phrase_at.get(one) != phrase_at.get(other)
          or count_at(plain.chart, one) == count_at(plain.chart, other)
      )
  )

  found = analyze(heard, wanted, times.map(time => in_seconds(time))) catch Unusable { .. } {
    expect not is_usable
    return
  }

  expect is_usable and times.all(time => count_at(found.chart, time) == 1)
  expect (found.tempos, found.fits, found.verdict) == (plain.tempos, plain.fits, plain.verdict)
  expect (found.chart.meter, found.chart.division) == (plain.chart.meter, plain.chart.division)
  for i, drip in heard {
    (before, after) = (plain.chart.spots[i], found.chart.spots[i])
    leader = times.first_where(time => phrase_at.get(time) == phrase_at.get(drip.time))
    shift = (count_at(plain.chart, leader else -1) else 1) - 1
    expect found.chart.count_of(after.beat)
      == (plain.chart.count_of(before.beat) - shift).floor_mod(per_bar)
    expect after.part == before.part
    expect found.chart.beats[after.beat] == plain.chart.beats[before.beat]
  }
}

test "splashes change nothing about the bars that a named drip gives" (
  steps: List<u8>,
  pick: u8,
  added: List<Splash>,
) {
  heard = ragged_tap(steps)
  all = with_splashes(heard, added, 1)
  asked: List<Seconds> = [in_seconds(heard[Int(pick) % heard.size].time) + 0.04]
  plain = analyze(heard, none, asked) catch Unusable(refusal) {
    expect analyze(all, none, asked) fails Unusable(again) and again == refusal
    return
  }

  found = analyze(all, none, asked)
  expect found.named == plain.named and found.chart.downbeat == plain.chart.downbeat
  expect found.chart.beats.starts_with(plain.chart.beats)
}

// A slow, plain version of the rule for which drips the pulse is found from.
fn taken_by_rule(heard: [Drip]) -> List<Drip> {
  var taken = List<Drip>()
  for drip in heard
      .filter(drip => not drip.is_splash)
      .sorted_by(drip => (-drip.strength, drip.time)) {
    if taken.all(other => (other.time - drip.time).abs() > 37_500) { taken.push(drip) }
  }

  taken.sorted_by(drip => drip.time)
}

// Which drip another falls near, how many steps of 12.5 ms from it, and how strong it is.
data Neighbor { source: u8, steps: u8, strength: u8 }

test "what's weighed is just what the drips that are taken would give alone" (
  waits: List<u16>,
  unit: u8,
  added: List<Neighbor>,
  wanted: Meter?,
) {
  sources = any_drips(waits.first_items(12), unit)
  near = added.first_items(12).map(neighbor => Drip {
    time: max(
      sources[Int(neighbor.source) % sources.size].time + (Int(neighbor.steps) % 11 - 5) * 12_500,
      0,
    ),
    strength: F64(neighbor.strength % 5) / 4.0,
  })

  heard = (sources + near).sorted_by(drip => drip.time)
  all = with_splashes(heard, [], 1)
  (plain, found) = (analyze(taken_by_rule(all), wanted), analyze(all, wanted))
  expect (found.tempos, found.fits, found.ends) == (plain.tempos, plain.fits, plain.ends)
  expect found.chart.drips == all
}

// Adds a faint drip up to 37.5 ms before or after each drip. The offsets take turns.
fn doubled(heard: [Drip], offsets: [u8]) -> List<Drip> {
  faint = List.filled_by(heard.size, i => {
    offset = try offsets.get(i % max(offsets.size, 1))
    some(Drip { time: heard[i].time + (Int(offset) % 7 - 3) * 12_500, strength: 0.01 })
  })

  (heard + faint.filter_map(drip => drip)).sorted_by(drip => drip.time)
}

test "faint drips beside the real ones change no tempo, meter or count" (
  steps: List<u8>,
  offsets: List<u8>,
  pace: u8,
  wanted: Meter?,
) {
  heard = taken_by_rule(ragged_tap(steps))
    .map(drip => Drip { ..drip, time: drip.time * (50 + Int(pace)) / 100 })
  (plain, found) = (analyze(heard, wanted), analyze(doubled(heard, offsets), wanted))
  expect (found.tempos, found.fits, found.ends) == (plain.tempos, plain.fits, plain.ends)
  for drip in heard {
    expect count_at(found.chart, drip.time) == count_at(plain.chart, drip.time)
  }
}

// The gap is up to two thirds of a beat too long, and has at least four drips on each side.
test "the count runs on through a hesitation, anywhere in an uneven or slowing tap" (
  meter: Meter,
  pace: u8,
  slowing: u8,
  place: u8,
  length: u8,
  seed: u64,
) {
  accents: List<F64> = match meter {
    :two => [1.0, 0.4]
    :three => [1.0, 0.4, 0.4]
    :four => [1.0, 0.4, 0.6, 0.4]
  }

  period = 0.5 * (F64(pace) / 64.0).exp2()
  tap = Tap {
    accents,
    beat_count: 32,
    first_period: period,
    last_period: period * (1.0 + F64(slowing) / 512.0),
    jitter: 0.01,
    long_beat: 3 + Int(place) % 25,
    hesitation: F64(255 - length) / 255.0 * 2.0 / 3.0,
  }

  heard = tap.record(seed).drips
  charted = analyze(heard).chart
  expect charted.beats[..32] == heard.map(drip => drip.time)
  for i, drip in heard { expect count_at(charted, drip.time) == i % meter.beats + 1 }
}

test "both sides of a hesitation keep their tempo, even with just four drips" {
  (before, after) = each((4, 4), (4, 20), (20, 4))
  (bpm, extra) = (each(30.0, 60.0, 120.0), each(0.25, 0.5, 0.666))
  heard = List.filled_by(before + after, i => {
    at((F64(i) + if i < before { 0.0 } else { extra }) * 60.0 / bpm, [1.0, 0.4, 0.4][i % 3])
  })

  measured = analyze(heard, each(Meter.all)).ends
  expect (measured.first_bpm, measured.last_bpm) == (bpm, bpm)
}
