import ./doubles
import ./drips { second }
import ./taps { Tap, at }

// Whether the beats are the true ones, to a fifth of a beat, with none added or left out.
fn finds_true_beats(tap: Tap, seed: u64, from_beat: Int = 0) -> Bool {
  recording = tap.record(seed)
  beats = find(doubles.leave_out(recording.drips)).beats
  truth = recording.beats[from_beat..]
  offset = beats.find_min_by(time => (time - truth[0]).abs()) else return false

  // The last two beats may have no drips.
  for i in 0..truth.size - 2 {
    time = beats.get(offset + i) else return false
    if (time - truth[i]).abs() * 5 > truth[i + 1] - truth[i] { return false }
  }

  true
}

test "follows taps that slow down, speed up, crawl or have no accents" {
  tap = each(
    Tap {},
    Tap { first_period: 0.3, last_period: 0.45 },
    Tap { first_period: 0.4, last_period: 1.6 },
    Tap { first_period: 0.4, last_period: 2.4, beat_count: 18 },
    Tap { first_period: 0.9, last_period: 0.5 },
    Tap { first_period: 8.0, last_period: 12.0 },
    Tap { first_period: 45.0, last_period: 60.0 },
    Tap { accents: [1.0] },
    Tap { accents: [1.0, 0.4] },
  )

  expect finds_true_beats(tap, each(1, 2))
}

test "follows a ragged tap with missing beats, halves and strays" {
  tap = Tap { jitter: 0.025, halves: 0.2, missing: 0.1, strays: 0.1 }
  expect finds_true_beats(tap, each(1, 2, 3, 4, 5, 6))
}

test "faint drips between the beats don't double the tempo" {
  bars: List<List<F64>> = [[1.0, 0.5], [1.0, 0.45, 0.5], [1.0, 0.4, 0.7, 0.4]]
  accents = bars[each(0..3)]
  expect finds_true_beats(Tap { accents, halves: 1.0, last_period: each(0.8, 1.3) }, 1)
}

test "a sloppy tap isn't heard at half its speed" {
  tap = Tap { accents: [1.0, 0.9, 0.9], first_period: 1.0, last_period: 1.5, jitter: 0.04 }
  expect finds_true_beats(tap, each(0, 1, 2, 3))
}

test "a slow tap is followed even if it sputters as it's turned on" {
  expect finds_true_beats(Tap { first_period: 10.0, last_period: 13.0, sputters: 9 }, 1)
}

// Returns a slowing tap whose first beat lasts from half a second to about a minute.
fn tap_at(pace: u8) -> Tap {
  period = 0.5 * (F64(pace) / 37.0).exp2()
  Tap { first_period: period, last_period: 1.3 * period, jitter: 0.01 }
}

test "how a tap starts doesn't hide its pulse, at any pace" (pace: u8, sputters: u8, seed: u64) {
  // The sputters run right up to the first beat, so one of them may fairly be heard in its place.
  expect finds_true_beats(Tap { ..tap_at(pace), sputters: sputters % 13 }, seed, from_beat: 1)
}

test "a slow tap is followed even if each drip has two doubles" {
  expect finds_true_beats(Tap { first_period: 3.0, last_period: 4.0, doubles: 2 }, 1)
}

test "doubles don't change a tap's beats, at any pace" (pace: u8, count: u8, seed: u64) {
  expect finds_true_beats(Tap { ..tap_at(pace), doubles: count % 6 }, seed)
}

test "lists each tempo once, best first" {
  tempos = find(Tap { last_period: 0.5, jitter: 0.0 }.record(1).drips).tempos
  expect tempos[0].bpm == 120.0
  expect tempos.count(tempo => 110.0 < tempo.bpm < 130.0) == 1
  expect tempos.any(tempo => tempo.bpm == 60.0)
  expect tempos.map(tempo => -tempo.score).is_sorted()
}

test "a beat starts with its drip, and one with no drip falls between its neighbors" {
  drips = [1.0, 1.5, 2.02, 3.1, 3.65].map(time => at(time))
  expect find(drips).beats
    == [1_000_000, 1_500_000, 2_020_000, 2_560_000, 3_100_000, 3_650_000, 4_200_000]
}

test "a first drip that's well ahead of the beat doesn't drag it" {
  drips = [at(0.88, 0.2)] + List.filled_by(12, beat => at(1.0 + F64(beat) / 2.0))
  beats = find(drips).beats
  expect beats[0] < 600_000 and beats[1] == 1_000_000
}

expect find([]) fails NoPulse {}
expect find([at(1.0)]) fails NoPulse {}
expect find(doubles.leave_out([at(1.0), at(1.0), at(1.001)])) fails NoPulse {}

test "the beats cover any drips at all" (waits: List<u16>, unit: u8) {
  var drips = List<Drip>(), time = 0
  for wait in waits.first_items(30) {
    time += Int(wait) * unit
    drips.push(Drip { time, strength: F64(wait % 5) / 4.0 })
  }

  taken = doubles.leave_out(drips)
  beats = find(taken).beats catch NoPulse {} {
    expect drips.size < 2 or time - drips[0].time < second / 2
    return
  }

  expect taken.all(drip => grid.covers(beats, drip.time))
  grouped = meter.group(beats, meter.find_accents(taken, beats), :three)
  covering = doubles.cover(grouped, taken, drips).beats
  expect drips.all(drip => grid.covers(covering, drip.time))
}

test "follows a hesitation in a tap with halves and strays" {
  tap = Tap { halves: 0.2, strays: 0.1, long_beat: 20, hesitation: each(0.3, 0.5, 0.66) }
  expect finds_true_beats(tap, each(1, 2, 3))
}
