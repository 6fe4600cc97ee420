// Weighs the possible tempos, and lays out the beats of the most plausible.
import ./drips { Drip, in_seconds }
import ./grid { Beats }
import ./meter
import ./stretches
import ./tracker { Landing, Onset, ticks_per_beat }

// A tempo that was weighed. `bpm` is its median, and a clear pulse scores from 2 to 4.
pub data Tempo { bpm: F64, score: F64 }

// The tempos come best first, and the beats and their stretches belong to the best.
pub data Pulse { tempos: List<Tempo>, beats: Beats, stretches: List<Beats> }

// Drips that fall at random score about 0, even at their best tempo.
pub fn Tempo.is_faint(self) -> Bool { @score < 1.0 }

pub data NoPulse {}

// Every drip falls within the beats that this returns. The drips have to be in order, and
// without their doubles.
pub fn find(drips: [Drip]) -> Pulse {
  if drips.size < 2 { fail NoPulse {} }
  onsets = tracker.onsets(drips)
  var tempos = List<Tempo>(), best: (F64, List<Landing>, Beats)? = none
  for period in starting_periods(onsets) {
    track = tracker.follow(onsets, period)
    if track.landings.size < 2 { continue }
    beats = lay_beats(track.landings, drips[0].time, drips[drips.size - 1].time)
    bpm = median_bpm(track.landings)
    score = track.score + accent_fit(drips, beats) - awkwardness(bpm)
    tempos.push(Tempo { bpm, score })
    if best is some((best_score, _, _)) and best_score >= score { continue }
    best = (score, track.landings, beats)
  }

  (_, landings, beats) = best else fail NoPulse {}
  Pulse { tempos: distinct(tempos), beats, stretches: stretches.split(landings, beats) }
}

// These are close enough together that the tracker finds any tempo between two of them.
// The first few drips may be quicker than the tap itself, so they don't set the slowest alone.
fn starting_periods(onsets: [Onset]) -> List<F64> {
  gaps = onsets.map(onset => onset.usual_gap)
  median = gaps.sorted_by(gap => gap)[gaps.size / 2]
  slowest = (max(gaps[0], median) * 1.3).clamp(2.0, tracker.longest_period)
  var periods = List<F64>(), period = 0.2
  while period <= slowest {
    periods.push(period)
    period *= 1.15
  }

  periods
}

fn median_bpm(landings: [Landing]) -> F64 {
  periods = List.filled_by(landings.size - 1, i => {
    (earlier, later) = (landings[i], landings[i + 1])
    in_seconds(later.time - earlier.time) * F64(ticks_per_beat) / F64(later.tick - earlier.tick)
  })

  60.0 / periods.sorted_by(period => period)[periods.size / 2]
}

// Timing alone can't tell a beat from one that's twice as fast. The better one has the strong drips
// on it, and falls into bars.
fn accent_fit(drips: [Drip], beats: [Int]) -> F64 {
  on_beats = meter.strengths(drips, beats).map(strength => strength * strength).sum()
  in_all = drips.map(drip => drip.strength * drip.strength).sum()
  fits = meter.weigh(meter.find_accents(drips, beats))
  grouping = F64(meter.judge(fits).best.score) / 100.0

  // A handful of drips can be made to group in some meter or other.
  trust = min(F64(drips.size) / 8.0, 1.0)
  if in_all > 0.0 { on_beats / in_all * (1.0 + 1.2 * grouping * trust) } else { 0.0 }
}

// People hear a beat most readily near 100 a minute, and hear faster drips as subdivisions. Slow
// tempos are let off lightly, since a slowing tap is expected to reach them.
fn awkwardness(bpm: F64) -> F64 {
  octaves = (bpm / 100.0).log2()
  if octaves > 0.0 { 0.9 * octaves * octaves } else { -0.2 * octaves }
}

// Many starting periods lead to the same tempo. This keeps the best score for each, best first.
fn distinct(tempos: [Tempo]) -> List<Tempo> {
  var kept = List<Tempo>()
  for tempo in tempos.sorted_by(tempo => -tempo.score) {
    if kept.all(better => (tempo.bpm / better.bpm).ln().abs() > 0.1) { kept.push(tempo) }
  }

  kept
}

// A beat that has a drip on it starts exactly with that drip, so that the two never sound apart.
fn lay_beats(landings: [Landing], first_time: Int, last_time: Int) -> Beats {
  var beat = 0
  while time_of_beat(landings, beat) > first_time { beat -= 1 }
  (start, next) = (time_of_beat(landings, beat), time_of_beat(landings, beat + 1))

  // A first drip that's only just ahead of a beat starts it, and doesn't need an empty one before.
  is_just_ahead = next - first_time <= grid.leeway(next - start)
  if is_just_ahead { beat += 1 }
  var beats: List<Int> = [if is_just_ahead { first_time } else { start }]
  while not grid.covers(beats, last_time) {
    beat += 1
    beats.push(time_of_beat(landings, beat))
  }

  beats
}

// Interpolates between the landings on each side, or beyond the ends, carries on from the last two.
fn time_of_beat(landings: [Landing], beat: Int) -> Int {
  tick = beat * ticks_per_beat
  after = landings.partition_point(landing => landing.tick <= tick).clamp(1, landings.size - 1)
  (earlier, later) = (landings[after - 1], landings[after])
  earlier.time + (later.time - earlier.time) * (tick - earlier.tick) / (later.tick - earlier.tick)
}
