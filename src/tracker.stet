// Follows a drifting beat through the drips, from one starting tempo.
//
// Each drip either lands on some part of a beat or is a stray, and which it was may only be clear
// later. So we keep several guesses, and each has a Kalman filter for the beat's time and length.
// Times are in seconds here, and scores are natural logarithms of likelihoods.
import math { tau }
import ./drips { Drip, in_seconds }

// Twelve ticks can express halves, thirds and quarters of a beat.
pub const ticks_per_beat = 12

// A beat lasts from 0.15 s to 10 minutes. Faster drips are subdivisions, and slower ones have
// rests.
pub const shortest_period = 0.15
pub const longest_period = 600.0

// After this many beats without a drip, there's no telling where the beat has got to.
pub const pause_beats = 6

// How much longer a hesitation makes a beat, as a fraction of it. Less than the least can pass for
// jitter. The most is above the two thirds that README.md promises, since jitter can add to that.
const least_hesitation = 0.1
const most_hesitation = 0.8

// These are standard deviations, as fractions of a beat.
const jitter = 0.035  // how far a drip falls from its place
const drift = 0.018   // how much a beat's length changes from one beat to the next
const lurch = 0.15    // how much it changes when someone touches the tap

// How much of each change of tempo is expected to go on.
const slowing_gain = 0.1

const lurch_chance = 0.002
const hesitation_chance = 0.001
const stray_share = 0.08

// A guess is dropped when it's this far behind. That also stops the beat from doubling halfway
// through, as the guesses that lead there have to get worse first.
const margin = 12.0
const max_guesses = 16

// The places in a beat, and how likely each is to have a drip until the tap shows otherwise.
table Place      | tick: Int | chance: F64 {
  beat           | 0         | 0.85
  half           | 6         | 0.25
  third          | 4         | 0.06
  two_thirds     | 8         | 0.08
  quarter        | 3         | 0.04
  three_quarters | 9         | 0.05
}

// A drip that the beat accounts for. The tick counts from the first beat. If the beat resumes with
// it, the time since the landing before says nothing about the tempo.
pub data Landing { time: Int, tick: Int, resumes: Bool = false }

// The score is for one drip, on average, against drips that fall at random.
pub data Track { landings: List<Landing>, score: F64 }

// A drip, and how it compares with those around it.
pub data Onset {
  time: Int,
  wait: F64,  // since the drip before
  usual_gap: F64,
  rank: F64,  // from 0 for the weakest to 1 for the strongest
}

pub fn onsets(drips: [Drip]) -> List<Onset> {
  waits = List.filled_by(drips.size, i => in_seconds(drips[i].time - drips[max(i - 1, 0)].time))
  List.filled_by(drips.size, i => {
    drip = drips[i]
    from = max(i - 8, 0)
    to = min(i + 9, drips.size)
    near = drips[from..to]
    weaker = near.count(other => other.strength < drip.strength)
    equal = near.count(other => other.strength == drip.strength)
    rank = (F64(weaker) + F64(equal) / 2.0) / F64(near.size)
    Onset { time: drip.time, wait: waits[i], usual_gap: usual_gap(waits[from..to]), rank }
  })
}

// This is above the median, so that a splash after every drip doesn't count as the usual gap.
fn usual_gap(waits: [F64]) -> F64 { waits.sorted_by(wait => wait)[waits.size * 2 / 3] }

// When the latest landing was due and how long a beat is, and how unsure we are of them.
// `slowing` is the fraction by which each beat has lately been longer than the one before.
type Filter {
  time: F64,
  period: F64,
  slowing: F64,
  time_variance: F64,
  covariance: F64,
  period_variance: F64,
}

// A filter that has seen one drip, and only roughly knows the period.
fn Filter.starting(time: F64, period: F64) -> Filter {
  Filter {
    time,
    period,
    slowing: 0.0,
    time_variance: (jitter * period).powi(2),
    covariance: 0.0,
    period_variance: (0.07 * period).powi(2),
  }
}

fn Filter.lurched(self) -> Filter {
  Filter { ..self, period_variance: @period_variance + (lurch * @period).powi(2) }
}

fn Filter.advanced(self, beats: F64) -> Filter {
  wander = (drift * @period).powi(2) * beats
  Filter {
    time: @time + beats * @period * (@slowing * beats / 2.0).exp(),
    period: @period * (@slowing * beats).exp(),
    slowing: @slowing,
    time_variance: @time_variance
      + beats * (2.0 * @covariance + beats * (@period_variance + wander / 3.0)),
    covariance: @covariance + beats * (@period_variance + wander / 2.0),
    period_variance: @period_variance + wander,
  }
}

// Returns the filter after a drip at this time, and the logarithm of the drip's probability
// density. Returns none if the drip is too far off to be worth a guess.
fn Filter.corrected(self, time: F64) -> (Filter, F64)? {
  error = time - @time
  variance = @time_variance + (jitter * @period).powi(2)
  surprise = error * error / variance
  time_gain = @time_variance / variance
  period_gain = @covariance / variance
  period = @period + period_gain * error
  if surprise > 16.0 or not (shortest_period <= period <= longest_period) { return none }

  filter = Filter {
    time: @time + time_gain * error,
    period,
    slowing: @slowing + slowing_gain * (period / @period).ln(),
    time_variance: @time_variance * (1.0 - time_gain),
    covariance: @covariance * (1.0 - time_gain),
    period_variance: @period_variance - period_gain * @covariance,
  }

  (filter, -0.5 * (surprise + (tau * variance).ln()))
}

// One way to read the drips so far. `parent` is its place among the guesses for the drip before.
type Guess {
  filter: Filter,
  latest: Landing? = none,
  landed: [Int; 6] = [0; 6],  // how many drips each Place has had
  has_hesitated: Bool = false,
  score: F64 = 0.0,
  parent: Int = 0,
}

// A tap that keeps dripping on a subdivision is expected to go on doing so.
fn Guess.chance(self, place: Place) -> F64 {
  beats = F64(@latest?.tick else 0) / F64(ticks_per_beat)
  (F64(@landed[Int(place)]) / (beats + 3.0)).clamp(place.chance, Place.beat.chance)
}

fn Guess.place_score(self, place: Place, onset: Onset) -> F64 {
  strength_fit = if place == :beat { 0.6 + 0.8 * onset.rank } else { 1.6 - 1.2 * onset.rank }
  chance = @chance(place)
  (chance / (1.0 - chance) * strength_fit * onset.usual_gap).ln()
}

fn Guess.empty_beat_score(self) -> F64 {
  var chance = 1.0
  for place in Place.all { chance *= 1.0 - @chance(place) }
  chance.ln()
}

// A long silence says no more about the tempo than a short one does.
fn Guess.wait_score(self, onset: Onset) -> F64 {
  min(onset.wait, 4.0 * onset.usual_gap) / @filter.period * @empty_beat_score()
}

fn Guess.beats_until(self, onset: Onset) -> F64 {
  (in_seconds(onset.time) - @filter.time) / @filter.period
}

// Adds a guess for each thing that this drip could be. It's one of the `onsets`. Of guesses that
// score the same, the one that's added first wins.
fn Guess.branch(self, onset: Onset, onsets: [Onset], parent: Int, edit guesses: List<Guess>) {
  waited = Guess { ..self, score: @score + @wait_score(onset), parent }
  guesses.push(waited.as_stray())
  if @latest is some(latest) and @beats_until(onset) < F64(pause_beats) {
    if waited.as_hesitation(latest, onset, onsets) is some(late) { guesses.push(late) }
    for place in Place.all { waited.add_landings(place, latest, onset, edit guesses) }
  } else {
    for place in Place.all { guesses.push(waited.as_fresh_start(place, onset)) }
  }
}

fn Guess.as_stray(self) -> Guess { Guess { ..self, score: @score + stray_share.ln() } }

// Reads a drip as falling on this place as the beat goes on, both at its pace and after a lurch.
// Either is left out if the drip is too far off.
fn Guess.add_landings(
  self,
  place: Place,
  latest: Landing,
  onset: Onset,
  edit guesses: List<Guess>,
) {
  landing = Landing { time: onset.time, tick: nearest_tick(place, latest, @beats_until(onset)) }
  if not can_follow(latest, landing) { return }
  beats = F64(landing.tick - latest.tick) / F64(ticks_per_beat)
  placed = @placed_on(place, onset)
  for (prior, cost) in [(@filter, 0.0), (@filter.lurched(), lurch_chance.ln())] {
    (filter, density) = prior.advanced(beats).corrected(in_seconds(onset.time)) else continue
    guesses.push(placed.moved_to(landing, filter, density, cost))
  }
}

// Reads a drip as the first of all, or the first after a pause, which could come anywhere in a
// beat.
fn Guess.as_fresh_start(self, place: Place, onset: Onset) -> Guess {
  tick = @latest.map(latest => nearest_tick(place, latest, @beats_until(onset))) else place.tick
  landing = Landing { time: onset.time, tick, resumes: true }
  filter = Filter.starting(in_seconds(onset.time), @filter.period)
  @placed_on(place, onset).moved_to(landing, filter, density: -@filter.period.ln())
}

// Reads a drip as a beat that came late, if the drips on both sides of it keep to one pace. It's
// scored by the density that it would have had on time.
fn Guess.as_hesitation(self, latest: Landing, onset: Onset, onsets: [Onset]) -> Guess? {
  time = in_seconds(onset.time)
  tick = nearest_tick(:beat, latest, @beats_until(onset) - 0.5)
  landing = Landing { time: onset.time, tick, resumes: true }
  if not can_follow(latest, landing) { return none }
  due = @filter.advanced(F64(tick - latest.tick) / F64(ticks_per_beat))
  if not (least_hesitation < (time - due.time) / due.period < most_hesitation) { return none }

  last_beat =
    @filter.time - @filter.period * F64(latest.tick % ticks_per_beat) / F64(ticks_per_beat)
  if not (keep_pace(onsets, last_beat, -@filter.period) and keep_pace(onsets, time, due.period)) {
    return none
  }

  (_, density) = try due.corrected(due.time)
  filter = Filter { ..due, time, time_variance: (jitter * due.period).powi(2), covariance: 0.0 }
  late = @placed_on(:beat, onset).moved_to(landing, filter, density, cost: hesitation_chance.ln())
  Guess { ..late, has_hesitated: true }
}

// Every landing takes these two steps. The first scores the drip's place in the beat.
fn Guess.placed_on(self, place: Place, onset: Onset) -> Guess {
  var placed = Guess { ..self, score: @score + @place_score(place, onset) }
  placed.landed[Int(place)] += 1
  placed
}

// The second scores its timing. The cost is that of any lurch or hesitation that it took.
fn Guess.moved_to(self, landing: Landing, filter: Filter, density: F64, cost: F64 = 0.0) -> Guess {
  Guess { ..self, filter, latest: landing, score: @score + cost + density }
}

// Whether there's a drip near at least two of the three steps from `start`, forward or back.
fn keep_pace(onsets: [Onset], start: F64, step: F64) -> Bool {
  slack = step.abs() / 8.0
  [1.0, 2.0, 3.0].count(steps => {
    time = start + steps * step
    next = onsets.partition_point(onset => in_seconds(onset.time) < time - slack)
    next < onsets.size and in_seconds(onsets[next].time) <= time + slack
  }) >= 2
}

fn nearest_tick(place: Place, latest: Landing, elapsed_beats: F64) -> Int {
  beat = (F64(latest.tick - place.tick) / F64(ticks_per_beat) + elapsed_beats).round().to_int()
    else panic("a period is never near 0")
  beat * ticks_per_beat + place.tick
}

// Landings are at least a quarter of a beat apart, and at least 5 ms apart for each tick, so the
// beats that are laid between them always move forward.
fn can_follow(earlier: Landing, later: Landing) -> Bool {
  ticks = later.tick - earlier.tick
  ticks >= ticks_per_beat / 4 and later.time - earlier.time >= ticks * 5_000
}

fn Guess.has_same_future(self, other: Guess) -> Bool {
  (some(mine), some(theirs)) = (@latest, other.latest) else return false
  mine.time == theirs.time
    and (mine.tick - theirs.tick) % ticks_per_beat == 0
    and (@filter.period / other.filter.period - 1.0).abs() < 0.02
}

// Returns the guesses that are worth keeping, best first.
fn best_guesses(take guesses: List<Guess>) -> List<Guess> {
  best = guesses.map(guess => guess.score).max() else panic("a drip can always be a stray")
  guesses.retain(guess => guess.score > best - margin)
  guesses.sort_by(guess => -guess.score)
  var kept = List<Guess>()
  for guess in guesses {
    if kept.size == max_guesses { break }
    if not kept.any(better => better.has_same_future(guess)) { kept.push(guess) }
  }

  kept
}

// Returns the most plausible reading of the drips, if a beat starts at about `period` seconds.
pub fn follow(onsets: [Onset], period: F64) -> Track {
  start = Guess { filter: Filter.starting(0.0, period) }
  var guesses: List<Guess> = [start], history = List<List<(Int, Landing?)>>()
  for onset in onsets {
    var branches = List<Guess>()
    for parent, guess in guesses { guess.branch(onset, onsets, parent, edit branches) }
    guesses = best_guesses(branches)
    history.push(guesses.map(guess => (guess.parent, guess.latest)))
  }

  var landings = List<Landing>(), chosen = 0
  for step in reverse history {
    (parent, latest) = step[chosen]
    if latest is some(landing) and landings.last() != latest { landings.push(landing) }
    chosen = parent
  }

  // One hesitation doesn't count against a tempo, or half of it would gain by hardly noticing.
  score = guesses[0].score - if guesses[0].has_hesitated { hesitation_chance.ln() } else { 0.0 }

  // Drips that fall at random would score -1 each.
  Track { landings: landings.reversed(), score: score / F64(max(onsets.size, 1)) + 1.0 }
}
