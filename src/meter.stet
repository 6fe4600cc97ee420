// Decides whether the beats group in twos, threes or fours.
import ./drips { Drip }
import ./grid { Beats }
import ./phrases { Phrase, Phrasing }

// A tie goes to the meter that's listed first, so drips with no accents become a waltz.
pub table Meter | beats: Int | title: Str {
  three         | 3          | "threes"
  two           | 2          | "twos"
  four          | 4          | "fours"
}

claim Meter.two.beats == 2 and Meter.three.beats == 3 and Meter.four.beats == 4

// The percentage of the variation in the beats' accents that a meter explains.
pub type Score = Int where 0 <= it <= 100

// `downbeat` is the first beat that begins a bar.
pub data Fit { meter: Meter, score: Score, downbeat: Size } where downbeat < meter.beats

// The rivals are the other meters that score nearly as well as the best.
pub data Verdict { best: Fit, rivals: List<Fit> }

// How much each beat stands out, in a list for each phrase.
pub data Accents { phrases: List<Phrase>, by_phrase: List<List<F64>> }
  where phrases.size > 0 and phrases[0].first_beat == 0

const nearly_alike = 8

// The best has the highest score, and its rivals are exactly the other meters within 8 points.
pub spec fn is_fair(verdict: Verdict, fits: [Fit]) -> Bool {
  fits.has(verdict.best)
    and (every fit in fits { fit.score <= verdict.best.score })
    and (every rival in verdict.rivals { fits.has(rival) })
    and every fit in fits {
      verdict.rivals.has(fit)
        == (fit.meter != verdict.best.meter and verdict.best.score - fit.score <= 8)
    }
}

pub fn judge(fits: [Fit]) -> Verdict {
  require fits.size > 0
  claim is_fair(result, fits)

  best = fits.min_by(fit => -fit.score) else panic("there's at least one fit")
  rivals = fits.filter(fit => fit.meter != best.meter and fit.score >= best.score - nearly_alike)
  Verdict { best, rivals }
}

pub fn find_accents(drips: [Drip], beats: [Int]) -> Accents {
  found = phrases.split(drips, beats)
  by_phrase =
    found.map(phrase => accents_of(strengths(drips, beats[phrase.first_beat..phrase.end_beat + 1])))

  Accents { phrases: found, by_phrase }
}

// Returns how well each meter fits, in the order of `Meter.all`.
pub fn weigh(accents: Accents) -> List<Fit> {
  claim result.map(fit => fit.meter) == [:three, :two, :four]

  Meter.all.map(meter => fit(meter, accents.by_phrase))
}

// Groups the beats that the accents were found on into bars. Each phrase goes by its own accents.
pub fn group(beats: Beats, accents: Accents, meter: Meter) -> Phrasing {
  claim result.beats == beats and result.per_bar == meter.beats and result.downbeats.size > 0
  claim if weigh(accents) returns fits {
    every fit in fits {
      if fit.meter == meter { result.downbeats[0] == fit.downbeat }
    }
  }

  downbeats = List.filled_by(accents.phrases.size, i => {
    accents.phrases[i].first_beat + best_downbeat(meter, accents.by_phrase[i])
  })

  Phrasing { beats, per_bar: meter.beats, phrases: accents.phrases, downbeats }
}

// Returns the strength of the strongest drip on each beat, or 0 if it has none.
pub fn strengths(drips: [Drip], beats: [Int]) -> List<F64> {
  List.filled_by(beats.size - 1, beat => {
    reach = grid.leeway(beats[beat + 1] - beats[beat])
    from = drips.partition_point(drip => drip.time < beats[beat] - reach)
    to = drips.partition_point(drip => drip.time <= beats[beat] + reach)
    drips[from..to].map(drip => drip.strength).max() else 0.0
  })
}

// Measures each beat against the strong ones among the twelve around it, so that a tap that fades
// keeps its accents. The upper quartile and the cap stop one freak drip from drowning the rest.
fn accents_of(strengths: [F64]) -> List<F64> {
  width = min(12, strengths.size)
  List.filled_by(strengths.size, beat => {
    if strengths[beat] == 0.0 { return 0.0 }
    from = (beat - width / 2).clamp(0, strengths.size - width)
    near = strengths[from..from + width].filter(each => each > 0.0).sorted_by(each => each)
    min(strengths[beat] / near[near.size * 3 / 4], 1.5)
  })
}

// `heard` has the accents of each phrase.
fn fit(meter: Meter, heard: [List<F64>]) -> Fit {
  expected = heard.flat_map(phrase => stresses(meter, best_downbeat(meter, phrase), phrase.size))
  likeness = correlation(heard.flat_map(phrase => phrase), expected)
  score = (max(likeness, 0.0).powi(2) * 100.0).round().to_int(0, 100)
    else panic("a correlation is at most 1")
  Fit { meter, score, downbeat: best_downbeat(meter, heard[0]) }
}

fn best_downbeat(meter: Meter, accents: [F64]) -> Int {
  List
      .filled_by(meter.beats, downbeat => stresses(meter, downbeat, accents.size))
      .find_min_by(expected => -correlation(accents, expected))
    else panic("a bar has beats")
}

// How strong each beat should be. Four has a lesser stress halfway through the bar.
fn stresses(meter: Meter, downbeat: Int, beat_count: Int) -> List<F64> {
  List.filled_by(beat_count, beat => {
    count = (beat - downbeat).floor_mod(meter.beats)
    if count == 0 { 1.0 } else if meter == :four and count == 2 { 0.3 } else { 0.0 }
  })
}

fn correlation(xs: [F64], ys: [F64]) -> F64 {
  // This keeps differences of a percent or so, which nobody would hear, from counting as accents.
  floor = 1e-4
  covariance(xs, ys) / ((covariance(xs, xs) + floor) * (covariance(ys, ys) + floor)).sqrt()
}

fn covariance(xs: [F64], ys: [F64]) -> F64 {
  (x_mean, y_mean) = (mean(xs), mean(ys))
  mean(List.filled_by(xs.size, i => (xs[i] - x_mean) * (ys[i] - y_mean)))
}

fn mean(xs: [F64]) -> F64 { xs.sum() / F64(xs.size) }
