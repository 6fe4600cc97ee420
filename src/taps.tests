// Made-up taps whose true beats are known.
import random
import ./drips { Drip, second }

pub data Tap {
  accents: List<F64> = [1.0, 0.45, 0.5],
  beat_count: Int = 48,
  first_period: F64 = 0.5,
  last_period: F64 = 0.8,
  jitter: F64 = 0.015,    // as a fraction of a beat
  missing: F64 = 0.0,     // the chance that a weak beat has no drip
  halves: F64 = 0.0,      // the chance of a drip halfway through a beat
  strays: F64 = 0.0,      // the chance of a drip anywhere in a beat
  sputters: Int = 0,      // how many quick drips come in the second before the first beat
  doubles: Int = 0,       // how many faint drips follow each beat's, 7 ms apart
  long_beat: Int = 0,     // the beat in which the tap hesitates
  hesitation: F64 = 0.0,  // how much longer that makes it, as a fraction of a beat
}

pub data Recording { drips: List<Drip>, beats: List<Int> }

pub fn at(seconds: F64, strength: F64 = 1.0) -> Drip {
  Drip { time: (seconds * F64(second)).round().to_int() else panic("not a time"), strength }
}

pub fn Tap.record(self, seed: u64) -> Recording {
  var rng = random.new(seed), heard = List<Drip>(), beats = List<Int>(), time = 1.0
  for i in 0..@sputters { heard.push(at(F64(i) / F64(@sputters), 0.3)) }
  for beat in 0..@beat_count {
    period = @first_period * (@last_period / @first_period).pow(F64(beat) / F64(@beat_count))
    count = beat % @accents.size
    beats.push(at(time).time)
    if count == 0 or not rng.chance(@missing) {
      strength = @accents[count] * (0.85 + 0.15 * rng.float())
      fell = max(time + period * @jitter * rng.normal(), 0.0)
      heard.push(at(fell, strength))
      for i in 1..=@doubles { heard.push(at(fell + 0.007 * F64(i), 0.1)) }
    }

    if rng.chance(@halves) {
      heard.push(at(time + period * (0.5 + @jitter * rng.normal()), 0.25))
    }

    if rng.chance(@strays) {
      heard.push(at(time + period * rng.float(), 0.1 + 0.3 * rng.float()))
    }

    time += period * if beat == @long_beat { 1.0 + @hesitation } else { 1.0 }
  }

  Recording { drips: heard.sorted_by(drip => drip.time), beats }
}

// Drips with any spacing and strengths, including ties. The last two ensure that there's a pulse.
pub fn any_drips(waits: [u16], unit: u8) -> List<Drip> {
  var heard = List<Drip>(), time = 0
  for wait in waits.first_items(20) {
    time += Int(wait) * Int(unit) / 4
    heard.push(Drip { time, strength: F64(wait % 5) / 4.0 })
  }

  heard
    + [Drip { time: time + second, strength: 1.0 }, Drip { time: time + 2 * second, strength: 1.0 }]
}

// A step that's a multiple of `one_in` is a pause. These go up to ten seconds, or to two minutes.
pub table Pauses | one_in: u8 | least: F64 | per_step: F64 {
  brief          | 8          | 2.5        | 0.03
  long           | 4          | 3.0        | 0.47
}

// A drip for each step, which comes half a second after the one before unless there's a pause.
pub fn pausing_tap(steps: [u8], pauses: Pauses) -> List<Drip> {
  var heard = List<Drip>(), time = 0.0
  for step in steps {
    time += if step % pauses.one_in == 0 { pauses.least + F64(step) * pauses.per_step } else { 0.5 }
    heard.push(at(time, F64(step % 3 + 1) / 3.0))
  }

  heard
}

// Drips at random times and strengths, with half a second between them on average, plus
// `least_gap`.
pub fn random_drips(edit rng: random.Rng, count: Int, least_gap: F64 = 0.0) -> List<Drip> {
  var time = 0.0
  List.filled_by(count, _ => {
    time += least_gap - 0.5 * (1.0 - rng.float()).ln()
    at(time, rng.float())
  })
}

// Which drip a splash follows, how many 25ths of a second later, and how strong it is beside it.
pub data Splash { source: u8, delay: u8, share: u8 }

// Adds up to ten splashes, and one that follows the last drip by up to ten seconds.
pub fn with_splashes(heard: [Drip], splashes: [Splash], last_delay: u8) -> List<Drip> {
  last = Splash { source: 0, delay: last_delay, share: 255 }
  added = (splashes.first_items(10) + [last]).map(splash => {
    source = heard[heard.size - 1 - Int(splash.source) % heard.size]
    Drip {
      time: source.time + Int(splash.delay % 251) * second / 25,
      strength: source.strength * F64(splash.share) / 255.0,
      is_splash: true,
    }
  })

  (heard + added).sorted_by(drip => drip.time)
}
