// Finds the drips that were named as downbeats, and refuses any that can't begin a bar.
import ./chart { Chart }
import ./drips { Drip, Time, second, time_text }
import ./grid

// A time that was given with --downbeat.
pub type Seconds = F64 where 0.0 <= it and it.is_finite(), "must be a number of seconds, 0 or more"

// How far from that time its drip may be.
const reach = second / 20

// The time that was asked for, and that of the drip that it names.
pub data Named { asked: Seconds, time: Time }

pub type Obstacle =
  | no_drip
  | stray(drip: Time)
  | between_beats(drip: Time)
  | out_of_step(drip: Time, count: Int, earlier: Time)

pub data Unusable { asked: Seconds, obstacle: Obstacle }

pub fn Unusable.message(self) -> Text {
  why = match @obstacle {
    :no_drip => "no drip that isn't a splash is within 0.05 seconds of it"
    :stray(drip) => "the drip at {time_text(drip)} is a stray, and not on a beat"
    :between_beats(drip) => "the drip at {time_text(drip)} is between beats"
    :out_of_step(drip, count, earlier) =>
      "the drip at {time_text(drip)} is on count {count} if a bar begins at {time_text(earlier)}"
  }

  "the downbeat at {@asked} can't be used: {why}"
}

spec fn is_in_order(drips: [Drip]) -> Bool {
  every i, drip in drips {
    every later in i..drips.size { drip.time <= drips[later].time }
  }
}

// Whether a drip fell at this time, no more than 0.05 seconds from the one asked for, and every
// other is further from that, or as near and later.
pub spec fn is_named_by(time: Int, asked: F64, drips: [Drip]) -> Bool {
  (asked * 1e6).round().to_int() is some(wanted)
    and (time - wanted).abs() <= 50_000
    and (any drip in drips { drip.time == time })
    and every drip in drips {
      (drip.time - wanted).abs() > (time - wanted).abs()
        or ((drip.time - wanted).abs() == (time - wanted).abs() and drip.time >= time)
    }
}

// Returns the drips that the times name, in order and once each. The drips have to be in order, and
// without their splashes.
pub fn name(drips: [Drip], asked: [Seconds]) -> List<Named> {
  require every i in 1..drips.size { drips[i - 1].time <= drips[i].time }
  claim if asked.is_empty() { succeeds and result.is_empty() }
  claim if succeeds {
    every seconds in asked {
      any named in result { is_named_by(named.time, seconds, drips) }
    }
  }

  claim if succeeds {
    every named in result {
      any seconds in asked { is_named_by(named.time, seconds, drips) }
    }
  }

  var named = asked.sorted_by(seconds => seconds).map(seconds => name_one(drips, seconds))
  named.dedup_by(each => each.time)
  named
}

fn name_one(drips: [Drip], asked: Seconds) -> Named {
  proved require is_in_order(drips)
  claim if succeeds { is_named_by(result.time, asked, drips) }

  time = (asked * F64(second)).round().to_int(low: 0)
    else fail Unusable { asked, obstacle: :no_drip }
  after = drips.partition_point(drip => drip.time < time)
  neighbors = drips[max(after - 1, 0)..].first_items(2).map(drip => drip.time)
  if neighbors.min_by(near => ((near - time).abs(), near)) is some(nearest)
      and (nearest - time).abs() <= reach {
    return Named { asked, time: nearest }
  }

  fail Unusable { asked, obstacle: :no_drip }
}

// Whether the chart has every drip that fell at this time on the first beat of one of its bars.
pub spec fn begins_a_bar(time: Int, chart: Chart) -> Bool {
  every i, drip in chart.drips {
    if drip.time == time {
      chart.spots[i].part == 0 and (chart.spots[i].beat - chart.downbeat) % chart.meter.beats == 0
    }
  }
}

// Fails unless each of the named drips is on count 1.
pub fn check(chart: Chart, named: [Named]) {
  claim if named.is_empty() { succeeds }
  claim if succeeds {
    every each in named { begins_a_bar(each.time, chart) }
  }

  for i, Named { asked, time } in named {
    spot = grid.locate(time, chart.beats, chart.division)
    part = spot.part else fail Unusable { asked, obstacle: :stray(time) }
    if part != 0 { fail Unusable { asked, obstacle: :between_beats(time) } }

    // A phrase's bars are counted from its first named drip, so this is a later one in its phrase.
    count = chart.count_of(spot.beat) + 1
    if count != 1 {
      fail Unusable { asked, obstacle: :out_of_step(time, count, named[i - 1].time) }
    }
  }
}
