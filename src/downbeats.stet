// Finds the drips that were named as downbeats.
import ./drips { Drip, Time, in_seconds, second }

// A time that was given with --downbeat.
pub type Seconds = F64 where 0.0 <= it and it.is_finite(), "must be a number of seconds, 0 or more"

// How far from that time its drip may be.
const reach = second / 20

// The time that was asked for, and that of the drip that it names.
pub data Named { asked: Seconds, time: Time }

pub type Obstacle = no_drip

pub data Unusable { asked: Seconds, obstacle: Obstacle }

pub fn Unusable.message(self) -> Text {
  why = match @obstacle {
    :no_drip => "no drip that isn't a splash is within 0.05 seconds of it"
  }

  "the downbeat at {@asked} can't be used: {why}"
}

// Returns the drips that the times name, in order and once each. The drips have to be in order, and
// without their splashes.
pub fn name(drips: [Drip], asked: [Seconds]) -> List<Named> {
  var named = asked.sorted_by(seconds => seconds).map(seconds => name_one(drips, seconds))
  named.dedup_by(each => each.time)
  named
}

fn name_one(drips: [Drip], asked: Seconds) -> Named {
  time = (asked * F64(second)).round().to_int(low: 0)
    else fail Unusable { asked, obstacle: :no_drip }
  after = drips.partition_point(drip => drip.time < time)
  neighbors = drips[max(after - 1, 0)..].first_items(2).map(drip => drip.time)
  if neighbors.min_by(near => ((near - time).abs(), near)) is some(nearest)
      and (nearest - time).abs() <= reach {
    return Named { asked, time: nearest }
  }

  fail Unusable { asked, obstacle: :no_drip }
}
