// Of drips that fall together, one is taken to carry the pulse. The others are its doubles.
import ./drips { Drip }
import ./grid { Beats }

// Drips fall together if they're no more than 37.5 ms apart, a quarter of the shortest beat.
const reach = 37_500

// Takes the drips strongest first, or the earlier of equals, and passes over any that falls
// together with one already taken. The drips have to be in order, and stay so.
pub fn leave_out(drips: [Drip]) -> List<Drip> {
  var taken = List<Drip>(), is_free = List.filled(drips.size, true)
  for i in List.filled_by(drips.size, i => i).sorted_by(i => -drips[i].strength) {
    if not is_free[i] { continue }
    taken.push(drips[i])
    from = drips.partition_point(drip => drip.time < drips[i].time - reach)
    to = drips.partition_point(drip => drip.time <= drips[i].time + reach)
    for near in from..to { is_free[near] = false }
  }

  taken.sorted_by(drip => drip.time)
}

// Returns the beats of the drips that were taken, made to cover their doubles too.
pub fn cover(pulse: Beats, taken: [Drip], drips: [Drip]) -> Beats {
  var beats: List<Int> = pulse
  if beats_added(pulse, taken, drips) == 1 { beats.insert(0, 2 * pulse[0] - pulse[1]) }
  beats[0] = min(beats[0], drips[0].time)
  grid.extend_to(beats, drips[drips.size - 1].time)
}

// How many beats that puts before the pulse's first. A double that's only just ahead of the first
// beat starts it, and needs none, so long as the drips that were on that beat stay on it.
pub fn beats_added(pulse: Beats, taken: [Drip], drips: [Drip]) -> Int {
  length = pulse[1] - pulse[0]
  on_beat = taken.last_where(drip => (drip.time - pulse[0]) * 12 <= length)?.time else pulse[0]
  if (on_beat - drips[0].time) * 12 <= length { 0 } else { 1 }
}
