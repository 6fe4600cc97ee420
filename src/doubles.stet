// Of drips that fall together, one is taken to carry the pulse. The others are its doubles.
import ./drips { Drip }
import ./grid { Beats }
import ./phrases { Phrase, Phrasing }

// Drips fall together if they're no more than 37.5 ms apart, a quarter of the shortest beat.
const reach = 37_500

// Takes the drips strongest first, or the earlier of equals, and passes over any that falls
// together with one already taken. The drips have to be in order, and stay so.
pub fn leave_out(drips: [Drip]) -> List<Drip> {
  var taken = List<Drip>(), is_free = List.filled(drips.size, true)
  for i in List.filled_by(drips.size, i => i).sorted_by(i => -drips[i].strength) {
    if not is_free[i] { continue }
    taken.push(drips[i])
    from = drips.partition_point(drip => drip.time < drips[i].time - reach)
    to = drips.partition_point(drip => drip.time <= drips[i].time + reach)
    for near in from..to { is_free[near] = false }
  }

  taken.sorted_by(drip => drip.time)
}

// Makes room for the doubles in the beats and the phrases that were found without them.
pub fn cover(found: Phrasing, taken: [Drip], unsplashed: [Drip]) -> Phrasing {
  // The bars begin where they did, which is a beat further on if one is added before the first.
  claim result.per_bar == found.per_bar and result.downbeats.size == found.downbeats.size
  claim every i, downbeat in found.downbeats {
    result.downbeats[i] == downbeat + beats_added(found.beats, taken, unsplashed)
  }

  var covering = found
  if beats_added(found.beats, taken, unsplashed) == 1 { covering.add_first_beat() }
  covering.beats[0] = min(covering.beats[0], unsplashed[0].time)
  beats = grid.extend_to(covering.beats, unsplashed[unsplashed.size - 1].time)
  Phrasing { ..covering, beats, phrases: widen(covering.phrases, beats, unsplashed) }
}

// How many beats that puts before the pulse's first. A double that's only just ahead of the first
// beat starts it, and needs none, so long as the drips that were on that beat stay on it.
pub fn beats_added(pulse: Beats, taken: [Drip], unsplashed: [Drip]) -> Int {
  leeway = grid.leeway(pulse[1] - pulse[0])
  on_beat = taken.last_where(drip => drip.time - pulse[0] <= leeway)?.time else pulse[0]
  if on_beat - unsplashed[0].time <= leeway { 0 } else { 1 }
}

// A phrase takes in the beat on either side of it if a double falls there, so that fitting the
// pause leaves that beat alone. The last phrase takes in all the beats that follow it.
fn widen(narrow: [Phrase], beats: [Int], drips: [Drip]) -> List<Phrase> {
  List.filled_by(narrow.size, i => {
    var phrase = narrow[i]
    if i > 0 and has_drip(phrase.first_beat - 1, beats, drips) { phrase.first_beat -= 1 }
    if i == narrow.size - 1 {
      phrase.end_beat = beats.size - 1
    } else if has_drip(phrase.end_beat, beats, drips) {
      phrase.end_beat += 1
    }

    phrase
  })
}

fn has_drip(beat: Int, beats: [Int], drips: [Drip]) -> Bool {
  drips.get(drips.partition_point(drip => drip.time < beats[beat])) is some(next)
    and next.time < beats[beat + 1]
}
