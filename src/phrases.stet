// Splits the beats where the tap pauses. Nobody can know how many beats a pause held, so each
// phrase finds its own downbeat, and the pause is then made to fit.
import ./drips { Drip }
import ./grid
import ./tracker { pause_beats }

// The beats from `first_beat` up to `end_beat`.
pub data Phrase { first_beat: Int, end_beat: Int }

pub fn split(drips: [Drip], beats: [Int]) -> List<Phrase> {
  claim result.size > 0 and result[0].first_beat == 0

  var phrases = List<Phrase>(), first_beat = 0, previous = 0
  for drip in drips {
    invariant (phrases.first()?.first_beat else first_beat) == 0

    beat = beats.partition_point(time => time <= drip.time) - 1
    if beat - previous >= pause_beats {
      phrases.push(Phrase { first_beat, end_beat: previous + 1 })
      first_beat = beat
    }

    previous = beat
  }

  phrases + [Phrase { first_beat, end_beat: beats.size - 1 }]
}

// Returns the phrases as they lie in `beats`, which has `added` more at the start than they were
// found in. Each takes in a beat on either side if a double falls there, so it isn't fitted.
pub fn widen(phrases: [Phrase], drips: [Drip], beats: [Int], added: Int) -> List<Phrase> {
  List.filled_by(phrases.size, i => {
    var first_beat = phrases[i].first_beat + added, end_beat = phrases[i].end_beat + added
    if i == 0 { first_beat = 0 } else if has_drip(first_beat - 1, drips, beats) { first_beat -= 1 }
    if i == phrases.size - 1 {
      end_beat = beats.size - 1
    } else if has_drip(end_beat, drips, beats) {
      end_beat += 1
    }

    Phrase { first_beat, end_beat }
  })
}

fn has_drip(beat: Int, drips: [Drip], beats: [Int]) -> Bool {
  drips.get(drips.partition_point(drip => drip.time < beats[beat])) is some(next)
    and next.time < beats[beat + 1]
}

// Returns the beat that the phrase's first named drip is on, counting from the phrase's start. The
// drips' times have to be in order.
pub fn Phrase.named_beat(self, named: [Int], beats: [Int]) -> Int? {
  time = try named.get(named.partition_point(each => each < beats[@first_beat]))
  if time >= beats[@end_beat] { return none }

  // A drip that's a little early is on the next beat, even if that's the first of a pause. Any grid
  // that puts it on a beat agrees with halves about which.
  grid.locate(time, beats, :halves).beat - @first_beat
}

// Gives each pause a beat less, or one or two more, so that every phrase's downbeats fall in line
// with the first's. `downbeats` counts from the start of each phrase.
pub fn join(phrases: [Phrase], downbeats: [Int], beats: [Int], per_bar: Int) -> List<Int> {
  var joined = List<Int>()
  for i, phrase in phrases {
    if i > 0 {
      pause_start = phrases[i - 1].end_beat
      counted = phrase.first_beat - pause_start
      unadjusted = joined.size - 1 + counted + downbeats[i]
      count = counted + (downbeats[0] - unadjusted + 1).floor_mod(per_bar) - 1
      (from, to) = (beats[pause_start], beats[phrase.first_beat])
      for beat in 1..count { joined.push(from + (to - from) * beat / count) }
    }

    joined.extend(beats[phrase.first_beat..phrase.end_beat + 1])
  }

  joined
}
