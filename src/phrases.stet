// Splits the beats into phrases, which are the runs that the bars are counted through. Nobody can
// know how many beats a pause held, so each phrase has its own downbeat, and the pause is then made
// to fit. stretches.stet says how a phrase differs from a stretch.
import ./drips { Drip }
import ./grid { Beats }
import ./tracker { pause_beats }

// The beats from `first_beat` up to `end_beat`.
pub data Phrase { first_beat: Int, end_beat: Int }

// Beats in which each phrase has its own bar lines, until they're joined. The phrases and the
// downbeats both number the beats by their positions in this one list.
pub data Phrasing {
  beats: Beats,
  per_bar: Int,
  phrases: List<Phrase>,
  downbeats: List<Int>,  // for each phrase, any beat that begins one of its bars
}

pub fn split(drips: [Drip], beats: [Int]) -> List<Phrase> {
  claim result.size > 0 and result[0].first_beat == 0

  var phrases = List<Phrase>(), first_beat = 0, previous = 0
  for drip in drips {
    invariant (phrases.first()?.first_beat else first_beat) == 0

    beat = beats.partition_point(time => time <= drip.time) - 1
    if beat - previous >= pause_beats {
      phrases.push(Phrase { first_beat, end_beat: previous + 1 })
      first_beat = beat
    }

    previous = beat
  }

  phrases + [Phrase { first_beat, end_beat: beats.size - 1 }]
}

// Gives the first phrase another beat at its start, as long as the one after it.
pub fn Phrasing.add_first_beat(edit self) {
  @beats.insert(0, 2 * @beats[0] - @beats[1])
  @phrases = @phrases.map(phrase => Phrase {
    first_beat: phrase.first_beat + 1,
    end_beat: phrase.end_beat + 1,
  })

  @phrases[0].first_beat = 0
  @downbeats = @downbeats.map(beat => beat + 1)
}

// Counts each phrase that has a named drip from the first of them. The times have to be in order.
pub fn Phrasing.counted_from(self, named: [Int]) -> Phrasing {
  downbeats =
    List.filled_by(@phrases.size, i => @phrases[i].named_beat(named, @beats) else @downbeats[i])

  Phrasing { ..self, downbeats }
}

// Returns the beat that the phrase's first named drip is on.
fn Phrase.named_beat(self, named: [Int], beats: [Int]) -> Int? {
  time = try named.get(named.partition_point(each => each < beats[@first_beat]))
  if time >= beats[@end_beat] { return none }

  // A drip that's a little early is on the next beat, even if that's the first of a pause. Any grid
  // that puts it on a beat agrees with halves about which.
  grid.locate(time, beats, :halves).beat
}

// The first beat that begins a bar. Joining the phrases doesn't change it.
pub fn Phrasing.first_downbeat(self) -> Int { @downbeats[0] % @per_bar }

// Returns beats that whole bars run through. Each pause is given a beat less, or one or two more,
// so that every phrase's downbeats fall in line with the first's.
pub fn Phrasing.join(self) -> List<Int> {
  var joined = List<Int>()
  for i, phrase in @phrases {
    if i > 0 {
      pause_start = @phrases[i - 1].end_beat
      counted = phrase.first_beat - pause_start
      unadjusted = joined.size - 1 + @downbeats[i] - pause_start
      count = counted + (@downbeats[0] - unadjusted + 1).floor_mod(@per_bar) - 1
      (from, to) = (@beats[pause_start], @beats[phrase.first_beat])
      for beat in 1..count { joined.push(from + (to - from) * beat / count) }
    }

    joined.extend(@beats[phrase.first_beat..phrase.end_beat + 1])
  }

  joined
}
