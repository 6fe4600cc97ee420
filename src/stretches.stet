// Splits the beats into stretches, which are the runs that show the tap's tempo.
//
// A stretch and a phrase (phrases.stet) both lie between pauses, but they differ:
// - A phrase is for counting bars. It goes by every drip that was taken, so even a stray ends the
//   pause before it. The count runs on through a hesitation, so that's inside a phrase.
// - A stretch is for measuring the tempo. It goes only by the tracker's landings, so a pause runs
//   on through what the tracker took for a stray. A hesitation ends a stretch, since its long beat
//   doesn't show the tempo.
import ./grid { Beats }
import ./tracker { Landing, pause_beats, ticks_per_beat }

// A drip or two on their own say little about the tempo. So a stretch has to have two beats between
// its landings, unless none has that many.
pub fn split(landings: [Landing], beats: [Int]) -> List<Beats> {
  runs = unbroken_runs(landings)
  longest =
    runs.map(((first, last)) => last.tick - first.tick).max() else panic("a pulse has landings")
  runs.filter_map(((first, last)) => {
    if last.tick - first.tick < longest.clamp(1, 2 * ticks_per_beat) { return none }
    var from = beats.partition_point(time => time < first.time)
    var to = beats.partition_point(time => time <= last.time)

    // Beyond the outermost landings, the beats carry on at their pace, as far as any pause.
    if first == landings[0] and from < pause_beats { from = 0 }
    if last == landings[landings.size - 1] and beats.size - to <= pause_beats { to = beats.size }
    Beats.of(copy beats[from..to])
  })
}

// Returns the first and the last landing of each run that has no pause or hesitation in it.
fn unbroken_runs(landings: [Landing]) -> List<(Landing, Landing)> {
  var runs = List<(Landing, Landing)>(), first = landings[0]
  for i in 1..landings.size {
    (earlier, later) = (landings[i - 1], landings[i])
    if later.resumes or later.tick / ticks_per_beat - earlier.tick / ticks_per_beat >= pause_beats {
      runs.push((first, earlier))
      first = later
    }
  }

  runs + [(first, landings[landings.size - 1])]
}
