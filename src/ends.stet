// Measures the tempos that the pulse starts and ends at. They come from the pulse's own stretches,
// so fitting a pause, or reaching a splash or a double, can't change them.
import ./chart { Chart }
import ./drips { in_seconds }
import ./grid { Beats }
import ./pulse { Pulse }

pub data Ends { first_bpm: F64, last_bpm: F64 }

// The chart only says where the bars begin.
pub fn measure(found: Pulse, charted: Chart) -> Ends {
  tempos = found.stretches.flat_map(
    stretch => tempos_in(stretch, charted, is_whole_tap: stretch == found.beats)
  )

  overall = found.tempos[0].bpm
  Ends { first_bpm: tempos.first() else overall, last_bpm: tempos.last() else overall }
}

// A short bar has too few beats to even out their jitter, so this gives the tempos of the full
// bars, or else the stretch's average. But if the stretch is the whole tap, its average would be
// both ends, and hide any change. Then the short bars have to do.
fn tempos_in(stretch: Beats, charted: Chart, is_whole_tap: Bool) -> List<F64> {
  bars = split_into_bars(stretch, charted)
  full_bars = bars.filter(bar => bar.size - 1 == charted.meter.beats)
  if not full_bars.is_empty() { return full_bars.map(bar => bpm(bar)) }
  if is_whole_tap { bars.map(bar => bpm(bar)) } else { [bpm(stretch)] }
}

// Each bar has the times at which its beats start, and then the time at which it ends.
fn split_into_bars(stretch: Beats, charted: Chart) -> List<List<Int>> {
  first_beat = charted.beats.partition_point(time => time <= stretch[0]) - 1
  var bars = List<List<Int>>(), start = 0
  for end in 1..stretch.size {
    if end == stretch.size - 1 or charted.count_of(first_beat + end) == 0 {
      bars.push(copy stretch[start..end + 1])
      start = end
    }
  }

  bars
}

fn bpm(beats: [Int]) -> F64 {
  60.0 * F64(beats.size - 1) / in_seconds(beats[beats.size - 1] - beats[0])
}
