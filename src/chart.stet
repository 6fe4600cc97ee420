// Arranges the drips in bars. The text, the picture and the music are all made from a Chart.
import ./drips { Drip }
import ./grid { Beats, Division, Spot }
import ./meter { Fit, Meter }
import ./splashes

// A bar has the beats from `first_beat` up to `end_beat`, and the positions of its drips.
pub data Bar { first_beat: Int, end_beat: Int, drips: List<Size> }

pub type Chart {
  pub readonly drips: List<Drip>,
  pub readonly spots: List<Spot>,  // one for each drip
  pub readonly beats: Beats,
  pub readonly division: Division,
  pub readonly meter: Meter,
  pub readonly downbeat: Size,  // the first beat that begins a bar. Any before it are a pickup.
  pub readonly bars: List<Bar>,
}
  claim @downbeat < @meter.beats and are_regular(@bars, @beats.size - 1, @meter.beats, @downbeat)
  claim every bar in @bars { 0 <= bar.first_beat < bar.end_beat < @beats.size }
  claim @spots.size == @drips.size
    and every i, drip in @drips { grid.is_true_spot(@spots[i], drip.time, @beats, @division) }
  claim every i, drip in @drips {
    grid.covers(@beats, drip.time) and @spots[i] == grid.locate(drip.time, @beats, @division)
  }

  // Each drip is shown once, in the bar that has its beat.
  claim every drip in 0..@drips.size { times_shown(@bars, drip) == 1 }
  claim every bar in @bars {
    every drip in bar.drips {
      drip < @spots.size and bar.first_beat <= @spots[drip].beat < bar.end_beat
    }
  }

pub fn Bar.beat_count(self) -> Int { @end_beat - @first_beat }

// The bars follow one another with no beat left out. Only the first and the last can be short, and
// a bar after the first begins on a downbeat.
spec fn are_regular(bars: [Bar], beat_count: Int, per_bar: Int, downbeat: Int) -> Bool {
  bars.size > 0
    and bars[0].first_beat == 0
    and bars[bars.size - 1].end_beat == beat_count
    and (every bar in bars { 1 <= bar.end_beat - bar.first_beat <= per_bar })
    and (every i in 1..bars.size { bars[i].first_beat == bars[i - 1].end_beat })
    and (every i in 1..bars.size { (bars[i].first_beat - downbeat) % per_bar == 0 })
    and (every i in 1..bars.size - 1 { bars[i].end_beat - bars[i].first_beat == per_bar })
}

spec fn times_shown(bars: [Bar], drip: Int) -> Int {
  bars.sum(bar => bar.drips.count(each => each == drip))
}

// The pulse's beats have to cover every drip that isn't a splash.
pub fn lay_out(drips: [Drip], pulse: Beats, fit: Fit) -> Chart {
  claim identical(result.drips, drips)
  claim grid.carries_on(result.beats, pulse)
  claim result.beats == pulse or drips.any(drip => drip.is_splash)
  claim result.division == grid.choose_division(splashes.leave_out(drips), pulse)
  claim result.meter == fit.meter and result.downbeat == fit.downbeat

  division = grid.choose_division(splashes.leave_out(drips), pulse)
  last_splash = drips.last_where(drip => drip.is_splash)
  beats = if last_splash is some(last) { grid.extend_to(pulse, last.time) } else { pulse }
  spots = drips.map(drip => grid.locate(drip.time, beats, division))
  bars = fill_bars(spots, beats.size - 1, fit)
  Chart { drips, spots, beats, division, meter: fit.meter, downbeat: fit.downbeat, bars }
}

fn fill_bars(spots: [Spot], beat_count: Int, fit: Fit) -> List<Bar> {
  claim every drip in 0..spots.size { times_shown(result, drip) == 1 }

  per_bar = fit.meter.beats
  missing = (per_bar - fit.downbeat) % per_bar  // from the start of the first bar
  var bars = List.filled_by((missing + beat_count).ceil_div(per_bar), i => Bar {
    first_beat: max(i * per_bar - missing, 0),
    end_beat: min((i + 1) * per_bar - missing, beat_count),
    drips: [],
  })

  for drip, spot in spots {
    invariant every other in 0..spots.size {
      times_shown(bars, other) == if other < drip { 1 } else { 0 }
    }

    bars[(spot.beat + missing) / per_bar].drips.push(drip)
  }

  bars
}

// Where a beat falls in its bar, from 0 for the downbeat.
pub fn Chart.count_of(self, beat: Int) -> Int { (beat - @downbeat).floor_mod(@meter.beats) }

// Bars are numbered from 1, and a pickup is bar 0.
pub fn Chart.bar_number(self, index: Int) -> Int {
  if @downbeat == 0 { index + 1 } else { index }
}

pub fn Chart.bpm(self, bar: Bar) -> F64 {
  60.0 * F64(bar.beat_count()) / drips.in_seconds(@beats[bar.end_beat] - @beats[bar.first_beat])
}

pub fn Chart.stray_count(self) -> Int { @spots.count(spot => spot.part is none) }
