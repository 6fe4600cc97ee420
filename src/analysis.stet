// Finds the pulse, then the meter, and charts the drips by them.
import ./chart { Chart }
import ./drips { Drip }
import ./meter { Fit, Meter, Verdict }
import ./pulse { Tempo }

pub data Analysis { tempos: List<Tempo>, fits: List<Fit>, verdict: Verdict, chart: Chart }

// The chart is in the meter that's `wanted`, or else in the best.
pub fn analyze(drips: [Drip], wanted: Meter? = none) -> Analysis {
  found = pulse.find(drips)
  fits = meter.weigh(drips, found.beats)
  verdict = meter.judge(fits)
  fit = fits.first_where(fit => fit.meter == wanted) else verdict.best
  beats = meter.align(drips, found.beats, fit.meter)
  Analysis { tempos: found.tempos, fits, verdict, chart: chart.lay_out(drips, beats, fit) }
}
