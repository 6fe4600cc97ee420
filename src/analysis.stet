// Finds the pulse, then the meter, and charts the drips by them.
import ./chart { Chart }
import ./drips { Drip }
import ./meter { Fit, Meter, Verdict }
import ./pulse { Tempo }

pub data Analysis { tempos: List<Tempo>, fits: List<Fit>, verdict: Verdict, chart: Chart }

// The chart is in the meter that's `wanted`, or else in the best.
pub fn analyze(drips: [Drip], wanted: Meter? = none) -> Analysis {
  claim if succeeds { identical(result.chart.drips, drips) }
  claim if succeeds {
    result.chart.meter == (wanted else result.verdict.best.meter)
  }

  claim if succeeds {
    result.fits.map(fit => fit.meter) == [:three, :two, :four]
      and meter.is_fair(result.verdict, result.fits)
  }

  // The bars begin where their meter was heard to.
  claim if succeeds {
    every fit in result.fits {
      if fit.meter == result.chart.meter { fit.downbeat == result.chart.downbeat }
    }
  }

  // Whenever there's a pulse, that's what is weighed and charted.
  claim if pulse.find(drips) returns found {
    succeeds
      and result.fits == meter.weigh(drips, found.beats)
      and result.chart.beats == meter.align(drips, found.beats, result.chart.meter)
  }

  found = pulse.find(drips)
  fits = meter.weigh(drips, found.beats)
  verdict = meter.judge(fits)
  fit = fits.first_where(fit => fit.meter == wanted) else verdict.best
  beats = meter.align(drips, found.beats, fit.meter)
  Analysis { tempos: found.tempos, fits, verdict, chart: chart.lay_out(drips, beats, fit) }
}
