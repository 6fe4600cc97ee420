// Finds the pulse, then the meter, and charts the drips by them.
import ./chart { Chart }
import ./doubles
import ./downbeats { Seconds }
import ./drips { Drip, Time }
import ./ends { Ends }
import ./grid
import ./meter { Fit, Meter, Verdict }
import ./pulse { Tempo }
import ./splashes

pub data Analysis {
  tempos: List<Tempo>,
  ends: Ends,
  fits: List<Fit>,
  verdict: Verdict,
  chart: Chart,
  named: List<Time> = [],  // the times of the drips that were named as downbeats
}

// Whether the chart has these beats, and the grid that the drips other than splashes give them.
// Only splashes can make the beats go on any longer.
spec fn is_charted_on(charted: Chart, beats: [Int], unsplashed: [Drip]) -> Bool {
  grid.carries_on(charted.beats, beats)
    and (charted.beats == beats or charted.drips.any(drip => drip.is_splash))
    and charted.division == grid.choose_division(unsplashed, beats)
}

// The chart is in the meter that's `wanted`, or else in the best. A bar begins with each drip
// that's `asked` for by its time.
pub fn analyze(drips: [Drip], wanted: Meter? = none, asked: [Seconds] = []) -> Analysis {
  claim if succeeds { identical(result.chart.drips, drips) }
  claim if succeeds {
    result.chart.meter == (wanted else result.verdict.best.meter)
  }

  claim if succeeds {
    result.fits.map(fit => fit.meter) == [:three, :two, :four]
      and meter.is_fair(result.verdict, result.fits)
  }

  spec unsplashed = drips.filter(drip => not drip.is_splash)
  spec carriers = doubles.leave_out(unsplashed)

  // Unless any are asked for, the bars begin where their meter was heard to. That's a beat later in
  // the chart if one was added for a double before the pulse's first.
  claim if succeeds and asked.is_empty() and pulse.find(carriers) returns found {
    every fit in result.fits {
      if fit.meter == result.chart.meter {
        result.chart.downbeat
          == (fit.downbeat + doubles.beats_added(found.beats, carriers, unsplashed))
            % fit.meter.beats
      }
    }
  }

  // Whenever there's a pulse without the splashes and the doubles, that's what is weighed and
  // charted, unless a downbeat is refused.
  claim if pulse.find(carriers) returns found {
    (not asked.is_empty() and fails downbeats.Unusable)
      or (succeeds
        and identical(result.tempos, found.tempos)
        and result.fits == meter.weigh(carriers, found.beats)
        and is_charted_on(
          result.chart,
          meter.align(unsplashed, carriers, found.beats, result.chart.meter, result.named).beats,
          unsplashed,
        ))
  }

  // The named drips are just those that were asked for, passing over splashes.
  claim if succeeds {
    every seconds in asked {
      any time in result.named { downbeats.is_named_by(time, seconds, unsplashed) }
    }
  }

  claim if succeeds {
    every time in result.named {
      any seconds in asked { downbeats.is_named_by(time, seconds, unsplashed) }
    }
  }

  // Each of them is on count 1.
  claim if succeeds {
    every time in result.named { downbeats.begins_a_bar(time, result.chart) }
  }

  sources = splashes.leave_out(drips)
  taken = doubles.leave_out(sources)
  prove identical(sources, unsplashed) and identical(taken, carriers)
  found = pulse.find(taken)
  fits = meter.weigh(taken, found.beats)
  verdict = meter.judge(fits)
  fit = fits.first_where(fit => fit.meter == wanted) else verdict.best
  named = downbeats.name(sources, asked)
  times = named.map(each => each.time)
  aligned = meter.align(sources, taken, found.beats, fit.meter, times)
  charted = chart.lay_out(drips, aligned.beats, Fit { ..fit, downbeat: aligned.downbeat })
  downbeats.check(charted, named)
  Analysis {
    tempos: found.tempos,
    ends: ends.measure(found, charted),
    fits,
    verdict,
    chart: charted,
    named: times,
  }
}
