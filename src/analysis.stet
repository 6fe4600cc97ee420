// Finds the pulse, then the meter, and charts the drips by them.
import ./chart { Chart }
import ./doubles
import ./downbeats { Seconds }
import ./drips { Drip, Time }
import ./ends { Ends }
import ./grid
import ./meter { Fit, Meter, Verdict }
import ./pulse { Tempo }
import ./splashes

pub data Analysis {
  tempos: List<Tempo>,
  ends: Ends,
  fits: List<Fit>,
  verdict: Verdict,
  chart: Chart,
  named: List<Time> = [],  // the times of the drips that were named as downbeats
}

// Whether the chart has these beats, and the grid that the drips other than splashes give them.
// Only splashes can make the beats go on any longer.
spec fn is_charted_on(charted: Chart, beats: [Int], unsplashed: [Drip]) -> Bool {
  grid.carries_on(charted.beats, beats)
    and (charted.beats == beats or charted.drips.any(drip => drip.is_splash))
    and charted.division == grid.choose_division(unsplashed, beats)
}

// The chart is in the meter that's `wanted`, or else in the best. A bar begins with each drip
// that's `asked` for by its time.
pub fn analyze(drips: [Drip], wanted: Meter? = none, asked: [Seconds] = []) -> Analysis {
  claim if succeeds { identical(result.chart.drips, drips) }
  claim if succeeds {
    result.chart.meter == (wanted else result.verdict.best.meter)
  }

  claim if succeeds {
    result.fits.map(fit => fit.meter) == [:three, :two, :four]
      and meter.is_fair(result.verdict, result.fits)
  }

  // The claims can't see the code's own `unsplashed` and `taken`, so these stand for them.
  spec spec_unsplashed = drips.filter(drip => not drip.is_splash)
  spec spec_taken = doubles.leave_out(spec_unsplashed)

  // Unless any are asked for, the bars begin where their meter was heard to. That's a beat later in
  // the chart if one was added for a double before the pulse's first.
  claim if succeeds and asked.is_empty() and pulse.find(spec_taken) returns found {
    every fit in result.fits {
      if fit.meter == result.chart.meter {
        result.chart.downbeat
          == (fit.downbeat + doubles.beats_added(found.beats, spec_taken, spec_unsplashed))
            % fit.meter.beats
      }
    }
  }

  // Whenever there's a pulse without the splashes and the doubles, that's what is weighed and
  // charted, unless a downbeat is refused.
  claim if pulse.find(spec_taken) returns found {
    accents = meter.find_accents(spec_taken, found.beats)
    (not asked.is_empty() and fails downbeats.Unusable)
      or (succeeds
        and identical(result.tempos, found.tempos)
        and result.fits == meter.weigh(accents)
        and {
          grouped = meter.group(found.beats, accents, result.chart.meter)
          phrasing = doubles.cover(grouped, spec_taken, spec_unsplashed).counted_from(result.named)
          is_charted_on(result.chart, phrasing.join(), spec_unsplashed)
        })
  }

  // The named drips are just those that were asked for, passing over splashes.
  claim if succeeds {
    every seconds in asked {
      any time in result.named { downbeats.is_named_by(time, seconds, spec_unsplashed) }
    }
  }

  claim if succeeds {
    every time in result.named {
      any seconds in asked { downbeats.is_named_by(time, seconds, spec_unsplashed) }
    }
  }

  // Each of them is on count 1.
  claim if succeeds {
    every time in result.named { downbeats.begins_a_bar(time, result.chart) }
  }

  unsplashed = splashes.leave_out(drips)
  taken = doubles.leave_out(unsplashed)
  prove identical(unsplashed, spec_unsplashed) and identical(taken, spec_taken)

  // The pulse and the meter come from the drips that were taken.
  found = pulse.find(taken)
  accents = meter.find_accents(taken, found.beats)
  fits = meter.weigh(accents)
  verdict = meter.judge(fits)
  fit = fits.first_where(fit => fit.meter == wanted) else verdict.best
  grouped = meter.group(found.beats, accents, fit.meter)

  // A double can be named, so the beats have to cover the doubles first. Splashes come last.
  named = downbeats.name(unsplashed, asked)
  times = named.map(each => each.time)
  phrasing = doubles.cover(grouped, taken, unsplashed).counted_from(times)
  charted =
    chart.lay_out(drips, phrasing.join(), Fit { ..fit, downbeat: phrasing.first_downbeat() })
  downbeats.check(charted, named)
  Analysis {
    tempos: found.tempos,
    ends: ends.measure(found, charted),
    fits,
    verdict,
    chart: charted,
    named: times,
  }
}
