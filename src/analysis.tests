import ./taps { Splash, any_drips, with_splashes }

test "splashes change nothing that's found, and the beats go on just far enough to reach them" (
  waits: List<u16>,
  unit: u8,
  added: List<Splash>,
  last_delay: u8,
  wanted: Meter?,
) {
  heard = any_drips(waits, unit)
  all = with_splashes(heard, added, last_delay)
  (plain, found) = (analyze(heard, wanted), analyze(all, wanted))
  expect (found.tempos, found.fits, found.verdict) == (plain.tempos, plain.fits, plain.verdict)
  expect found.chart.meter == plain.chart.meter and found.chart.downbeat == plain.chart.downbeat
  expect found.chart.division == plain.chart.division

  (before, after) = (plain.chart.beats, found.chart.beats)
  pace = before[before.size - 1] - before[before.size - 2]
  expect after.starts_with(before)
  for beat in before.size..after.size { expect after[beat] - after[beat - 1] == pace }
  expect after.size == before.size or all[all.size - 1].time >= after[after.size - 2] - pace / 12
}
