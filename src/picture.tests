import ./meter { Meter }
import ./taps { any_drips, at }

test "each drip is drawn once" (waits: List<u16>, unit: u8, wanted: Meter?) {
  heard = any_drips(waits, unit)
  found = analysis.analyze(heard, wanted)
  picture = svg(found)
  expect picture.count("<title>") == heard.size
  for number in 1..=heard.size { expect picture.count("<title>drip {number} at") == 1 }
  expect picture.count(`class="bar"`) == found.chart.bars.size
  expect not picture.contains("NaN")
}

test "a drip is drawn on its subdivision, and a stray above where it fell" {
  picture = svg(analysis.analyze([0.0, 0.5, 0.76, 1.0, 1.1, 1.5, 2.0, 2.5].map(time => at(time))))
  expect picture.contains(
    `class="water" transform="translate(132.0 74) scale(1.20)"><title>drip 3 `
  )
  expect picture.contains(
    `class="stray" transform="translate(185.2 44) scale(1.20)"><title>drip 5 `
  )
  expect picture.contains("in threes, but twos and fours score nearly alike.")
}

test "two drips on one beat don't hide each other" {
  picture = svg(analysis.analyze([0.0, 0.0, 0.5, 1.0, 1.5].map(time => at(time))))
  expect picture.contains(`translate(18.0 74) scale(1.20)"><title>drip 1 `)
  expect picture.contains(`translate(18.0 46) scale(1.20)"><title>drip 2 `)
}
