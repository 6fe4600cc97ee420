import ./drips { Drip }
import ./meter { Fit, Meter }

fn charted(beats: List<Int>, meter: Meter = :three, downbeat: Size = 0) -> Chart {
  drip = Drip { time: max(beats[0], 0), strength: 1.0 }
  chart.lay_out([drip], beats, Fit { meter, score: 100, downbeat })
}

fn steady(start: Int, pace: Int = 500_000) -> List<Int> {
  List.filled_by(7, beat => start + beat * pace)
}

test "each beat is a quarter note at its own tempo" {
  map = of(charted([0, 500_000, 1_010_001, 1_530_000], :two))
  expect map.signatures == [Signature { tick: 0, count: 2 }]
  expect map.changes == [
    Change { tick: 0, time: 0, quarter: 500_000 },
    Change { tick: 19_200, time: 500_000, quarter: 510_001 },
    Change { tick: 38_400, time: 1_010_001, quarter: 519_999 },
  ]

  expect [0, 250_000, 1_010_001, 2_049_999].map(time => map.tick_at(time))
    == [0, 9_600, 38_400, 76_800]
}

test "a lead-in has whole bars of the meter, after a short one if need be" {
  expect of(charted(steady(3_000_000))).signatures == [Signature { tick: 0, count: 3 }]

  map = of(charted(steady(2_600_002)))
  expect map.signatures == [Signature { tick: 0, count: 2 }, Signature { tick: 38_400, count: 3 }]
  expect map.changes[..3] == [
    Change { tick: 0, time: 0, quarter: 520_001 },
    Change { tick: 38_400, time: 1_040_002, quarter: 520_000 },
    Change { tick: 96_000, time: 2_600_002, quarter: 500_000 },
  ]
}

test "a lead-in of under half a beat is one short note" {
  (start, halvings, quarter) =
    each((249_999, 1, 499_998), (20_000, 4, 320_000), (1000, 8, 256_000), (1, 8, 256))
  map = of(charted(steady(start)))
  ticks = 19_200 / 2.pow(halvings)
  expect map.changes[0] == Change { tick: 0, time: 0, quarter }
  expect map.changes[1] == Change { tick: ticks, time: start, quarter: 500_000 }
  expect map.signatures
    == [Signature { tick: 0, count: 1, halvings }, Signature { tick: ticks, count: 3 }]
}

test "a lead-in of a millisecond or more needs no wild tempo" (more: u32, slowness: u8) {
  start = 1000 + Int(more) * each(1, 10) / each(1, 10_000)
  pace = 150_000 + 65_000 * Int(slowness)
  for change in of(charted(steady(start, pace))).changes {
    if change.time < start { expect min(pace / 2, 250_000) <= change.quarter <= 1_500_000 }
  }
}

test "a pickup is in the lead-in, and so is a bar that starts before time 0" {
  expect of(charted(steady(500_000), :three, downbeat: 2)).tick_at(1_500_000) == 3 * 19_200

  map = of(charted(steady(-100_000), :two))
  expect map.changes[..2] == [
    Change { tick: 0, time: 0, quarter: 450_000 },
    Change { tick: 38_400, time: 900_000, quarter: 500_000 },
  ]
}

test "a chart with no downbeat from time 0 on is all lead-in" {
  (start, downbeat) = each((-100_000, 0), (100_000, 3))
  map = of(charted([start, 500_000, 1_000_000], :four, downbeat))
  expect map.changes == [Change { tick: 0, time: 0, quarter: 500_000 }]
}

test "a beat can last 16.777215 seconds, and the first bar with a longer one is named" {
  expect of(charted(steady(0, 16_777_215))).changes[0].quarter == 16_777_215

  (long_beat, downbeat, bar_number) = each((0, 0, 1), (2, 0, 1), (3, 0, 2), (0, 1, 0), (5, 1, 2))
  beats = List.filled_by(9, beat => beat * second + max(beat - long_beat, 0) * 15_777_216)
  expect of(charted(beats, :three, downbeat)) fails BeatTooLong { bar_number }
}
