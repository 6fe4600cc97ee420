import ./taps { at }

fn splashes_in(list: Str, reach: Reach) -> List<Bool> {
  mark(drips.parse(list), reach).map(drip => drip.is_splash)
}

test "a splash is no later than the reach, and no stronger than its drip" {
  expect splashes_in("1 5\n1.3 5", 0.3) == [false, true]
  expect splashes_in("1 5\n1.300001 5", 0.3) == [false, false]
  expect splashes_in("1 5\n1.3 5", 0.2999999) == [false, false]
  expect splashes_in("1 5\n1.1 6", 0.3) == [false, false]
}

test "a splash is measured against the latest drip that isn't one" {
  expect splashes_in("1 9\n1.2 2\n1.4 1", 0.3) == [false, true, false]
  expect splashes_in("1 9\n1.1 2\n1.2 8", 0.3) == [false, true, true]
  expect splashes_in("1 5\n1.2 9\n1.5 7", 0.3) == [false, false, true]
}

test "at one time, the stronger drip comes first and the other is its splash" {
  expect mark([at(1.0, 0.2), at(1.0)], 0.1) == [at(1.0), Drip { ..at(1.0, 0.2), is_splash: true }]
}

test "a splash at the very end of any reach is still one" {
  for millis in 1..=10_000 {
    reach = "{millis / 1000}.{(millis % 1000).zero_pad(3)}".to_float() else panic("not a number")
    late = Drip { time: 7_100_000 + millis * 1000, strength: 1.0 }
    expect mark([at(7.1), late], reach)[1].is_splash
  }
}

// Few times and strengths, so that many are tied.
test "any drips are marked by the rule, and none is lost" (noted: List<(u8, u8)>, tenths: u8) {
  heard = noted.map(((time, strength)) => at(F64(time % 16) / 10.0, F64(strength % 4) / 3.0))
  reach = Int(tenths % 8) + 1
  marked = mark(heard, F64(reach) / 10.0)

  var strongest_first = heard.sorted_by(drip => drip.strength).reversed()
  strongest_first.sort_by_int(drip => drip.time)
  expect marked.map(drip => Drip { ..drip, is_splash: false }) == strongest_first
  for i, drip in marked {
    expect drip.is_splash
      == (marked[..i].last_where(other => not other.is_splash) is some(latest)
        and drip.time <= latest.time + reach * 100_000
        and drip.strength <= latest.strength)
  }
}
