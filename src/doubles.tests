import ./taps { at }

test "a drip is passed over if it's no more than 37.5 ms from one that's taken" {
  expect leave_out([at(0.9625, 0.5), at(1.0), at(1.0375, 0.5)]) == [at(1.0)]
  expect leave_out([at(0.962499, 0.5), at(1.0), at(1.037501, 0.5)]).size == 3
}

test "the earlier of equals is taken, and a drip that's passed over hides no other" {
  expect leave_out([at(1.0), at(1.03), at(1.06), at(1.09)]) == [at(1.0), at(1.06)]
  expect leave_out([at(1.0, 0.2), at(1.03, 0.5), at(1.06)]) == [at(1.0, 0.2), at(1.06)]
}

test "a pile of drips doesn't take long" {
  expect leave_out(List.filled(100_000, at(1.0))) == [at(1.0)]
}

fn covering(taken: [F64], double: F64) -> List<Int> {
  heard = (taken + [double]).sorted_by(time => time).map(time => at(time))
  cover([1_000_000, 1_360_000], taken.map(time => at(time)), heard).map(time => time / 1000)
}

test "an early double starts the first beat, unless a drip would then be off it" {
  expect covering([1.0], 0.97) == [970, 1360]
  expect covering([1.0], 0.969) == [640, 1000, 1360]
  expect covering([1.0, 1.025], 0.99) == [640, 1000, 1360]
}

test "the beats go on to reach a late double" {
  expect covering([1.0, 1.3], 1.32) == [1000, 1360]
  expect covering([1.0, 1.3], 1.33) == [1000, 1360, 1720]
}
