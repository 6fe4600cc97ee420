import ./drips { in_seconds }
import ./taps { at }

fn times_named(heard: [F64], asked: [Seconds]) -> List<F64> {
  name(heard.map(time => at(time)), asked).map(named => in_seconds(named.time))
}

test "a time names the nearest drip, or the earlier of two as near" {
  expect times_named([1.0, 1.06], [1.029]) == [1.0]
  expect times_named([1.0, 1.06], [1.03]) == [1.0]
  expect times_named([1.0, 1.06], [1.030001]) == [1.06]
}

test "the drips come in order and once each, even if two share a time" {
  expect times_named([1.0, 2.0, 2.0, 10.0], [10.0, 2.01, 1.0, 10.01, 1.99]) == [1.0, 2.0, 10.0]
}

test "a drip can be exactly 0.05 seconds away, but no more" {
  for millis in 51..3000 {
    time = F64(millis) / 1000.0
    for sign in [-1.0, 1.0] {
      expect times_named([time], [time + sign * 0.05]) == [time]
      expect times_named([time], [time + sign * 0.050001]) fails Unusable { .. }
    }
  }
}

test "a time that's far beyond the list has no drip" {
  asked: Seconds = each(46_801.0, 9.2e12, 9.3e12, 1e308)
  expect times_named([0.0, 46_800.0], [asked]) fails Unusable { obstacle: :no_drip, .. }
}

// The times are in hundredths of a second, and close enough together that many are tied.
test "any times name the drips that a search of the whole list finds" (
  noted: List<u8>,
  given: List<u8>,
) {
  heard = noted.map(time => Int(time % 64)).sorted()
  asked = given.first_items(4).map(time => Int(time % 64))
  found = asked.filter_map(
    time => heard
      .filter(near => (near - time).abs() <= 5)
      .min_by(near => ((near - time).abs(), near))
  )

  named = times_named(
    heard.map(time => F64(time) / 100.0),
    asked.map(time => F64(time) / 100.0),
  ) catch Unusable { .. } {
    expect found.size < asked.size
    return
  }

  expect found.size == asked.size
  expect named == Set.of(found).keys().sorted().map(time => F64(time) / 100.0)
}
