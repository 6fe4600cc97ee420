import ./taps { at }

fn chart_of(times: [F64], beat_count: Int, fit: Fit) -> Chart {
  lay_out(
    times.map(time => at(time)),
    List.filled_by(beat_count + 1, beat => beat * 1_000_000),
    fit,
  )
}

test "a pickup, a full bar and a short last bar" {
  chart = chart_of([0.0, 0.97, 2.5, 3.8, 4.0, 4.0], 5, Fit { meter: :three, score: 0, downbeat: 1 })
  expect chart.bars == [
    Bar { first_beat: 0, end_beat: 1, drips: [0] },
    Bar { first_beat: 1, end_beat: 4, drips: [1, 2, 3] },
    Bar { first_beat: 4, end_beat: 5, drips: [4, 5] },
  ]

  expect chart.stray_count() == 1
  expect chart.bar_number(0) == 0 and chart.count_of(0) == 2
  expect chart.bpm(chart.bars[1]) == 60.0
}

test "a bar with no drips is kept" {
  chart = chart_of([0.0, 4.0], 5, Fit { meter: :two, score: 0, downbeat: 0 })
  expect chart.bars.map(bar => bar.drips.size) == [1, 0, 1]
  expect chart.bar_number(0) == 1
}
