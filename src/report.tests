import random
import ./meter { Meter }
import ./taps { any_drips, at }

test "each drip is one symbol in the text" (waits: List<u16>, unit: u8, wanted: Meter?) {
  heard = any_drips(waits, unit)
  rows = chart_lines(analysis.analyze(heard, wanted).chart)[1..].join("\n")
  expect rows.count("O") + rows.count("o") + rows.count("x") == heard.size
}

fn sentence_for(accents: [F64], wanted: Meter? = none) -> Text {
  heard = List.filled_by(24, beat => at(F64(beat) * 0.6, accents[beat % accents.size]))
  meter_sentence(analysis.analyze(heard, wanted))
}

expect sentence_for([1.0, 0.4]) == "The beats group in twos."
expect sentence_for([1.0, 0.4, 0.7, 0.4]) == "The beats group in fours."

expect sentence_for([1.0, 0.4, 0.75, 0.4])
  == "The beats group in fours, but twos score nearly alike."

expect sentence_for([1.0, 0.4, 0.75, 0.4], :three)
  == "The beats group in fours, but twos score nearly alike. They're charted in threes, as you asked."

test "two drips on one beat don't push the columns along" {
  heard = [0.0, 0.01, 0.5, 1.0, 1.5].map(time => at(time))
  expect chart_lines(analysis.analyze(heard).chart)[1].ends_with("| oo. o . o . |")
}

test "drips that fall at random aren't passed off as a pulse" {
  var rng = random.new(each(1, 2, 3)), time = 0.0
  heard = List.filled_by(60, _ => {
    time -= 0.5 * (1.0 - rng.float()).ln()
    at(time, rng.float())
  })

  expect tempo_sentence(analysis.analyze(heard)).starts_with("There's no clear pulse.")
}

expect tempo_sentence(analysis.analyze([at(0.0), at(1.0)]))
  == "The pulse starts at 60 bpm and ends at 60."
