import ./assay { Measure }
import ./drying { Drying }
import ./fixtures { pooled_assay, total, weighed }

fn blame(measure: Measure, part: [Weighing], whole: [Weighing]) -> (Text, Int, Int) {
  samples = match measure {
    :contaminants => Assay.of_contaminants(total(part), total(whole)) else panic("the part fits")
    :moisture =>
      pooled_assay(List.filled_by(part.size, i => Drying { wet: whole[i], dry: part[i] }))
  }

  found = coarsest(samples)
  (found.weighing.label, found.percent_of_range, found.ties)
}

test "a coarse scale for the wet sample is blamed" {
  // The terms are 5 * 221 and 1 * 250.
  expect blame(:moisture, [weighed("221 g", "1 g", "dry")], [weighed("250 g", "5 g", "wet")])
    == ("wet", 82, 0)
}

test "on one scale, the dry weighing counts for a little more than the wet" {
  expect blame(:moisture, [weighed("221 g", "1 g", "dry")], [weighed("250 g", "1 g", "wet")])
    == ("dry", 53, 0)
}

test "the largest step isn't blamed if it hardly moves the share" {
  found = [weighed("200 g", "10 g", "film"), weighed("300 g", "20 g", "cans")]
  expect blame(:contaminants, found, [weighed("50 kg", "500 g", "sorted")]) == ("cans", 57, 0)
}

test "a reading of zero hides only half a step" {
  found = [weighed("0 g", "30 g", "glass"), weighed("500 g", "20 g", "cans")]
  expect blame(:contaminants, found, [weighed("50 kg", "1 g", "sorted")]) == ("cans", 57, 0)
}

test "a coarse scale for the whole is blamed even if every part reads zero" {
  // The five could hide 2.5 kg, which is 5% of 50 kg but 8.3% of 30 kg.
  found = List.filled(5, weighed("0 g", "1 kg", "glass"))
  expect blame(:contaminants, found, [weighed("40 kg", "20 kg", "sorted")]) == ("sorted", 20, 0)
}

test "a wet weighing hides no weight that's less than the dry one" {
  // It's truly from 220.5 g to 250 g. The terms are 29.5 * 221 and 1 * 235.25.
  expect blame(:moisture, [weighed("221 g", "1 g", "dry")], [weighed("200 g", "100 g", "wet")])
    == ("wet", 97, 0)
}

test "a dry weighing hides no weight that's more than the wet one" {
  // It's truly from 250 g to 280.5 g. The terms are 30.5 * 280 and 1 * 265.25.
  expect blame(:moisture, [weighed("300 g", "100 g", "dry")], [weighed("280 g", "1 g", "wet")])
    == ("dry", 97, 0)
}

test "a tie goes to the earlier line, and is reported" {
  later = Weighing { ..weighed("200 g", "10 g", "later"), line: 9 }
  found = [later, weighed("300 g", "10 g", "earlier")]
  expect blame(:contaminants, found, [weighed("50 kg", "1 g", "sorted")]) == ("earlier", 50, 1)
}

test "the largest weights don't overflow" {
  huge = weighed("600000 t", "600000 t", "huge")
  expect blame(:moisture, [huge], [huge]) == ("huge", 50, 1)
}
