// Runs drawn loads under drawn contracts, and compares their reports with the slow model.
import ./case_files { output_for }
import ./drawn
import ./excerpts { title }
import ./report_checks { check_against_model }
import ./slow_model { Case }

// Returns the program's output, once that has matched the model. A tolerance or a minimum that
// doesn't apply to the load mustn't change a word of it.
fn checked_output(case: Case) -> Text {
  output = output_for(case)
  check_against_model(case, output)
  if case.tolerance is not none and title(output) is "LOAD REJECTED" | "GRADE IN DOUBT: NO TICKET" {
    expect output == output_for(Case { ..case, tolerance: none })
  }

  if case.minimum is not none and not case.nets().any(net => case.is_under_minimum(net)) {
    expect output == output_for(Case { ..case, minimum: none })
  }

  output
}

test "a drawn load matches the model under a drawn contract" (seed: Int) {
  _ = checked_output(drawn.case(seed))
}

test "drawn loads that match it get every verdict often" {
  var titles = Map<Text, Int>()
  for seed in 0..1000 { titles.increment(title(checked_output(drawn.case(seed)))) }
  expect titles.size == 3 and titles.all((_, count) => count >= 40)
}

test "a drawn load matches the model under sliding bands" (seed: Int) {
  _ = checked_output(drawn.sliding_case(seed))
}

test "sliding bands often change a drawn load's ticket, and it still matches" {
  changed = List.filled_by(500, seed => {
    output = checked_output(drawn.sliding_case(seed))
    title(output) == "SETTLEMENT TICKET" and output != output_for(drawn.case(seed))
  })

  expect changed.count(is_changed => is_changed) >= 50
}

test "a drawn load matches the model under a tolerance" (seed: Int) {
  _ = checked_output(drawn.tolerant_case(seed))
}

test "drawn loads under a tolerance often get each kind of report, and they match" {
  outputs = List.filled_by(1000, seed => checked_output(drawn.tolerant_case(seed)))
  for words in [
    "LOAD REJECTED",
    "GRADE IN DOUBT",
    "The grade for contaminants is taken as read",
    "The grade for moisture is taken as read",
    "The rate for contaminants",
    "The rate for moisture",
    "The net load is in doubt.\nThe weighing most to blame is loaded",
    "The net load is in doubt.\nThe weighing most to blame is empty",
    "finer scale.\n\nThe rate for",
  ] {
    expect outputs.count(output => output.contains(words)) >= 10
  }

  weights_in_doubt = outputs.filter(output => output.starts_with("WEIGHT IN DOUBT"))
  for paragraphs in 1..=3 {
    expect weights_in_doubt.count(output => output.count("most to blame") == paragraphs) >= 10
  }
}

test "a drawn load matches the model under a minimum" (seed: Int) {
  _ = checked_output(drawn.case_with_minimum(seed))
}

test "drawn loads under a minimum often get each kind of report, and they match" {
  outputs = List.filled_by(1000, seed => checked_output(drawn.case_with_minimum(seed)))
  for words in [
    "SETTLEMENT TICKET",
    "GRADE IN DOUBT",
    "WEIGHT IN DOUBT",
    "NET LOAD IN DOUBT",
    "finer scale.\n\nThe grade for",
    "0 kg\n\nThe net load is under",
    "kg.\nThe whole range of",
    "0 kg\n\nThe whole range of",
  ] {
    expect outputs.count(output => output.contains(words)) >= 10
  }
}

// Returns whether the load was accepted.
fn check_case_of_any_weight(seed: Int) -> Bool {
  case = drawn.case_of_any_weight(seed)
  output = output_for(case) catch mistake {
    expect mistake.message.ends_with("lines weigh more than the whole load")
    expect not case.holds_its_samples()
    return false
  }

  expect case.holds_its_samples()
  check_against_model(case, output)
  true
}

test "a drawn load is refused just when it couldn't have held its samples" (seed: Int) {
  _ = check_case_of_any_weight(seed)
}

test "drawn loads are often too light for their samples" {
  expect List.filled_by(500, seed => check_case_of_any_weight(seed)).count(ok => not ok) >= 10
}
