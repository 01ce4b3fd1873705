// Checks each kind of printed report against the slow model's verdict and figures.
import ./case_files { load_text, percent }
import ./excerpts { figure, title, words_after }
import ./slow_model { Band, Case, Measure, Varied }

fn grade_in_cell(measure: Measure, possible: Band?) -> Text {
  band = possible else return "rejected"
  if measure.possible_bands().count(other => other?.grade == band.grade) == 1 { return band.grade }

  // Flat bands in a row with the same grade and rate are one band, which ends with the last.
  last = measure.bands.last_where(other => Band { ..other, up_to: band.up_to } == band)
    else panic("it's one itself")
  "{band.grade} (up to {plain_percent(last.up_to)})"
}

fn check_grade_row(measure: Measure, output: Str) {
  (lowest, highest) = measure.range()
  row = [
    percent(measure.as_read().parts_per_million(:half_up)),
    percent(lowest.parts_per_million(:floor)),
    percent(highest.parts_per_million(:ceiling)),
    measure.possible_bands().map(band => grade_in_cell(measure, band)).join(" or "),
  ]
  expect words_after(output, "{measure.name} ")?.join(" ") == row.join(" ")
}

fn check_rejection(case: Case, output: Str) {
  expect figure(output, "Net load") == case.net_as_read()
  expect figure(output, "Less rejected") == figure(output, "Net load")
  expect figure(output, "Payable") == 0
  is_light = case.is_under_minimum(case.net_as_read())
  expect output.contains("minimum") == is_light
  if case.minimum is some(minimum) and is_light {
    first_reason = "The net load is under the contract's minimum of {kilograms(minimum)}."
    expect output.contains(" 0 kg\n\n{first_reason}\n")
  }

  for measure in case.measures() {
    limit = plain_percent(measure.bands[measure.bands.size - 1].up_to)
    reason = "The whole range of {measure.name} is above the contract's limit of {limit}."
    expect output.contains(reason) == measure.possible_bands().all(band => band is none)
  }
}

fn check_ticket(case: Case, output: Str) {
  dirt = case.contaminants.rate_of(case.contaminants.as_read()) else panic("every extreme passes")
  water = case.moisture.rate_of(case.moisture.as_read()) else panic("every extreme passes")
  paid = slow_model.pay(case.loaded.mg, case.empty.mg, dirt, water)
  expect figure(output, "Net load") == paid.net
  expect words_after(output, "Less contaminants")?.join(" ")
    == deduction(paid.contaminants, dirt, paid.net)
  expect words_after(output, "Less moisture")?.join(" ")
    == deduction(paid.moisture, water, paid.net - paid.contaminants)
  tonnes = "{paid.payable / 1000}.{(paid.payable % 1000).zero_pad(3)}"
  expect words_after(output, "Payable")?.join(" ") == "{paid.payable.with_commas()} kg {tonnes} t"
}

fn deduction(amount: Int, rate: Int, base: Int) -> Text {
  "{amount.with_commas()} kg {plain_percent(rate)} of {base.with_commas()} kg"
}

fn plain_percent(parts_per_million: Int) -> Text {
  percent(parts_per_million).without_trailing_zeros()
}

fn kilograms(weight: Int) -> Text { "{weight.with_commas()} kg" }

fn lines_after_the_range(output: Str) -> List<Text> {
  lines = output.lines().map(line => Text(line))
  range = lines.find_where(line => line.starts_with("The scales' steps")) else panic("no range")
  copy lines[range + 1..]
}

// For a load that can't fail the contract.
fn check_tolerance(case: Case, share: Int, output: Str) {
  tolerance = case.net_as_read() * share / 1_000_000
  if case.worst_error() > tolerance { return check_weight_in_doubt(case, tolerance, output) }

  expect title(output) == "SETTLEMENT TICKET"
  check_ticket(case, output)
  var ending: List<Text> = ["Both are within the tolerance of {kilograms(tolerance)}."]
  for measure in case.measures().filter(measure => measure.is_in_doubt()) {
    band = measure.band_of(measure.as_read()) else panic("every extreme passes")
    ending.push("The grade for {measure.name} is taken as read: {band.grade}.")
  }

  expect lines_after_the_range(output) == ending
}

fn check_weight_in_doubt(case: Case, tolerance: Int, output: Str) {
  expect (title(output), figure(output, "Payable")) == ("WEIGHT IN DOUBT: NO TICKET", none)
  expect figure(output, "Net load") == case.net_as_read()
  alone = [Varied { truck: true }, Varied { contaminants: true }, Varied { moisture: true }]
  (truck, dirt, water) = (case.doubt(alone[0]), case.doubt(alone[1]), case.doubt(alone[2]))
  ending = lines_after_the_range(output)
  [as_read, split, "", ..] = ending else panic("two lines come before the paragraph")
  expect as_read
    == "As read it is {kilograms(case.payable_as_read())}, "
      + "and the tolerance is {kilograms(tolerance)}."
  expect split
    == "The truck makes {kilograms(truck)} of doubt, "
      + "contaminants {kilograms(dirt)} and moisture {kilograms(water)}."

  var blamed = alone.filter(varied => case.worst_error_of(varied) > tolerance)
  if blamed.is_empty() {
    largest = max(truck, max(dirt, water))
    blamed = [alone.first_where(varied => case.doubt(varied) == largest) else panic("one is")]
  }

  paragraphs = ending[3..].split_where(line => line.is_empty())
  expect paragraphs.size == blamed.size
  for i, varied in blamed { check_paragraph(case, varied, paragraphs[i]) }
}

fn check_paragraph(case: Case, about: Varied, paragraph: [Text]) {
  if about.truck { return check_truck_in_doubt(case, paragraph) }

  // The lines after the first are checked in blame_model.tests and advice_model.tests.
  measure = if about.contaminants { case.contaminants } else { case.moisture }
  (what, size) = if measure.is_in_doubt() { ("grade", 6) } else { ("rate", 5) }
  expect (paragraph[0], paragraph.size) == ("The {what} for {measure.name} is in doubt.", size)
}

fn check_truck_in_doubt(case: Case, paragraph: [Text]) {
  var most = 0, blame = ""
  for index, line in load_text(case).lines() {
    reading =
      [case.loaded, case.empty].first_where(one => line.starts_with(one.keyword)) else continue
    if reading.most() - reading.least() <= most { continue }
    most = reading.most() - reading.least()
    blame = "The weighing most to blame is {reading.keyword} ({reading.name}), on line {index + 1}."
  }

  expect paragraph.join("\n")
    == "The net load is in doubt.\n{blame}\nWeigh the truck on a finer scale."
}

fn check_net_load_in_doubt(case: Case, minimum: Int, output: Str) {
  expect (title(output), figure(output, "Payable")) == ("NET LOAD IN DOUBT: NO TICKET", none)
  expect figure(output, "Net load") == case.net_as_read()
  nets = case.nets()
  ending = lines_after_the_range(output)
  expect ending[0]
    == "They put the net load between {kilograms(nets[0])} and {kilograms(nets[3])}, "
      + "and the contract's minimum is {kilograms(minimum)}."
  check_truck_in_doubt(case, ending[2..5])
}

pub fn check_against_model(case: Case, output: Str) {
  for measure in case.measures() { check_grade_row(measure, output) }

  outcomes = case.outcomes()
  if outcomes.all(paid => paid is none) {
    expect title(output) == "LOAD REJECTED"
    check_rejection(case, output)
    return
  }

  payables = outcomes.map(paid => paid?.payable else 0).sorted()
  (least, most) = (payables[0], payables[payables.size - 1])
  expect output.contains("between {least.with_commas()} kg and {most.with_commas()} kg.")
  if case.tolerance is some(share) and outcomes.all(paid => paid is not none) {
    check_tolerance(case, share, output)
    return
  }

  expect not output.contains("tolerance")
  for measure in case.measures() {
    expect output.contains("The grade for {measure.name} is in doubt.") == measure.is_in_doubt()
  }

  if case.minimum is some(minimum) and case.nets().any(net => case.is_under_minimum(net)) {
    check_net_load_in_doubt(case, minimum, output)
  } else if case.measures().any(measure => measure.is_in_doubt()) {
    expect (title(output), figure(output, "Payable")) == ("GRADE IN DOUBT: NO TICKET", none)
    expect figure(output, "Net load") == case.net_as_read()
  } else {
    expect title(output) == "SETTLEMENT TICKET"
    check_ticket(case, output)
  }
}
