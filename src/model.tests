// Compares the printed verdict and its figures with the slow model's.
import tasks
import ./case_files { load_text, output_for, percent }
import ./drawn
import ./excerpts { figure, title, words_after }
import ./file_texts { example_contract, in_doubt_example }
import ./running { printed }
import ./slow_model { Band, Case, Measure, Reading, Varied }

fn grade_in_cell(measure: Measure, possible: Band?) -> Text {
  band = possible else return "rejected"
  if measure.possible_bands().count(other => other?.grade == band.grade) == 1 { return band.grade }

  // Flat bands in a row with the same grade and rate are one band, which ends with the last.
  last = measure.bands.last_where(other => Band { ..other, up_to: band.up_to } == band)
    else panic("it's one itself")
  "{band.grade} (up to {plain_percent(last.up_to)})"
}

fn check_grade_row(measure: Measure, output: Str) {
  (lowest, highest) = measure.range()
  row = [
    percent(measure.as_read().parts_per_million(:half_up)),
    percent(lowest.parts_per_million(:floor)),
    percent(highest.parts_per_million(:ceiling)),
    measure.possible_bands().map(band => grade_in_cell(measure, band)).join(" or "),
  ]
  expect words_after(output, "{measure.name} ")?.join(" ") == row.join(" ")
}

fn check_rejection(case: Case, output: Str) {
  expect figure(output, "Net load") == case.net_as_read()
  expect figure(output, "Less rejected") == figure(output, "Net load")
  expect figure(output, "Payable") == 0
  is_light = case.is_under_minimum(case.net_as_read())
  expect output.contains("minimum") == is_light
  if case.minimum is some(minimum) and is_light {
    first_reason = "The net load is under the contract's minimum of {kilograms(minimum)}."
    expect output.contains(" 0 kg\n\n{first_reason}\n")
  }

  for measure in case.measures() {
    limit = plain_percent(measure.bands[measure.bands.size - 1].up_to)
    reason = "The whole range of {measure.name} is above the contract's limit of {limit}."
    expect output.contains(reason) == measure.possible_bands().all(band => band is none)
  }
}

fn check_ticket(case: Case, output: Str) {
  dirt = case.contaminants.rate_of(case.contaminants.as_read()) else panic("every extreme passes")
  water = case.moisture.rate_of(case.moisture.as_read()) else panic("every extreme passes")
  paid = slow_model.pay(case.loaded.mg, case.empty.mg, dirt, water)
  expect figure(output, "Net load") == paid.net
  expect words_after(output, "Less contaminants")?.join(" ")
    == deduction(paid.contaminants, dirt, paid.net)
  expect words_after(output, "Less moisture")?.join(" ")
    == deduction(paid.moisture, water, paid.net - paid.contaminants)
  tonnes = "{paid.payable / 1000}.{(paid.payable % 1000).zero_pad(3)}"
  expect words_after(output, "Payable")?.join(" ") == "{paid.payable.with_commas()} kg {tonnes} t"
}

fn deduction(amount: Int, rate: Int, base: Int) -> Text {
  "{amount.with_commas()} kg {plain_percent(rate)} of {base.with_commas()} kg"
}

fn plain_percent(parts_per_million: Int) -> Text {
  percent(parts_per_million).without_trailing_zeros()
}

fn kilograms(weight: Int) -> Text { "{weight.with_commas()} kg" }

fn lines_after_the_range(output: Str) -> List<Text> {
  lines = output.lines().map(line => Text(line))
  range = lines.find_where(line => line.starts_with("The scales' steps")) else panic("no range")
  copy lines[range + 1..]
}

// For a load that can't fail the contract.
fn check_tolerance(case: Case, share: Int, output: Str) {
  tolerance = case.net_as_read() * share / 1_000_000
  if case.worst_error() > tolerance { return check_weight_in_doubt(case, tolerance, output) }

  expect title(output) == "SETTLEMENT TICKET"
  check_ticket(case, output)
  var ending: List<Text> = ["Both are within the tolerance of {kilograms(tolerance)}."]
  for measure in case.measures().filter(measure => measure.is_in_doubt()) {
    band = measure.band_of(measure.as_read()) else panic("every extreme passes")
    ending.push("The grade for {measure.name} is taken as read: {band.grade}.")
  }

  expect lines_after_the_range(output) == ending
}

fn check_weight_in_doubt(case: Case, tolerance: Int, output: Str) {
  expect (title(output), figure(output, "Payable")) == ("WEIGHT IN DOUBT: NO TICKET", none)
  expect figure(output, "Net load") == case.net_as_read()
  alone = [Varied { truck: true }, Varied { contaminants: true }, Varied { moisture: true }]
  (truck, dirt, water) = (case.doubt(alone[0]), case.doubt(alone[1]), case.doubt(alone[2]))
  ending = lines_after_the_range(output)
  [as_read, split, "", ..] = ending else panic("two lines come before the paragraph")
  expect as_read
    == "As read it is {kilograms(case.payable_as_read())}, "
      + "and the tolerance is {kilograms(tolerance)}."
  expect split
    == "The truck makes {kilograms(truck)} of doubt, "
      + "contaminants {kilograms(dirt)} and moisture {kilograms(water)}."

  var blamed = alone.filter(varied => case.worst_error_of(varied) > tolerance)
  if blamed.is_empty() {
    largest = max(truck, max(dirt, water))
    blamed = [alone.first_where(varied => case.doubt(varied) == largest) else panic("one is")]
  }

  paragraphs = ending[3..].split_where(line => line.is_empty())
  expect paragraphs.size == blamed.size
  for i, varied in blamed { check_paragraph(case, varied, paragraphs[i]) }
}

fn check_paragraph(case: Case, about: Varied, paragraph: [Text]) {
  if about.truck { return check_truck_in_doubt(case, paragraph) }

  // The lines after the first are checked in blame_model.tests and advice_model.tests.
  measure = if about.contaminants { case.contaminants } else { case.moisture }
  (what, size) = if measure.is_in_doubt() { ("grade", 6) } else { ("rate", 5) }
  expect (paragraph[0], paragraph.size) == ("The {what} for {measure.name} is in doubt.", size)
}

fn check_truck_in_doubt(case: Case, paragraph: [Text]) {
  var most = 0, blame = ""
  for index, line in load_text(case).lines() {
    reading =
      [case.loaded, case.empty].first_where(one => line.starts_with(one.keyword)) else continue
    if reading.most() - reading.least() <= most { continue }
    most = reading.most() - reading.least()
    blame = "The weighing most to blame is {reading.keyword} ({reading.name}), on line {index + 1}."
  }

  expect paragraph.join("\n")
    == "The net load is in doubt.\n{blame}\nWeigh the truck on a finer scale."
}

fn check_net_load_in_doubt(case: Case, minimum: Int, output: Str) {
  expect (title(output), figure(output, "Payable")) == ("NET LOAD IN DOUBT: NO TICKET", none)
  expect figure(output, "Net load") == case.net_as_read()
  nets = case.nets()
  ending = lines_after_the_range(output)
  expect ending[0]
    == "They put the net load between {kilograms(nets[0])} and {kilograms(nets[3])}, "
      + "and the contract's minimum is {kilograms(minimum)}."
  check_truck_in_doubt(case, ending[2..5])
}

fn check_against_model(case: Case, output: Str) {
  for measure in case.measures() { check_grade_row(measure, output) }

  outcomes = case.outcomes()
  if outcomes.all(paid => paid is none) {
    expect title(output) == "LOAD REJECTED"
    check_rejection(case, output)
    return
  }

  payables = outcomes.map(paid => paid?.payable else 0).sorted()
  (least, most) = (payables[0], payables[payables.size - 1])
  expect output.contains("between {least.with_commas()} kg and {most.with_commas()} kg.")
  if case.tolerance is some(share) and outcomes.all(paid => paid is not none) {
    check_tolerance(case, share, output)
    return
  }

  expect not output.contains("tolerance")
  for measure in case.measures() {
    expect output.contains("The grade for {measure.name} is in doubt.") == measure.is_in_doubt()
  }

  if case.minimum is some(minimum) and case.nets().any(net => case.is_under_minimum(net)) {
    check_net_load_in_doubt(case, minimum, output)
  } else if case.measures().any(measure => measure.is_in_doubt()) {
    expect (title(output), figure(output, "Payable")) == ("GRADE IN DOUBT: NO TICKET", none)
    expect figure(output, "Net load") == case.net_as_read()
  } else {
    expect title(output) == "SETTLEMENT TICKET"
    check_ticket(case, output)
  }
}

// Returns the program's output, once that has matched the model. A tolerance or a minimum that
// doesn't apply to the load mustn't change a word of it.
fn checked_output(case: Case) -> Text {
  output = output_for(case)
  check_against_model(case, output)
  if case.tolerance is not none and title(output) is "LOAD REJECTED" | "GRADE IN DOUBT: NO TICKET" {
    expect output == output_for(Case { ..case, tolerance: none })
  }

  if case.minimum is not none and not case.nets().any(net => case.is_under_minimum(net)) {
    expect output == output_for(Case { ..case, minimum: none })
  }

  output
}

test "a drawn load matches the model under a drawn contract" (seed: Int) {
  _ = checked_output(drawn.case(seed))
}

test "drawn loads that match it get every verdict often" {
  var titles = Map<Text, Int>()
  for seed in 0..1000 { titles.increment(title(checked_output(drawn.case(seed)))) }
  expect titles.size == 3 and titles.all((_, count) => count >= 40)
}

test "a drawn load matches the model under sliding bands" (seed: Int) {
  _ = checked_output(drawn.sliding_case(seed))
}

test "sliding bands often change a drawn load's ticket, and it still matches" {
  changed = List.filled_by(500, seed => {
    output = checked_output(drawn.sliding_case(seed))
    title(output) == "SETTLEMENT TICKET" and output != output_for(drawn.case(seed))
  })

  expect changed.count(is_changed => is_changed) >= 50
}

test "a drawn load matches the model under a tolerance" (seed: Int) {
  _ = checked_output(drawn.tolerant_case(seed))
}

test "drawn loads under a tolerance often get each kind of report, and they match" {
  outputs = List.filled_by(1000, seed => checked_output(drawn.tolerant_case(seed)))
  for words in [
    "LOAD REJECTED",
    "GRADE IN DOUBT",
    "The grade for contaminants is taken as read",
    "The grade for moisture is taken as read",
    "The rate for contaminants",
    "The rate for moisture",
    "The net load is in doubt.\nThe weighing most to blame is loaded",
    "The net load is in doubt.\nThe weighing most to blame is empty",
    "finer scale.\n\nThe rate for",
  ] {
    expect outputs.count(output => output.contains(words)) >= 10
  }

  weights_in_doubt = outputs.filter(output => output.starts_with("WEIGHT IN DOUBT"))
  for paragraphs in 1..=3 {
    expect weights_in_doubt.count(output => output.count("most to blame") == paragraphs) >= 10
  }
}

test "a drawn load matches the model under a minimum" (seed: Int) {
  _ = checked_output(drawn.case_with_minimum(seed))
}

test "drawn loads under a minimum often get each kind of report, and they match" {
  outputs = List.filled_by(1000, seed => checked_output(drawn.case_with_minimum(seed)))
  for words in [
    "SETTLEMENT TICKET",
    "GRADE IN DOUBT",
    "WEIGHT IN DOUBT",
    "NET LOAD IN DOUBT",
    "finer scale.\n\nThe grade for",
    "0 kg\n\nThe net load is under",
    "kg.\nThe whole range of",
    "0 kg\n\nThe whole range of",
  ] {
    expect outputs.count(output => output.contains(words)) >= 10
  }
}

// Returns whether the load was accepted.
fn check_case_of_any_weight(seed: Int) -> Bool {
  case = drawn.case_of_any_weight(seed)
  output = output_for(case) catch mistake {
    expect mistake.message.ends_with("lines weigh more than the whole load")
    expect not case.holds_its_samples()
    return false
  }

  expect case.holds_its_samples()
  check_against_model(case, output)
  true
}

test "a drawn load is refused just when it couldn't have held its samples" (seed: Int) {
  _ = check_case_of_any_weight(seed)
}

test "drawn loads are often too light for their samples" {
  expect List.filled_by(500, seed => check_case_of_any_weight(seed)).count(ok => not ok) >= 10
}

type Few = Int where 0 <= it <= 9
type Many = Int where 0 <= it <= 60

// A load for examples/contract.txt. Moisture is 4% to 23% and contaminants are 0% to 6%, so that
// every verdict is common.
data Delivery { tonnes: Many, contaminants: [Many; 2], water: [Many; 2], coarseness: [Few; 8] }

fn Delivery.sample(self, keyword: Str, name: Str, grams: Int, scale: Size) -> Reading {
  Reading(keyword, name, grams * 1000, step: 2000 * (1 + @coarseness[scale]))
}

fn whole_percents(rows: [(Str, Int, Int)]) -> List<Band> {
  rows.map(((grade, up_to, deduct)) => {
    Band { grade, up_to: up_to * 10_000, deduct: deduct * 10_000 }
  })
}

fn Delivery.case(self) -> Case {
  bridge_step = 500_000 * (1 + @coarseness[0])
  Case {
    loaded: Reading("loaded", "", (9000 + @tonnes * 997) * bridge_step, bridge_step),
    empty: Reading("empty", "", 8000 * bridge_step, bridge_step),
    contaminants: Measure {
      name: "contaminants",
      wholes: [@sample("sorted", "", 2000, 1)],
      parts: [
        @sample("contaminant", "a", @contaminants[0], 2),
        @sample("contaminant", "b", @contaminants[1], 3),
      ],
      bands: whole_percents([("clean", 1, 0), ("fair", 3, 2), ("dirty", 5, 5)]),
    },
    moisture: Measure {
      name: "moisture",
      wholes: [@sample("wet", "a", 1000, 4), @sample("wet", "b", 1000, 6)],
      parts: [
        @sample("dry", "a", 960 - 3 * @water[0], 5),
        @sample("dry", "b", 960 - 3 * @water[1], 7),
      ],
      bands: whole_percents([("dry", 10, 0), ("damp", 12, 2), ("wet", 18, 8)]),
    },
  }
}

fn Delivery.checked_output(self) -> Text {
  case = @case()
  output = printed(example_contract, load_text(case))
  check_against_model(case, output)
  output
}

test "the verdict and its figures match the model" (delivery: Delivery) {
  _ = delivery.checked_output()
}

test "they match across every band's limit" {
  var titles = Set<Text>()
  for found in 0..=60 by 2 {
    for water in 0..=60 by 3 {
      delivery = Delivery {
        tonnes: 30,
        contaminants: [found, found],
        water: [water, water],
        coarseness: [9, 4, 0, 0, 1, 0, 1, 0],
      }

      titles.add(title(delivery.checked_output()))
    }
  }

  expect titles.size == 3
}

// From the smallest weight that can be entered to the largest.
table Extreme | text: Str {
  nothing     | "0 g"
  tiny        | "0.01 mg"
  gram        | "1 g"
  large       | "200000 t"
  larger      | "600000 t"
  limit       | "1000000 t"
}

test "extreme samples get a verdict or a refusal, and never a panic" {
  (whole, whole_step) = (each(Extreme.all).text, each(Extreme.all).text)
  (part, part_step) = (each(Extreme.all).text, each(Extreme.all).text)
  load = """
    load extreme
    scale bridge step 1 t
    scale w step {whole_step}
    scale p step {part_step}
    loaded 999999 t on bridge
    empty 0 t on bridge
    sorted {whole} on w
    contaminant {part} on p
    wet {whole} on w
    dry {part} on p
    """
  output = printed(example_contract, load) catch _ { return }
  expect output.contains("Net load") and output.contains("999,999,000 kg")
}

test "a damaged load gets a verdict or a refusal" (position: u16, new_byte: u8?) {
  var load = copy in_doubt_example.bytes
  index = Int(position) % load.size
  if new_byte is some(byte) { load[index] = byte } else { load.truncate(index) }
  _ = tasks.isolated(limits: tasks.Limits { cpu: :total(1s), memory: 1 << 28 }, () => {
    printed(example_contract, load.utf8_lossy()) catch mistake { mistake.message }
  })
}
