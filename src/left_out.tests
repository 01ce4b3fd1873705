// Loads whose files leave out a measure's samples.
import server/scenarios
import ./case_files { contract_text, load_text, output_for }
import ./drawn
import ./file_texts { drying_lines, flat_contract, sorting_lines, truck_lines }
import ./lines { Mistake }
import ./running { expect_refusal, expect_report, mistake_in, printed }
import ./slow_model { Case, Measure }

test "a load that's under the minimum is rejected with no samples" with scenarios {
  stdout = """
    LOAD REJECTED
    Load      WP-3005
    Contract  Mixed paper

    Weighing   Reading  Scale    Step
    loaded    11300 kg  bridge  20 kg
    empty      7000 kg  bridge  20 kg

    Net load       4,300 kg
    Less rejected  4,300 kg
    Payable            0 kg

    The net load is under the contract's minimum of 5,000 kg.

    """
  load = truck_lines("WP-3005", "11300 kg")
  expect_report(flat_contract + "minimum 5 t\n", load, exit_code: 1, stdout)
}

test "a load that's too dirty is rejected with no moisture sample" with scenarios {
  stdout = """
    LOAD REJECTED
    Load      WP-3006
    Contract  Mixed paper

    Weighing      Reading  Scale    Step
    loaded       25160 kg  bridge  20 kg
    empty         7000 kg  bridge  20 kg
    sorted          50 kg  floor   100 g
    contaminant      5 kg  bench     1 g

    Measure        As read   Lowest   Highest  Grade
    contaminants  10.0000%  9.9890%  10.0111%  rejected

    Net load       18,160 kg
    Less rejected  18,160 kg
    Payable             0 kg

    The whole range of contaminants is above the contract's limit of 5%.

    """
  load = truck_lines("WP-3006", "25160 kg") + sorting_lines("5000 g")
  expect_report(flat_contract, load, exit_code: 1, stdout)
}

test "an unsorted load that's too wet is told that it reads light too" with scenarios {
  load = truck_lines("WP-4004", "11980 kg") + drying_lines("500 g", "390 g")
  stdout = """
    LOAD REJECTED
    Load      WP-4004
    Contract  Mixed paper

    Weighing   Reading  Scale    Step
    loaded    11980 kg  bridge  20 kg
    empty      7000 kg  bridge  20 kg
    wet          500 g  bench     1 g
    dry          390 g  bench     1 g

    Measure    As read    Lowest   Highest  Grade
    moisture  22.0000%  21.8218%  22.1779%  rejected

    Net load       4,980 kg
    Less rejected  4,980 kg
    Payable            0 kg

    The net load is under the contract's minimum of 5,000 kg.
    The whole range of moisture is above the contract's limit of 18%.

    """
  contract = flat_contract + "minimum 5 t\n"
  expect_report(contract, load, exit_code: 1, stdout)
}

test "a load that only might fail still needs all its samples" with scenarios {
  (rest, keyword) = each(
    (truck_lines("near the minimum", "11980 kg"), "sorted"),
    (truck_lines("WP-4005", "11980 kg") + sorting_lines("930 g"), "wet"),
    (truck_lines("near the last limit", "25160 kg") + sorting_lines("2501 g"), "wet"),
    (truck_lines("near the last limit", "25160 kg") + drying_lines("250 g", "205 g"), "sorted"),
    (truck_lines("good so far", "25160 kg") + sorting_lines("930 g"), "wet"),
  )
  expect_refusal(flat_contract + "minimum 5 t\n", rest, "load: there's no '{keyword}' line")
}

test "samples that can't be true reject no load that has left out the others" with scenarios {
  (samples, message) = each(
    (drying_lines("250 g", "0 g"), "load:8: dry has to weigh more than zero"),
    (drying_lines("250 t", "200 g"), "load: the 'wet' lines weigh more than the whole load"),
    (sorting_lines("930 kg"), "load: the contaminants weigh more than all that was sorted"),
  )
  load = truck_lines("WP-3008", each("11300 kg", "25160 kg")) + samples
  expect_refusal(flat_contract + "minimum 5 t\n", load, message)
}

fn keywords(measure: Measure) -> List<Text> {
  [measure.wholes[0].keyword, measure.parts[0].keyword]
}

fn without(file: Str, left_out: [Text]) -> Text {
  file.lines().filter(line => not left_out.any(word => line.starts_with("{word} "))).join("\n")
}

// The lines of a report, without the padding that depends on a table's other rows.
fn unpadded(report: Str) -> List<Text> { report.lines().map(line => line.words().list().join(" ")) }

// What's left of the whole load's rejection, without the rows and reasons of these measures.
fn rejection_without(case: Case, left_out: [Measure]) -> List<Text> {
  var lines = unpadded(output_for(case))
  for measure in left_out {
    starts = keywords(measure) + [measure.name, "The whole range of {measure.name}"]
    lines.retain(line => not starts.any(start => line.starts_with("{start} ")))
  }

  if left_out.size == 2 { lines.retain(line => not line.starts_with("Measure ")) }
  lines.dedup_by(line => line)
  lines
}

// Returns whether the load was rejected.
fn check_left_out(case: Case, is_left_out: fn(Measure) -> Bool) -> Bool {
  left_out = case.measures().filter(measure => is_left_out(measure))
  load = without(load_text(case), left_out.flat_map(measure => keywords(measure)))
  rest_rejects = case.nets().all(net => case.is_under_minimum(net))
    or case.measures().any(measure => {
      not is_left_out(measure) and measure.possible_bands().all(band => band is none)
    })

  if rest_rejects {
    expect unpadded(printed(contract_text(case), load)) == rejection_without(case, left_out)
  } else {
    message = "there's no '{keywords(left_out[0])[0]}' line"
    expect mistake_in(contract_text(case), load) == Mistake { message }
  }

  rest_rejects
}

fn check_drawn_load_without(seed: Int, left_out: Str) -> Bool {
  check_left_out(drawn.case_with_minimum(seed), measure => left_out.contains(measure.name))
}

const ways: List<Text> = ["contaminants", "moisture", "contaminants and moisture"]

test "a load without a measure is rejected if the rest rejects it, or else refused" (seed: Int) {
  _ = check_drawn_load_without(seed, each(ways))
}

test "drawn loads without a measure often get each of those" {
  left_out = each(ways)
  rejected =
    List.filled_by(300, seed => check_drawn_load_without(seed, left_out)).count(is_so => is_so)
  expect 30 <= rejected <= 270
}

test "half a sample is refused, whatever else rejects the load" (seed: Int) {
  case = drawn.case_with_minimum(seed)
  (half, other) = each(
    ("sorted", ["wet", "dry"]),
    ("contaminant", ["wet", "dry"]),
    ("wet", ["sorted", "contaminant"]),
    ("dry", ["sorted", "contaminant"]),
  )
  left_out: List<Text> = if each(false, true) { [half] } else { [half, other[0], other[1]] }
  mistake = mistake_in(contract_text(case), without(load_text(case), left_out))
  expect mistake is some(found) and found.message.contains("no '{half}' line")
}
