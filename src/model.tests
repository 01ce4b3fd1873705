// Compares the printed verdict with a slow model, which settles the load again for every way that
// its scales could have rounded. It shares no code with the program, and counts in grams.
import tasks
import ./contract_file
import ./load_file
import ./report
import ./settlement

fn printed(contract: Str, load: Str) -> Text {
  terms = contract_file.parse(contract)
  weighed = load_file.parse(load)
  report.text(terms, weighed, settlement.settle(terms, weighed))
}

type Few = Int where 0 <= it <= 9
type Many = Int where 0 <= it <= 60

data Reading { keyword: Text, grams: Int, step: Int }

// Rounds to the scale's step, which is always even.
fn reading(keyword: Str, grams: Int, coarseness: Few) -> Reading {
  step = 2 * (1 + coarseness)
  Reading { keyword, grams: (grams + step / 2) / step * step, step }
}

// Moisture is 4% to 23% and contaminants are 0% to 6%, so that every verdict is common.
data Delivery { tonnes: Many, contaminants: [Many; 2], water: [Many; 2], coarseness: [Few; 8] }

fn Delivery.readings(self) -> List<Reading> {
  bridge_step = 500 * (1 + @coarseness[0])
  [
    Reading { keyword: "loaded", grams: (9000 + @tonnes * 997) * bridge_step, step: bridge_step },
    Reading { keyword: "empty", grams: 8000 * bridge_step, step: bridge_step },
    reading("sorted", 2000, @coarseness[1]),
    reading("contaminant", @contaminants[0], @coarseness[2]),
    reading("contaminant", @contaminants[1], @coarseness[3]),
    reading("wet", 1000, @coarseness[4]),
    reading("dry", 960 - 3 * @water[0], @coarseness[5]),
    reading("wet", 1000, @coarseness[6]),
    reading("dry", 960 - 3 * @water[1], @coarseness[7]),
  ]
}

fn load_text(readings: [Reading]) -> Text {
  var text = "load generated\n"
  for i, entry in readings {
    text.add("scale s{i} step {entry.step} g\n")
    text.add("{entry.keyword} {entry.grams} g on s{i} sample {(i + 1) / 2}\n")
  }

  text
}

const contract_text: Str = embed "../examples/contract.txt"

// The percentage that examples/contract.txt deducts, or none if it rejects the load.
fn contaminant_rate(found: Int, sorted: Int) -> Int? {
  if 100 * found <= sorted { return 0 }
  if 100 * found <= 3 * sorted { return 2 }
  if 100 * found <= 5 * sorted { 5 } else { none }
}

fn moisture_rate(water: Int, wet: Int) -> Int? {
  if 100 * water <= 10 * wet { return 0 }
  if 100 * water <= 12 * wet { return 2 }
  if 100 * water <= 18 * wet { 8 } else { none }
}

data Paid { rates: (Int, Int), net: Int, contaminants: Int, moisture: Int, payable: Int }

// Settles exact weights, given in the order of `Delivery.readings`. None is a rejection.
fn pay(grams: [Int]) -> Paid? {
  wet = grams[5] + grams[7]
  dirt_rate = try contaminant_rate(grams[3] + grams[4], grams[2])
  water_rate = try moisture_rate(wet - grams[6] - grams[8], wet)
  net = (grams[0] - grams[1] + 500) / 1000
  contaminants = net * dirt_rate / 100
  moisture = (net - contaminants) * water_rate / 100
  payable = net - contaminants - moisture
  Paid { rates: (dirt_rate, water_rate), net, contaminants, moisture, payable }
}

fn every_extreme(readings: [Reading]) -> List<Paid?> {
  List.filled_by(1 << readings.size, corner => {
    pay(List.filled_by(readings.size, i => {
      direction = if ((corner >> i) & 1) == 1 { 1 } else { -1 }
      max(readings[i].grams + direction * readings[i].step / 2, 0)
    }))
  })
}

// The kilograms on the ticket's line that has this label.
fn figure(output: Str, label: Str) -> Int? {
  line = try output.lines().first_where(line => line.starts_with(label))
  (try line[label.size..].words().first()).replace(",", "").to_int()
}

// Returns the verdict's title.
fn check_against_model(delivery: Delivery) -> Text {
  readings = delivery.readings()
  output = printed(contract_text, load_text(readings))
  title = output.lines()[0]
  outcomes = every_extreme(readings)
  if outcomes.all(paid => paid is none) {
    expect (title, figure(output, "Payable")) == ("LOAD REJECTED", 0)
    expect figure(output, "Less rejected") == figure(output, "Net load")
    return title
  }

  payables = outcomes.map(paid => paid?.payable else 0).sorted()
  (least, most) = (payables[0], payables[payables.size - 1])
  expect output.contains("between {least.with_commas()} kg and {most.with_commas()} kg.")
  if outcomes.any(paid => paid?.rates != outcomes[0]?.rates) {
    expect (title, figure(output, "Payable")) == ("GRADE IN DOUBT: NO TICKET", none)
    return title
  }

  paid = pay(readings.map(entry => entry.grams)) else panic("every extreme passes")
  expect title == "SETTLEMENT TICKET"
  expect figure(output, "Net load") == paid.net
  expect figure(output, "Less contaminants") == paid.contaminants
  expect figure(output, "Less moisture") == paid.moisture
  expect figure(output, "Payable") == paid.payable
  title
}

test "the verdict and its figures match the model" (delivery: Delivery) {
  _ = check_against_model(delivery)
}

test "they match across every band's limit" {
  var titles = Set<Text>()
  for found in 0..=60 by 2 {
    for water in 0..=60 by 3 {
      delivery = Delivery {
        tonnes: 30,
        contaminants: [found, found],
        water: [water, water],
        coarseness: [9, 4, 0, 0, 1, 0, 1, 0],
      }

      titles.add(check_against_model(delivery))
    }
  }

  expect titles.size == 3
}

const in_doubt: Str = embed "../examples/in-doubt.txt"

// From the smallest weight that can be entered to the largest.
table Extreme | text: Str {
  nothing     | "0 g"
  tiny        | "0.01 mg"
  gram        | "1 g"
  large       | "200000 t"
  larger      | "600000 t"
  limit       | "1000000 t"
}

test "extreme samples get a verdict or a refusal, and never a panic" {
  (whole, whole_step) = (each(Extreme.all).text, each(Extreme.all).text)
  (part, part_step) = (each(Extreme.all).text, each(Extreme.all).text)
  load = """
    load extreme
    scale bridge step 1 t
    scale w step {whole_step}
    scale p step {part_step}
    loaded 999999 t on bridge
    empty 0 t on bridge
    sorted {whole} on w
    contaminant {part} on p
    wet {whole} on w
    dry {part} on p
    """
  output = printed(contract_text, load) catch _ { return }
  expect output.contains("Net load") and output.contains("999,999,000 kg")
}

test "a damaged load gets a verdict or a refusal" (position: u16, new_byte: u8?) {
  var load = copy in_doubt.bytes
  index = Int(position) % load.size
  if new_byte is some(byte) { load[index] = byte } else { load.truncate(index) }
  _ = tasks.isolated(limits: tasks.Limits { cpu: :total(1s), memory: 1 << 28 }, () => {
    printed(contract_text, load.utf8_lossy()) catch mistake { mistake.message }
  })
}
