// Gives one of the slow model's cases to the program as text, and reads what it prints.
import ./contract_file
import ./load_file
import ./report
import ./settlement
import ./slow_model { Case }

pub fn printed(contract: Str, load: Str) -> Text {
  terms = contract_file.parse(contract)
  weighed = load_file.parse(load)
  report.text(terms, weighed, settlement.settle(terms, weighed))
}

pub fn percent(parts_per_million: Int) -> Text {
  "{parts_per_million / 10_000}.{(parts_per_million % 10_000).zero_pad(4)}%"
}

pub fn load_text(case: Case) -> Text {
  var text = "load generated\n"
  for i, reading in case.readings() {
    text.add("scale s{i} step {reading.step} mg\n")
    text.add("{reading.keyword} {reading.mg} mg on s{i} {reading.name}\n")
  }

  text
}

// The words after the label, on the last line that begins with it.
pub fn words_after(output: Str, label: Str) -> List<Text>? {
  lines = output.lines()
  line = try lines.last_where(line => line.starts_with(label))
  line[label.size..].words().map(word => Text(word))
}

// The kilograms on the ticket's line that has this label.
pub fn figure(output: Str, label: Str) -> Int? {
  (try words_after(output, label))[0].replace(",", "").to_int()
}
