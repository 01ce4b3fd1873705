// The tables in a report.
import unicode { format_table }
import ./assay { Assay, Measure }
import ./contract { Bands, Contract, failing_grade }
import ./load { Load }
import ./settlement { Grading, Ticket }
import ./units { Kilograms, kg_text, mass_text, percent_text }

const max_cell_bytes = 200

// Every row is padded to a column's widest cell, so one long name would be paid for on each.
fn cell(name: Str) -> Text {
  if name.size <= max_cell_bytes { name } else { "{name.first_bytes(max_cell_bytes)}..." }
}

pub fn weighings(load: Load) -> Text {
  var all = copy [load.truck.loaded, load.truck.empty][..]
  for measure in Measure.all {
    samples = load.samples(measure) else continue
    all.extend(samples.whole.weighings)
    all.extend(samples.part.weighings)
  }

  var rows: List<List<Text>> = [["Weighing", "Reading", "Scale", "Step"]]
  for weighing in all.sorted_by(weighing => weighing.line) {
    scale = weighing.scale
    (label, scale_name) = (cell(weighing.label), cell(scale.name))
    rows.push([label, mass_text(weighing.reading), scale_name, mass_text(scale.step)])
  }

  format_table(rows, [:left, :right, :left, :right])
}

// Returns none if both measures were left out.
pub fn grades(contract: Contract, load: Load) -> Text? {
  var rows = List<List<Text>>()
  for measure in Measure.all {
    samples = load.samples(measure) else continue
    rows.push(grade_row(contract.bands(measure), samples))
  }

  if rows.is_empty() { return none }
  rows.insert(0, ["Measure", "As read", "Lowest", "Highest", "Grade"])
  format_table(rows, [:left, :right, :right, :right])
}

// The range is rounded outward, so that it still holds the true share.
fn grade_row(bands: Bands, samples: Assay) -> List<Text> {
  [
    samples.measure.name,
    "{samples.as_read().percent(:half_up)}%",
    "{samples.lowest().percent(:floor)}%",
    "{samples.highest().percent(:ceiling)}%",
    possible_grades(bands, Grading(bands, samples)),
  ]
}

// Bands that share a name are told apart by their limits.
fn possible_grades(bands: Bands, grading: Grading) -> Text {
  var uses = Map<Text, Int>(), possible = List<Text>()
  for rank in grading.best..=grading.worst {
    if bands.list.get(rank) is some(band) { uses.increment(band.grade) }
  }

  for rank in grading.best..=grading.worst {
    possible.push(match bands.list.get(rank) {
      some(band) if uses.get(band.grade) == 1 => band.grade
      some(band) => "{band.grade} (up to {percent_text(band.up_to)})"
      none => failing_grade
    })
  }

  possible.join(" or ")
}

type Tonnes = Decimal(3)

pub fn deductions(ticket: Ticket) -> Text {
  split = ticket.payout
  contaminants = "{percent_text(ticket.contaminants.rate)} of {kg_text(split.net)}"
  moisture = "{percent_text(ticket.moisture.rate)} of {kg_text(split.net - split.contaminants)}"
  rows: List<List<Text>> = [
    ["Net load", kg_text(split.net)],
    ["Less contaminants", kg_text(split.contaminants), contaminants],
    ["Less moisture", kg_text(split.moisture), moisture],
    ["Payable", kg_text(split.payable), "{Tonnes.units(split.payable)} t"],
  ]
  format_table(rows, [:left, :right])
}

pub fn rejected_load(net: Kilograms) -> Text {
  rows: List<List<Text>> = [
    ["Net load", kg_text(net)],
    ["Less rejected", kg_text(net)],
    ["Payable", kg_text(0)],
  ]
  format_table(rows, [:left, :right])
}
