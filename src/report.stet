// The text that the command prints for a verdict.
import unicode { format_table }
import ./assay { Assay, Measure }
import ./coarseness
import ./contract { Bands, Contract, Grade, failing_grade }
import ./doubts { Doubts }
import ./load { Load, SampledLoad, Truck }
import ./resample { Advice }
import ./settlement { Grading, Target, Ticket, Verdict }
import ./units { Kilograms, Mass, mass_text, percent_text }
import ./weighing { Weighing }

pub fn text(contract: Contract, load: Load, verdict: Verdict) -> Text {
  // So the claims on `settle` hold of every verdict that's printed.
  proved require settlement.settle(contract, load) == verdict, verdict is not :needs_samples(_)

  (title, conclusion) = match verdict {
    :rejected => ("LOAD REJECTED", rejection(contract, load))
    :settled(ticket) => ("SETTLEMENT TICKET", settled(contract, load, ticket))
    :grade_in_doubt => ("GRADE IN DOUBT: NO TICKET", grade_in_doubt(contract, load))
    :weight_in_doubt(target) =>
      ("WEIGHT IN DOUBT: NO TICKET", weight_in_doubt(contract, load, target))
    :net_load_in_doubt(minimum) =>
      ("NET LOAD IN DOUBT: NO TICKET", net_load_in_doubt(contract, load, minimum))
    :needs_samples(_) => never
  }

  heading = "{title}\nLoad      {load.name}\nContract  {contract.name}\n"
  parts = [heading, weighings(load), grades(contract, load), conclusion]
  parts.filter(part => not part.is_empty()).join("\n")
}

fn kilograms(weight: Kilograms) -> Text { "{weight.with_commas()} kg" }

type Tonnes = Decimal(3)

const max_cell_bytes = 200

// Every row is padded to a column's widest cell, so one long name would be paid for on each.
fn cell(name: Str) -> Text {
  if name.size <= max_cell_bytes { name } else { "{name.first_bytes(max_cell_bytes)}..." }
}

fn weighings(load: Load) -> Text {
  var all = copy [load.truck.loaded, load.truck.empty][..]
  for measure in [load.sorted, load.dried] {
    samples = measure else continue
    all.extend(samples.whole.weighings)
    all.extend(samples.part.weighings)
  }

  var rows: List<List<Text>> = [["Weighing", "Reading", "Scale", "Step"]]
  for weighing in all.sorted_by(weighing => weighing.line) {
    scale = weighing.scale
    (label, scale_name) = (cell(weighing.label), cell(scale.name))
    rows.push([label, mass_text(weighing.reading), scale_name, mass_text(scale.step)])
  }

  format_table(rows, [:left, :right, :left, :right])
}

// Returns nothing if both measures were left out.
fn grades(contract: Contract, load: Load) -> Text {
  var rows = List<List<Text>>()
  if load.sorted is some(found) { rows.push(grade_row(contract.contaminants, found)) }
  if load.dried is some(dried) { rows.push(grade_row(contract.moisture, dried)) }
  if rows.is_empty() { return "" }
  rows.insert(0, ["Measure", "As read", "Lowest", "Highest", "Grade"])
  format_table(rows, [:left, :right, :right, :right])
}

// The range is rounded outward, so that it still holds the true share.
fn grade_row(bands: Bands, samples: Assay) -> List<Text> {
  [
    samples.measure.name,
    "{samples.as_read().percent(:half_up)}%",
    "{samples.lowest().percent(:floor)}%",
    "{samples.highest().percent(:ceiling)}%",
    possible_grades(bands, Grading(bands, samples)),
  ]
}

// Bands that share a name are told apart by their limits.
fn possible_grades(bands: Bands, grading: Grading) -> Text {
  var uses = Map<Text, Int>(), possible = List<Text>()
  for rank in grading.best..=grading.worst {
    if bands.list.get(rank) is some(band) { uses.increment(band.grade) }
  }

  for rank in grading.best..=grading.worst {
    possible.push(match bands.list.get(rank) {
      some(band) if uses.get(band.grade) == 1 => band.grade
      some(band) => "{band.grade} (up to {percent_text(band.up_to)})"
      none => failing_grade
    })
  }

  possible.join(" or ")
}

fn settled(contract: Contract, load: SampledLoad, ticket: Ticket) -> Text {
  figures = deductions(ticket) + "\n" + bounds(contract, load)
  tolerance = settlement.tolerance(contract, load) else return figures
  figures
    + "Both are within the tolerance of {kilograms(tolerance)}.\n"
    + grade_taken(contract.contaminants, load.contaminants(), ticket.contaminants)
    + grade_taken(contract.moisture, load.moisture(), ticket.moisture)
}

// Returns nothing if this measure's grade is sure.
fn grade_taken(bands: Bands, samples: Assay, taken: Grade) -> Text {
  if not Grading(bands, samples).is_in_doubt() { return "" }
  "The grade for {samples.measure.name} is taken as read: {taken.band.grade}.\n"
}

fn deductions(ticket: Ticket) -> Text {
  split = ticket.payout
  contaminants = "{percent_text(ticket.contaminants.rate)} of {kilograms(split.net)}"
  moisture = "{percent_text(ticket.moisture.rate)} of {kilograms(split.net - split.contaminants)}"
  rows: List<List<Text>> = [
    ["Net load", kilograms(split.net)],
    ["Less contaminants", kilograms(split.contaminants), contaminants],
    ["Less moisture", kilograms(split.moisture), moisture],
    ["Payable", kilograms(split.payable), "{Tonnes.units(split.payable)} t"],
  ]
  format_table(rows, [:left, :right])
}

fn bounds(contract: Contract, load: SampledLoad) -> Text {
  range = settlement.payable_range(contract, load)
  "The scales' steps put the payable weight between {kilograms(range.least)} "
    + "and {kilograms(range.most)}.\n"
}

fn rejection(contract: Contract, load: Load) -> Text {
  net = kilograms(load.truck.net())
  rows: List<List<Text>> = [["Net load", net], ["Less rejected", net], ["Payable", kilograms(0)]]
  format_table(rows, [:left, :right])
    + "\n"
    + shortfall(contract, load.truck.net())
    + failure(contract, load, :contaminants)
    + failure(contract, load, :moisture)
}

// Returns nothing unless the net load is under the minimum.
fn shortfall(contract: Contract, net: Kilograms) -> Text {
  minimum = contract.minimum else return ""
  if not contract.is_too_light(net) { return "" }
  "The net load is under the contract's minimum of {kilograms(minimum)}.\n"
}

// Returns nothing unless this measure is a reason for the rejection.
fn failure(contract: Contract, load: Load, measure: Measure) -> Text {
  if not settlement.surely_fails(contract, load, measure) { return "" }
  worst = contract.bands(measure).list.last() else panic("a contract has bands for each measure")
  "The whole range of {measure.name} is above the contract's limit of "
    + "{percent_text(worst.up_to)}.\n"
}

fn net_and_bounds(contract: Contract, load: SampledLoad) -> Text {
  "Net load  {kilograms(load.truck.net())}\n\n" + bounds(contract, load)
}

fn weight_in_doubt(contract: Contract, load: SampledLoad, target: Target) -> Text {
  proved require settlement.settle(contract, load) == :weight_in_doubt(target)

  made = Doubts(contract, load)
  net = load.truck.net_reading()
  proof doubts.a_doubt_has_some_width(contract, load)
  var paragraphs = ""
  for source in doubts.to_blame(contract, load, target) {
    paragraphs.add(match source {
      :truck => truck_in_doubt(load.truck)
      :contaminants => rate_in_doubt(contract.contaminants, load.contaminants(), net)
      :moisture => rate_in_doubt(contract.moisture, load.moisture(), net)
    })
  }

  net_and_bounds(contract, load)
    + "As read it is {kilograms(target.payable)}, "
    + "and the tolerance is {kilograms(target.tolerance)}.\n"
    + "The truck makes {kilograms(made.truck)} of doubt, "
    + "contaminants {kilograms(made.contaminants)} and moisture {kilograms(made.moisture)}.\n"
    + paragraphs
}

fn net_load_in_doubt(contract: Contract, load: SampledLoad, minimum: Kilograms) -> Text {
  truck = load.truck
  net_and_bounds(contract, load)
    + "They put the net load between {kilograms(truck.least_net())} "
    + "and {kilograms(truck.most_net())}, and the contract's minimum is {kilograms(minimum)}.\n"
    + truck_in_doubt(truck)
    + measures_in_doubt(contract, load)
}

fn truck_in_doubt(truck: Truck) -> Text {
  "\nThe net load is in doubt.\n"
    + most_to_blame(truck.coarser())
    + "Weigh the truck on a finer scale.\n"
}

// If the grade is in doubt too, the paragraph is about that.
fn rate_in_doubt(bands: Bands, samples: Assay, net: Mass) -> Text {
  proved require not samples.highest().is_at_most(samples.lowest())

  if Grading(bands, samples).is_in_doubt() { return measure_in_doubt(bands, samples, net) }
  "\nThe rate for {samples.measure.name} is in doubt.\n" + blame(samples) + halving(samples, net)
}

fn grade_in_doubt(contract: Contract, load: SampledLoad) -> Text {
  net_and_bounds(contract, load) + measures_in_doubt(contract, load)
}

fn measures_in_doubt(contract: Contract, load: SampledLoad) -> Text {
  measure_in_doubt(contract.contaminants, load.contaminants(), load.truck.net_reading())
    + measure_in_doubt(contract.moisture, load.moisture(), load.truck.net_reading())
}

// Returns nothing if this measure's grade is sure.
fn measure_in_doubt(bands: Bands, samples: Assay, net: Mass) -> Text {
  if not Grading(bands, samples).is_in_doubt() { return "" }
  proof settlement.a_doubt_has_some_width(bands, samples)
  "\nThe grade for {samples.measure.name} is in doubt.\n"
    + blame(samples)
    + halving(samples, net)
    + deciding(bands, samples, net)
}

fn most_to_blame(weighing: Weighing) -> Text {
  "The weighing most to blame is {weighing.label}, on line {weighing.line}.\n"
}

fn blame(samples: Assay) -> Text {
  proved require not samples.highest().is_at_most(samples.lowest())

  coarsest = coarseness.coarsest(samples)
  weighing = coarsest.weighing
  ties = match coarsest.ties {
    0 => ""
    1 => " One other weighing adds as much."
    else => " {coarsest.ties} other weighings each add as much."
  }

  most_to_blame(weighing)
    + "Its step of {mass_text(weighing.scale.step)}, on {weighing.scale.name}, "
    + "makes {coarsest.percent_of_range}% of the range.{ties}\n"
}

fn halving(samples: Assay, net: Mass) -> Text {
  advice = new_sample(samples.measure, resample.to_halve(samples, net))
    else "it's already under 0.0003 points wide"
  "Replace the old sample with a new one, in the same weighings on the same scales.\n"
    + "  To halve the range: {advice}.\n"
}

fn deciding(bands: Bands, samples: Assay, net: Mass) -> Text {
  advice = new_sample(samples.measure, resample.to_decide(bands, samples, net))
    else "no sample is sure to, as it reads on a band's limit"
  "  To decide the grade, if the load is truly as read: {advice}.\n"
}

// Returns none if the aim is out of reach, which each aim explains in its own words.
fn new_sample(measure: Measure, advised: Advice) -> Text? {
  match advised {
    :weigh(weight) => match measure {
      :contaminants => "sort at least {mass_text(weight)} in all"
      :moisture => "dry at least {mass_text(weight)} of wet paper in all"
    }
    :finer_scales => "use finer scales, as these would need more than the load"
    :out_of_reach => none
  }
}
