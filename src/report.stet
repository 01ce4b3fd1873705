// The text that the command prints for a verdict.
import ./assay { Assay, Measure }
import ./coarseness
import ./contract { Bands, Contract, Grade }
import ./doubts { Doubts }
import ./load { Load, SampledLoad, Truck }
import ./resample { Advice }
import ./settlement { Grading, Target, Ticket, Verdict }
import ./tables
import ./units { Kilograms, Mass, kg_text, mass_text, percent_text }
import ./weighing { Weighing }

pub fn text(contract: Contract, load: Load, verdict: Verdict) -> Text {
  // So the claims on `settle` hold of every verdict that's printed.
  proved require settlement.settle(contract, load) == verdict, verdict is not :needs_samples(_)

  (title, conclusion) = match verdict {
    :rejected => ("LOAD REJECTED", rejection(contract, load))
    :settled(ticket) => ("SETTLEMENT TICKET", settled(contract, load, ticket))
    :grade_in_doubt => ("GRADE IN DOUBT: NO TICKET", grade_in_doubt(contract, load))
    :weight_in_doubt(target) =>
      ("WEIGHT IN DOUBT: NO TICKET", weight_in_doubt(contract, load, target))
    :net_load_in_doubt(minimum) =>
      ("NET LOAD IN DOUBT: NO TICKET", net_load_in_doubt(contract, load, minimum))
    :needs_samples(_) => never
  }

  heading = "{title}\nLoad      {load.name}\nContract  {contract.name}\n"
  var paragraphs: List<Text> = [heading, tables.weighings(load)]
  if tables.grades(contract, load) is some(grades) { paragraphs.push(grades) }
  paragraphs.push(conclusion)
  paragraphs.join("\n")
}

fn settled(contract: Contract, load: SampledLoad, ticket: Ticket) -> Text {
  figures = tables.deductions(ticket) + "\n" + bounds(contract, load)
  tolerance = settlement.tolerance(contract, load) else return figures
  figures
    + "Both are within the tolerance of {kg_text(tolerance)}.\n"
    + grade_taken(contract.contaminants, load.contaminants(), ticket.contaminants)
    + grade_taken(contract.moisture, load.moisture(), ticket.moisture)
}

// Returns nothing if this measure's grade is sure.
fn grade_taken(bands: Bands, samples: Assay, taken: Grade) -> Text {
  if not Grading(bands, samples).is_in_doubt() { return "" }
  "The grade for {samples.measure.name} is taken as read: {taken.band.grade}.\n"
}

fn bounds(contract: Contract, load: SampledLoad) -> Text {
  range = settlement.payable_range(contract, load)
  "The scales' steps put the payable weight between {kg_text(range.least)} "
    + "and {kg_text(range.most)}.\n"
}

fn rejection(contract: Contract, load: Load) -> Text {
  tables.rejected_load(load.truck.net())
    + "\n"
    + shortfall(contract, load.truck.net())
    + failure(contract, load, :contaminants)
    + failure(contract, load, :moisture)
}

// Returns nothing unless the net load is under the minimum.
fn shortfall(contract: Contract, net: Kilograms) -> Text {
  minimum = contract.minimum else return ""
  if not contract.is_too_light(net) { return "" }
  "The net load is under the contract's minimum of {kg_text(minimum)}.\n"
}

// Returns nothing unless this measure is a reason for the rejection.
fn failure(contract: Contract, load: Load, measure: Measure) -> Text {
  if not settlement.surely_fails(contract, load, measure) { return "" }
  worst = contract.bands(measure).list.last() else panic("a contract has bands for each measure")
  "The whole range of {measure.name} is above the contract's limit of "
    + "{percent_text(worst.up_to)}.\n"
}

fn net_and_bounds(contract: Contract, load: SampledLoad) -> Text {
  "Net load  {kg_text(load.truck.net())}\n\n" + bounds(contract, load)
}

fn weight_in_doubt(contract: Contract, load: SampledLoad, target: Target) -> Text {
  proved require settlement.settle(contract, load) == :weight_in_doubt(target)

  made = Doubts(contract, load)
  net = load.truck.net_reading()
  proof doubts.a_doubt_has_some_width(contract, load)
  var paragraphs = ""
  for source in doubts.to_blame(contract, load, target) {
    paragraphs.add(match source {
      :truck => truck_in_doubt(load.truck)
      :contaminants => rate_in_doubt(contract.contaminants, load.contaminants(), net)
      :moisture => rate_in_doubt(contract.moisture, load.moisture(), net)
    })
  }

  net_and_bounds(contract, load)
    + "As read it is {kg_text(target.payable)}, "
    + "and the tolerance is {kg_text(target.tolerance)}.\n"
    + "The truck makes {kg_text(made.truck)} of doubt, "
    + "contaminants {kg_text(made.contaminants)} and moisture {kg_text(made.moisture)}.\n"
    + paragraphs
}

fn net_load_in_doubt(contract: Contract, load: SampledLoad, minimum: Kilograms) -> Text {
  truck = load.truck
  net_and_bounds(contract, load)
    + "They put the net load between {kg_text(truck.least_net())} "
    + "and {kg_text(truck.most_net())}, and the contract's minimum is {kg_text(minimum)}.\n"
    + truck_in_doubt(truck)
    + measures_in_doubt(contract, load)
}

fn truck_in_doubt(truck: Truck) -> Text {
  "\nThe net load is in doubt.\n"
    + most_to_blame(truck.coarser())
    + "Weigh the truck on a finer scale.\n"
}

// If the grade is in doubt too, the paragraph is about that.
fn rate_in_doubt(bands: Bands, samples: Assay, net: Mass) -> Text {
  proved require not samples.highest().is_at_most(samples.lowest())

  if Grading(bands, samples).is_in_doubt() { return measure_in_doubt(bands, samples, net) }
  "\nThe rate for {samples.measure.name} is in doubt.\n" + blame(samples) + halving(samples, net)
}

fn grade_in_doubt(contract: Contract, load: SampledLoad) -> Text {
  net_and_bounds(contract, load) + measures_in_doubt(contract, load)
}

fn measures_in_doubt(contract: Contract, load: SampledLoad) -> Text {
  measure_in_doubt(contract.contaminants, load.contaminants(), load.truck.net_reading())
    + measure_in_doubt(contract.moisture, load.moisture(), load.truck.net_reading())
}

// Returns nothing if this measure's grade is sure.
fn measure_in_doubt(bands: Bands, samples: Assay, net: Mass) -> Text {
  if not Grading(bands, samples).is_in_doubt() { return "" }
  proof settlement.a_doubt_has_some_width(bands, samples)
  "\nThe grade for {samples.measure.name} is in doubt.\n"
    + blame(samples)
    + halving(samples, net)
    + deciding(bands, samples, net)
}

fn most_to_blame(weighing: Weighing) -> Text {
  "The weighing most to blame is {weighing.label}, on line {weighing.line}.\n"
}

fn blame(samples: Assay) -> Text {
  proved require not samples.highest().is_at_most(samples.lowest())

  coarsest = coarseness.coarsest(samples)
  weighing = coarsest.weighing
  ties = match coarsest.ties {
    0 => ""
    1 => " One other weighing adds as much."
    else => " {coarsest.ties} other weighings each add as much."
  }

  most_to_blame(weighing)
    + "Its step of {mass_text(weighing.scale.step)}, on {weighing.scale.name}, "
    + "makes {coarsest.percent_of_range}% of the range.{ties}\n"
}

fn halving(samples: Assay, net: Mass) -> Text {
  advice = new_sample(samples.measure, resample.to_halve(samples, net))
    else "it's already under 0.0003 points wide"
  "Replace the old sample with a new one, in the same weighings on the same scales.\n"
    + "  To halve the range: {advice}.\n"
}

fn deciding(bands: Bands, samples: Assay, net: Mass) -> Text {
  advice = new_sample(samples.measure, resample.to_decide(bands, samples, net))
    else "no sample is sure to, as it reads on a band's limit"
  "  To decide the grade, if the load is truly as read: {advice}.\n"
}

// Returns none if the aim is out of reach, which each aim explains in its own words.
fn new_sample(measure: Measure, advised: Advice) -> Text? {
  match advised {
    :weigh(weight) => match measure {
      :contaminants => "sort at least {mass_text(weight)} in all"
      :moisture => "dry at least {mass_text(weight)} of wet paper in all"
    }
    :finer_scales => "use finer scales, as these would need more than the load"
    :out_of_reach => none
  }
}
