// What the command prints for each verdict. A report is a list of paragraphs, each of which ends
// with a newline. Only `text` puts the blank lines between them.
import ./advice
import ./assay { Measure }
import ./contract { Contract }
import ./doubts { Doubts }
import ./load { Load, SampledLoad }
import ./settlement { Target, Ticket, Verdict, is_grade_in_doubt }
import ./tables
import ./units { Kilograms, kg_text, percent_text }

pub fn text(contract: Contract, load: Load, verdict: Verdict) -> Text {
  // So the claims on `settle` hold of every verdict that's printed.
  proved require settlement.settle(contract, load) == verdict, verdict is not :needs_samples(_)

  (title, conclusion) = match verdict {
    :rejected => ("LOAD REJECTED", rejected(contract, load))
    :settled(ticket) => ("SETTLEMENT TICKET", settled(contract, load, ticket))
    :grade_in_doubt => ("GRADE IN DOUBT: NO TICKET", grade_in_doubt(contract, load))
    :weight_in_doubt(target) =>
      ("WEIGHT IN DOUBT: NO TICKET", weight_in_doubt(contract, load, target))
    :net_load_in_doubt(minimum) =>
      ("NET LOAD IN DOUBT: NO TICKET", net_load_in_doubt(contract, load, minimum))
    :needs_samples(_) => never
  }

  heading = "{title}\nLoad      {load.name}\nContract  {contract.name}\n"
  var paragraphs: List<Text> = [heading, tables.weighings(load)]
  if tables.grades(contract, load) is some(grades) { paragraphs.push(grades) }
  paragraphs.append(conclusion)
  paragraphs.join("\n")
}

fn settled(contract: Contract, load: SampledLoad, ticket: Ticket) -> List<Text> {
  var closing = payable_range_line(contract, load)
  if settlement.tolerance(contract, load) is some(tolerance) {
    closing.add("Both are within the tolerance of {kg_text(tolerance)}.\n")
    for measure in unsure_measures(contract, load) {
      taken = ticket.grade(measure).band.grade
      closing.add("The grade for {measure.name} is taken as read: {taken}.\n")
    }
  }

  [tables.deductions(ticket), closing]
}

// A net load that only reads light rejects no load by itself, but it's given as a reason too.
fn rejected(contract: Contract, load: Load) -> List<Text> {
  net = load.truck.net()
  var reasons = ""
  if contract.minimum is some(minimum) and contract.is_too_light(net) {
    reasons.add("The net load is under the contract's minimum of {kg_text(minimum)}.\n")
  }

  for measure in Measure.all {
    if not settlement.surely_fails(contract, load, measure) { continue }
    worst = contract.bands(measure).list.last() else never
    limit = percent_text(worst.up_to)
    reasons.add("The whole range of {measure.name} is above the contract's limit of {limit}.\n")
  }

  [tables.rejected_load(net), reasons]
}

fn grade_in_doubt(contract: Contract, load: SampledLoad) -> List<Text> {
  [net_load_line(load), payable_range_line(contract, load)] + advice_on_grades(contract, load)
}

fn weight_in_doubt(contract: Contract, load: SampledLoad, target: Target) -> List<Text> {
  proved require settlement.settle(contract, load) == :weight_in_doubt(target)

  made = Doubts(contract, load)
  figures = payable_range_line(contract, load)
    + "As read it is {kg_text(target.payable)}, "
    + "and the tolerance is {kg_text(target.tolerance)}.\n"
    + "The truck makes {kg_text(made.truck)} of doubt, "
    + "contaminants {kg_text(made.contaminants)} and moisture {kg_text(made.moisture)}.\n"

  proof doubts.a_range_of_no_width_makes_no_doubt(contract, load)
  var paragraphs: List<Text> = [net_load_line(load), figures]
  for source in doubts.to_blame(contract, load, target) {
    paragraphs.push(match source.measure {
      none => advice.on_net_load(load.truck)
      some(measure) if is_grade_in_doubt(contract, load, measure) =>
        advice.on_grade(contract, load, measure)
      some(measure) => advice.on_rate(load, measure)
    })
  }

  paragraphs
}

fn net_load_in_doubt(contract: Contract, load: SampledLoad, minimum: Kilograms) -> List<Text> {
  truck = load.truck
  figures = payable_range_line(contract, load)
    + "They put the net load between {kg_text(truck.least_net())} "
    + "and {kg_text(truck.most_net())}, and the contract's minimum is {kg_text(minimum)}.\n"
  [net_load_line(load), figures, advice.on_net_load(truck)] + advice_on_grades(contract, load)
}

fn net_load_line(load: SampledLoad) -> Text { "Net load  {kg_text(load.truck.net())}\n" }

fn payable_range_line(contract: Contract, load: SampledLoad) -> Text {
  range = settlement.payable_range(contract, load)
  "The scales' steps put the payable weight between {kg_text(range.least)} "
    + "and {kg_text(range.most)}.\n"
}

// The measures that could have more than one grade.
fn unsure_measures(contract: Contract, load: SampledLoad) -> List<Measure> {
  Measure.all.filter(measure => is_grade_in_doubt(contract, load, measure))
}

fn advice_on_grades(contract: Contract, load: SampledLoad) -> List<Text> {
  unsure_measures(contract, load).map(measure => advice.on_grade(contract, load, measure))
}
