// Decides a load: a ticket, a rejection, or a grade, a weight or a net load that's still in doubt.
import ./assay { Assay, Measure, Share }
import ./contract { Bands, Contract, Grade }
import ./load { Load, SampledLoad }
import ./payout { Payout }
import ./units { Kilograms, million }

// The best and the worst of the grades that an assay allows, as ranks in its bands.
pub data Grading { best: Size, worst: Size }

pub fn Grading.new(bands: Bands, assay: Assay) -> Grading {
  Grading { best: bands.rank(assay.lowest()), worst: bands.rank(assay.highest()) }
}

pub fn Grading.is_in_doubt(self) -> Bool { @best != @worst }

pub proof fn a_range_across_grades_has_some_width(bands: Bands, assay: Assay) {
  require Grading(bands, assay).is_in_doubt()

  claim assay.has_some_width()

  bands.more_never_ranks_better(assay.lowest(), assay.highest())

  // Ends that were equal would have the same rank.
  if assay.highest().is_at_most(assay.lowest()) {
    bands.more_never_ranks_better(assay.highest(), assay.lowest())
  }
}

pub fn Grading.might_fail(self, bands: Bands) -> Bool { @worst == bands.list.size }

pub fn is_grade_in_doubt(contract: Contract, load: SampledLoad, measure: Measure) -> Bool {
  Grading(contract.bands(measure), load.assay(measure)).is_in_doubt()
}

pub data Ticket { contaminants: Grade, moisture: Grade, payout: Payout }

pub fn Ticket.grade(self, measure: Measure) -> read Grade {
  match measure {
    :contaminants => @contaminants
    :moisture => @moisture
  }
}

// The payable weight as read, and how far from it an end of the payable range may be.
pub data Target { payable: Kilograms, tolerance: Kilograms }

pub type Verdict =
  | settled(Ticket)
  | rejected
  | grade_in_doubt
  | weight_in_doubt(Target)
  | net_load_in_doubt(minimum: Kilograms)
  | needs_samples(Measure)  // That measure was left out, and the rest doesn't reject the load.

// Whether the measure's whole range is above its last band. One that was left out fails nothing.
pub fn surely_fails(contract: Contract, load: Load, measure: Measure) -> Bool {
  samples = load.samples(measure) else return false
  bands = contract.bands(measure)
  Grading(bands, samples).best == bands.list.size
}

// One sure failure rejects the load, since no sample of anything else could save it.
fn is_rejected(contract: Contract, load: Load) -> Bool {
  contract.is_too_light(load.truck.most_net())
    or surely_fails(contract, load, :contaminants)
    or surely_fails(contract, load, :moisture)
}

pub fn settle(contract: Contract, load: Load) -> Verdict {
  if is_rejected(contract, load) { return :rejected }
  if load.left_out() is some(measure) { return :needs_samples(measure) }
  ticket_or_doubt(contract, load)
}

// For a load that isn't rejected.
fn ticket_or_doubt(contract: Contract, load: SampledLoad) -> Verdict {
  if contract.minimum is some(minimum) and contract.is_too_light(load.truck.least_net()) {
    return :net_load_in_doubt(minimum)
  }

  contaminants = Grading(contract.contaminants, load.contaminants())
  moisture = Grading(contract.moisture, load.moisture())
  if contaminants.might_fail(contract.contaminants) or moisture.might_fail(contract.moisture) {
    return :grade_in_doubt
  }

  // Neither share reads above its range, so both meet the contract.
  proof {
    contract.contaminants.more_never_ranks_better(
      load.contaminants().as_read(),
      load.contaminants().highest(),
    )
    contract.moisture.more_never_ranks_better(load.moisture().as_read(), load.moisture().highest())
  }

  ticket = ticket_as_read(contract, load) else never
  if tolerance(contract, load) is some(allowed) {
    target = Target { payable: ticket.payout.payable, tolerance: allowed }
    if not payable_range(contract, load).is_within_tolerance(target) {
      return :weight_in_doubt(target)
    }
  } else if contaminants.is_in_doubt() or moisture.is_in_doubt() {
    return :grade_in_doubt
  }

  :settled(ticket)
}

// The contract's share of the net load, rounded down, or none if it has no tolerance.
pub fn tolerance(contract: Contract, load: SampledLoad) -> Kilograms? {
  load.truck.net() * (try contract.tolerance).units / million
}

// What the contract gives a load of this weight and these shares, or none if any of them fails it.
fn ticket_for(contract: Contract, net: Kilograms, dirt: Share, water: Share) -> Ticket? {
  if contract.is_too_light(net) { return none }
  contaminants = try contract.contaminants.grade(dirt)
  moisture = try contract.moisture.grade(water)
  Ticket { contaminants, moisture, payout: Payout(net, contaminants.rate, moisture.rate) }
}

fn ticket_as_read(contract: Contract, load: SampledLoad) -> Ticket? {
  ticket_for(contract, load.truck.net(), load.contaminants().as_read(), load.moisture().as_read())
}

// Nothing is paid for a load that fails the contract.
pub fn payable(contract: Contract, net: Kilograms, dirt: Share, water: Share) -> Kilograms {
  ticket_for(contract, net, dirt, water)?.payout.payable else 0
}

// So a wetter or dirtier load of the same weight never pays more.
pub proof fn a_worse_load_never_pays_more(
  contract: Contract,
  light: Kilograms,
  heavy: Kilograms,
  dirtier: Share,
  cleaner: Share,
  wetter: Share,
  drier: Share,
) {
  require light <= heavy, cleaner.is_at_most(dirtier), drier.is_at_most(wetter)

  claim payable(contract, light, dirtier, wetter) <= payable(contract, heavy, cleaner, drier)

  contract.contaminants.more_never_deducts_less(cleaner, dirtier)
  contract.moisture.more_never_deducts_less(drier, wetter)  // And moisture's rate.
  if ticket_for(contract, light, dirtier, wetter) is some(worse)
      and ticket_for(contract, heavy, cleaner, drier) is some(better) {
    payout.a_better_load_never_pays_less(
      light, heavy, worse.contaminants.rate, better.contaminants.rate, worse.moisture.rate,
      better.moisture.rate,
    )
  }
}

pub data PayableRange { least: Kilograms, most: Kilograms }

pub fn PayableRange.is_within_tolerance(self, target: Target) -> Bool {
  target.payable - @least <= target.tolerance and @most - target.payable <= target.tolerance
}

// The least and the most that perfect scales could have made payable.
pub fn payable_range(contract: Contract, load: SampledLoad) -> PayableRange {
  truck = load.truck
  dirt = load.contaminants()
  water = load.moisture()
  PayableRange {
    least: payable(contract, truck.least_net(), dirt.highest(), water.highest()),
    most: payable(contract, truck.most_net(), dirt.lowest(), water.lowest()),
  }
}
