// Decides a load: a ticket, a rejection, or a grade, a weight or a net load that's still in doubt.
import ./assay { Assay, Share }
import ./contract { Bands, Contract, Grade }
import ./load { Load, SampledLoad }
import ./payout { Payout }
import ./units { Kilograms, million }

// The best and the worst of the grades that an assay allows, as ranks in its bands.
pub data Grading { best: Size, worst: Size }

pub fn Grading.new(bands: Bands, assay: Assay) -> Grading {
  Grading { best: bands.rank(assay.lowest()), worst: bands.rank(assay.highest()) }
}

pub fn Grading.is_in_doubt(self) -> Bool { @best != @worst }

pub proof fn a_doubt_has_some_width(bands: Bands, assay: Assay) {
  require Grading(bands, assay).is_in_doubt()

  claim not assay.highest().is_at_most(assay.lowest())

  bands.more_never_ranks_better(assay.lowest(), assay.highest())
  if assay.highest().is_at_most(assay.lowest()) {
    bands.more_never_ranks_better(assay.highest(), assay.lowest())
  }
}

pub fn Grading.surely_fails(self, bands: Bands) -> Bool { @best == bands.list.size }

pub fn Grading.might_fail(self, bands: Bands) -> Bool { @worst == bands.list.size }

pub data Ticket { contaminants: Grade, moisture: Grade, payout: Payout }

// The payable weight as read, and how far from it an end of the payable range may be.
pub data Target { payable: Kilograms, tolerance: Kilograms }

pub type Verdict =
  | settled(Ticket)
  | rejected
  | grade_in_doubt
  | weight_in_doubt(Target)
  | net_load_in_doubt(minimum: Kilograms)

// One measure that surely fails rejects the load, since no new sample of the other could save it.
pub fn settle(contract: Contract, load: SampledLoad) -> Verdict {
  contaminants = Grading(contract.contaminants, load.contaminants())
  moisture = Grading(contract.moisture, load.moisture())
  if contaminants.surely_fails(contract.contaminants) or moisture.surely_fails(contract.moisture) {
    return :rejected
  }

  // Like a band's limit, the minimum decides a load only if its whole range is on one side.
  if contract.minimum is some(minimum) and contract.is_too_light(load.truck.least_net()) {
    if contract.is_too_light(load.truck.most_net()) { return :rejected }
    return :net_load_in_doubt(minimum)
  }

  if contaminants.might_fail(contract.contaminants) or moisture.might_fail(contract.moisture) {
    return :grade_in_doubt
  }

  // Neither share reads above its range, so both meet the contract.
  proof {
    contract.contaminants.more_never_ranks_better(
      load.contaminants().as_read(),
      load.contaminants().highest(),
    )
    contract.moisture.more_never_ranks_better(load.moisture().as_read(), load.moisture().highest())
  }

  ticket = ticket_as_read(contract, load) else never
  if tolerance(contract, load) is some(allowed) {
    target = Target { payable: ticket.payout.payable, tolerance: allowed }
    if not payable_range(contract, load).is_within(target) { return :weight_in_doubt(target) }
  } else if contaminants.is_in_doubt() or moisture.is_in_doubt() {
    return :grade_in_doubt
  }

  :settled(ticket)
}

// Returns none if a measure was left out, and the rest doesn't reject the load.
pub fn decide(contract: Contract, load: Load) -> Verdict? {
  if load.sorted is not none and load.dried is not none { return settle(contract, load) }
  is_rejected = contract.is_too_light(load.truck.most_net())
    or rejects(contract.contaminants, load.sorted)
    or rejects(contract.moisture, load.dried)
  if is_rejected { :rejected } else { none }
}

// A measure that was left out rejects nothing.
fn rejects(bands: Bands, samples: Assay?) -> Bool {
  samples is some(assay) and Grading(bands, assay).surely_fails(bands)
}

// The contract's share of the net load, rounded down, or none if it has no tolerance.
pub fn tolerance(contract: Contract, load: SampledLoad) -> Kilograms? {
  load.truck.net() * (try contract.tolerance).units / million
}

// What the contract gives a load of this weight and these shares, or none if any of them fails it.
fn ticket_for(contract: Contract, net: Kilograms, dirt: Share, water: Share) -> Ticket? {
  if contract.is_too_light(net) { return none }
  contaminants = try contract.contaminants.grade(dirt)
  moisture = try contract.moisture.grade(water)
  Ticket { contaminants, moisture, payout: Payout(net, contaminants.rate, moisture.rate) }
}

fn ticket_as_read(contract: Contract, load: SampledLoad) -> Ticket? {
  ticket_for(contract, load.truck.net(), load.contaminants().as_read(), load.moisture().as_read())
}

// Nothing is paid for a load that fails the contract.
pub fn payable(contract: Contract, net: Kilograms, dirt: Share, water: Share) -> Kilograms {
  ticket_for(contract, net, dirt, water)?.payout.payable else 0
}

// So a wetter or dirtier load of the same weight never pays more.
pub proof fn a_worse_load_never_pays_more(
  contract: Contract,
  light: Kilograms,
  heavy: Kilograms,
  dirtier: Share,
  cleaner: Share,
  wetter: Share,
  drier: Share,
) {
  require light <= heavy, cleaner.is_at_most(dirtier), drier.is_at_most(wetter)

  claim payable(contract, light, dirtier, wetter) <= payable(contract, heavy, cleaner, drier)

  contract.contaminants.more_never_deducts_less(cleaner, dirtier)
  contract.moisture.more_never_deducts_less(drier, wetter)  // And moisture's rate.
  if ticket_for(contract, light, dirtier, wetter) is some(worse)
      and ticket_for(contract, heavy, cleaner, drier) is some(better) {
    payout.a_better_load_never_pays_less(
      light, heavy, worse.contaminants.rate, better.contaminants.rate, worse.moisture.rate,
      better.moisture.rate,
    )
  }
}

pub data PayableRange { least: Kilograms, most: Kilograms }

pub fn PayableRange.is_within(self, target: Target) -> Bool {
  target.payable - @least <= target.tolerance and @most - target.payable <= target.tolerance
}

// The least and the most that perfect scales could have made payable.
pub fn payable_range(contract: Contract, load: SampledLoad) -> PayableRange {
  truck = load.truck
  dirt = load.contaminants()
  water = load.moisture()
  PayableRange {
    least: payable(contract, truck.least_net(), dirt.highest(), water.highest()),
    most: payable(contract, truck.most_net(), dirt.lowest(), water.lowest()),
  }
}
