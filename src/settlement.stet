// Decides a load: a ticket, a rejection, or a grade that's still in doubt.
import ./assay { Assay, Share }
import ./contract { Bands, Contract, Grade }
import ./load { Load }
import ./payout { Payout }
import ./units { Kilograms }

// The best and the worst of the grades that an assay allows, as ranks in its bands.
pub data Grading { best: Size, worst: Size }

pub fn Grading.new(bands: Bands, assay: Assay) -> Grading {
  Grading { best: bands.rank(assay.lowest()), worst: bands.rank(assay.highest()) }
}

pub fn Grading.is_in_doubt(self) -> Bool { @best != @worst }

pub proof fn a_doubt_has_some_width(bands: Bands, assay: Assay) {
  require Grading(bands, assay).is_in_doubt()

  claim not assay.highest().is_at_most(assay.lowest())

  bands.more_never_ranks_better(assay.lowest(), assay.highest())
  if assay.highest().is_at_most(assay.lowest()) {
    bands.more_never_ranks_better(assay.highest(), assay.lowest())
  }
}

pub fn Grading.surely_fails(self, bands: Bands) -> Bool { @best == bands.list.size }

pub data Ticket { contaminants: Grade, moisture: Grade, payout: Payout }

pub type Verdict = settled(Ticket) | rejected | in_doubt

// One measure that surely fails rejects the load, since no new sample of the other could save it.
pub fn settle(contract: Contract, load: Load) -> Verdict {
  contaminants = Grading(contract.contaminants, load.contaminants)
  moisture = Grading(contract.moisture, load.moisture)
  if contaminants.surely_fails(contract.contaminants) or moisture.surely_fails(contract.moisture) {
    return :rejected
  }

  if contaminants.is_in_doubt() or moisture.is_in_doubt() { return :in_doubt }

  if ticket_as_read(contract, load) is some(ticket) { :settled(ticket) } else { :in_doubt }
}

// What the contract gives a load of this weight and these shares, or none if either fails it.
fn ticket_for(contract: Contract, net: Kilograms, dirt: Share, water: Share) -> Ticket? {
  contaminants = try contract.contaminants.grade(dirt)
  moisture = try contract.moisture.grade(water)
  Ticket { contaminants, moisture, payout: Payout(net, contaminants.rate, moisture.rate) }
}

fn ticket_as_read(contract: Contract, load: Load) -> Ticket? {
  ticket_for(contract, load.truck.net(), load.contaminants.as_read(), load.moisture.as_read())
}

// Nothing is paid for a load that fails the contract.
fn payable(contract: Contract, net: Kilograms, dirt: Share, water: Share) -> Kilograms {
  ticket_for(contract, net, dirt, water)?.payout.payable else 0
}

pub data PayableRange { least: Kilograms, most: Kilograms }

// The least and the most that perfect scales could have made payable.
pub fn payable_range(contract: Contract, load: Load) -> PayableRange {
  truck = load.truck
  dirt = load.contaminants
  water = load.moisture
  PayableRange {
    least: payable(contract, truck.least_net(), dirt.highest(), water.highest()),
    most: payable(contract, truck.most_net(), dirt.lowest(), water.lowest()),
  }
}
