// Decides a load: a ticket, a rejection, or a grade that's still in doubt.
import ./assay { Assay }
import ./contract { Band, Bands, Contract }
import ./load { Load }
import ./payout { Payout }
import ./units { Kilograms }

// The best and the worst of the grades that an assay allows, as ranks in its bands.
pub data Grading { best: Size, worst: Size }

pub fn Grading.new(bands: Bands, assay: Assay) -> Grading {
  Grading { best: bands.rank(assay.lowest()), worst: bands.rank(assay.highest()) }
}

pub fn Grading.is_in_doubt(self) -> Bool { @best != @worst }

pub proof fn a_doubt_has_some_width(bands: Bands, assay: Assay) {
  require Grading(bands, assay).is_in_doubt()

  claim not assay.highest().is_at_most(assay.lowest())

  bands.more_never_ranks_better(assay.lowest(), assay.highest())
  if assay.highest().is_at_most(assay.lowest()) {
    bands.more_never_ranks_better(assay.highest(), assay.lowest())
  }
}

pub fn Grading.surely_fails(self, bands: Bands) -> Bool { @best == bands.list.size }

pub data Ticket { contaminants: Band, moisture: Band, payout: Payout }

pub type Verdict = settled(Ticket) | rejected | in_doubt

// One measure that surely fails rejects the load, since no new sample of the other could save it.
pub fn settle(contract: Contract, load: Load) -> Verdict {
  contaminants = Grading(contract.contaminants, load.contaminants)
  moisture = Grading(contract.moisture, load.moisture)
  if contaminants.surely_fails(contract.contaminants) or moisture.surely_fails(contract.moisture) {
    return :rejected
  }

  if contaminants.is_in_doubt() or moisture.is_in_doubt() { return :in_doubt }

  contaminant_band = contract.contaminants.list[contaminants.best]
  moisture_band = contract.moisture.list[moisture.best]
  payout = Payout(load.truck.net(), contaminant_band.deduct, moisture_band.deduct)
  :settled(Ticket { contaminants: contaminant_band, moisture: moisture_band, payout })
}

// What the contract pays for at these ranks, which is nothing if either fails it.
fn payable(contract: Contract, net: Kilograms, contaminants: Size, moisture: Size) -> Kilograms {
  contaminant_band = contract.contaminants.list.get(contaminants) else return 0
  moisture_band = contract.moisture.list.get(moisture) else return 0
  Payout(net, contaminant_band.deduct, moisture_band.deduct).payable
}

pub data PayableRange { least: Kilograms, most: Kilograms }

// The least and the most that perfect scales could have made payable.
pub fn payable_range(contract: Contract, load: Load) -> PayableRange {
  contaminants = Grading(contract.contaminants, load.contaminants)
  moisture = Grading(contract.moisture, load.moisture)
  PayableRange {
    least: payable(contract, load.truck.least_net(), contaminants.worst, moisture.worst),
    most: payable(contract, load.truck.most_net(), contaminants.best, moisture.best),
  }
}
