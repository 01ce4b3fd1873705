// What a settlement promises about the load's true weights, which nobody knows. Each promise holds
// for all the weights that could have given the readings. Nothing here runs.
part extremes

import ./assay { Assay }
import ./contract { Band, Bands, Contract }
import ./load { Load, nearest_kilogram }
import ./payout { Payout }
import ./settlement { Grading, payable_range, settle }
import ./units { Mass, million }

// The samples' weights are totals. `Assay.allows_the_true_weights` ties them to single weighings.
pub data Truth { loaded: Mass, empty: Mass, wet: Mass, dry: Mass, sorted: Mass, contaminants: Mass }

spec fn Truth.could_read_as(self, load: Load) -> Bool {
  load.truck.loaded.could_weigh(@loaded)
    and load.truck.empty.could_weigh(@empty)
    and @empty <= @loaded
    and load.moisture.allows(@dry, @wet)
    and load.contaminants.allows(@contaminants, @sorted)
}

spec fn is_within(band: Band, unwanted: Int, whole: Int) -> Bool {
  unwanted * million <= band.up_to.units * whole
}

// The first band whose limit the share meets.
spec fn is_band_of(band: Band, bands: Bands, unwanted: Int, whole: Int) -> Bool {
  any i in 0..bands.list.size {
    bands.list[i] == band
      and is_within(band, unwanted, whole)
      and every j in 0..i { not is_within(bands.list[j], unwanted, whole) }
  }
}

spec fn fails_every_band(bands: Bands, unwanted: Int, whole: Int) -> Bool {
  every band in bands.list { not is_within(band, unwanted, whole) }
}

spec fn Truth.fails_contract(self, contract: Contract) -> Bool {
  fails_every_band(contract.contaminants, @contaminants, @sorted)
    or fails_every_band(contract.moisture, @wet - @dry, @wet)
}

spec fn Truth.has_bands(self, contract: Contract, contaminants: Band, moisture: Band) -> Bool {
  is_band_of(contaminants, contract.contaminants, @contaminants, @sorted)
    and is_band_of(moisture, contract.moisture, @wet - @dry, @wet)
}

proof fn true_rank_is_in_range(bands: Bands, assay: Assay, part: Mass, whole: Mass) {
  require assay.allows(part, whole)

  spec grading = Grading(bands, assay)
  spec share = assay.measure.unwanted(part, whole)
  claim grading.best <= bands.rank(share) <= grading.worst

  assay.bounds_the_true_share(part, whole)               // The true share is within the range,
  bands.more_never_ranks_better(assay.lowest(), share)   // so it ranks no better than the low end.
  bands.more_never_ranks_better(share, assay.highest())  // The same goes for the other end.
}

pub proof fn a_rejected_load_truly_fails(contract: Contract, load: Load, truth: Truth) {
  require truth.could_read_as(load)

  claim if settle(contract, load) is :rejected { truth.fails_contract(contract) }

  // Each measure's true grade lies between its best and its worst.
  true_rank_is_in_range(contract.contaminants, load.contaminants, truth.contaminants, truth.sorted)
  true_rank_is_in_range(contract.moisture, load.moisture, truth.dry, truth.wet)  // And moisture's.
}

pub proof fn a_ticket_has_the_true_grades(contract: Contract, load: Load, truth: Truth) {
  require truth.could_read_as(load)

  claim if settle(contract, load) is :settled(ticket) {
    truth.has_bands(contract, ticket.contaminants.band, ticket.moisture.band)
      and ticket.payout == Payout(load.truck.net(), ticket.contaminants.rate, ticket.moisture.rate)
  }

  // Each measure's true grade lies between its best and its worst.
  true_rank_is_in_range(contract.contaminants, load.contaminants, truth.contaminants, truth.sorted)
  true_rank_is_in_range(contract.moisture, load.moisture, truth.dry, truth.wet)
}

pub proof fn the_true_payout_is_in_range(
  contract: Contract,
  load: Load,
  truth: Truth,
  contaminants: Band,
  moisture: Band,
) {
  require truth.could_read_as(load), truth.has_bands(contract, contaminants, moisture)

  spec net = nearest_kilogram(truth.loaded - truth.empty)
  spec range = payable_range(contract, load)
  claim range.least <= Payout(net, contaminants.deduct, moisture.deduct).payable <= range.most

  // Each measure's true grade lies between its best and its worst.
  true_rank_is_in_range(contract.contaminants, load.contaminants, truth.contaminants, truth.sorted)
  true_rank_is_in_range(contract.moisture, load.moisture, truth.dry, truth.wet)
  dirt = Grading(contract.contaminants, load.contaminants)
  water = Grading(contract.moisture, load.moisture)
  payout.a_better_load_never_pays_less(
    net,
    load.truck.most_net(),
    contaminants.deduct,
    contract.contaminants.list[dirt.best].deduct,
    moisture.deduct,
    contract.moisture.list[water.best].deduct,
  )

  if contract.contaminants.list.get(dirt.worst) is some(dirtiest)
      and contract.moisture.list.get(water.worst) is some(wettest) {
    payout.a_better_load_never_pays_less(
      load.truck.least_net(),
      net,
      dirtiest.deduct,
      contaminants.deduct,
      wettest.deduct,
      moisture.deduct,
    )
  }
}

pub proof fn a_load_that_may_fail_may_pay_nothing(contract: Contract, load: Load, truth: Truth) {
  require truth.could_read_as(load), truth.fails_contract(contract)

  claim payable_range(contract, load).least == 0

  // Each measure's true grade lies between its best and its worst.
  true_rank_is_in_range(contract.contaminants, load.contaminants, truth.contaminants, truth.sorted)
  true_rank_is_in_range(contract.moisture, load.moisture, truth.dry, truth.wet)  // And moisture's.
}

pub proof fn a_ticket_pays_within_its_range(contract: Contract, load: Load) {
  spec range = payable_range(contract, load)
  claim if settle(contract, load) is :settled(ticket) {
    range.least <= ticket.payout.payable <= range.most
  }

  if settle(contract, load) is :settled(ticket) {
    (dirt, water) = (ticket.contaminants.rate, ticket.moisture.rate)
    truck = load.truck
    payout.a_better_load_never_pays_less(truck.least_net(), truck.net(), dirt, dirt, water, water)
    payout.a_better_load_never_pays_less(truck.net(), truck.most_net(), dirt, dirt, water, water)
  }
}
