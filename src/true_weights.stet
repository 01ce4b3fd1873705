// What a settlement promises about the load's true weights, which nobody knows. Each promise holds
// for all the weights that could have given the readings. Nothing here runs.
part extremes, left_out_promises, minimum_promises, tolerance_promises, true_rates

import ./assay { Assay, Share }
import ./contract { Band, Bands, Contract, Grade }
import ./doubts { Source }
import ./load { Load, SampledLoad, nearest_kilogram }
import ./payout { Payout }
import ./settlement { Grading, a_worse_load_never_pays_more, payable, payable_range, settle }
import ./units { Kilograms, Mass, Percentage, million }

// The samples' weights are totals. `Assay.allows_the_true_weights` ties them to single weighings.
pub data Truth { loaded: Mass, empty: Mass, wet: Mass, dry: Mass, sorted: Mass, contaminants: Mass }

spec fn Truth.could_read_as(self, load: SampledLoad) -> Bool {
  load.truck.loaded.could_weigh(@loaded)
    and load.truck.empty.could_weigh(@empty)
    and @empty <= @loaded
    and load.moisture().allows(@dry, @wet)
    and load.contaminants().allows(@contaminants, @sorted)
}

spec fn meets_limit(band: Band, unwanted: Int, whole: Int) -> Bool {
  unwanted * million <= band.up_to.units * whole
}

// The first band whose limit the share meets.
spec fn is_band_of(band: Band, bands: Bands, unwanted: Int, whole: Int) -> Bool {
  any i in 0..bands.list.size {
    bands.list[i] == band
      and meets_limit(band, unwanted, whole)
      and every j in 0..i { not meets_limit(bands.list[j], unwanted, whole) }
  }
}

spec fn fails_every_band(bands: Bands, unwanted: Int, whole: Int) -> Bool {
  every band in bands.list { not meets_limit(band, unwanted, whole) }
}

spec fn Truth.is_under_minimum(self, contract: Contract) -> Bool {
  contract.minimum is some(minimum) and @net() < minimum
}

spec fn Truth.fails_contract(self, contract: Contract) -> Bool {
  @is_under_minimum(contract)
    or fails_every_band(contract.contaminants, @contaminants, @sorted)
    or fails_every_band(contract.moisture, @wet - @dry, @wet)
}

spec fn Truth.has_bands(self, contract: Contract, contaminants: Band, moisture: Band) -> Bool {
  is_band_of(contaminants, contract.contaminants, @contaminants, @sorted)
    and is_band_of(moisture, contract.moisture, @wet - @dry, @wet)
}

spec fn ranks_in_range(bands: Bands, assay: Assay, share: Share) -> Bool {
  grading = Grading(bands, assay)
  grading.best <= bands.rank(share) <= grading.worst
}

proof fn a_share_in_range_ranks_in_range(bands: Bands, assay: Assay, share: Share) {
  require assay.lowest().is_at_most(share), share.is_at_most(assay.highest())

  claim ranks_in_range(bands, assay, share)

  bands.more_never_ranks_better(assay.lowest(), share)   // It ranks no better than the low end,
  bands.more_never_ranks_better(share, assay.highest())  // and no worse than the high one.
}

// Each measure's true grade lies between its best and its worst.
proof fn true_ranks_are_in_range(contract: Contract, load: SampledLoad, truth: Truth) {
  require truth.could_read_as(load)

  spec (found, dried) = (load.contaminants(), load.moisture())
  spec dirt = found.measure.unwanted(truth.contaminants, truth.sorted)
  spec water = dried.measure.unwanted(truth.dry, truth.wet)
  claim ranks_in_range(contract.contaminants, found, dirt)
  claim ranks_in_range(contract.moisture, dried, water)

  found.bounds_the_true_share(truth.contaminants, truth.sorted)
  dried.bounds_the_true_share(truth.dry, truth.wet)
  a_share_in_range_ranks_in_range(contract.contaminants, found, dirt)
  a_share_in_range_ranks_in_range(contract.moisture, dried, water)
}

pub proof fn a_rejected_load_truly_fails(contract: Contract, load: SampledLoad, truth: Truth) {
  require truth.could_read_as(load)

  claim if settle(contract, load) is :rejected { truth.fails_contract(contract) }

  true_ranks_are_in_range(contract, load, truth)
}

pub proof fn a_ticket_is_graded_and_paid_as_read(contract: Contract, load: SampledLoad) {
  spec (dirt, water) = (load.contaminants().as_read(), load.moisture().as_read())
  claim if settle(contract, load) is :settled(ticket) {
    is_grade_of(ticket.contaminants, contract.contaminants, dirt.part, dirt.whole)
      and is_grade_of(ticket.moisture, contract.moisture, water.part, water.whole)
      and ticket.payout == Payout(load.truck.net(), ticket.contaminants.rate, ticket.moisture.rate)
  }

  the_grade_is_right(contract.contaminants, dirt)
  the_grade_is_right(contract.moisture, water)  // And moisture's.
}

pub proof fn a_ticket_has_the_true_grades(contract: Contract, load: SampledLoad, truth: Truth) {
  require truth.could_read_as(load), contract.tolerance is none

  claim if settle(contract, load) is :settled(ticket) {
    truth.has_bands(contract, ticket.contaminants.band, ticket.moisture.band)
  }

  true_ranks_are_in_range(contract, load, truth)

  // So are the ranks as read.
  (found, dried) = (load.contaminants(), load.moisture())
  a_share_in_range_ranks_in_range(contract.contaminants, found, found.as_read())
  a_share_in_range_ranks_in_range(contract.moisture, dried, dried.as_read())
}

pub proof fn the_true_payout_is_in_range(
  contract: Contract,
  load: SampledLoad,
  truth: Truth,
  paid: Int,
) {
  require truth.could_read_as(load), truth.pays(contract, paid)

  spec range = payable_range(contract, load)
  claim range.least <= paid <= range.most

  load.contaminants().bounds_the_true_share(truth.contaminants, truth.sorted)
  load.moisture().bounds_the_true_share(truth.dry, truth.wet)
  dirt = load.contaminants().measure.unwanted(truth.contaminants, truth.sorted)
  water = load.moisture().measure.unwanted(truth.dry, truth.wet)
  only_payable_is_paid(contract, truth, dirt, water, paid)
  whatever_is_between_the_ends_pays_in_range(contract, load, truth.net(), dirt, water)
}

pub proof fn a_load_that_may_fail_may_pay_nothing(
  contract: Contract,
  load: SampledLoad,
  truth: Truth,
) {
  require truth.could_read_as(load), truth.fails_contract(contract)

  claim payable_range(contract, load).least == 0

  the_true_payout_is_in_range(contract, load, truth, 0)
}

pub proof fn a_ticket_pays_within_its_range(contract: Contract, load: SampledLoad) {
  spec range = payable_range(contract, load)
  claim if settle(contract, load) is :settled(ticket) {
    range.least <= ticket.payout.payable <= range.most
  }

  (dirt, water) = (load.contaminants().as_read(), load.moisture().as_read())
  whatever_is_between_the_ends_pays_in_range(contract, load, load.truck.net(), dirt, water)
}

proof fn whatever_is_between_the_ends_pays_in_range(
  contract: Contract,
  load: SampledLoad,
  net: Kilograms,
  dirt: Share,
  water: Share,
) {
  require load.allows(net, dirt, water)

  spec range = payable_range(contract, load)
  claim range.least <= payable(contract, net, dirt, water) <= range.most

  (truck, found, dried) = (load.truck, load.contaminants(), load.moisture())
  settlement.a_worse_load_never_pays_more(
    contract,
    truck.least_net(),
    net,
    found.highest(),
    dirt,
    dried.highest(),
    water,
  )
  settlement.a_worse_load_never_pays_more(
    contract,
    net,
    truck.most_net(),
    dirt,
    found.lowest(),
    water,
    dried.lowest(),
  )
}
