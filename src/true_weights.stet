// A load's true weights, which nobody knows, and what the contract makes of them. The parts state
// what a settlement promises for all the weights that could have given the readings. Nothing here
// runs.
part true_rates, rejection_promises, ticket_promises, doubt_promises, range_promises

import ./assay { Assay, Share }
import ./contract { Band, Bands, Contract, Grade }
import ./doubts { Source }
import ./load { Load, SampledLoad, nearest_kilogram }
import ./payout { Payout }
import ./settlement { Grading, a_worse_load_never_pays_more, payable, payable_range, settle }
import ./units { Kilograms, Mass, Percentage, million }

// The samples' weights are totals. `Assay.allows_the_true_weights` ties them to single weighings.
pub data Truth { loaded: Mass, empty: Mass, wet: Mass, dry: Mass, sorted: Mass, contaminants: Mass }

spec fn Truth.could_read_as(self, load: SampledLoad) -> Bool {
  load.truck.loaded.could_weigh(@loaded)
    and load.truck.empty.could_weigh(@empty)
    and @empty <= @loaded
    and load.moisture().allows(@dry, @wet)
    and load.contaminants().allows(@contaminants, @sorted)
}

spec fn Truth.net(self) -> Kilograms { nearest_kilogram(max(@loaded - @empty, 0)) }

spec fn Truth.has_shares(self, dirt: Share, water: Share) -> Bool {
  dirt.part == @contaminants
    and dirt.whole == @sorted
    and water.part == @wet - @dry
    and water.whole == @wet
}

spec fn Truth.is_under_minimum(self, contract: Contract) -> Bool {
  contract.minimum is some(minimum) and @net() < minimum
}

spec fn Truth.fails_contract(self, contract: Contract) -> Bool {
  @is_under_minimum(contract)
    or fails_every_band(contract.contaminants, @contaminants, @sorted)
    or fails_every_band(contract.moisture, @wet - @dry, @wet)
}

spec fn Truth.has_bands(self, contract: Contract, contaminants: Band, moisture: Band) -> Bool {
  is_band_of(contaminants, contract.contaminants, @contaminants, @sorted)
    and is_band_of(moisture, contract.moisture, @wet - @dry, @wet)
}

spec fn Truth.pays_at(self, contract: Contract, dirt: Grade, water: Grade, paid: Int) -> Bool {
  is_grade_of(dirt, contract.contaminants, @contaminants, @sorted)
    and is_grade_of(water, contract.moisture, @wet - @dry, @wet)
    and paid == Payout(@net(), dirt.rate, water.rate).payable
}

// Whether perfect scales would have made this much payable.
spec fn Truth.pays(self, contract: Contract, paid: Int) -> Bool {
  if @fails_contract(contract) { return paid == 0 }
  any dirt: Grade {
    any water: Grade { @pays_at(contract, dirt, water, paid) }
  }
}

// The true part and whole that make the part's share least, and those that make it most.
// `Assay.single_samples_could_reach_both_ends` ties them to single moisture samples.
spec fn least_part(assay: Assay) -> (Mass, Mass) { (assay.part.low, assay.whole.high) }

spec fn most_part(assay: Assay) -> (Mass, Mass) {
  (assay.largest_part.part, assay.largest_part.whole)
}

// The heaviest, cleanest and driest that the load could be.
spec fn best_case(load: SampledLoad) -> Truth {
  (contaminants, sorted) = least_part(load.contaminants())
  (dry, wet) = most_part(load.moisture())
  Truth {
    loaded: load.truck.loaded.high(),
    empty: load.truck.empty.low(),
    wet,
    dry,
    sorted,
    contaminants,
  }
}

// The lightest, dirtiest and wettest.
spec fn worst_case(load: SampledLoad) -> Truth {
  (contaminants, sorted) = most_part(load.contaminants())
  (dry, wet) = least_part(load.moisture())
  loaded = max(load.truck.loaded.low(), load.truck.empty.low())
  Truth { loaded, empty: min(load.truck.empty.high(), loaded), wet, dry, sorted, contaminants }
}

pub proof fn both_cases_could_be_true(load: SampledLoad) {
  claim best_case(load).could_read_as(load), worst_case(load).could_read_as(load)
}
