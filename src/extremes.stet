// The promises in true_weights would all hold if every load were left in doubt, with a payable
// range from nothing to everything. These rule that out. Each names true weights that could have
// given the readings, and that the verdict has to allow for. Nothing here runs.
part of true_weights

// The true part and whole that make the part's share least, and those that make it most.
// `Assay.single_samples_could_reach_both_ends` ties them to single moisture samples.
spec fn least_part(assay: Assay) -> (Mass, Mass) { (assay.part.low, assay.whole.high) }

spec fn most_part(assay: Assay) -> (Mass, Mass) {
  (assay.largest_part.part, assay.largest_part.whole)
}

// The heaviest, cleanest and driest that the load could be.
spec fn best_case(load: SampledLoad) -> Truth {
  (contaminants, sorted) = least_part(load.contaminants())
  (dry, wet) = most_part(load.moisture())
  Truth {
    loaded: load.truck.loaded.high(),
    empty: load.truck.empty.low(),
    wet,
    dry,
    sorted,
    contaminants,
  }
}

// The lightest, dirtiest and wettest.
spec fn worst_case(load: SampledLoad) -> Truth {
  (contaminants, sorted) = most_part(load.contaminants())
  (dry, wet) = least_part(load.moisture())
  loaded = max(load.truck.loaded.low(), load.truck.empty.low())
  Truth { loaded, empty: min(load.truck.empty.high(), loaded), wet, dry, sorted, contaminants }
}

pub proof fn both_cases_could_be_true(load: SampledLoad) {
  claim best_case(load).could_read_as(load), worst_case(load).could_read_as(load)
}

proof fn the_ends_have_the_best_and_worst_ranks(bands: Bands, assay: Assay) {
  spec least = bands.rank(assay.measure.unwanted(least_part(assay).0, least_part(assay).1))
  spec most = bands.rank(assay.measure.unwanted(most_part(assay).0, most_part(assay).1))
  claim Grading(bands, assay) == match assay.measure {
    :contaminants => Grading { best: least, worst: most }
    :moisture => Grading { best: most, worst: least }
  }
}

// This claims both directions: a load is rejected if even its best case fails, and only then.
pub proof fn a_load_is_rejected_just_when_its_best_case_fails(
  contract: Contract,
  load: SampledLoad,
) {
  claim (settle(contract, load) is :rejected) == best_case(load).fails_contract(contract)
}

// This claims both directions: without a tolerance, a load gets its ticket if it has the same
// grades and meets any minimum whatever it truly weighs, and only then.
pub proof fn a_ticket_is_issued_just_when_the_grades_are_sure(
  contract: Contract,
  load: SampledLoad,
  contaminants: Band,
  moisture: Band,
) {
  require best_case(load).has_bands(contract, contaminants, moisture), contract.tolerance is none

  claim (settle(contract, load) is :settled(_))
    == (worst_case(load).has_bands(contract, contaminants, moisture)
      and not worst_case(load).is_under_minimum(contract))

  the_ends_have_the_best_and_worst_ranks(contract.contaminants, load.contaminants())
  the_ends_have_the_best_and_worst_ranks(contract.moisture, load.moisture())
}

pub proof fn both_ends_of_the_payable_range_could_be_paid(contract: Contract, load: SampledLoad) {
  claim worst_case(load).pays(contract, payable_range(contract, load).least)
  claim best_case(load).pays(contract, payable_range(contract, load).most)

  (found, dried) = (load.contaminants(), load.moisture())
  payable_is_paid(contract, worst_case(load), found.highest(), dried.highest())
  payable_is_paid(contract, best_case(load), found.lowest(), dried.lowest())
}
