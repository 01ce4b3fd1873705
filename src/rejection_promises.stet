// When a load is rejected, and what becomes of one that leaves out a measure. Nothing here runs.
part of true_weights

pub proof fn a_rejected_load_truly_fails(contract: Contract, load: SampledLoad, truth: Truth) {
  require truth.could_read_as(load)

  claim if settle(contract, load) is :rejected { truth.fails_contract(contract) }

  // If a measure's best rank fails, so does its true one.
  true_ranks_are_in_range(contract, load, truth)
}

// This claims both directions: a load is rejected if even its best case fails, and only then.
pub proof fn a_load_is_rejected_just_when_its_best_case_fails(
  contract: Contract,
  load: SampledLoad,
) {
  claim (settle(contract, load) is :rejected) == best_case(load).fails_contract(contract)
}

// Whether `given` is this load, but for any measure that it leaves out. So the load can have any
// samples at all for that measure.
spec fn is_part_of(given: Load, load: SampledLoad) -> Bool {
  given.name == load.name
    and given.truck == load.truck
    and (given.sorted is none or given.sorted == load.contaminants())
    and (given.dried is none or given.dried == load.moisture())
}

spec fn leaves_out_a_measure(given: Load) -> Bool { given.sorted is none or given.dried is none }

pub proof fn leaving_out_a_measure_gets_no_ticket(contract: Contract, given: Load) {
  require leaves_out_a_measure(given)

  claim settle(contract, given) is :needs_samples(_) | :rejected
}

pub proof fn no_sample_would_have_changed_a_verdict(
  contract: Contract,
  given: Load,
  load: SampledLoad,
) {
  require is_part_of(given, load)

  spec verdict = settle(contract, given)
  claim if verdict is not :needs_samples(_) { verdict == settle(contract, load) }
}

// Those would hold if every load were refused. Samples are asked for just when some are missing,
// and what was weighed could truly meet the contract.
pub proof fn no_sample_is_needlessly_asked_for(contract: Contract, given: Load, load: SampledLoad) {
  require is_part_of(given, load)

  spec best = best_case(load)
  spec is_too_dirty = given.sorted is not none
    and fails_every_band(contract.contaminants, best.contaminants, best.sorted)
  spec is_too_wet =
    given.dried is not none and fails_every_band(contract.moisture, best.wet - best.dry, best.wet)
  claim (settle(contract, given) is :needs_samples(_))
    == (leaves_out_a_measure(given)
      and not (best.is_under_minimum(contract) or is_too_dirty or is_too_wet))
}
