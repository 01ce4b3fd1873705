// What's promised of a load whose file leaves out a measure. Nothing here runs.
part of true_weights

// Whether the readings are this load's, but for any measure that they leave out. So the load can
// have any samples at all for that measure.
spec fn are_from(readings: Load, load: SampledLoad) -> Bool {
  readings.name == load.name
    and readings.truck == load.truck
    and (readings.sorted is none or readings.sorted == load.contaminants())
    and (readings.dried is none or readings.dried == load.moisture())
}

spec fn leave_out_a_measure(readings: Load) -> Bool {
  readings.sorted is none or readings.dried is none
}

pub proof fn leaving_out_a_measure_gets_no_ticket(contract: Contract, readings: Load) {
  require leave_out_a_measure(readings)

  claim settle(contract, readings) is :needs_samples(_) | :rejected
}

pub proof fn no_sample_would_have_changed_a_verdict(
  contract: Contract,
  readings: Load,
  load: SampledLoad,
) {
  require are_from(readings, load)

  spec verdict = settle(contract, readings)
  claim if verdict is not :needs_samples(_) { verdict == settle(contract, load) }
}

// Those would hold if every load were refused. Samples are asked for just when some are missing,
// and what was weighed could truly meet the contract.
pub proof fn no_sample_is_needlessly_asked_for(
  contract: Contract,
  readings: Load,
  load: SampledLoad,
) {
  require are_from(readings, load)

  spec best = best_case(load)
  spec is_too_dirty = readings.sorted is not none
    and fails_every_band(contract.contaminants, best.contaminants, best.sorted)
  spec is_too_wet = readings.dried is not none
    and fails_every_band(contract.moisture, best.wet - best.dry, best.wet)
  claim (settle(contract, readings) is :needs_samples(_))
    == (leave_out_a_measure(readings)
      and not (best.is_under_minimum(contract) or is_too_dirty or is_too_wet))
}
