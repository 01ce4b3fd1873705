// What's promised of a load whose file leaves out a measure. Nothing here runs.
part of true_weights

// Whether the readings are this load's, but for any measure that they leave out. So the load can
// have any samples at all for that measure.
spec fn are_from(readings: Readings, load: Load) -> Bool {
  readings.name == load.name
    and readings.truck == load.truck
    and (readings.contaminants is none or readings.contaminants == load.contaminants)
    and (readings.moisture is none or readings.moisture == load.moisture)
}

spec fn leave_out_a_measure(readings: Readings) -> Bool {
  readings.contaminants is none or readings.moisture is none
}

pub proof fn leaving_out_a_measure_gets_no_ticket(contract: Contract, readings: Readings) {
  require leave_out_a_measure(readings)

  claim decide(contract, readings) is none | some(:rejected)
}

pub proof fn no_sample_would_have_changed_a_verdict(
  contract: Contract,
  readings: Readings,
  load: Load,
) {
  require are_from(readings, load)

  claim if decide(contract, readings) is some(verdict) { verdict == settle(contract, load) }
}

// Those would hold if every load were refused. Samples are asked for just when some are missing,
// and what was weighed could truly meet the contract.
pub proof fn no_sample_is_needlessly_asked_for(contract: Contract, readings: Readings, load: Load) {
  require are_from(readings, load)

  spec best = best_case(load)
  spec is_too_dirty = readings.contaminants is not none
    and fails_every_band(contract.contaminants, best.contaminants, best.sorted)
  spec is_too_wet = readings.moisture is not none
    and fails_every_band(contract.moisture, best.wet - best.dry, best.wet)
  claim (decide(contract, readings) is none)
    == (leave_out_a_measure(readings)
      and not (best.is_under_minimum(contract) or is_too_dirty or is_too_wet))
}
