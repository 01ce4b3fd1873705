// Which loads may get a ticket, and what it says. Nothing here runs.
part of true_weights

pub proof fn a_ticket_is_graded_and_paid_as_read(contract: Contract, load: SampledLoad) {
  spec (dirt, water) = (load.contaminants().as_read(), load.moisture().as_read())
  claim if settle(contract, load) is :settled(ticket) {
    is_grade_of(ticket.contaminants, contract.contaminants, dirt.part, dirt.whole)
      and is_grade_of(ticket.moisture, contract.moisture, water.part, water.whole)
      and ticket.payout == Payout(load.truck.net(), ticket.contaminants.rate, ticket.moisture.rate)
  }

  the_grade_is_right(contract.contaminants, dirt)
  the_grade_is_right(contract.moisture, water)  // And moisture's.
}

pub proof fn a_ticket_has_the_true_grades(contract: Contract, load: SampledLoad, truth: Truth) {
  require truth.could_read_as(load), contract.tolerance is none

  claim if settle(contract, load) is :settled(ticket) {
    truth.has_bands(contract, ticket.contaminants.band, ticket.moisture.band)
  }

  true_ranks_are_in_range(contract, load, truth)

  // So are the ranks as read.
  (found, dried) = (load.contaminants(), load.moisture())
  a_share_in_range_ranks_in_range(contract.contaminants, found, found.as_read())
  a_share_in_range_ranks_in_range(contract.moisture, dried, dried.as_read())
}

// Whether two weights differ by more than this share of the net load.
spec fn is_further(first: Int, second: Int, tolerance: Percentage, load: SampledLoad) -> Bool {
  (first - second).abs() * million > tolerance.units * load.truck.net()
}

pub proof fn a_ticket_is_within_the_tolerance_of_the_truth(
  contract: Contract,
  load: SampledLoad,
  truth: Truth,
  paid: Int,
) {
  require truth.could_read_as(load), truth.pays(contract, paid)

  claim if contract.tolerance is some(tolerance) and settle(contract, load) is :settled(ticket) {
    not is_further(ticket.payout.payable, paid, tolerance, load)
  }

  the_true_payout_is_in_range(contract, load, truth, paid)
}

// That holds even of a tolerance of 100%, which a payout of nothing would be within.
pub proof fn a_load_that_might_fail_is_judged_as_without_a_tolerance(
  contract: Contract,
  load: SampledLoad,
  truth: Truth,
) {
  require truth.could_read_as(load), truth.fails_contract(contract)

  claim settle(contract, load) is :rejected | :grade_in_doubt | :net_load_in_doubt(_)
  claim settle(contract, load) == settle(Contract { ..contract, tolerance: none }, load)

  true_ranks_are_in_range(contract, load, truth)
}

// That holds of the ticket's net load, and of the true one.
pub proof fn no_ticket_is_for_a_load_under_the_minimum(
  contract: Contract,
  load: SampledLoad,
  truth: Truth,
) {
  require truth.could_read_as(load)

  claim if contract.minimum is some(minimum) and settle(contract, load) is :settled(ticket) {
    ticket.payout.net >= minimum and truth.net() >= minimum
  }
}

pub proof fn a_minimum_never_changes_a_ticket(contract: Contract, load: SampledLoad) {
  claim if settle(contract, load) is :settled(ticket) {
    settle(Contract { ..contract, minimum: none }, load) == :settled(ticket)
  }
}

pub proof fn a_minimum_that_is_surely_met_changes_nothing(contract: Contract, load: SampledLoad) {
  require not worst_case(load).is_under_minimum(contract)

  spec without = Contract { ..contract, minimum: none }
  claim settle(contract, load) == settle(without, load)
  claim payable_range(contract, load) == payable_range(without, load)
}
