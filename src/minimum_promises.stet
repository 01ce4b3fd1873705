// What a minimum promises. The claims on rejections and on the payable range cover it too, as true
// weights that are under it fail the contract. Nothing here runs.
part of true_weights

// That holds of the ticket's net load, and of the true one.
pub proof fn no_ticket_is_for_a_load_under_the_minimum(
  contract: Contract,
  load: SampledLoad,
  truth: Truth,
) {
  require truth.could_read_as(load)

  claim if contract.minimum is some(minimum) and settle(contract, load) is :settled(ticket) {
    ticket.payout.net >= minimum and truth.net() >= minimum
  }
}

pub proof fn a_minimum_never_changes_a_ticket(contract: Contract, load: SampledLoad) {
  claim if settle(contract, load) is :settled(ticket) {
    settle(Contract { ..contract, minimum: none }, load) == :settled(ticket)
  }
}

pub proof fn a_minimum_that_is_surely_met_changes_nothing(contract: Contract, load: SampledLoad) {
  require not worst_case(load).is_under_minimum(contract)

  spec without = Contract { ..contract, minimum: none }
  claim settle(contract, load) == settle(without, load)
  claim payable_range(contract, load) == payable_range(without, load)
}

pub proof fn a_net_load_in_doubt_could_be_on_either_side(contract: Contract, load: SampledLoad) {
  claim if settle(contract, load) is :net_load_in_doubt(minimum) {
    contract.minimum == minimum and worst_case(load).net() < minimum <= best_case(load).net()
  }
}
