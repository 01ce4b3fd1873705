// The payable range holds whatever could truly be paid, and is no wider. Nothing here runs.
part of true_weights

pub proof fn the_true_payout_is_in_range(
  contract: Contract,
  load: SampledLoad,
  truth: Truth,
  paid: Int,
) {
  require truth.could_read_as(load), truth.pays(contract, paid)

  spec range = payable_range(contract, load)
  claim range.least <= paid <= range.most

  load.contaminants().bounds_the_true_share(truth.contaminants, truth.sorted)
  load.moisture().bounds_the_true_share(truth.dry, truth.wet)
  dirt = load.contaminants().measure.unwanted(truth.contaminants, truth.sorted)
  water = load.moisture().measure.unwanted(truth.dry, truth.wet)
  only_payable_is_paid(contract, truth, dirt, water, paid)
  whatever_is_between_the_ends_pays_in_range(contract, load, truth.net(), dirt, water)
}

pub proof fn a_load_that_may_fail_may_pay_nothing(
  contract: Contract,
  load: SampledLoad,
  truth: Truth,
) {
  require truth.could_read_as(load), truth.fails_contract(contract)

  claim payable_range(contract, load).least == 0

  the_true_payout_is_in_range(contract, load, truth, 0)
}

pub proof fn a_ticket_pays_within_its_range(contract: Contract, load: SampledLoad) {
  spec range = payable_range(contract, load)
  claim if settle(contract, load) is :settled(ticket) {
    range.least <= ticket.payout.payable <= range.most
  }

  (dirt, water) = (load.contaminants().as_read(), load.moisture().as_read())
  whatever_is_between_the_ends_pays_in_range(contract, load, load.truck.net(), dirt, water)
}

pub proof fn both_ends_of_the_payable_range_could_be_paid(contract: Contract, load: SampledLoad) {
  claim worst_case(load).pays(contract, payable_range(contract, load).least)
  claim best_case(load).pays(contract, payable_range(contract, load).most)

  (found, dried) = (load.contaminants(), load.moisture())
  payable_is_paid(contract, worst_case(load), found.highest(), dried.highest())
  payable_is_paid(contract, best_case(load), found.lowest(), dried.lowest())
}

proof fn whatever_is_between_the_ends_pays_in_range(
  contract: Contract,
  load: SampledLoad,
  net: Kilograms,
  dirt: Share,
  water: Share,
) {
  require load.allows(net, dirt, water)

  spec range = payable_range(contract, load)
  claim range.least <= payable(contract, net, dirt, water) <= range.most

  (truck, found, dried) = (load.truck, load.contaminants(), load.moisture())
  settlement.a_worse_load_never_pays_more(
    contract,
    truck.least_net(),
    net,
    found.highest(),
    dirt,
    dried.highest(),
    water,
  )
  settlement.a_worse_load_never_pays_more(
    contract,
    net,
    truck.most_net(),
    dirt,
    found.lowest(),
    water,
    dried.lowest(),
  )
}
