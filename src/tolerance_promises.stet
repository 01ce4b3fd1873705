// What a tolerance promises about the load's true weights. Nothing here runs.
part of true_weights

// Whether two weights differ by more than this share of the net load.
spec fn is_further(first: Int, second: Int, tolerance: Percentage, load: SampledLoad) -> Bool {
  (first - second).abs() * million > tolerance.units * load.truck.net()
}

pub proof fn a_ticket_is_within_the_tolerance_of_the_truth(
  contract: Contract,
  load: SampledLoad,
  truth: Truth,
  paid: Int,
) {
  require truth.could_read_as(load), truth.pays(contract, paid)

  claim if contract.tolerance is some(tolerance) and settle(contract, load) is :settled(ticket) {
    not is_further(ticket.payout.payable, paid, tolerance, load)
  }

  the_true_payout_is_in_range(contract, load, truth, paid)
}

// That holds even of a tolerance of 100%, which a payout of nothing would be within.
pub proof fn a_load_that_might_fail_is_judged_as_without_a_tolerance(
  contract: Contract,
  load: SampledLoad,
  truth: Truth,
) {
  require truth.could_read_as(load), truth.fails_contract(contract)

  claim settle(contract, load) is :rejected | :grade_in_doubt | :net_load_in_doubt(_)
  claim settle(contract, load) == settle(Contract { ..contract, tolerance: none }, load)

  true_ranks_are_in_range(contract, load, truth)
}

// A ticket is refused only if true weights could fail the contract, or be paid too far from it.
pub proof fn no_ticket_is_needlessly_refused(contract: Contract, load: SampledLoad) {
  spec range = payable_range(contract, load)
  spec as_read =
    payable(contract, load.truck.net(), load.contaminants().as_read(), load.moisture().as_read())
  claim if contract.tolerance is some(tolerance) {
    match settle(contract, load) {
      :settled(ticket) => ticket.payout.payable == as_read
      :needs_samples(_) => false
      :rejected | :grade_in_doubt | :net_load_in_doubt(_) =>
        worst_case(load).fails_contract(contract)
      :weight_in_doubt(target) => target.payable == as_read
        and target.tolerance == tolerance.units * load.truck.net() / million
        and ((worst_case(load).pays(contract, range.least)
            and is_further(as_read, range.least, tolerance, load))
          or (best_case(load).pays(contract, range.most)
            and is_further(as_read, range.most, tolerance, load)))
    }
  }

  both_ends_of_the_payable_range_could_be_paid(contract, load)
  contract.contaminants.more_never_ranks_better(
    load.contaminants().lowest(),
    load.contaminants().highest(),
  )
  contract.moisture.more_never_ranks_better(load.moisture().lowest(), load.moisture().highest())
}

pub proof fn only_a_tolerance_leaves_a_weight_in_doubt(contract: Contract, load: SampledLoad) {
  claim if settle(contract, load) is :weight_in_doubt(_) { contract.tolerance is not none }
}

// That holds wherever in its range the one doubt takes the load, and not only at the ends.
pub proof fn a_doubt_that_alone_withholds_the_ticket_is_blamed(
  contract: Contract,
  load: SampledLoad,
  source: Source,
  net: Kilograms,
  dirt: Share,
  water: Share,
) {
  require load.allows(net, dirt, water), doubts.differs_only_in(source, load, net, dirt, water)

  claim if contract.tolerance is some(tolerance)
      and settle(contract, load) is :weight_in_doubt(target)
      and is_further(target.payable, payable(contract, net, dirt, water), tolerance, load) {
    doubts.to_blame(contract, load, target).has(source)
  }

  doubts.one_doubt_pays_within_its_range(contract, load, source, net, dirt, water)
}
