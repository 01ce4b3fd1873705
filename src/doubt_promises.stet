// The promises on tickets would all hold if every load were left in doubt. These show that no doubt
// is needless, and that the right one is blamed. Nothing here runs.
part of true_weights

// This claims both directions: without a tolerance, a load gets its ticket if it has the same
// grades and meets any minimum whatever it truly weighs, and only then.
pub proof fn a_ticket_is_issued_just_when_the_grades_are_sure(
  contract: Contract,
  load: SampledLoad,
  contaminants: Band,
  moisture: Band,
) {
  require best_case(load).has_bands(contract, contaminants, moisture), contract.tolerance is none

  claim (settle(contract, load) is :settled(_))
    == (worst_case(load).has_bands(contract, contaminants, moisture)
      and not worst_case(load).is_under_minimum(contract))

  the_ends_have_the_best_and_worst_ranks(contract.contaminants, load.contaminants())
  the_ends_have_the_best_and_worst_ranks(contract.moisture, load.moisture())
}

// A ticket is refused only if true weights could fail the contract, or be paid too far from it.
pub proof fn no_ticket_is_needlessly_refused(contract: Contract, load: SampledLoad) {
  spec range = payable_range(contract, load)
  spec as_read =
    payable(contract, load.truck.net(), load.contaminants().as_read(), load.moisture().as_read())
  claim if contract.tolerance is some(tolerance) {
    match settle(contract, load) {
      :settled(ticket) => ticket.payout.payable == as_read
      :needs_samples(_) => false
      :rejected | :grade_in_doubt | :net_load_in_doubt(_) =>
        worst_case(load).fails_contract(contract)
      :weight_in_doubt(target) => target.payable == as_read
        and target.tolerance == tolerance.units * load.truck.net() / million
        and ((worst_case(load).pays(contract, range.least)
            and is_further(as_read, range.least, tolerance, load))
          or (best_case(load).pays(contract, range.most)
            and is_further(as_read, range.most, tolerance, load)))
    }
  }

  both_ends_of_the_payable_range_could_be_paid(contract, load)
  contract.contaminants.more_never_ranks_better(
    load.contaminants().lowest(),
    load.contaminants().highest(),
  )
  contract.moisture.more_never_ranks_better(load.moisture().lowest(), load.moisture().highest())
}

pub proof fn only_a_tolerance_leaves_a_weight_in_doubt(contract: Contract, load: SampledLoad) {
  claim if settle(contract, load) is :weight_in_doubt(_) { contract.tolerance is not none }
}

pub proof fn a_net_load_in_doubt_could_be_on_either_side(contract: Contract, load: SampledLoad) {
  claim if settle(contract, load) is :net_load_in_doubt(minimum) {
    contract.minimum == minimum and worst_case(load).net() < minimum <= best_case(load).net()
  }
}

// That holds wherever in its range the one doubt takes the load, and not only at the ends.
pub proof fn a_doubt_that_alone_withholds_the_ticket_is_blamed(
  contract: Contract,
  load: SampledLoad,
  source: Source,
  net: Kilograms,
  dirt: Share,
  water: Share,
) {
  require load.allows(net, dirt, water), doubts.differs_only_in(source, load, net, dirt, water)

  claim if contract.tolerance is some(tolerance)
      and settle(contract, load) is :weight_in_doubt(target)
      and is_further(target.payable, payable(contract, net, dirt, water), tolerance, load) {
    doubts.to_blame(contract, load, target).has(source)
  }

  doubts.one_doubt_pays_within_its_range(contract, load, source, net, dirt, water)
}
