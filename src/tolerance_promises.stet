// What a tolerance promises about the load's true weights. Nothing here runs.
part of true_weights

// Whether two weights differ by more than this share of the net load.
spec fn is_further(first: Int, second: Int, tolerance: Percentage, load: SampledLoad) -> Bool {
  (first - second).abs() * million > tolerance.units * load.truck.net()
}

pub proof fn a_ticket_is_within_the_tolerance_of_the_truth(
  contract: Contract,
  load: SampledLoad,
  truth: Truth,
  paid: Int,
) {
  require truth.could_read_as(load), truth.pays(contract, paid)

  claim if contract.tolerance is some(tolerance) and settle(contract, load) is :settled(ticket) {
    not is_further(ticket.payout.payable, paid, tolerance, load)
  }

  the_true_payout_is_in_range(contract, load, truth, paid)
}

// That holds even of a tolerance of 100%, which a payout of nothing would be within.
pub proof fn a_load_that_might_fail_is_judged_as_without_a_tolerance(
  contract: Contract,
  load: SampledLoad,
  truth: Truth,
) {
  require truth.could_read_as(load), truth.fails_contract(contract)

  claim settle(contract, load) is :rejected | :grade_in_doubt | :net_load_in_doubt(_)
  claim settle(contract, load) == settle(Contract { ..contract, tolerance: none }, load)

  // Each measure's true grade lies between its best and its worst.
  true_rank_is_in_range(
    contract.contaminants,
    load.contaminants(),
    truth.contaminants,
    truth.sorted,
  )
  true_rank_is_in_range(contract.moisture, load.moisture(), truth.dry, truth.wet)
}

// A ticket is refused only if true weights could fail the contract, or be paid too far from it.
pub proof fn no_ticket_is_needlessly_refused(contract: Contract, load: SampledLoad) {
  spec range = payable_range(contract, load)
  spec as_read =
    payable(contract, load.truck.net(), load.contaminants().as_read(), load.moisture().as_read())
  claim if contract.tolerance is some(tolerance) {
    match settle(contract, load) {
      :settled(ticket) => ticket.payout.payable == as_read
      :needs_samples(_) => false
      :rejected | :grade_in_doubt | :net_load_in_doubt(_) =>
        worst_case(load).fails_contract(contract)
      :weight_in_doubt(target) => target.payable == as_read
        and target.tolerance == tolerance.units * load.truck.net() / million
        and ((worst_case(load).pays(contract, range.least)
            and is_further(as_read, range.least, tolerance, load))
          or (best_case(load).pays(contract, range.most)
            and is_further(as_read, range.most, tolerance, load)))
    }
  }

  both_ends_of_the_payable_range_could_be_paid(contract, load)
  contract.contaminants.more_never_ranks_better(
    load.contaminants().lowest(),
    load.contaminants().highest(),
  )
  contract.moisture.more_never_ranks_better(load.moisture().lowest(), load.moisture().highest())
}

pub proof fn only_a_tolerance_leaves_a_weight_in_doubt(contract: Contract, load: SampledLoad) {
  claim if settle(contract, load) is :weight_in_doubt(_) { contract.tolerance is not none }
}

// Whether the other two of the truck, the contaminants and the moisture are just as they read.
spec fn differs_only_in(
  source: Source,
  load: SampledLoad,
  net: Kilograms,
  dirt: Share,
  water: Share,
) -> Bool {
  (source == :truck or net == load.truck.net())
    and (source == :contaminants or dirt == load.contaminants().as_read())
    and (source == :moisture or water == load.moisture().as_read())
}

// That holds wherever in its range the one doubt takes the load, and not only at the ends.
pub proof fn a_doubt_that_alone_withholds_the_ticket_is_blamed(
  contract: Contract,
  load: SampledLoad,
  source: Source,
  net: Kilograms,
  dirt: Share,
  water: Share,
) {
  require load.truck.least_net() <= net <= load.truck.most_net()
  require load.contaminants().lowest().is_at_most(dirt),
    dirt.is_at_most(load.contaminants().highest())
  require load.moisture().lowest().is_at_most(water), water.is_at_most(load.moisture().highest())
  require differs_only_in(source, load, net, dirt, water)

  claim if contract.tolerance is some(tolerance)
      and settle(contract, load) is :weight_in_doubt(target)
      and is_further(target.payable, payable(contract, net, dirt, water), tolerance, load) {
    doubts.to_blame(contract, load, target).has(source)
  }

  (truck, found, dried) = (load.truck, load.contaminants(), load.moisture())
  match source {
    :truck => {
      a_worse_load_never_pays_more(contract, truck.least_net(), net, dirt, dirt, water, water)
      a_worse_load_never_pays_more(contract, net, truck.most_net(), dirt, dirt, water, water)
    }
    :contaminants => {
      a_worse_load_never_pays_more(contract, net, net, found.highest(), dirt, water, water)
      a_worse_load_never_pays_more(contract, net, net, dirt, found.lowest(), water, water)
    }
    :moisture => {
      a_worse_load_never_pays_more(contract, net, net, dirt, dirt, dried.highest(), water)
      a_worse_load_never_pays_more(contract, net, net, dirt, dirt, water, dried.lowest())
    }
  }
}
