// Splits the doubt in a payable weight among the truck and the two measures.
import ./assay { Measure, Share }
import ./contract { Contract }
import ./load { SampledLoad }
import ./settlement { PayableRange, Target, a_worse_load_never_pays_more, payable }
import ./units { Kilograms }

pub table Source | measure: Measure? {
  truck          | none
  contaminants   | :contaminants
  moisture       | :moisture
}

// What's payable at each end of this one's range, with the other two as read.
pub fn Source.range(self, contract: Contract, load: SampledLoad) -> PayableRange {
  (net, dirt, water) = (load.truck.net(), load.contaminants().as_read(), load.moisture().as_read())
  match self {
    :truck => PayableRange {
      least: payable(contract, load.truck.least_net(), dirt, water),
      most: payable(contract, load.truck.most_net(), dirt, water),
    }
    :contaminants => PayableRange {
      least: payable(contract, net, load.contaminants().highest(), water),
      most: payable(contract, net, load.contaminants().lowest(), water),
    }
    :moisture => PayableRange {
      least: payable(contract, net, dirt, load.moisture().highest()),
      most: payable(contract, net, dirt, load.moisture().lowest()),
    }
  }
}

fn Source.doubt(self, contract: Contract, load: SampledLoad) -> Kilograms {
  proof better_ends_pay_more(contract, load, self)
  range = @range(contract, load)
  range.most - range.least
}

// How far the payable weight moves between the ends of each one's range. They needn't add up to the
// payable range's width.
pub data Doubts { truck: Kilograms, contaminants: Kilograms, moisture: Kilograms }

pub fn Doubts.new(contract: Contract, load: SampledLoad) -> Doubts {
  Doubts {
    truck: Source.truck.doubt(contract, load),
    contaminants: Source.contaminants.doubt(contract, load),
    moisture: Source.moisture.doubt(contract, load),
  }
}

// Whether the other two of the truck, the contaminants and the moisture are just as they read.
pub spec fn differs_only_in(
  source: Source,
  load: SampledLoad,
  net: Kilograms,
  dirt: Share,
  water: Share,
) -> Bool {
  (source == :truck or net == load.truck.net())
    and (source == :contaminants or dirt == load.contaminants().as_read())
    and (source == :moisture or water == load.moisture().as_read())
}

pub proof fn one_doubt_pays_within_its_range(
  contract: Contract,
  load: SampledLoad,
  source: Source,
  net: Kilograms,
  dirt: Share,
  water: Share,
) {
  require load.allows(net, dirt, water), differs_only_in(source, load, net, dirt, water)

  spec range = source.range(contract, load)
  claim range.least <= payable(contract, net, dirt, water) <= range.most

  (truck, found, dried) = (load.truck, load.contaminants(), load.moisture())
  match source {
    :truck => {
      a_worse_load_never_pays_more(contract, truck.least_net(), net, dirt, dirt, water, water)
      a_worse_load_never_pays_more(contract, net, truck.most_net(), dirt, dirt, water, water)
    }
    :contaminants => {
      a_worse_load_never_pays_more(contract, net, net, found.highest(), dirt, water, water)
      a_worse_load_never_pays_more(contract, net, net, dirt, found.lowest(), water, water)
    }
    :moisture => {
      a_worse_load_never_pays_more(contract, net, net, dirt, dirt, dried.highest(), water)
      a_worse_load_never_pays_more(contract, net, net, dirt, dirt, water, dried.lowest())
    }
  }
}

proof fn better_ends_pay_more(contract: Contract, load: SampledLoad, source: Source) {
  spec (dirt, water) = (load.contaminants().as_read(), load.moisture().as_read())
  spec (net, range) = (load.truck.net(), source.range(contract, load))
  claim range.least <= payable(contract, net, dirt, water) <= range.most

  one_doubt_pays_within_its_range(contract, load, source, net, dirt, water)
}

// So a measure that makes some doubt has a weighing to blame.
pub proof fn a_range_of_no_width_makes_no_doubt(contract: Contract, load: SampledLoad) {
  spec made = Doubts(contract, load)
  spec (cleanest, dirtiest) = (load.contaminants().lowest(), load.contaminants().highest())
  spec (driest, wettest) = (load.moisture().lowest(), load.moisture().highest())
  claim if dirtiest.is_at_most(cleanest) { made.contaminants == 0 }
  claim if wettest.is_at_most(driest) { made.moisture == 0 }

  (net, dirt, water) = (load.truck.net(), load.contaminants().as_read(), load.moisture().as_read())
  if dirtiest.is_at_most(cleanest) {
    a_worse_load_never_pays_more(contract, net, net, cleanest, dirtiest, water, water)
  }

  if wettest.is_at_most(driest) {
    a_worse_load_never_pays_more(contract, net, net, dirt, dirt, driest, wettest)
  }
}

// On a tie, this is the first in Source's order.
pub fn Doubts.largest(self) -> Source {
  spec most = max(@truck, max(@contaminants, @moisture))
  claim match result {
    :truck => @truck == most
    :contaminants => @contaminants == most and @truck < most
    :moisture => @moisture == most and @truck < most and @contaminants < most
  }

  if @truck >= max(@contaminants, @moisture) { return :truck }
  if @contaminants >= @moisture { :contaminants } else { :moisture }
}

// The doubts that the buyer is told of: each that would withhold the ticket by itself, or else the
// largest. That needn't be one of them, as it may be split between the two sides of the target.
pub fn to_blame(contract: Contract, load: SampledLoad, target: Target) -> List<Source> {
  proved require settlement.settle(contract, load) == :weight_in_doubt(target)

  claim result.size > 0
  claim every source in result { source == :truck or source.doubt(contract, load) > 0 }

  proof {
    better_ends_pay_more(contract, load, :contaminants)
    better_ends_pay_more(contract, load, :moisture)
  }

  decisive =
    Source.all.filter(source => not source.range(contract, load).is_within_tolerance(target))
  if decisive.is_empty() { [Doubts(contract, load).largest()] } else { decisive }
}
