// Splits the doubt in a payable weight among the truck and the two measures.
import ./contract { Contract }
import ./load { Load }
import ./settlement { Target, a_worse_load_never_pays_more, payable }
import ./units { Kilograms }

// How far the payable weight moves between the ends of each one's range, with the other two as
// read. They needn't add up to the payable range's width.
pub data Doubts { truck: Kilograms, contaminants: Kilograms, moisture: Kilograms }

pub fn Doubts.new(contract: Contract, load: Load) -> Doubts {
  (net, dirt, water) = (load.truck.net(), load.contaminants.as_read(), load.moisture.as_read())
  proof better_ends_pay_more(contract, load)
  Doubts {
    truck: payable(contract, load.truck.most_net(), dirt, water)
      - payable(contract, load.truck.least_net(), dirt, water),
    contaminants: payable(contract, net, load.contaminants.lowest(), water)
      - payable(contract, net, load.contaminants.highest(), water),
    moisture: payable(contract, net, dirt, load.moisture.lowest())
      - payable(contract, net, dirt, load.moisture.highest()),
  }
}

proof fn better_ends_pay_more(contract: Contract, load: Load) {
  spec (truck, net) = (load.truck, load.truck.net())
  spec (dirt, water) = (load.contaminants.as_read(), load.moisture.as_read())
  spec (cleanest, dirtiest) = (load.contaminants.lowest(), load.contaminants.highest())
  spec (driest, wettest) = (load.moisture.lowest(), load.moisture.highest())
  claim payable(contract, truck.least_net(), dirt, water)
    <= payable(contract, truck.most_net(), dirt, water)
  claim payable(contract, net, dirtiest, water) <= payable(contract, net, cleanest, water)
  claim payable(contract, net, dirt, wettest) <= payable(contract, net, dirt, driest)

  a_worse_load_never_pays_more(
    contract,
    truck.least_net(),
    truck.most_net(),
    dirt,
    dirt,
    water,
    water,
  )
  a_worse_load_never_pays_more(contract, net, net, dirtiest, cleanest, water, water)
  a_worse_load_never_pays_more(contract, net, net, dirt, dirt, wettest, driest)
}

// So a measure that makes some doubt has a weighing to blame.
pub proof fn a_doubt_has_some_width(contract: Contract, load: Load) {
  spec made = Doubts(contract, load)
  spec (cleanest, dirtiest) = (load.contaminants.lowest(), load.contaminants.highest())
  spec (driest, wettest) = (load.moisture.lowest(), load.moisture.highest())
  claim if dirtiest.is_at_most(cleanest) { made.contaminants == 0 }
  claim if wettest.is_at_most(driest) { made.moisture == 0 }

  (net, dirt, water) = (load.truck.net(), load.contaminants.as_read(), load.moisture.as_read())
  if dirtiest.is_at_most(cleanest) {
    a_worse_load_never_pays_more(contract, net, net, cleanest, dirtiest, water, water)
  }

  if wettest.is_at_most(driest) {
    a_worse_load_never_pays_more(contract, net, net, dirt, dirt, driest, wettest)
  }
}

pub type Source = truck | contaminants | moisture

// On a tie, this is the first in Source's order.
pub fn Doubts.largest(self) -> Source {
  spec most = max(@truck, max(@contaminants, @moisture))
  claim match result {
    :truck => @truck == most
    :contaminants => @contaminants == most and @truck < most
    :moisture => @moisture == most and @truck < most and @contaminants < most
  }

  if @truck >= max(@contaminants, @moisture) { return :truck }
  if @contaminants >= @moisture { :contaminants } else { :moisture }
}

// The doubts that the buyer is told of.
pub fn to_blame(contract: Contract, load: Load, _target: Target) -> List<Source> {
  [Doubts(contract, load).largest()]
}
