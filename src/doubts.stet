// Splits the doubt in a payable weight among the truck and the two measures.
import ./contract { Contract }
import ./load { Load }
import ./settlement { payable }
import ./units { Kilograms }

// How far the payable weight moves between the ends of each one's range, with the other two as
// read. They needn't add up to the payable range's width.
pub data Doubts { truck: Kilograms, contaminants: Kilograms, moisture: Kilograms }

pub fn Doubts.new(contract: Contract, load: Load) -> Doubts {
  (net, dirt, water) = (load.truck.net(), load.contaminants.as_read(), load.moisture.as_read())
  Doubts {
    truck: payable(contract, load.truck.most_net(), dirt, water)
      - payable(contract, load.truck.least_net(), dirt, water),
    contaminants: payable(contract, net, load.contaminants.lowest(), water)
      - payable(contract, net, load.contaminants.highest(), water),
    moisture: payable(contract, net, dirt, load.moisture.lowest())
      - payable(contract, net, dirt, load.moisture.highest()),
  }
}

pub type Source = truck | contaminants | moisture

// On a tie, this is the first in Source's order.
pub fn Doubts.largest(self) -> Source {
  if @truck >= max(@contaminants, @moisture) { return :truck }
  if @contaminants >= @moisture { :contaminants } else { :moisture }
}
