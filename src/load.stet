// Everything that was weighed for one load.
import ./assay { Assay, Measure, Share }
import ./units { Kilograms, Mass, kilogram, max_mass }
import ./weighing { Weighing }

pub data Truck { loaded: Weighing, empty: Weighing }
  where empty.reading < loaded.reading, loaded.high() <= max_mass

// A load's file may leave out the samples of either measure.
pub data Load { name: Text, truck: Truck, sorted: Assay?, dried: Assay? }
  where if sorted is some(assay) { assay.measure == :contaminants and truck.could_hold(assay) },
    if dried is some(assay) { assay.measure == :moisture and truck.could_hold(assay) }

pub fn Load.samples(self, measure: Measure) -> read Assay? {
  match measure {
    :contaminants => @sorted
    :moisture => @dried
  }
}

// The first measure that has no samples.
pub fn Load.left_out(self) -> Measure? {
  if @sorted is none { :contaminants } else if @dried is none { :moisture } else { none }
}

// Only such a load can be graded and paid.
pub type SampledLoad = Load where it.sorted is not none and it.dried is not none

pub fn SampledLoad.assay(self, measure: Measure) -> read Assay { @samples(measure) else never }

pub fn SampledLoad.contaminants(self) -> read Assay { @assay(:contaminants) }

pub fn SampledLoad.moisture(self) -> read Assay { @assay(:moisture) }

// Whether a net load and two shares each lie within the load's own range.
pub spec fn SampledLoad.allows(self, net: Kilograms, dirt: Share, water: Share) -> Bool {
  @truck.least_net() <= net <= @truck.most_net()
    and @contaminants().lowest().is_at_most(dirt)
    and dirt.is_at_most(@contaminants().highest())
    and @moisture().lowest().is_at_most(water)
    and water.is_at_most(@moisture().highest())
}

// The two measures are tested apart, since the same paper may be sorted and then dried.
pub fn Truck.could_hold(self, samples: Assay) -> Bool {
  samples.whole.low <= @loaded.high() - @empty.low()
}

// Half a kilogram rounds up.
pub fn nearest_kilogram(mass: Mass) -> Kilograms {
  claim 2 * result * kilogram - kilogram <= 2 * mass < 2 * result * kilogram + kilogram

  (mass + kilogram / 2) / kilogram
}

pub fn Truck.net_reading(self) -> Mass { @loaded.reading - @empty.reading }

pub fn Truck.net(self) -> Kilograms {
  claim 2 * (result * kilogram - (@loaded.reading - @empty.reading)).abs() <= kilogram

  nearest_kilogram(@net_reading())
}

// If the two readings' ranges overlap, the truck may have carried nothing.
pub fn Truck.least_net(self) -> Kilograms {
  nearest_kilogram(max(@loaded.low() - @empty.high(), 0))
}

pub fn Truck.most_net(self) -> Kilograms { nearest_kilogram(@loaded.high() - @empty.low()) }

// The weighing that adds more to the net load's range, or the first in the file if they add the
// same. That isn't always the one with the larger step, as a reading of zero can only be too low.
pub fn Truck.coarser(self) -> Weighing {
  claim result == @loaded or result == @empty
  claim adds_no_less(result, @loaded), adds_no_less(result, @empty)

  (of_loaded, of_empty) = (@loaded.high() - @loaded.low(), @empty.high() - @empty.low())
  if of_loaded == of_empty {
    return if @loaded.line <= @empty.line { @loaded } else { @empty }
  }

  if of_loaded > of_empty { @loaded } else { @empty }
}

// Whether `blamed` could hide more weight than `other`, or as much and on no later line.
spec fn adds_no_less(blamed: Weighing, other: Weighing) -> Bool {
  (hidden, rival) = (blamed.high() - blamed.low(), other.high() - other.low())
  hidden > rival or (hidden == rival and blamed.line <= other.line)
}
