// The range of moisture or contaminants that a load's samples allow. Shares are exact fractions, so
// no rounding of ours can move a load across a band's limit.
import ./units { Mass, Percent, million }
import ./weighing { Total }

pub type Measure = contaminants | moisture

pub data Share { part: Mass, whole: Mass } where whole > 0, part <= whole

pub fn Share.exceeds(self, limit: Percent) -> Bool {
  i128(@part) * million > i128(limit.units) * @whole
}

pub fn Share.percent(self, rounding: Round) -> Percent {
  Percent.units(million.mul_div(@part, @whole, rounding) else never)
}

pub spec fn Share.is_at_most(self, other: Share) -> Bool {
  @part * other.whole <= other.part * @whole
}

pub proof fn more_also_exceeds(less: Share, more: Share, limit: Percent) {
  require less.is_at_most(more)

  claim if less.exceeds(limit) { more.exceeds(limit) }
}

// Both measures weigh some material, and then a part of it: the paper that's left after drying, or
// the contaminants that were sorted out. This is the share that the mill doesn't want.
pub fn Measure.unwanted(self, part: Mass, whole: Mass) -> Share {
  require whole > 0, part <= whole

  match self {
    :contaminants => Share { part, whole }
    :moisture => Share { part: whole - part, whole }
  }
}

// All of a load's samples for one measure, pooled by weight.
pub type Assay {
  pub readonly measure: Measure,
  pub readonly part: Total,
  pub readonly whole: Total,
}
  claim @whole.low > 0, @part.low <= @whole.high
  claim @part.steps > 0  // The part was weighed, so there's always a weighing to blame.

// Returns none if the samples could weigh nothing, or the part surely outweighs them. The part may
// still read more than the whole, if the whole was on a coarser scale.
pub fn Assay.of(measure: Measure, take part: Total, take whole: Total) -> Assay? {
  require part.weighings.size > 0

  claim (result is none) == ((old whole).low == 0 or (old part).low > (old whole).high)
  claim if result is some(assay) {
    assay.measure == measure and assay.part == old part and assay.whole == old whole
  }

  if whole.low == 0 or part.low > whole.high { return none }
  Assay { measure, part, whole }
}

// Whether the part and the whole could truly weigh this much.
pub spec fn Assay.allows(self, part: Int, whole: Int) -> Bool {
  @part.low <= part <= @part.high and @whole.low <= whole <= @whole.high and part <= whole
}

// So a claim about all the totals that an assay allows covers all the weights of single samples.
pub proof fn Assay.allows_the_true_weights(self, parts: [Int], wholes: [Int]) {
  require @part.could_weigh(parts), @whole.could_weigh(wholes), parts.sum() <= wholes.sum()

  claim @allows(parts.sum(), wholes.sum())

  @part.bounds_the_true_weight(parts)
  @whole.bounds_the_true_weight(wholes)  // The same goes for the whole.
}

// The most of the whole that the part could be. It can't outweigh the whole, whatever the scales
// leave open.
pub fn Assay.largest_part(self) -> Share {
  Share { part: min(@part.high, @whole.low), whole: @whole.low }
}

fn Assay.with_least_part(self) -> Share { @measure.unwanted(@part.low, @whole.high) }

fn Assay.with_most_part(self) -> Share { @measure.unwanted(@largest_part().part, @whole.low) }

pub fn Assay.lowest(self) -> Share {
  match @measure {
    :contaminants => @with_least_part()
    :moisture => @with_most_part()
  }
}

pub fn Assay.highest(self) -> Share {
  claim @lowest().is_at_most(result)

  match @measure {
    :contaminants => @with_most_part()
    :moisture => @with_least_part()
  }
}

// The share if every reading were exact.
pub fn Assay.as_read(self) -> Share {
  claim @lowest().is_at_most(result), result.is_at_most(@highest())

  @measure.unwanted(min(@part.reading, @whole.reading), @whole.reading)
}

pub proof fn Assay.bounds_the_true_share(self, part: Mass, whole: Mass) {
  require @allows(part, whole)

  claim @lowest().is_at_most(@measure.unwanted(part, whole))
  claim @measure.unwanted(part, whole).is_at_most(@highest())
}
