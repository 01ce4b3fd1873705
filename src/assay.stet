// The range of moisture or contaminants that a load's samples allow. Shares are exact fractions, so
// no rounding of ours can move a load across a band's limit.
import ./drying { Drying }
import ./units { Mass, Percent, max_mass, million }
import ./weighing { Total }

pub type Measure = contaminants | moisture

pub data Share { part: Mass, whole: Mass } where whole > 0, part <= whole

pub fn Share.exceeds(self, limit: Percent) -> Bool {
  i128(@part) * million > i128(limit.units) * @whole
}

pub fn Share.percent(self, rounding: Round) -> Percent {
  Percent.units(million.mul_div(@part, @whole, rounding) else never)
}

pub spec fn Share.is_at_most(self, other: Share) -> Bool {
  @part * other.whole <= other.part * @whole
}

pub proof fn more_also_exceeds(less: Share, more: Share, limit: Percent) {
  require less.is_at_most(more)

  claim if less.exceeds(limit) { more.exceeds(limit) }
}

// Both measures weigh some material, and then a part of it: the paper that's left after drying, or
// the contaminants that were sorted out. This is the share that the mill doesn't want.
pub fn Measure.unwanted(self, part: Mass, whole: Mass) -> Share {
  require whole > 0, part <= whole

  match self {
    :contaminants => Share { part, whole }
    :moisture => Share { part: whole - part, whole }
  }
}

// All of a load's samples for one measure, pooled by weight.
pub type Assay {
  pub readonly measure: Measure,
  pub readonly part: Total,
  pub readonly whole: Total,
  pub readonly dryings: List<Drying>,  // pairs the weighings of moisture

  // The true totals at which the part is the most of the whole. No part can outweigh what it came
  // from, whatever the scales leave open.
  pub readonly largest_part: Share,
}
  claim @whole.low > 0
  claim @part.steps > 0  // The part was weighed, so there's always a weighing to blame.
  claim @part.low <= @largest_part.part <= @part.high
  claim @whole.low <= @largest_part.whole <= @whole.high
  claim match @measure {
    :contaminants => @dryings.is_empty()
      and @largest_part.part == min(@part.high, @whole.high)
      and @largest_part.whole == max(@whole.low, @largest_part.part)
    :moisture => @part.weighings == @dryings.map(sample => sample.dry)
      and @whole.weighings == @dryings.map(sample => sample.wet)
      and @largest_part.part == @dryings.sum(sample => sample.most_dry())
      and @largest_part.whole == @dryings.sum(sample => sample.wet_at_driest())
  }

// Returns none if the samples could weigh nothing, or the contaminants surely outweigh them. They
// may still read more, if the samples were on a coarser scale.
pub fn Assay.of_contaminants(take part: Total, take whole: Total) -> Assay? {
  require part.weighings.size > 0

  claim (result is none) == ((old whole).low == 0 or (old part).low > (old whole).high)
  claim if result is some(assay) {
    assay.measure == :contaminants and assay.part == old part and assay.whole == old whole
  }

  if whole.low == 0 or part.low > whole.high { return none }
  most = min(part.high, whole.high)
  largest_part = Share { part: most, whole: max(whole.low, most) }
  Assay { measure: :contaminants, part, whole, dryings: [], largest_part }
}

// Returns none if either total could be above `max_mass`.
pub fn Assay.of_moisture(dryings: [Drying]) -> Assay? {
  require dryings.size > 0

  claim never panics
  claim (result is none)
    == (dryings.sum(sample => sample.dry.high()) > max_mass
      or dryings.sum(sample => sample.wet.high()) > max_mass)
  claim if result is some(assay) { assay.measure == :moisture and assay.dryings == dryings }

  part = try Total.of(dryings.map(sample => sample.dry))
  whole = try Total.of(dryings.map(sample => sample.wet))
  proof drying.the_driest_weights_are_within_the_totals(dryings)
  prove part.high == dryings.sum(sample => sample.dry.high())
  prove whole.high == dryings.sum(sample => sample.wet.high())
  prove every sample in dryings { 0 <= sample.most_dry() <= sample.wet_at_driest() }
  largest_part = Share {
    part: dryings.sum(sample => sample.most_dry()),
    whole: dryings.sum(sample => sample.wet_at_driest()),
  }

  Assay { measure: :moisture, part, whole, dryings: copy dryings, largest_part }
}

// Whether the things that were weighed could truly have these weights, one for each weighing.
pub spec fn Assay.could_weigh(self, parts: [Int], wholes: [Int]) -> Bool {
  @part.could_weigh(parts) and @whole.could_weigh(wholes) and match @measure {
    :contaminants => parts.sum() <= wholes.sum()
    :moisture => parts.size == wholes.size and every i in 0..parts.size { parts[i] <= wholes[i] }
  }
}

// Whether the part and the whole could truly weigh this much in all.
pub spec fn Assay.allows(self, part: Int, whole: Int) -> Bool {
  @part.low <= part <= @largest_part.part
    and @whole.low <= whole <= @whole.high
    and whole - part >= @largest_part.whole - @largest_part.part
}

// So a claim about all the totals that an assay allows covers all the weights of single samples.
pub proof fn Assay.allows_the_true_weights(self, parts: [Int], wholes: [Int]) {
  require @could_weigh(parts, wholes)

  claim @allows(parts.sum(), wholes.sum())

  @part.bounds_the_true_weight(parts)
  @whole.bounds_the_true_weight(wholes)  // The same goes for the whole.
  if @measure == :moisture { drying.bound_the_true_weights(@dryings, parts, wholes) }
}

// So neither end of the range of moisture needs any one sample to gain weight.
pub proof fn Assay.single_samples_could_reach_both_ends(self) {
  require @measure == :moisture

  spec most_dry = @dryings.map(sample => sample.most_dry())
  spec wet_at_driest = @dryings.map(sample => sample.wet_at_driest())
  claim @could_weigh(most_dry, wet_at_driest)
  claim most_dry.sum() == @largest_part.part, wet_at_driest.sum() == @largest_part.whole

  spec least_dry = @dryings.map(sample => Int(sample.dry.low()))
  spec most_wet = @dryings.map(sample => sample.wet.high())
  claim @could_weigh(least_dry, most_wet)
  claim least_dry.sum() == @part.low, most_wet.sum() == @whole.high
}

fn Assay.with_least_part(self) -> Share { @measure.unwanted(@part.low, @whole.high) }

fn Assay.with_most_part(self) -> Share {
  @measure.unwanted(@largest_part.part, @largest_part.whole)
}

pub fn Assay.lowest(self) -> Share {
  match @measure {
    :contaminants => @with_least_part()
    :moisture => @with_most_part()
  }
}

pub fn Assay.highest(self) -> Share {
  claim @lowest().is_at_most(result)

  match @measure {
    :contaminants => @with_most_part()
    :moisture => @with_least_part()
  }
}

pub spec fn Assay.has_some_width(self) -> Bool { not @highest().is_at_most(@lowest()) }

// The share if every reading were exact. If a part reads more than its whole, that may be outside
// the range, and this is then the nearest end.
pub fn Assay.as_read(self) -> Share {
  claim @lowest().is_at_most(result), result.is_at_most(@highest())
  claim if @allows(@part.reading, @whole.reading) {
    result == @measure.unwanted(@part.reading, @whole.reading)
  }

  part = min(@part.reading, @whole.reading)
  if i128(part) * @largest_part.whole > i128(@largest_part.part) * @whole.reading {
    return @with_most_part()
  }

  @measure.unwanted(part, @whole.reading)
}

pub proof fn Assay.bounds_the_true_share(self, part: Mass, whole: Mass) {
  require @allows(part, whole)

  claim @lowest().is_at_most(@measure.unwanted(part, whole))
  claim @measure.unwanted(part, whole).is_at_most(@highest())
}
