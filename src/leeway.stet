// How light and how heavy each thing that was weighed could truly be. That's half a step either
// way, unless the other weighing of a moisture sample rules some of it out.
import ./assay { Assay }
import ./units { Mass }
import ./weighing { Total, Weighing }

pub data Leeway { weighing: Weighing, low: Int, high: Int } where 0 <= low <= high

// An assay's parts, or its wholes.
pub type Leeways {
  pub readonly list: List<Leeway>,
  pub readonly low: Mass,
  pub readonly high: Mass,
}
  claim @low == @list.sum(leeway => leeway.low), @high == @list.sum(leeway => leeway.high)

fn by_steps(total: Total) -> Leeways {
  list = total.weighings.map(weighing => {
    Leeway { weighing, low: weighing.low(), high: weighing.high() }
  })

  Leeways { list, low: total.low, high: total.high }
}

pub fn of_parts(samples: Assay) -> Leeways {
  claim result.list.map(leeway => leeway.weighing) == samples.part.weighings
  claim result.low == samples.part.low, result.high >= samples.largest_part.part

  if samples.measure == :contaminants { return by_steps(samples.part) }
  list = samples.dryings.map(sample => {
    Leeway { weighing: sample.dry, low: sample.dry.low(), high: sample.most_dry() }
  })

  Leeways { list, low: samples.part.low, high: samples.largest_part.part }
}

pub fn of_wholes(samples: Assay) -> Leeways {
  claim never panics
  claim result.list.map(leeway => leeway.weighing) == samples.whole.weighings
  claim result.low <= samples.largest_part.whole, result.high == samples.whole.high

  if samples.measure == :contaminants { return by_steps(samples.whole) }
  list = samples.dryings.map(sample => {
    Leeway { weighing: sample.wet, low: sample.least_wet(), high: sample.wet.high() }
  })

  proof sum_le(samples.dryings, sample => sample.least_wet(), sample => sample.wet_at_driest())
  Leeways { list, low: samples.dryings.sum(sample => sample.least_wet()), high: samples.whole.high }
}

// So no weighing escapes blame for a weight that it could truly hide.
pub proof fn holds_the_true_weights(samples: Assay, parts: [Int], wholes: [Int]) {
  require samples.could_weigh(parts, wholes)

  claim every i, leeway in of_parts(samples).list { leeway.low <= parts[i] <= leeway.high }
  claim every i, leeway in of_wholes(samples).list { leeway.low <= wholes[i] <= leeway.high }
}
