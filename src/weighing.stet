// What a scale's reading says about the true weight. A scale shows the nearest multiple of its
// step, so the true weight is within half a step of the reading.
import ./units { Mass, max_mass }

// A step is even, so that half of it is exact.
pub type Step = Int where 2 <= it <= max_mass and it % 2 == 0

pub data Scale { name: Text, step: Step }

// The label and the line let a report point at this weighing.
pub data Weighing { label: Text, line: Int, reading: Mass, scale: Scale }

// A weight that's halfway between two steps could show as either.
pub spec fn Weighing.could_weigh(self, weight: Int) -> Bool {
  weight >= 0 and 2 * (weight - @reading).abs() <= @scale.step
}

pub fn Weighing.low(self) -> Mass {
  claim @could_weigh(result) and not @could_weigh(result - 1)

  max(@reading - @scale.step / 2, 0)
}

pub fn Weighing.high(self) -> Int {
  claim @could_weigh(result) and not @could_weigh(result + 1)

  @reading + @scale.step / 2
}

// Several weighings added up. Every scale may have rounded the same way, so their errors add too.
pub type Total {
  pub readonly weighings: List<Weighing>,
  pub readonly reading: Mass,
  pub readonly low: Mass,
  pub readonly high: Mass,
  pub readonly steps: Int,  // the widest that a total on these scales can be, whatever they read
}
  claim @reading == @weighings.sum(weighing => weighing.reading)
  claim @low == @weighings.sum(weighing => weighing.low())
  claim @high == @weighings.sum(weighing => weighing.high())
  claim @steps == @weighings.sum(weighing => weighing.scale.step)
  claim @low <= @reading <= @high
  claim @high - @low <= @steps, 2 * (@high - @reading) == @steps

// Returns none if the total could be above `max_mass`.
pub fn Total.of(weighings: [Weighing]) -> Total? {
  claim (result is none) == (weighings.sum(weighing => weighing.high()) > max_mass)
  claim if result is some(total) { total.weighings == weighings }

  var reading: Mass = 0, low: Mass = 0, high: Mass = 0, steps = 0
  for weighing in weighings {
    high = try Mass.of(high + weighing.high())
    reading += weighing.reading
    low += weighing.low()
    steps += weighing.scale.step
  }

  Total { weighings: copy weighings, reading, low, high, steps }
}

pub spec fn Total.has_no_zero_reading(self) -> Bool {
  every weighing in @weighings { weighing.reading >= weighing.scale.step }
}

pub proof fn Total.is_as_wide_as_its_steps(self) {
  require @has_no_zero_reading()

  claim @high - @low == @steps
}

pub spec fn Total.has_the_scales_of(self, other: Total) -> Bool {
  @weighings.size == other.weighings.size
    and every i, weighing in @weighings { weighing.scale == other.weighings[i].scale }
}

// Advice on a new sample relies on this.
pub proof fn the_same_scales_have_the_same_steps(first: Total, second: Total) {
  require first.has_the_scales_of(second)

  claim first.steps == second.steps
}

// Whether the things that were weighed could truly have these weights, one for each weighing.
pub spec fn Total.could_weigh(self, weights: [Int]) -> Bool {
  weights.size == @weighings.size
    and every i in 0..weights.size { @weighings[i].could_weigh(weights[i]) }
}

pub proof fn Total.bounds_the_true_weight(self, weights: [Int]) {
  require @could_weigh(weights)

  claim @low <= weights.sum() <= @high
}
