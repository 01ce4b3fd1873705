// One moisture sample's two weighings. It can't gain weight in drying, so each limits the other.
import ./units { Mass }
import ./weighing { Weighing }

// Paper is never all water, so both weighings surely had something on the scale.
pub data Drying { wet: Weighing, dry: Weighing }
  where wet.low() > 0, dry.low() > 0, dry.low() <= wet.high()

pub spec fn Drying.could_weigh(self, dry: Int, wet: Int) -> Bool {
  @dry.could_weigh(dry) and @wet.could_weigh(wet) and dry <= wet
}

pub fn Drying.most_dry(self) -> Int {
  claim @could_weigh(result, @wet.high())
  claim every wet: Int { not @could_weigh(result + 1, wet) }

  min(@dry.high(), @wet.high())
}

pub fn Drying.least_wet(self) -> Mass {
  claim @could_weigh(@dry.low(), result)
  claim every dry: Int { not @could_weigh(dry, result - 1) }

  max(@wet.low(), @dry.low())
}

// The wet weight at which the sample is driest, given that its dry weight is `most_dry`.
pub fn Drying.wet_at_driest(self) -> Int {
  claim @could_weigh(@most_dry(), result)

  max(@wet.low(), @most_dry())
}

pub proof fn the_driest_weights_are_within_the_totals(samples: [Drying]) {
  spec dry = samples.sum(sample => sample.most_dry())
  spec wet = samples.sum(sample => sample.wet_at_driest())
  claim samples.sum(sample => sample.dry.low()) <= dry <= samples.sum(sample => sample.dry.high())
  claim samples.sum(sample => sample.wet.low()) <= wet <= samples.sum(sample => sample.wet.high())
  claim dry <= wet
}

// No true weights leave more dry paper, or less water, than the driest do.
pub proof fn bound_the_true_weights(samples: [Drying], dry: [Int], wet: [Int]) {
  require dry.size == samples.size, wet.size == samples.size
  require every i, sample in samples { sample.could_weigh(dry[i], wet[i]) }

  spec most_dry = samples.sum(sample => sample.most_dry())
  claim dry.sum() <= most_dry
  claim wet.sum() - dry.sum() >= samples.sum(sample => sample.wet_at_driest()) - most_dry

  last = samples.size - 1
  if last >= 0 {
    bound_the_true_weights(samples[..last], dry[..last], wet[..last])
  }
}
