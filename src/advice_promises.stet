// What the advice promises of a new sample, whose true weights are `part` and `whole`. Nothing here
// runs.
part of resample

// Whether `second` measures the same thing as `first`, in the same weighings on the same scales.
spec fn is_weighed_like(first: Assay, second: Assay) -> Bool {
  first.measure == second.measure
    and first.part.has_the_scales_of(second.part)
    and first.whole.has_the_scales_of(second.whole)
}

// The sample may read the advised weight, or truly have it.
spec fn follows(advice: Advice, second: Assay, whole: Mass) -> Bool {
  advice is :weigh(weight) and (second.whole.reading >= weight or whole >= weight)
}

// The new sample can be of any material that the old range allows.
pub proof fn the_weight_for_halving_halves_the_range(
  first: Assay,
  second: Assay,
  part: Mass,
  whole: Mass,
  load: Mass,
) {
  require is_weighed_like(first, second), second.allows(part, whole)
  require first.lowest().is_at_most(first.measure.unwanted(part, whole))
  require first.measure.unwanted(part, whole).is_at_most(first.highest())

  claim if follows(to_halve(first, load), second, whole) {
    2 * spread(second) * span(first) <= spread(first) * span(second)
  }

  if follows(to_halve(first, load), second, whole) {
    width = half_width(first)
    weighing.the_same_scales_have_the_same_steps(first.part, second.part)
    weighing.the_same_scales_have_the_same_steps(first.whole, second.whole)
    the_advised_weight_narrows_the_range(first, second, part, whole, width, load)
    fraction_lemmas.within_half(
      spread(second),
      span(second),
      spread(first),
      span(first),
      width.units,
    )
  }
}

// The new sample's true share is the one that the old sample read.
pub proof fn the_weight_for_deciding_gives_the_grade_as_read(
  bands: Bands,
  first: Assay,
  second: Assay,
  part: Mass,
  whole: Mass,
  load: Mass,
) {
  require is_weighed_like(first, second), second.allows(part, whole)
  require first.measure.unwanted(part, whole).is_at_most(first.as_read())
  require first.as_read().is_at_most(first.measure.unwanted(part, whole))

  spec rank = bands.rank(first.as_read())
  claim if follows(to_decide(bands, first, load), second, whole) {
    Grading(bands, second) == Grading { best: rank, worst: rank }
  }

  if follows(to_decide(bands, first, load), second, whole) {
    share = first.as_read()
    weighing.the_same_scales_have_the_same_steps(first.part, second.part)
    weighing.the_same_scales_have_the_same_steps(first.whole, second.whole)
    second.bounds_the_true_share(part, whole)
    prove Share { part, whole }.is_at_most(first.largest_part)
    the_advised_weight_narrows_the_range(first, second, part, whole, clearance(bands, share), load)
    a_range_within_the_clearance_decides(bands, share, second)
    bands.more_never_ranks_better(second.lowest(), share)
  }
}

// The new sample has to be of material that the old
// sample's range allows, and be weighed no more coarsely.
proof fn the_advised_weight_narrows_the_range(
  first: Assay,
  second: Assay,
  part: Mass,
  whole: Mass,
  width: Percent,
  load: Mass,
) {
  require width > 0
  require second.allows(part, whole), Share { part, whole }.is_at_most(first.largest_part)
  require second.part.steps <= first.part.steps, second.whole.steps <= first.whole.steps

  claim if weight_for(first, width, load) is some(weight) and second.whole.high >= weight {
    is_no_wider(second, width)
  }

  if weight_for(first, width, load) is some(weight) and second.whole.high >= weight {
    least = Share { part: second.part.low, whole: second.whole.high }
    most = second.largest_part
    ratio = first.largest_part
    fraction_lemmas.width_from_steps(
      least.part, least.whole, most.part, most.whole, first.part.steps, first.whole.steps,
      ratio.part, ratio.whole, width.units,
    )
  }
}

proof fn a_range_within_the_clearance_decides(bands: Bands, share: Share, samples: Assay) {
  require samples.lowest().is_at_most(share), share.is_at_most(samples.highest())
  require is_no_wider(samples, clearance(bands, share))

  claim not Grading(bands, samples).is_in_doubt()

  low = samples.lowest()
  high = samples.highest()
  gap = clearance(bands, share)
  bands.more_never_ranks_better(low, high)

  // If the ends had different grades, the range would cross the better one's limit.
  if bands.list.get(bands.rank(low)) is some(band) {
    limit = band.up_to
    prove is_clear_of(limit, share, gap)
    fraction_lemmas.stays_above(low.part, low.whole, high.part, high.whole, gap.units, limit.units)
    fraction_lemmas.stays_above(
      low.part,
      low.whole,
      high.part,
      high.whole,
      gap.units,
      (limit - gap).units,
    )
    assay.more_also_exceeds(share, high, limit + gap)
    assay.more_also_exceeds(low, share, limit - gap)
    prove not high.exceeds(limit)
  }
}
