// The promises in advice_promises would hold if no weight were ever advised, or only a huge one.
// These rule that out. Nothing here runs.
part of resample

pub proof fn only_a_very_narrow_range_cannot_be_halved(samples: Assay, load: Mass) {
  claim if to_halve(samples, load) is :out_of_reach {
    spread(samples) * million < 3 * span(samples)
  }
}

pub proof fn only_a_reading_on_a_limit_cannot_be_decided(bands: Bands, samples: Assay, load: Mass) {
  spec share = samples.as_read()
  claim if to_decide(bands, samples, load) is :out_of_reach {
    any band in bands.list {
      (share.part * million - band.up_to.units * share.whole).abs() <= share.whole
    }
  }
}

// Whether the advice asks for at most a tenth more than `enough`, or the load can't hold that.
spec fn is_near(advice: Advice, enough: Mass, load: Mass) -> Bool {
  match advice {
    :weigh(weight) => 10 * weight <= 11 * enough and weight <= load
    :finer_scales => 10 * load < 11 * enough
    :out_of_reach => true
  }
}

// This covers every sample, but rests on `is_enough`, which is the advice's own formula. The
// claims below don't.
pub proof fn only_rounding_adds_to_the_weight(
  bands: Bands,
  samples: Assay,
  enough: Mass,
  load: Mass,
) {
  claim if is_enough(samples, half_width(samples), enough) {
    is_near(to_halve(samples, load), enough, load)
  }

  claim if is_enough(samples, clearance(bands, samples.as_read()), enough) {
    is_near(to_decide(bands, samples, load), enough, load)
  }
}

// No reading is zero, each part surely weighs no more than its whole, and the whole's steps add up
// to at most 4% of it.
spec fn is_ordinary(samples: Assay) -> Bool {
  samples.part.has_no_zero_reading()
    and samples.whole.has_no_zero_reading()
    and samples.part.high <= samples.whole.low
    and samples.dryings.all(sample => sample.dry.high() <= sample.wet.low())
    and 25 * samples.whole.steps <= samples.whole.reading
}

proof fn an_ordinary_range_is_not_cut_off(samples: Assay) {
  require is_ordinary(samples)

  claim samples.largest_part.part == samples.part.high
  claim samples.largest_part.whole == samples.whole.low

  sum_same(samples.dryings, sample => sample.most_dry(), sample => sample.dry.high())
  sum_same(samples.dryings, sample => sample.wet_at_driest(), sample => sample.wet.low())
}

// Whether `enough` is at least 1.2 times the old sample for each time that `width` goes into the
// old range.
spec fn is_in_proportion(samples: Assay, width: Percent, enough: Mass) -> Bool {
  6 * samples.whole.reading * spread(samples) * million <= 5 * enough * width.units * span(samples)
}

proof fn a_weight_in_proportion_will_do(samples: Assay, width: Percent, enough: Mass, load: Mass) {
  require is_ordinary(samples), is_in_proportion(samples, width, enough), enough <= load
  require width > 0, width.units * span(samples) <= spread(samples) * million

  claim to_narrow(samples, width, load) is :weigh(weight) and weight <= enough

  (part, whole) = (samples.part, samples.whole)
  part.is_as_wide_as_its_steps()
  whole.is_as_wide_as_its_steps()
  an_ordinary_range_is_not_cut_off(samples)
  prove spread(samples) == part.steps * whole.low + whole.steps * part.high
  prove span(samples) == whole.low * whole.high
  prove whole.steps >= 2
  fraction_lemmas.a_fifth_more_is_enough(
    whole.reading,
    whole.steps,
    enough,
    spread(samples) * million,
    width.units * span(samples),
  )
  prove spread(samples) * million * whole.high
    <= width.units * span(samples) * (10 * enough / 11 - whole.steps)
  prove is_enough(samples, width, 10 * enough / 11)
}

// If the range is at least 0.01 points wide, two and a half times the sample will do.
pub proof fn halving_is_advised_and_modest(samples: Assay, enough: Mass, load: Mass) {
  require is_ordinary(samples), spread(samples) * million >= 100 * span(samples)
  require 5 * samples.whole.reading <= 2 * enough, enough <= load

  claim to_halve(samples, load) is :weigh(weight) and weight <= enough

  width = half_width(samples)
  a_weight_in_proportion_will_do(samples, width, enough, load)
}

// The reading is `gap` or more from every limit.
pub proof fn deciding_is_advised_and_modest(
  bands: Bands,
  samples: Assay,
  gap: Percentage,
  enough: Mass,
  load: Mass,
) {
  require is_ordinary(samples), Grading(bands, samples).is_in_doubt()
  require gap > 0, every band in bands.list { is_clear_of(band.up_to, samples.as_read(), gap) }
  require is_in_proportion(samples, gap, enough), enough <= load

  claim to_decide(bands, samples, load) is :weigh(weight) and weight <= enough

  width = clearance(bands, samples.as_read())
  if is_no_wider(samples, width) {
    a_range_within_the_clearance_decides(bands, samples.as_read(), samples)
  }

  a_weight_in_proportion_will_do(samples, width, enough, load)
}
