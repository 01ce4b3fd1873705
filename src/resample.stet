// How large a new sample has to be to narrow an assay's range. The new sample replaces the old one,
// and goes through the same weighings on the same scales, so the steps' error stays the same while
// the weights grow.
part advice_promises, advice_bounds

import ./assay { Assay, Share }
import ./contract { Bands }
import ./fraction_lemmas
import ./settlement { Grading }
import ./units { Mass, Percent, Percentage, max_mass, million }
import ./weighing

pub type Advice =
  | weigh(Mass)   // a new sample of at least this weight
  | finer_scales  // the load doesn't hold such a sample
  | out_of_reach  // the range would have to be narrower than a Percent's last place

// `load` is the net load, which no sample can outweigh.
pub fn to_halve(samples: Assay, load: Mass) -> Advice {
  to_narrow(samples, half_width(samples), load)
}

pub fn to_decide(bands: Bands, samples: Assay, load: Mass) -> Advice {
  to_narrow(samples, clearance(bands, samples.as_read()), load)
}

fn to_narrow(samples: Assay, width: Percent, load: Mass) -> Advice {
  claim never panics
  claim terminates

  if width <= 0 { return :out_of_reach }
  if weight_for(samples, width, load) is some(weight) { :weigh(weight) } else { :finer_scales }
}

// A range's width is `spread / span`.
spec fn spread(samples: Assay) -> Int {
  samples.highest().part * samples.lowest().whole - samples.lowest().part * samples.highest().whole
}

spec fn span(samples: Assay) -> Int { samples.lowest().whole * samples.highest().whole }

spec fn is_no_wider(samples: Assay, width: Percent) -> Bool {
  spread(samples) * million <= width.units * span(samples)
}

// With steps that add up to p for the part and w for the whole, a range is at most
// (p + ratio * w) / (weight - w) wide, where ratio is the part's true share of the whole.
spec fn is_enough(samples: Assay, width: Percent, weight: Int) -> Bool {
  ratio = samples.largest_part
  error = samples.part.steps * ratio.whole + samples.whole.steps * ratio.part
  error * million <= width.units * (weight - samples.whole.steps) * ratio.whole
}

// The least weight of a new sample whose range is sure to be no wider than `width`. Returns none if
// that's beyond any mass.
fn least_weight(samples: Assay, width: Percent) -> Mass? {
  require width > 0

  claim match result {
    some(weight) => is_enough(samples, width, weight) and not is_enough(samples, width, weight - 1)
    none => not is_enough(samples, width, max_mass)
  }

  ratio = samples.largest_part
  error = i128(samples.part.steps) * ratio.whole + i128(samples.whole.steps) * ratio.part
  lowest_whole = try error.mul_div(million, i128(width.units) * ratio.whole, :ceiling)
  if lowest_whole > max_mass - samples.whole.steps { return none }
  Mass(lowest_whole + samples.whole.steps)
}

// Rounds up to two significant digits, as nobody weighs out 1,372.6 g.
fn round_figure(weight: Mass) -> Mass {
  claim weight <= result, 10 * result <= 11 * weight

  var place = 1
  while weight / place >= 100 { place *= 10 }
  weight.round_up(place)
}

// A weight for the new sample, or none if the load doesn't hold that much.
fn weight_for(samples: Assay, width: Percent, load: Mass) -> Mass? {
  require width > 0

  claim if result is some(weight) { is_enough(samples, width, weight) and weight <= load }

  // Only the rounding adds to the least weight that would do.
  claim every enough: Mass {
    if is_enough(samples, width, enough) {
      if result is some(weight) { 10 * weight <= 11 * enough } else { 10 * load < 11 * enough }
    }
  }

  weight = round_figure(try least_weight(samples, width))
  if weight <= load { weight } else { none }
}

// Half of the present range's width. It's zero if that's below a Percent's last place.
fn half_width(samples: Assay) -> Percent {
  claim result >= 0
  claim 2 * result.units * span(samples) <= spread(samples) * million
  claim spread(samples) * million < (2 * result.units + 3) * span(samples)

  (low, high) = (samples.lowest(), samples.highest())
  (from, to) = (low.percent(:ceiling), high.percent(:floor))
  half = max(to - from, 0).div(2, :floor)
  proof fraction_lemmas.half_width_from_ends(
    low.part, low.whole, high.part, high.whole, from.units, to.units, half.units,
  )
  half
}

// Whether every share within `gap` of this one is on the same side of the limit.
spec fn is_clear_of(limit: Percent, share: Share, gap: Percent) -> Bool {
  if share.exceeds(limit) {
    share.part * million > (limit.units + gap.units) * share.whole
  } else {
    limit == 100 or share.part * million <= (limit.units - gap.units) * share.whole
  }
}

// The widest that a range around `share` can be, and still be sure to lie in one band. It's zero if
// the share is on a limit.
fn clearance(bands: Bands, share: Share) -> Percent {
  claim 0 <= result <= 100
  claim every band in bands.list { is_clear_of(band.up_to, share, result) }
  claim result == 100
    or any band in bands.list { not is_clear_of(band.up_to, share, result + 0.0001) }

  percent = share.percent(:ceiling)
  var nearest: Percent = 100
  for band in bands.list {
    if band.up_to == 100 { continue }  // No range can cross this one.

    // A limit belongs to the band below it, so a range from above mustn't quite reach it.
    gap = if percent > band.up_to { percent - band.up_to - 0.0001 } else { band.up_to - percent }
    nearest = min(nearest, gap)
  }

  nearest
}
