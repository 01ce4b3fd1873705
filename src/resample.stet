// How large a new sample has to be to narrow an assay's range. The new sample replaces the old one,
// and goes through the same weighings on the same scales, so the steps' error stays the same while
// the weights grow.
import ./assay { Assay, Share }
import ./contract { Bands }
import ./units { Mass, Percent, million }

// The least weight of a new sample whose range is sure to be no wider than `width`. Returns none if
// that's beyond any mass.
//
// With steps that add up to p for the part and w for the whole, a range is at most
// (p + ratio * w) / whole wide, where ratio is the part's true share of the whole.
fn least_weight(samples: Assay, width: Percent) -> Mass? {
  require width > 0

  ratio = samples.largest_part()
  whole_steps = samples.whole.steps()
  error = samples.part.steps() + (whole_steps.mul_div(ratio.part, ratio.whole, :ceiling) else never)
  lowest_whole = try error.mul_div(million, width.units, :ceiling)
  Mass.of(try lowest_whole.checked_add(whole_steps))
}

// Rounds up to two significant digits, as nobody weighs out 1,372.6 g.
fn round_figure(weight: Mass) -> Mass {
  claim result >= weight

  var place = 1
  while weight / place >= 100 { place *= 10 }
  weight.round_up(place)
}

// A weight for the new sample, or none if the load doesn't hold that much.
pub fn weight_for(samples: Assay, width: Percent, load: Mass) -> Mass? {
  require width > 0

  weight = round_figure(try least_weight(samples, width))
  if weight <= load { weight } else { none }
}

// Half of the present range's width. It's zero if that's below a Percent's last place.
pub fn half_width(samples: Assay) -> Percent {
  width = samples.highest().percent(:floor) - samples.lowest().percent(:ceiling)
  max(width, 0).div(2, :floor)
}

// The widest that a range around `share` can be, and still be sure to lie in one band. It's zero if
// the share is on a limit.
pub fn clearance(bands: Bands, share: Share) -> Percent {
  percent = share.percent(:ceiling)
  var nearest: Percent = 100
  for band in bands.list {
    if band.up_to == 100 { continue }  // No range can cross this one.

    // A limit belongs to the band below it, so a range from above mustn't quite reach it.
    gap = if percent > band.up_to { percent - band.up_to - 0.0001 } else { band.up_to - percent }
    nearest = min(nearest, gap)
  }

  nearest
}
