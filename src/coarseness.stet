// Finds the weighing whose step adds the most to an assay's range.
//
// If a part and a whole lie in ranges of widths p and w, with middles P and W, the range of their
// ratio has a width in proportion to p * W + w * P. So each weighing has its own term, and the
// terms can be compared. A middle isn't always a reading, since a zero can only be too low.
//
// The scale with the largest step needn't have the largest term: an error in 50 kg of sorted paper
// matters far less than the same error in the 500 g of contaminants that came out of it.
import ./assay { Assay }
import ./weighing { Total, Weighing }

pub data Coarsest {
  weighing: Weighing,
  percent_of_range: Int,
  ties: Int,  // how many other weighings add just as much
}

type Term { weighing: Weighing, size: i128 }

fn terms_of(total: Total, other: Total) -> List<Term> {
  claim result.size == total.weighings.size
  claim every term in result { term.size >= 0 }
  claim every i, weighing in total.weighings {
    result[i].weighing == weighing and result[i].size == effect(weighing, other)
  }

  claim result.sum(term => term.size) == total.weighings.sum(weighing => effect(weighing, other))

  total.weighings.map(weighing => {
    Term { weighing, size: i128(weighing.high() - weighing.low()) * (other.low + other.high) }
  })
}

// What a weighing adds to the width of the range of part / whole, as a fraction over
// 2 * whole.low * whole.high. `other` is the total that it isn't in.
spec fn effect(weighing: Weighing, other: Total) -> Int {
  (weighing.high() - weighing.low()) * (other.low + other.high)
}

// The width from part.low / whole.high to part.high / whole.low, over the same denominator.
spec fn width(samples: Assay) -> Int {
  2 * (samples.part.high * samples.whole.high - samples.part.low * samples.whole.low)
}

proof fn sum_of_effects(total: Total, other: Total) {
  claim total.weighings.sum(weighing => effect(weighing, other))
    == (total.high - total.low) * (other.low + other.high)

  sum_scaled(
    total.weighings,
    other.low + other.high,
    weighing => weighing.high() - weighing.low(),
    weighing => effect(weighing, other),
  )
}

// So the effects account for the whole range, and for nothing else.
pub proof fn the_effects_add_up_to_the_range(samples: Assay) {
  claim samples.part.weighings.sum(weighing => effect(weighing, samples.whole))
      + samples.whole.weighings.sum(weighing => effect(weighing, samples.part))
    == width(samples)

  sum_of_effects(samples.part, samples.whole)
  sum_of_effects(samples.whole, samples.part)  // The same goes for the whole.
}

// Whether each of the total's weighings adds less than `most`, or as much and on no earlier line.
spec fn none_comes_before(line: Int, most: Int, total: Total, other: Total) -> Bool {
  every weighing in total.weighings {
    effect(weighing, other) < most or (effect(weighing, other) == most and weighing.line >= line)
  }
}

// Whether this is the answer, given that its weighing adds `most`.
spec fn Coarsest.is_right(self, samples: Assay, most: Int) -> Bool {
  (part, whole) = (samples.part, samples.whole)
  as_much = part.weighings.count(weighing => effect(weighing, whole) == most)
    + whole.weighings.count(weighing => effect(weighing, part) == most)
  none_comes_before(@weighing.line, most, part, whole)
    and none_comes_before(@weighing.line, most, whole, part)
    and @ties == as_much - 1
    and 2 * (100 * most - @percent_of_range * width(samples)).abs() <= width(samples)
}

// Of weighings that add equally, this returns the one that comes first in the load's file.
pub fn coarsest(samples: Assay) -> Coarsest {
  spec blamed = result.weighing
  claim (samples.part.weighings.has(blamed)
      and result.is_right(samples, effect(blamed, samples.whole)))
    or (samples.whole.weighings.has(blamed)
      and result.is_right(samples, effect(blamed, samples.part)))

  (part, whole) = (samples.part, samples.whole)
  terms = terms_of(part, whole) + terms_of(whole, part)
  proof the_effects_add_up_to_the_range(samples)
  prove terms.sum(term => term.size) == width(samples)
  prove every term in terms { term.size >= 0 }
  prove width(samples) > 0
  largest =
    terms.min_by(term => (-term.size, term.weighing.line)) else panic("an assay has weighings")

  // These steps carry what's known of the terms over to the weighings that they came from.
  spec (blamed_line, most) = (largest.weighing.line, largest.size)
  spec of_part = terms_of(part, whole)
  spec of_whole = terms_of(whole, part)
  prove of_part.has(largest) or of_whole.has(largest)
  prove if of_part.has(largest) {
    part.weighings.has(largest.weighing) and most == effect(largest.weighing, whole)
  }

  prove if of_whole.has(largest) {
    whole.weighings.has(largest.weighing) and most == effect(largest.weighing, part)
  }

  prove none_comes_before(blamed_line, most, part, whole)
  prove none_comes_before(blamed_line, most, whole, part)
  prove of_part.count(term => term.size == most)
    == part.weighings.count(weighing => effect(weighing, whole) == most)
  prove of_whole.count(term => term.size == most)
    == whole.weighings.count(weighing => effect(weighing, part) == most)
  Coarsest {
    weighing: largest.weighing,
    percent_of_range: nearest_percent(largest.size, terms.sum(term => term.size)),
    ties: terms.count(term => term.size == largest.size) - 1,
  }
}

fn nearest_percent(size: i128, total: i128) -> Int {
  require 0 <= size <= total, total > 0

  claim 2 * (100 * size - result * total).abs() <= total

  Int(i128(100).mul_div(size, total, :half_up) else never)
}
