// Finds the weighing whose step adds the most to an assay's range.
//
// If a part and a whole lie in ranges of widths p and w, with middles P and W, the range of their
// ratio has a width in proportion to p * W + w * P. So each weighing has its own term, and the
// terms can be compared. A middle isn't always a reading, since a zero can only be too low,
// and a moisture sample's two weighings limit each other.
//
// The scale with the largest step needn't have the largest term: an error in 50 kg of sorted paper
// matters far less than the same error in the 500 g of contaminants that came out of it.
import ./assay { Assay }
import ./leeway { Leeway, Leeways }
import ./weighing { Weighing }

pub data Coarsest {
  weighing: Weighing,
  percent_of_range: Int,
  ties: Int,  // how many other weighings add just as much
}

type Term { weighing: Weighing, size: i128 }

fn terms_of(side: Leeways, other: Leeways) -> List<Term> {
  claim result.size == side.list.size
  claim every term in result { term.size >= 0 }
  claim every i, one in side.list {
    result[i].weighing == one.weighing and result[i].size == effect(one, other)
  }

  claim result.sum(term => term.size) == side.list.sum(one => effect(one, other))

  side.list.map(one => {
    Term { weighing: one.weighing, size: i128(one.high - one.low) * (other.low + other.high) }
  })
}

// What a weighing adds to the width of the range of part / whole, as a fraction over
// 2 * whole.low * whole.high. `other` is the side that it isn't on.
spec fn effect(one: Leeway, other: Leeways) -> Int {
  (one.high - one.low) * (other.low + other.high)
}

// The width from part.low / whole.high to part.high / whole.low, over the same denominator.
spec fn width(part: Leeways, whole: Leeways) -> Int {
  2 * (part.high * whole.high - part.low * whole.low)
}

proof fn sum_of_effects(side: Leeways, other: Leeways) {
  claim side.list.sum(one => effect(one, other))
    == (side.high - side.low) * (other.low + other.high)

  sum_scaled(
    side.list,
    other.low + other.high,
    one => one.high - one.low,
    one => effect(one, other),
  )
}

// So the effects account for the whole range, and for nothing else.
pub proof fn the_effects_add_up_to_the_range(part: Leeways, whole: Leeways) {
  claim part.list.sum(one => effect(one, whole)) + whole.list.sum(one => effect(one, part))
    == width(part, whole)

  sum_of_effects(part, whole)
  sum_of_effects(whole, part)  // The same goes for the whole.
}

// Whether each of the side's weighings adds less than `most`, or as much and on no earlier line.
spec fn none_comes_before(line: Int, most: Int, side: Leeways, other: Leeways) -> Bool {
  every one in side.list {
    effect(one, other) < most or (effect(one, other) == most and one.weighing.line >= line)
  }
}

spec fn adds(weighing: Weighing, size: Int, side: Leeways, other: Leeways) -> Bool {
  any one in side.list { one.weighing == weighing and effect(one, other) == size }
}

// Whether this is the answer, and its weighing adds `most`.
spec fn Coarsest.is_right(self, part: Leeways, whole: Leeways, most: Int) -> Bool {
  as_much = part.list.count(one => effect(one, whole) == most)
    + whole.list.count(one => effect(one, part) == most)
  (adds(@weighing, most, part, whole) or adds(@weighing, most, whole, part))
    and none_comes_before(@weighing.line, most, part, whole)
    and none_comes_before(@weighing.line, most, whole, part)
    and @ties == as_much - 1
    and 2 * (100 * most - @percent_of_range * width(part, whole)).abs() <= width(part, whole)
}

// Of weighings that add equally, this returns the one that comes first in the load's file.
pub fn coarsest(samples: Assay) -> Coarsest {
  proved require samples.has_some_width()

  claim any most: i128 {
    result.is_right(leeway.of_parts(samples), leeway.of_wholes(samples), most)
  }

  (part, whole) = (leeway.of_parts(samples), leeway.of_wholes(samples))
  prove samples.largest_part.part * whole.high > part.low * samples.largest_part.whole
  coarsest_of(part, whole)
}

fn coarsest_of(part: Leeways, whole: Leeways) -> Coarsest {
  proved require width(part, whole) > 0

  claim any most: i128 { result.is_right(part, whole, most) }

  terms = terms_of(part, whole) + terms_of(whole, part)
  proof the_effects_add_up_to_the_range(part, whole)
  prove terms.sum(term => term.size) == width(part, whole)
  prove every term in terms { term.size >= 0 }
  largest =
    terms.min_by(term => (-term.size, term.weighing.line)) else panic("an assay has weighings")

  // These steps carry what's known of the terms over to the weighings that they came from.
  spec (blamed_line, most) = (largest.weighing.line, largest.size)
  spec of_part = terms_of(part, whole)
  spec of_whole = terms_of(whole, part)
  prove of_part.has(largest) or of_whole.has(largest)
  prove if of_part.has(largest) { adds(largest.weighing, most, part, whole) }
  prove if of_whole.has(largest) { adds(largest.weighing, most, whole, part) }
  prove none_comes_before(blamed_line, most, part, whole)
  prove none_comes_before(blamed_line, most, whole, part)
  prove of_part.count(term => term.size == most)
    == part.list.count(one => effect(one, whole) == most)
  prove of_whole.count(term => term.size == most)
    == whole.list.count(one => effect(one, part) == most)
  answer = Coarsest {
    weighing: largest.weighing,
    percent_of_range: nearest_percent(largest.size, terms.sum(term => term.size)),
    ties: terms.count(term => term.size == largest.size) - 1,
  }

  prove answer.is_right(part, whole, most)
  answer
}

fn nearest_percent(size: i128, total: i128) -> Int {
  require 0 <= size <= total, total > 0

  claim 2 * (100 * size - result * total).abs() <= total

  Int(i128(100).mul_div(size, total, :half_up) else never)
}
