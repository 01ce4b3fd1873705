// Finds the weighing whose step adds the most to an assay's range.
//
// If a part and a whole lie in ranges of widths p and w, with middles P and W, the range of their
// ratio has a width in proportion to p * W + w * P. So each weighing has its own term, and the
// terms can be compared. A middle isn't always a reading, since a zero can only be too low.
//
// The scale with the largest step needn't have the largest term: an error in 50 kg of sorted paper
// matters far less than the same error in the 500 g of contaminants that came out of it.
import ./assay { Assay }
import ./weighing { Total, Weighing }

pub data Coarsest {
  weighing: Weighing,
  percent_of_range: Int,
  ties: Int,  // how many other weighings add just as much
}

type Term { weighing: Weighing, size: i128 }

fn Term.new(weighing: Weighing, other: Total) -> Term {
  Term { weighing, size: i128(weighing.high() - weighing.low()) * (other.low + other.high) }
}

// Of weighings that add equally, this returns the one that comes first in the load's file.
pub fn coarsest(samples: Assay) -> Coarsest {
  terms = samples.part.weighings.map(weighing => Term(weighing, samples.whole))
    + samples.whole.weighings.map(weighing => Term(weighing, samples.part))
  largest =
    terms.min_by(term => (-term.size, term.weighing.line)) else panic("an assay has weighings")
  percent = largest.size.mul_div(100, terms.sum(term => term.size), :half_up)
    else panic("every step is above zero")
  Coarsest {
    weighing: largest.weighing,
    percent_of_range: Int(percent),
    ties: terms.count(term => term.size == largest.size) - 1,
  }
}
