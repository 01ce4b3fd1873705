// A contract's deduction bands, which of them a share falls in, and at what rate.
import ./assay { Measure, Share }
import ./fraction_lemmas
import ./units { Kilograms, Percent, Percentage, million }

// A band takes the shares above the limit of the band before it, up to and including its own.
// A flat band has one rate. A sliding band's starts at `deduct`, and rises in a straight line.
pub data Band { grade: Text, up_to: Percentage, deduct: Percentage, slides_to: Percentage? = none }
  where if slides_to is some(top) { deduct < top and up_to > 0 }

pub fn Band.last_rate(self) -> Percentage { @slides_to else @deduct }

fn Band.is_one_with(self, next: Band) -> Bool {
  @slides_to is none and next.slides_to is none and @grade == next.grade and @deduct == next.deduct
}

// Whether the share lies in this band, if that begins at `start`.
spec fn Band.spans(self, start: Percentage, share: Share) -> Bool {
  start.units * share.whole <= share.part * million <= @up_to.units * share.whole
    and (start < @up_to or @slides_to is none)
}

// The rate for a share in this band, which begins at `start`. It's rounded down.
fn Band.rate(self, start: Percentage, share: Share) -> Percentage {
  proved require @spans(start, share)

  claim @deduct <= result <= @last_rate()

  top = @slides_to else return @deduct
  covered = i128(share.part) * million - i128(start.units) * share.whole
  width = i128(@up_to.units - start.units) * share.whole
  rise = i128(top.units - @deduct.units) * covered / width
  Percent.units(@deduct.units + Int(rise))
}

proof fn Band.never_falls(self, start: Percentage, less: Share, more: Share) {
  require @spans(start, less), @spans(start, more), less.is_at_most(more)

  claim @rate(start, less) <= @rate(start, more)

  if @slides_to is some(top) {
    (run, rise) = (@up_to.units - start.units, top.units - @deduct.units)
    fraction_lemmas.a_line_never_falls(
      less.part, less.whole, more.part, more.whole, start.units, run, rise,
    )
  }
}

// What's shown as the grade of a share that's above every band.
pub const failing_grade = "rejected"

// One measure's bands, from best to worst. A share above them all fails the contract.
pub type Bands { pub readonly list: List<Band> = [] }
  claim every j in 0..@list.size {
    every i in 0..j {
      @list[i].up_to < @list[j].up_to and @list[i].last_rate() <= @list[j].deduct
    }
  }

  // Crossing a limit between flat bands always changes the ticket, so a range that does is a real
  // doubt.
  claim every i in 1..@list.size {
    if @list[i - 1].slides_to is none and @list[i].slides_to is none {
      @list[i - 1].grade != @list[i].grade or @list[i - 1].deduct != @list[i].deduct
    }
  }

pub fn Bands.new() -> Bands { Bands {} }

pub table OutOfOrder | message: Str {
  limit              | "a band's limit has to be above that of the band before it"
  deduction          | "a band can't deduct less than the band before it"
}

// A flat band with the same grade and flat rate as the last one extends it.
pub fn Bands.add(edit self, take band: Band) {
  claim if fails { @list == old @list }
  claim if succeeds {
    if (old @list).last() is some(last)
        and last.slides_to is none
        and old band == Band { ..last, up_to: (old band).up_to } {
      @list == (old @list)[..(old @list).size - 1] + [old band]
    } else {
      @list == old @list + [old band]
    }
  }

  claim succeeds == every earlier in old @list {
    earlier.up_to < (old band).up_to and earlier.last_rate() <= (old band).deduct
  }

  if @list.last() is some(last) {
    if band.up_to <= last.up_to { fail OutOfOrder.limit }
    if band.deduct < last.last_rate() { fail OutOfOrder.deduction }
    if last.is_one_with(band) { _ = @list.pop() }
  }

  @list.push(band)
}

// The position of the share's band in the list, or the list's size if it fails the contract.
pub fn Bands.rank(self, share: Share) -> Size {
  claim result <= @list.size
  claim every i, band in @list { share.exceeds(band.up_to) == (i < result) }

  @list.find_where(band => not share.exceeds(band.up_to)) else @list.size
}

pub proof fn Bands.more_never_ranks_better(self, less: Share, more: Share) {
  require less.is_at_most(more)

  claim @rank(less) <= @rank(more)

  if @list.get(@rank(more)) is some(band) { assay.more_also_exceeds(less, more, band.up_to) }
}

fn Bands.start(self, rank: Size) -> Percentage {
  require rank < @list.size

  if rank == 0 { 0 } else { @list[rank - 1].up_to }
}

// What the contract makes of one share.
pub data Grade { band: Band, rate: Percentage }

// Returns none if the share fails the contract.
pub fn Bands.grade(self, share: Share) -> Grade? {
  rank = @rank(share)
  band = try @list.get(rank)
  Grade { band, rate: band.rate(@start(rank), share) }
}

pub proof fn Bands.more_never_deducts_less(self, less: Share, more: Share) {
  require less.is_at_most(more)

  claim if @grade(more) is some(worse) {
    @grade(less) is some(better) and better.rate <= worse.rate
  }

  // A later band starts no lower than an earlier one ends, and no band's own rate falls.
  @more_never_ranks_better(less, more)
  rank = @rank(more)
  if @rank(less) == rank and @list.get(rank) is some(band) {
    band.never_falls(@start(rank), less, more)
  }
}

pub data Contract {
  name: Text,
  contaminants: Bands,
  moisture: Bands,
  tolerance: Percentage? = none,  // a share of the net load
  minimum: Kilograms? = none,     // the least net load
} where contaminants.list.size > 0, moisture.list.size > 0

pub fn Contract.bands(self, measure: Measure) -> read Bands {
  match measure {
    :contaminants => @contaminants
    :moisture => @moisture
  }
}

// Exactly the minimum is enough.
pub fn Contract.is_too_light(self, net: Kilograms) -> Bool {
  @minimum is some(least) and net < least
}
