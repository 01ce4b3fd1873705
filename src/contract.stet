// A contract's deduction bands, and which of them a share falls in.
import ./assay { Share }
import ./units { Percentage }

// A band takes the shares above the limit of the band before it, up to and including its own.
pub data Band { grade: Text, up_to: Percentage, deduct: Percentage }

// One measure's bands, from best to worst. A share above them all fails the contract.
pub type Bands { pub readonly list: List<Band> = [] }
  claim every j in 0..@list.size {
    every i in 0..j {
      @list[i].up_to < @list[j].up_to and @list[i].deduct <= @list[j].deduct
    }
  }

  // Crossing a limit always changes the ticket, so a range that does is a real doubt.
  claim every i in 1..@list.size {
    @list[i - 1].grade != @list[i].grade or @list[i - 1].deduct != @list[i].deduct
  }

pub fn Bands.new() -> Bands { Bands {} }

pub table OutOfOrder | message: Str {
  limit              | "a band's limit has to be above that of the band before it"
  deduction          | "a band can't deduct less than the band before it"
}

// A band with the same grade and rate as the last one extends it.
pub fn Bands.add(edit self, take band: Band) {
  claim if fails { @list == old @list }
  claim if succeeds {
    if (old @list).last() is some(last) and last == Band { ..old band, up_to: last.up_to } {
      @list == (old @list)[..(old @list).size - 1] + [old band]
    } else {
      @list == old @list + [old band]
    }
  }

  claim succeeds == every earlier in old @list {
    earlier.up_to < (old band).up_to and earlier.deduct <= (old band).deduct
  }

  if @list.last() is some(last) {
    if band.up_to <= last.up_to { fail OutOfOrder.limit }
    if band.deduct < last.deduct { fail OutOfOrder.deduction }
    if band.grade == last.grade and band.deduct == last.deduct { _ = @list.pop() }
  }

  @list.push(band)
}

// The position of the share's band in the list, or the list's size if it fails the contract.
pub fn Bands.rank(self, share: Share) -> Size {
  claim result <= @list.size
  claim every i, band in @list { share.exceeds(band.up_to) == (i < result) }

  @list.find_where(band => not share.exceeds(band.up_to)) else @list.size
}

pub proof fn Bands.more_never_ranks_better(self, less: Share, more: Share) {
  require less.is_at_most(more)

  claim @rank(less) <= @rank(more)

  if @list.get(@rank(more)) is some(band) { assay.more_also_exceeds(less, more, band.up_to) }
}

pub data Contract { name: Text, contaminants: Bands, moisture: Bands }
  where contaminants.list.size > 0, moisture.list.size > 0
