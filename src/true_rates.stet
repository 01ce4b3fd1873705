// What a contract pays for true weights, in the contract's own terms, and that the code agrees.
// Nothing here runs.
part of true_weights

// A sliding rate is on the straight line from the band's first rate at `start` to its second at its
// limit, rounded down.
spec fn is_rate_of(rate: Int, band: Band, start: Int, unwanted: Int, whole: Int) -> Bool {
  top = band.slides_to else return rate == band.deduct.units
  width = (band.up_to.units - start) * whole
  exact = band.deduct.units * width
    + (top.units - band.deduct.units) * (unwanted * million - start * whole)
  rate * width <= exact < (rate + 1) * width
}

// The limit of the band before this one, or 0% for the first.
spec fn start_of(bands: Bands, position: Int) -> Int {
  bands.list.get(position - 1)?.up_to.units else 0
}

// The first band whose limit the share meets, and its rate there.
spec fn is_grade_of(grade: Grade, bands: Bands, unwanted: Int, whole: Int) -> Bool {
  any i in 0..bands.list.size {
    bands.list[i] == grade.band
      and meets_limit(grade.band, unwanted, whole)
      and (every j in 0..i { not meets_limit(bands.list[j], unwanted, whole) })
      and is_rate_of(grade.rate.units, grade.band, start_of(bands, i), unwanted, whole)
  }
}

spec fn Truth.net(self) -> Kilograms { nearest_kilogram(max(@loaded - @empty, 0)) }

spec fn Truth.pays_at(self, contract: Contract, dirt: Grade, water: Grade, paid: Int) -> Bool {
  is_grade_of(dirt, contract.contaminants, @contaminants, @sorted)
    and is_grade_of(water, contract.moisture, @wet - @dry, @wet)
    and paid == Payout(@net(), dirt.rate, water.rate).payable
}

// Whether perfect scales would have made this much payable.
spec fn Truth.pays(self, contract: Contract, paid: Int) -> Bool {
  if @fails_contract(contract) { return paid == 0 }
  any dirt: Grade {
    any water: Grade { @pays_at(contract, dirt, water, paid) }
  }
}

spec fn Truth.has_shares(self, dirt: Share, water: Share) -> Bool {
  dirt.part == @contaminants
    and dirt.whole == @sorted
    and water.part == @wet - @dry
    and water.whole == @wet
}

proof fn the_grade_is_right(bands: Bands, share: Share) {
  claim match bands.grade(share) {
    some(grade) => is_grade_of(grade, bands, share.part, share.whole)
    none => fails_every_band(bands, share.part, share.whole)
  }
}

proof fn a_share_has_one_rate(first: Int, second: Int, band: Band, start: Int, share: Share) {
  require is_rate_of(first, band, start, share.part, share.whole)
  require is_rate_of(second, band, start, share.part, share.whole)

  claim first == second
}

proof fn no_other_grade_is_right(bands: Bands, share: Share, grade: Grade) {
  require is_grade_of(grade, bands, share.part, share.whole)

  claim bands.grade(share) == grade

  the_grade_is_right(bands, share)
  if bands.grade(share) is some(found) {
    start = start_of(bands, bands.rank(share))
    a_share_has_one_rate(grade.rate.units, found.rate.units, found.band, start, share)
  }
}

// So a claim about whatever true weights would pay is never about nothing.
proof fn payable_is_paid(contract: Contract, truth: Truth, dirt: Share, water: Share) {
  require truth.has_shares(dirt, water)

  spec paid = payable(contract, truth.net(), dirt, water)
  claim truth.pays(contract, paid)

  the_grade_is_right(contract.contaminants, dirt)
  the_grade_is_right(contract.moisture, water)  // And moisture's.
}

proof fn only_payable_is_paid(
  contract: Contract,
  truth: Truth,
  dirt: Share,
  water: Share,
  paid: Int,
) {
  require truth.has_shares(dirt, water), truth.pays(contract, paid)

  claim paid == payable(contract, truth.net(), dirt, water)

  prove every grade: Grade {
    if is_grade_of(grade, contract.contaminants, dirt.part, dirt.whole) {
      contract.contaminants.grade(dirt) == grade
    }
  } by {
    no_other_grade_is_right(contract.contaminants, dirt, grade)
  }

  prove every grade: Grade {
    if is_grade_of(grade, contract.moisture, water.part, water.whole) {
      contract.moisture.grade(water) == grade
    }
  } by {
    no_other_grade_is_right(contract.moisture, water, grade)  // The same goes for moisture.
  }
}
