// A share's band and rate in the contract's own terms, and the lemmas that tie the code's ranks,
// grades and payable weights to those. Nothing here runs.
part of true_weights

spec fn meets_limit(band: Band, unwanted: Int, whole: Int) -> Bool {
  unwanted * million <= band.up_to.units * whole
}

// The first band whose limit the share meets.
spec fn is_band_of(band: Band, bands: Bands, unwanted: Int, whole: Int) -> Bool {
  any i in 0..bands.list.size {
    bands.list[i] == band
      and meets_limit(band, unwanted, whole)
      and every j in 0..i { not meets_limit(bands.list[j], unwanted, whole) }
  }
}

spec fn fails_every_band(bands: Bands, unwanted: Int, whole: Int) -> Bool {
  every band in bands.list { not meets_limit(band, unwanted, whole) }
}

// A sliding rate is on the straight line from the band's first rate at `start` to its second at its
// limit, rounded down.
spec fn is_rate_of(rate: Int, band: Band, start: Int, unwanted: Int, whole: Int) -> Bool {
  top = band.slides_to else return rate == band.deduct.units
  width = (band.up_to.units - start) * whole
  exact = band.deduct.units * width
    + (top.units - band.deduct.units) * (unwanted * million - start * whole)
  rate * width <= exact < (rate + 1) * width
}

// The limit of the band before this one, or 0% for the first.
spec fn start_of(bands: Bands, position: Int) -> Int {
  bands.list.get(position - 1)?.up_to.units else 0
}

// The first band whose limit the share meets, and its rate there.
spec fn is_grade_of(grade: Grade, bands: Bands, unwanted: Int, whole: Int) -> Bool {
  any i in 0..bands.list.size {
    bands.list[i] == grade.band
      and meets_limit(grade.band, unwanted, whole)
      and (every j in 0..i { not meets_limit(bands.list[j], unwanted, whole) })
      and is_rate_of(grade.rate.units, grade.band, start_of(bands, i), unwanted, whole)
  }
}

spec fn ranks_in_range(bands: Bands, assay: Assay, share: Share) -> Bool {
  grading = Grading(bands, assay)
  grading.best <= bands.rank(share) <= grading.worst
}

proof fn a_share_in_range_ranks_in_range(bands: Bands, assay: Assay, share: Share) {
  require assay.lowest().is_at_most(share), share.is_at_most(assay.highest())

  claim ranks_in_range(bands, assay, share)

  bands.more_never_ranks_better(assay.lowest(), share)   // It ranks no better than the low end,
  bands.more_never_ranks_better(share, assay.highest())  // and no worse than the high one.
}

// Each measure's true grade lies between its best and its worst.
proof fn true_ranks_are_in_range(contract: Contract, load: SampledLoad, truth: Truth) {
  require truth.could_read_as(load)

  spec (found, dried) = (load.contaminants(), load.moisture())
  spec dirt = found.measure.unwanted(truth.contaminants, truth.sorted)
  spec water = dried.measure.unwanted(truth.dry, truth.wet)
  claim ranks_in_range(contract.contaminants, found, dirt)
  claim ranks_in_range(contract.moisture, dried, water)

  found.bounds_the_true_share(truth.contaminants, truth.sorted)
  dried.bounds_the_true_share(truth.dry, truth.wet)
  a_share_in_range_ranks_in_range(contract.contaminants, found, dirt)
  a_share_in_range_ranks_in_range(contract.moisture, dried, water)  // And moisture's.
}

proof fn the_ends_have_the_best_and_worst_ranks(bands: Bands, assay: Assay) {
  spec least = bands.rank(assay.measure.unwanted(least_part(assay).0, least_part(assay).1))
  spec most = bands.rank(assay.measure.unwanted(most_part(assay).0, most_part(assay).1))
  claim Grading(bands, assay) == match assay.measure {
    :contaminants => Grading { best: least, worst: most }
    :moisture => Grading { best: most, worst: least }
  }
}

proof fn the_grade_is_right(bands: Bands, share: Share) {
  claim match bands.grade(share) {
    some(grade) => is_grade_of(grade, bands, share.part, share.whole)
    none => fails_every_band(bands, share.part, share.whole)
  }
}

proof fn a_share_has_one_rate(first: Int, second: Int, band: Band, start: Int, share: Share) {
  require is_rate_of(first, band, start, share.part, share.whole)
  require is_rate_of(second, band, start, share.part, share.whole)

  claim first == second
}

proof fn no_other_grade_is_right(bands: Bands, share: Share, grade: Grade) {
  require is_grade_of(grade, bands, share.part, share.whole)

  claim bands.grade(share) == grade

  the_grade_is_right(bands, share)
  if bands.grade(share) is some(found) {
    start = start_of(bands, bands.rank(share))
    a_share_has_one_rate(grade.rate.units, found.rate.units, found.band, start, share)
  }
}

// So a claim about whatever true weights would pay is never about nothing.
proof fn payable_is_paid(contract: Contract, truth: Truth, dirt: Share, water: Share) {
  require truth.has_shares(dirt, water)

  spec paid = payable(contract, truth.net(), dirt, water)
  claim truth.pays(contract, paid)

  the_grade_is_right(contract.contaminants, dirt)
  the_grade_is_right(contract.moisture, water)  // And moisture's.
}

proof fn only_payable_is_paid(
  contract: Contract,
  truth: Truth,
  dirt: Share,
  water: Share,
  paid: Int,
) {
  require truth.has_shares(dirt, water), truth.pays(contract, paid)

  claim paid == payable(contract, truth.net(), dirt, water)

  prove every grade: Grade {
    if is_grade_of(grade, contract.contaminants, dirt.part, dirt.whole) {
      contract.contaminants.grade(dirt) == grade
    }
  } by {
    no_other_grade_is_right(contract.contaminants, dirt, grade)
  }

  prove every grade: Grade {
    if is_grade_of(grade, contract.moisture, water.part, water.whole) {
      contract.moisture.grade(water) == grade
    }
  } by {
    no_other_grade_is_right(contract.moisture, water, grade)  // The same goes for moisture.
  }
}
