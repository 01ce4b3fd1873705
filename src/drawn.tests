// Draws loads and contracts for the slow model. Readings are rounded from true weights, so the
// program has to accept them all. Limits are put near the load's ranges, where mistakes show.
import random { Rng }
import ./slow_model { Band, Case, Measure, Reading }

const gram = 1000
const kilogram = 1000 * gram

// In milligrams, from a laboratory balance to a weighbridge.
const steps: List<Int> = [2, 10, 100, 500, 1000, 2000, 5000, 20_000, 100_000, 1_000_000, 20_000_000]

fn one_of(edit rng: Rng, choices: [Int]) -> Int { choices[rng.below(choices.size)] }

// Three scales, often the same one, for weighings of at least this weight.
fn scales(edit rng: Rng, lightest: Int) -> List<Int> {
  usable = steps.filter(step => step <= lightest)
  first = one_of(edit rng, usable)
  [first, first, if rng.chance(0.3) { first } else { one_of(edit rng, usable) }]
}

fn weigh(edit rng: Rng, keyword: Str, number: Int, weight: Int, on: [Int]) -> Reading {
  Reading(keyword, "sample {number}", weight, one_of(edit rng, on))
}

// Some contaminants are absent, or too light for their scale to show.
fn contaminants(edit rng: Rng) -> Measure {
  lightest = one_of(edit rng, [kilogram, 20 * kilogram])
  whole_scales = scales(edit rng, lightest)
  part_scales = scales(edit rng, kilogram)
  var measure = Measure { name: "contaminants", parts: [], wholes: [], bands: [] }
  for number in 0..rng.between(1, 2) {
    weight = rng.between(lightest, 3 * lightest)
    measure.wholes.push(weigh(edit rng, "sorted", number, weight, whole_scales))
  }

  count = rng.between(1, 5)
  for number in 0..count {
    weight = rng.between(0, one_of(edit rng, [0, lightest / 50, lightest / 50, lightest / count]))
    measure.parts.push(weigh(edit rng, "contaminant", number, weight, part_scales))
  }

  measure
}

// Some paper is so dry that it reads more after drying, and some is nearly all water.
fn moisture(edit rng: Rng) -> Measure {
  lightest = one_of(edit rng, [100 * gram, kilogram])
  wet_scales = scales(edit rng, lightest)
  dry_scales = if rng.chance(0.5) { wet_scales } else { scales(edit rng, lightest) }
  most_water = one_of(edit rng, [2, 200, 200, 200, 1000])
  var measure = Measure { name: "moisture", parts: [], wholes: [], bands: [] }
  for number in 0..rng.between(1, 3) {
    wet = rng.between(lightest, 5 * lightest)
    dry = wet - rng.between(0, wet * most_water / 1000)
    measure.wholes.push(weigh(edit rng, "wet", number, wet, wet_scales))
    left = weigh(edit rng, "dry", number, dry, dry_scales)

    // A reading of zero is refused as a slip.
    measure.parts.push(Reading { ..left, mg: max(left.mg, left.step) })
  }

  measure
}

// A limit that's at or beside an end of the range or its reading, inside it, or anywhere.
fn limit(edit rng: Rng, marks: [Int]) -> Int {
  drawn = match rng.below(12) {
    0..=1 => one_of(edit rng, marks) + rng.between(-2, 2)
    2 => rng.between(marks[0], marks[2])
    3..=4 => one_of(edit rng, [0, 1_000_000, 1_000_000])
    else => rng.between(0, one_of(edit rng, [5 * marks[2], 1_000_000]))
  }

  drawn.clamp(0, 1_000_000)
}

fn with_bands(edit rng: Rng, take measure: Measure) -> Measure {
  (lowest, highest) = measure.range()
  marks = [lowest, measure.as_read(), highest].map(share => share.parts_per_million(:floor))
  var limits = List<Int>(), deduct = 0
  for _ in 0..rng.between(1, 4) { limits.push_unique(limit(edit rng, marks)) }
  for rank, up_to in limits.sorted() {
    deduct = min(deduct + rng.between(0, one_of(edit rng, [0, 50_000, 1_500_000])), 1_000_000)

    // Some bands repeat the grade before them, at the same rate or at another.
    grade = if up_to % 3 == 0 { measure.bands.last()?.grade } else { none }
    measure.bands.push(Band { grade: grade else "grade {rank}", up_to, deduct })
  }

  measure
}

// Some trucks carry so little that a new sample could outweigh the load.
pub fn case(seed: Int) -> Case {
  var drawn = case_of_any_weight(seed)
  while not drawn.holds_its_samples() { drawn.loaded.mg += drawn.loaded.step }
  drawn
}

// The truck is drawn apart from the samples, so these readings may not all be true.
pub fn case_of_any_weight(seed: Int) -> Case {
  var rng = random.new(seed)
  bridges = [100 * gram, 500 * gram, 10 * kilogram, 20 * kilogram, 50 * kilogram]
  tare = rng.between(5000 * kilogram, 15_000 * kilogram)
  cargo = rng.between(0, one_of(edit rng, [100, 30_000, 30_000, 30_000]) * kilogram)
  empty = weigh(edit rng, "empty", 0, tare, bridges)
  var loaded = weigh(edit rng, "loaded", 0, tare + cargo, bridges)
  while loaded.mg <= empty.mg { loaded.mg += loaded.step }

  dirt = contaminants(edit rng)
  water = moisture(edit rng)
  Case {
    loaded,
    empty,
    contaminants: with_bands(edit rng, dirt),
    moisture: with_bands(edit rng, water),
  }
}

// Most bands that have room to slide do, and half of those end at the next band's first rate.
fn with_slides(edit rng: Rng, take measure: Measure) -> Measure {
  for i in 0..measure.bands.size {
    ceiling = measure.bands.get(i + 1)?.deduct else 1_000_000
    edit band = measure.bands[i]
    if band.up_to == 0 or band.deduct == ceiling or rng.chance(0.25) { continue }
    band.slides_to = if rng.chance(0.5) { ceiling } else { rng.between(band.deduct + 1, ceiling) }
  }

  measure
}

pub fn sliding_case(seed: Int) -> Case {
  var rng = random.stream(seed, 2)
  flat = case(seed)
  Case {
    ..flat,
    contaminants: with_slides(edit rng, flat.contaminants),
    moisture: with_slides(edit rng, flat.moisture),
  }
}

// The tolerance is often the least that gets a ticket, or just under it. Some bands slide.
pub fn tolerant_case(seed: Int) -> Case {
  var rng = random.stream(seed, 3)
  drawn = if rng.chance(0.7) { sliding_case(seed) } else { case(seed) }
  net = max(drawn.net_as_read(), 1)
  enough = (drawn.worst_error() * 1_000_000).ceil_div(net)
  share = one_of(edit rng, [enough, enough, enough - 1, enough - 1, enough / 2, 0, 1_000_000])
  Case { ..drawn, tolerance: share.clamp(0, 1_000_000) }
}

// The minimum is often at or beside an end of the net load's range, or its reading.
pub fn case_with_minimum(seed: Int) -> Case {
  var rng = random.stream(seed, 4)
  drawn = if rng.chance(0.5) { tolerant_case(seed) } else { sliding_case(seed) }
  nets = drawn.nets()
  as_read = drawn.net_as_read()
  mark = one_of(edit rng, [nets[0], as_read, nets[3], rng.between(0, 2 * as_read)])
  Case { ..drawn, minimum: max(mark + rng.between(-1, 1), 1) }
}
