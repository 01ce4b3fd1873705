// Follows the printed advice on drawn loads: takes new samples of the advised weight, rounds them
// on the same scales, and sees whether the promise is kept.
import random { Rng }
import ./case_files { output_for }
import ./drawn
import ./excerpts { doubt_about, words_after }
import ./ratio { Ratio }
import ./slow_model { Case, Measure, Reading }

type Told = milligrams(Int) | finer_scales | out_of_reach

table Aim | label: Str              | out_of_reach: Str {
  halve   | "  To halve the range:" | "it's already under"
  decide  | "  To decide the grade, if the load is truly as read:" | "no sample is sure to"
}

type Grams = Decimal(3)
type Kilograms = Decimal(6)

fn told(paragraph: Str, measure: Measure, aim: Aim) -> Told {
  words = words_after(paragraph, aim.label) else panic("a doubt has advice for each aim")
  if words.join(" ").starts_with(aim.out_of_reach) { return :out_of_reach }
  if words.join(" ").starts_with("use finer scales") { return :finer_scales }
  [verb, "at", "least", number, unit, ..] = words else panic("the advice is a weight")
  expect verb == if measure.name == "moisture" { "dry" } else { "sort" }
  expect unit is "g" | "kg"
  weight = if unit == "g" { Grams.read(number)?.units } else { Kilograms.read(number)?.units }
  :milligrams(weight else panic("the weight is a number"))
}

// What the same scale shows for this true weight. One that's halfway goes either way.
fn reweigh(edit rng: Rng, before: Reading, weight: Ratio) -> Reading {
  steps = weight.over(Ratio(before.step))
  down = steps.minus(Ratio(1, 2)).round(:ceiling)
  Reading { ..before, mg: rng.between(max(down, 0), steps.round(:half_up)) * before.step }
}

// Splits a weight at random.
fn split(edit rng: Rng, weight: Int, pieces: Size) -> List<Int> {
  var left = weight, weights = List<Int>()
  for _ in 1..pieces {
    weights.push(rng.between(0, left))
    left -= weights[weights.size - 1]
  }

  weights + [left]
}

// A sample that truly has this share, and weighs `weight` or up to a step more for each weighing.
fn new_sample(edit rng: Rng, before: Measure, weight: Int, share: Ratio) -> Measure {
  var after = before, wholes = split(edit rng, weight - before.whole_reading(), before.wholes.size)
  for i, reading in before.wholes {
    wholes[i] += reading.mg + rng.below(reading.step)
    after.wholes[i] = reweigh(edit rng, reading, Ratio(wholes[i]))
  }

  (sources, kept) = if before.name == "moisture" {
    (wholes, Ratio(1).minus(share))
  } else {
    (split(edit rng, wholes.sum(), before.parts.size), share)
  }

  for i, reading in before.parts {
    after.parts[i] = reweigh(edit rng, reading, Ratio(sources[i]).times(kept))
  }

  after
}

fn Measure.whole_reading(self) -> Int { @wholes.sum(reading => reading.mg) }

// The printed Lowest and Highest are checked against the model's range in model.tests.
fn check_halving(edit rng: Rng, measure: Measure, weight: Int) {
  (lowest, highest) = measure.range()
  for share in [lowest, measure.as_read(), highest] {
    after = new_sample(edit rng, measure, weight, share)
    expect after.width().times(Ratio(2)).compare(measure.width()) <= 0
  }
}

fn check_deciding(edit rng: Rng, case: Case, measure: Measure, weight: Int) {
  grade = measure.band_of(measure.as_read())?.grade else "rejected"
  for _ in 0..3 {
    after = new_sample(edit rng, measure, weight, measure.as_read())
    again = if measure.name == "moisture" {
      Case { ..case, moisture: after }
    } else {
      Case { ..case, contaminants: after }
    }

    row = words_after(output_for(again), "{measure.name} ") else panic("each measure has a row")
    expect row[3..].join(" ") == grade
  }
}

// A width that surely meets the aim, with room for the program's rounding to 0.0001 points.
fn width_that_will_do(measure: Measure, aim: Aim) -> Ratio {
  if aim is :halve {
    return measure.width().minus(Ratio(3, 1_000_000)).times(Ratio(1, 2))
  }

  share = measure.as_read()
  var nearest = Ratio(1)
  for band in measure.bands.filter(band => band.up_to < 1_000_000) {
    limit = Ratio(band.up_to, 1_000_000)
    distance = if share.compare(limit) > 0 { share.minus(limit) } else { limit.minus(share) }
    if distance.compare(nearest) < 0 { nearest = distance }
  }

  nearest.minus(Ratio(1, 1_000_000))
}

// A new sample's range is at most (p + kept * w) / (weight - w) wide, where p and w are the steps
// of its part and its whole. The advice may add a tenth to that weight, to round it.
fn check_size(case: Case, measure: Measure, aim: Aim, advice: Told) {
  width = width_that_will_do(measure, aim)
  if width.compare(Ratio(0)) <= 0 { return }

  (lowest, highest) = measure.range()
  kept = if measure.name == "moisture" { Ratio(1).minus(lowest) } else { highest }
  p = Ratio(measure.parts.sum(reading => reading.step))
  w = Ratio(measure.wholes.sum(reading => reading.step))
  most = p.plus(kept.times(w)).over(width).plus(w).times(Ratio(11, 10)).round(:ceiling)
  expect match advice {
    :milligrams(weight) => weight <= most
    :finer_scales => case.loaded.mg - case.empty.mg < most
    :out_of_reach => false
  }
}

// Returns what was advised.
fn follow_advice(case: Case, seed: Int) -> List<(Aim, Told)> {
  var rng = random.stream(seed, 1), all_told = List<(Aim, Told)>()
  output = output_for(case)
  for measure in case.measures() {
    paragraph = doubt_about(output, measure.name) else continue
    for aim in Aim.all {
      if aim is :decide and not measure.is_in_doubt() { continue }
      advice = told(paragraph, measure, aim)
      all_told.push((aim, advice))
      check_size(case, measure, aim, advice)
      :milligrams(weight) = advice else continue
      expect measure.whole_reading() < weight <= case.loaded.mg - case.empty.mg
      match aim {
        :halve => check_halving(edit rng, measure, weight)
        :decide => check_deciding(edit rng, case, measure, weight)
      }
    }
  }

  all_told
}

test "a sample of the advised weight does as promised" (seed: Int) {
  _ = follow_advice(drawn.case(seed), seed)
}

test "so it does under a tolerance" (seed: Int) {
  _ = follow_advice(drawn.tolerant_case(seed), seed)
}

test "drawn loads get each kind of advice for each aim, and it holds" {
  all_told =
    List.filled_by(600, seed => follow_advice(drawn.case(seed), seed)).flat_map(advice => advice)
  for aim in Aim.all {
    advised = all_told.filter(entry => entry.0 == aim).map(entry => entry.1)
    expect advised.count(advice => advice is :milligrams(_)) >= 200
    expect advised.has(:finer_scales) and advised.has(:out_of_reach)
  }
}
