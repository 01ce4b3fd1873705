// Checks the printed blame on drawn loads, by moving each weighing through the weights that it
// could truly have in the slow model, and seeing how far the share moves.
import ./case_files { load_text, output_for }
import ./drawn
import ./excerpts { doubt_about }
import ./ratio { Ratio }
import ./slow_model { Case, Measure, Reading }

data Effect { reading: Reading, line: Int, size: Ratio }

// The least and the most that what was weighed could truly be.
data Hidden { reading: Reading, least: Int, most: Int }

fn among(reading: Reading, weights: [Int]) -> Hidden {
  sorted = weights.sorted()
  Hidden { reading, least: sorted[0], most: sorted[sorted.size - 1] }
}

// For the parts, and for the wholes.
fn hidden_in(measure: Measure) -> (List<Hidden>, List<Hidden>) {
  var parts = measure.parts.map(reading => among(reading, [reading.least(), reading.most()]))
  var wholes = measure.wholes.map(reading => among(reading, [reading.least(), reading.most()]))
  if measure.name == "moisture" {
    for i, wet in measure.wholes {
      extremes = slow_model.extreme_dryings(measure.parts[i], wet)
      parts[i] = among(measure.parts[i], extremes.map(sample => sample.part))
      wholes[i] = among(wet, extremes.map(sample => sample.whole))
    }
  }

  (parts, wholes)
}

// The least and the most that these could add up to.
fn ends(weighed: [Hidden]) -> (Int, Int) {
  (weighed.sum(hidden => hidden.least), weighed.sum(hidden => hidden.most))
}

fn average(a: Ratio, b: Ratio) -> Ratio { a.plus(b).times(Ratio(1, 2)) }

// Splits a total's effect among its weighings, by how much weight each could hide.
fn effects_of(weighed: [Hidden], total_effect: Ratio, file: Str) -> List<Effect> {
  (least, most) = ends(weighed)
  weighed.map(hidden => {
    reading = hidden.reading
    index = file.lines()
        .find_where(line => line.starts_with(reading.keyword) and line.ends_with(reading.name))
      else panic("each reading has a line")
    size = total_effect.times(Ratio(hidden.most - hidden.least, most - least))
    Effect { reading, line: index + 1, size }
  })
}

// Then the range is cut off at that sample's 0%.
fn may_have_lost_nothing(measure: Measure) -> Bool {
  if measure.name != "moisture" { return false }
  for i, wet in measure.wholes {
    if measure.parts[i].most() > wet.least() { return true }
  }

  false
}

// How far each total moves part / whole, on average over the two ends of the other. The effects
// are in the order of the file's lines.
fn effects(measure: Measure, file: Str) -> List<Effect> {
  (parts, wholes) = hidden_in(measure)
  ((light_part, heavy_part), (light, heavy)) = (ends(parts), ends(wholes))
  of_parts = average(
    Ratio(heavy_part, light).minus(Ratio(light_part, light)),
    Ratio(heavy_part, heavy).minus(Ratio(light_part, heavy)),
  )
  of_wholes = average(
    Ratio(light_part, light).minus(Ratio(light_part, heavy)),
    Ratio(heavy_part, light).minus(Ratio(heavy_part, heavy)),
  )
  if heavy_part <= light and not may_have_lost_nothing(measure) {
    expect of_parts.plus(of_wholes).compare(measure.width()) == 0
  }

  (effects_of(parts, of_parts, file) + effects_of(wholes, of_wholes, file)).sorted_by(
    effect => effect.line
  )
}

fn step_text(mg: Int) -> Text {
  text = if mg < 1_000_000 {
    "{mg / 1000}.{(mg % 1000).zero_pad(3)} g"
  } else {
    "{mg / 1_000_000}.{(mg % 1_000_000).zero_pad(6)} kg"
  }

  text.without_trailing_zeros()
}

data Blame { reading: Reading, ties: Int }

fn check_blame(paragraph: Str, all_effects: [Effect]) -> Blame {
  var largest = all_effects[0], total = Ratio(0)
  for effect in all_effects {
    if effect.size.compare(largest.size) > 0 { largest = effect }
    total = total.plus(effect.size)
  }

  reading = largest.reading
  percent = largest.size.over(total).times(Ratio(100)).round(:half_up)
  ties = all_effects.count(effect => effect.size.compare(largest.size) == 0) - 1
  others = match ties {
    0 => ""
    1 => " One other weighing adds as much."
    else => " {ties} other weighings each add as much."
  }

  lines = paragraph.lines()
  expect lines[1]
    == "The weighing most to blame is {reading.keyword} ({reading.name}), on line {largest.line}."
  expect lines[2]
    == "Its step of {step_text(reading.step)}, on s{reading.step}, "
      + "makes {percent}% of the range.{others}"
  Blame { reading, ties }
}

// Doubles a weight, so that the middle of what it could be is a whole number. A perfect scale
// shows that middle.
fn doubled(hidden: Hidden, perfected: Reading) -> Hidden {
  middle = hidden.least + hidden.most
  if hidden.reading == perfected { return Hidden { ..hidden, least: middle, most: middle } }
  Hidden { ..hidden, least: 2 * hidden.least, most: 2 * hidden.most }
}

// The range's width before it's cut off at 0% or 100%. Within a range that's cut off, the middle
// of a step may not be a possible weight, so no perfect scale could show it.
fn uncut_width(parts: [Hidden], wholes: [Hidden]) -> Ratio {
  (light_part, heavy_part) = ends(parts)
  (light, heavy) = ends(wholes)
  Ratio(heavy_part, light).minus(Ratio(light_part, heavy))
}

// How much narrower the range would be with this one weighing on a perfect scale.
fn gain(measure: Measure, perfected: Reading) -> Ratio {
  (parts, wholes) = hidden_in(measure)
  finer_parts = parts.map(hidden => doubled(hidden, perfected))
  finer_wholes = wholes.map(hidden => doubled(hidden, perfected))
  uncut_width(parts, wholes).minus(uncut_width(finer_parts, finer_wholes))
}

// The harm would be to buy the wrong scale. This asks nothing of how the range is split up. A
// perfect scale for the whole also trims the others' effects, by less than the whole's own doubt,
// so that much of a margin is allowed.
fn check_no_better_buy(measure: Measure, blamed: Reading) {
  (light, heavy) = ends(hidden_in(measure).1)
  with_margin = gain(measure, blamed).times(Ratio(heavy, light))
  for other in measure.parts + measure.wholes {
    expect with_margin.compare(gain(measure, other)) >= 0
  }
}

fn check_each_blame(case: Case) -> List<Blame> {
  output = output_for(case)
  var blames = List<Blame>()
  for measure in case.measures() {
    paragraph = doubt_about(output, measure.name) else continue
    blame = check_blame(paragraph, effects(measure, load_text(case)))
    check_no_better_buy(measure, blame.reading)
    blames.push(blame)
  }

  blames
}

test "the weighing that moves the share most is blamed" (seed: Int) {
  _ = check_each_blame(drawn.case(seed))
}

test "so it is under a tolerance" (seed: Int) { _ = check_each_blame(drawn.tolerant_case(seed)) }

test "so it is when the contaminants could outweigh all that was sorted" {
  expect check_each_blame(drawn.case(-1_801_740_093))
    .any(blame => blame.reading.keyword == "sorted")
}

test "drawn loads rightly blame each kind of weighing, with and without ties" {
  blames =
    List.filled_by(500, seed => check_each_blame(drawn.case(seed))).flat_map(blamed => blamed)
  for keyword in ["sorted", "contaminant", "wet", "dry"] {
    for is_tied in [false, true] {
      expect blames.any(blame => blame.reading.keyword == keyword and (blame.ties > 0) == is_tied)
    }
  }

  expect blames.any(blame => blame.reading.mg == 0)
}
