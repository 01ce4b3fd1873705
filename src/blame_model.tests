// Checks the printed blame on drawn loads, by moving each weighing through its step in the slow
// model and seeing how far the share moves.
import ./case_files { doubt_about, load_text, output_for }
import ./drawn
import ./ratio { Ratio }
import ./slow_model { Case, Measure, Reading }

data Effect { reading: Reading, line: Int, size: Ratio }

// The least and the most that these could add up to.
fn ends(readings: [Reading]) -> (Int, Int) {
  (readings.sum(reading => reading.least()), readings.sum(reading => reading.most()))
}

fn average(a: Ratio, b: Ratio) -> Ratio { a.plus(b).times(Ratio(1, 2)) }

// Splits a total's effect among its weighings, by how much weight each could hide.
fn effects_of(readings: [Reading], total_effect: Ratio, file: Str) -> List<Effect> {
  (least, most) = ends(readings)
  readings.map(reading => {
    index = file.lines()
        .find_where(line => line.starts_with(reading.keyword) and line.ends_with(reading.name))
      else panic("each reading has a line")
    size = total_effect.times(Ratio(reading.most() - reading.least(), most - least))
    Effect { reading, line: index + 1, size }
  })
}

// Then the range is cut off at that sample's 0%.
fn may_have_lost_nothing(measure: Measure) -> Bool {
  if measure.name != "moisture" { return false }
  for i, wet in measure.wholes {
    if measure.parts[i].most() > wet.least() { return true }
  }

  false
}

// How far each total moves part / whole, on average over the two ends of the other. The effects
// are in the order of the file's lines.
fn effects(measure: Measure, file: Str) -> List<Effect> {
  ((light_part, heavy_part), (light, heavy)) = (ends(measure.parts), ends(measure.wholes))
  of_parts = average(
    Ratio(heavy_part, light).minus(Ratio(light_part, light)),
    Ratio(heavy_part, heavy).minus(Ratio(light_part, heavy)),
  )
  of_wholes = average(
    Ratio(light_part, light).minus(Ratio(light_part, heavy)),
    Ratio(heavy_part, light).minus(Ratio(heavy_part, heavy)),
  )
  if heavy_part <= light and not may_have_lost_nothing(measure) {
    expect of_parts.plus(of_wholes).compare(measure.width()) == 0
  }

  (
    effects_of(measure.parts, of_parts, file) + effects_of(measure.wholes, of_wholes, file)
  ).sorted_by(effect => effect.line)
}

fn step_text(mg: Int) -> Text {
  text = if mg < 1_000_000 {
    "{mg / 1000}.{(mg % 1000).zero_pad(3)} g"
  } else {
    "{mg / 1_000_000}.{(mg % 1_000_000).zero_pad(6)} kg"
  }

  text.without_trailing_zeros()
}

data Blame { reading: Reading, ties: Int }

fn check_blame(paragraph: Str, all_effects: [Effect]) -> Blame {
  var largest = all_effects[0], total = Ratio(0)
  for effect in all_effects {
    if effect.size.compare(largest.size) > 0 { largest = effect }
    total = total.plus(effect.size)
  }

  reading = largest.reading
  percent = largest.size.over(total).times(Ratio(100)).round(:half_up)
  ties = all_effects.count(effect => effect.size.compare(largest.size) == 0) - 1
  others = match ties {
    0 => ""
    1 => " One other weighing adds as much."
    else => " {ties} other weighings each add as much."
  }

  lines = paragraph.lines()
  expect lines[1]
    == "The weighing most to blame is {reading.keyword} ({reading.name}), on line {largest.line}."
  expect lines[2]
    == "Its step of {step_text(reading.step)}, on s{reading.step}, "
      + "makes {percent}% of the range.{others}"
  Blame { reading, ties }
}

// Doubles a reading, so that the middle of what it could be is a whole number. A perfect scale
// shows that middle.
fn doubled(reading: Reading, is_perfect: Bool) -> Reading {
  if is_perfect {
    return Reading { ..reading, mg: reading.least() + reading.most(), step: 0 }
  }

  Reading { ..reading, mg: 2 * reading.mg, step: 2 * reading.step }
}

// The range's width before it's cut off at 0% or 100%. Within a range that's cut off, the middle
// of a step may not be a possible weight, so no perfect scale could show it.
fn uncut_width(parts: [Reading], wholes: [Reading]) -> Ratio {
  (light_part, heavy_part) = ends(parts)
  (light, heavy) = ends(wholes)
  Ratio(heavy_part, light).minus(Ratio(light_part, heavy))
}

// How much narrower the range would be with this one weighing on a perfect scale.
fn gain(measure: Measure, perfected: Reading) -> Ratio {
  parts = measure.parts.map(reading => doubled(reading, reading == perfected))
  wholes = measure.wholes.map(reading => doubled(reading, reading == perfected))
  uncut_width(measure.parts, measure.wholes).minus(uncut_width(parts, wholes))
}

// The harm would be to buy the wrong scale. This asks nothing of how the range is split up. A
// perfect scale for the whole also trims the others' effects, by less than the whole's own doubt,
// so that much of a margin is allowed.
fn check_no_better_buy(measure: Measure, blamed: Reading) {
  (light, heavy) = ends(measure.wholes)
  with_margin = gain(measure, blamed).times(Ratio(heavy, light))
  for other in measure.parts + measure.wholes {
    expect with_margin.compare(gain(measure, other)) >= 0
  }
}

fn check_drawn_case(seed: Int) -> List<Blame> {
  case = drawn.case(seed)
  output = output_for(case)
  var blames = List<Blame>()
  for measure in case.measures() {
    paragraph = doubt_about(output, measure.name) else continue
    blame = check_blame(paragraph, effects(measure, load_text(case)))
    check_no_better_buy(measure, blame.reading)
    blames.push(blame)
  }

  blames
}

test "the weighing that moves the share most is blamed" (seed: Int) { _ = check_drawn_case(seed) }

test "so it is when the contaminants could outweigh all that was sorted" {
  expect check_drawn_case(-1_801_740_093).any(blame => blame.reading.keyword == "sorted")
}

test "drawn loads rightly blame each kind of weighing, with and without ties" {
  blames = List.filled_by(500, seed => check_drawn_case(seed)).flat_map(blamed => blamed)
  for keyword in ["sorted", "contaminant", "wet", "dry"] {
    for is_tied in [false, true] {
      expect blames.any(blame => blame.reading.keyword == keyword and (blame.ties > 0) == is_tied)
    }
  }

  expect blames.any(blame => blame.reading.mg == 0)
}
