// Gives one of the slow model's cases to the program as text.
import random { Rng }
import ./running { printed }
import ./slow_model { Case }

pub fn percent(parts_per_million: Int) -> Text {
  "{parts_per_million / 10_000}.{(parts_per_million % 10_000).zero_pad(4)}%"
}

pub fn contract_text(case: Case) -> Text {
  var text = "contract generated\n"
  if case.tolerance is some(share) { text.add("tolerance {percent(share)}\n") }
  if case.minimum is some(weight) { text.add("minimum {weight} kg\n") }
  for measure in case.measures() {
    for band in measure.bands {
      var terms = "up to {percent(band.up_to)} deduct {percent(band.deduct)}"
      if band.slides_to is some(top) { terms.add(" to {percent(top)}") }
      text.add("{measure.name} {terms} grade {band.grade}\n")
    }
  }

  text
}

fn in_any_unit(edit rng: Rng, mg: Int) -> Text {
  match rng.below(4) {
    0 => "{mg} mg"
    1 => "{mg / 1000}.{(mg % 1000).zero_pad(3)} g"
    2 => "{mg / 1_000_000}.{(mg % 1_000_000).zero_pad(6)} kg"
    else => "{mg / 1_000_000_000}.{(mg % 1_000_000_000).zero_pad(9)} t"
  }
}

// The weighings are shuffled and in mixed units, in a way that depends only on the case.
pub fn load_text(case: Case) -> Text {
  var rng = random.new(case.loaded.mg), readings = case.readings()
  rng.shuffle(edit readings)
  var text = "load generated\n", steps = Set<Int>()
  for reading in readings {
    if not steps.has(reading.step) {
      steps.add(reading.step)
      text.add("scale s{reading.step} step {in_any_unit(edit rng, reading.step)}\n")
    }

    weight = in_any_unit(edit rng, reading.mg)
    text.add("{reading.keyword} {weight} on s{reading.step} {reading.name}\n")
  }

  text
}

pub fn output_for(case: Case) -> Text { printed(contract_text(case), load_text(case)) }
