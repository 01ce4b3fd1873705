import ./fixtures { contaminant_assay, moisture_assay, pooled_assay, total, weighed }

fn Assay.percents(self) -> (Percent, Percent, Percent) {
  (@lowest().percent(:floor), @as_read().percent(:half_even), @highest().percent(:ceiling))
}

test "moisture is the water's share of the wet weight" {
  // The ends are 28 / 249.5 and 30 / 250.5.
  expect moisture_assay("250 g", "221 g", step: "1 g").percents() == (11.2224, 11.6, 11.9761)
}

test "contaminants are a share of all that was sorted" {
  // The ends are 0.55 / 50.05 and 0.65 / 49.95.
  expect contaminant_assay("50 kg", "0.6 kg", step: "100 g").percents() == (1.0989, 1.2, 1.3014)
}

test "a share stays between 0% and 100%" {
  expect moisture_assay("100 g", "100 g", step: "1 g").percents() == (0, 0, 0.9951)
  expect contaminant_assay("100 g", "100 g", step: "1 g").percents() == (99.0049, 100, 100)
}

test "a dry reading may pass a coarse wet one" {
  wet = weighed("200 g", step: "100 g")
  expect pooled_assay([Drying { wet, dry: weighed("221 g", step: "1 g") }]).percents()
    == (0, 0, 11.8)
}

test "a sample that could weigh nothing has no share" {
  nothing = total([weighed("0 g", step: "1 g")])
  expect Assay.of_contaminants(nothing, nothing) is none
}

test "a share that equals a limit doesn't exceed it, and the least bit more does" {
  tenth = units.max_mass / 10
  expect not Share { part: tenth, whole: units.max_mass }.exceeds(10)
  expect Share { part: tenth + 1, whole: units.max_mass }.exceeds(10)
}
