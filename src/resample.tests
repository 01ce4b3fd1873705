import ./fixtures { bands, contaminant_assay, mass, mixed_paper, moisture_assay }

fn truckload() -> Mass { mass("20 t") }

test "halving a range takes about twice the sample" {
  samples = moisture_assay("250 g", "220 g", step: "1 g")
  expect half_width(samples) == 0.3759
  expect weight_for(samples, 0.3759, truckload()) == mass("510 g")
}

test "a small share of contaminants needs little allowance for the whole's step" {
  // The error is 100 g for the part, and 1.1011% of 100 g for the whole.
  expect weight_for(contaminant_assay("50 kg", "500 g", step: "100 g"), 0.1, truckload())
    == mass("110 kg")
}

test "no sample is larger than the load" {
  samples = contaminant_assay("50 kg", "500 g", step: "100 g")
  expect weight_for(samples, 0.1, mass("110 kg")) == mass("110 kg")
  expect weight_for(samples, 0.1, mass("109 kg")) is none
  huge = moisture_assay("600000 t", "600000 t", step: "600000 t")
  expect weight_for(huge, 0.0001, units.max_mass) is none
}

test "a range can be too narrow to halve" {
  expect half_width(moisture_assay("1 kg", "880 g", step: "0.1 mg")) == 0
}

test "a weight is rounded up to two digits" {
  expect [0, 99, 100, 101, 995, 1372].map(n => round_figure(n)) == [0, 99, 100, 110, 1000, 1400]
  expect round_figure(units.max_mass - 1) == units.max_mass
}

fn moisture_clearance(per_thousand: u16) -> Percent {
  clearance(mixed_paper().moisture, Share { part: per_thousand, whole: 1000 })
}

test "the clearance is to the nearest limit, on either side" {
  expect moisture_clearance(0) == 10
  expect moisture_clearance(116) == 0.4
  expect moisture_clearance(120) == 0
  expect moisture_clearance(121) == 0.0999
  expect moisture_clearance(200) == 1.9999
}

test "a limit of 100% is never in the way" {
  expect clearance(bands([("a", 60, 0), ("b", 100, 50)]), Share { part: 1, whole: 1 }) == 39.9999
}
