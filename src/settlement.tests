import ./fixtures { contaminant_assay, mixed_paper, moisture_assay, truck }

// 20 tonnes, with 1 kg samples on a scale that reads to the gram.
fn sampled(contaminants: Str, dry: Str) -> SampledLoad {
  Load {
    name: "WP-1",
    truck: truck("33000 kg", "13000 kg", step: "20 kg"),
    sorted: contaminant_assay("1 kg", contaminants, step: "1 g"),
    dried: moisture_assay("1 kg", dry, step: "1 g"),
  }
}

fn outcome(load: SampledLoad) -> (Verdict, Int, Int) {
  range = payable_range(mixed_paper(), load)
  (settle(mixed_paper(), load), range.least, range.most)
}

test "a load whose ranges each lie in one band gets a ticket" {
  (:settled(ticket), least, most) = outcome(sampled("40 g", dry: "850 g")) else panic("no ticket")
  expect (ticket.contaminants.band.grade, ticket.moisture.band.grade) == ("dirty", "wet")
  expect (least, ticket.payout.payable, most) == (17_463, 17_480, 17_498)
}

test "either range across a limit leaves the grade in doubt" {
  expect outcome(sampled("5 g", dry: "900 g")) == (:grade_in_doubt, 19_581, 20_020)
  expect outcome(sampled("10 g", dry: "950 g")) == (:grade_in_doubt, 19_581, 20_020)
}

test "a reading that fails the contract doesn't reject a load that may still meet it" {
  // This reads 18.02%, but could be 17.93%.
  load = Load {
    ..sampled("5 g", dry: "900 g"),
    dried: moisture_assay("999 g", "819 g", step: "1 g"),
  }

  expect outcome(load) == (:grade_in_doubt, 0, 18_419)
}

test "a range that's wholly above the last band rejects the load, whatever the other shows" {
  expect outcome(sampled(each("5 g", "10 g"), dry: "819 g")) == (:rejected, 0, 0)
  expect outcome(sampled("51 g", dry: each("950 g", "900 g"))) == (:rejected, 0, 0)
}

test "a range that only touches the last limit isn't rejected" {
  // The least that this can be is 54.5 g in 1090 g, which is 5% exactly.
  whole = fixtures.total([fixtures.weighed("1080 g", step: "20 g")])
  part = fixtures.total([fixtures.weighed("55 g", step: "1 g")])
  contaminants = Assay.of_contaminants(part, whole) else panic("the part fits")
  expect settle(mixed_paper(), Load { ..sampled("5 g", dry: "950 g"), sorted: contaminants })
    == :grade_in_doubt
}

fn with_tolerance(share: units.Percentage, load: SampledLoad) -> Verdict {
  settle(Contract { ..mixed_paper(), tolerance: share }, load)
}

test "each end of the range has to be within the tolerance, which is rounded down" {
  // This reads dry, for 20,000 kg, and could be paid from 19,581 kg to 20,020 kg.
  dry = sampled("5 g", dry: "900 g")
  expect with_tolerance(2.095, dry) is :settled(_)
  expect with_tolerance(2.0949, dry) == :weight_in_doubt(Target { payable: 20_000, tolerance: 418 })

  // This reads damp, for 19,600 kg, and has the same range.
  damp = Load { ..dry, dried: moisture_assay("999 g", "899 g", step: "1 g") }
  expect with_tolerance(2.1, damp) is :settled(_)
  expect with_tolerance(2.0999, damp)
    == :weight_in_doubt(Target { payable: 19_600, tolerance: 419 })
}

test "a tolerance of 0% withholds a ticket for sure grades, unless the weight is sure too" {
  load = sampled("5 g", dry: "950 g")
  expect with_tolerance(0, load) is :weight_in_doubt(_)
  exact = Load { ..load, truck: truck("33000 kg", "13000 kg", step: "100 g") }
  expect with_tolerance(0, exact) is :settled(_)
}

test "no tolerance saves a load that fails the contract, or settles one that might" {
  share: units.Percentage = each(0, 100)
  expect with_tolerance(share, sampled("5 g", dry: "819 g")) == :rejected
  expect with_tolerance(share, sampled("5 g", dry: "820 g")) == :grade_in_doubt
  expect with_tolerance(share, sampled("50 g", dry: "950 g")) == :grade_in_doubt
}

fn with_minimum(minimum: Kilograms, tolerance: units.Percentage?, load: SampledLoad) -> Verdict {
  settle(Contract { ..mixed_paper(), minimum, tolerance }, load)
}

test "a minimum decides a load only if its whole range is on one side, whatever the tolerance" {
  // This reads 20,000 kg, and could be from 19,980 kg to 20,020 kg.
  load = sampled("5 g", dry: "950 g")
  tolerance: units.Percentage? = each(none, 1, 100)
  expect with_minimum(19_980, tolerance, load) == settle(mixed_paper(), load)
  expect with_minimum(20_021, tolerance, load) == :rejected
  minimum: Kilograms = each(19_981, 20_000, 20_001, 20_020)
  expect with_minimum(minimum, tolerance, load) == :net_load_in_doubt(minimum)
}

test "a doubt about the minimum doesn't save a load that surely fails a measure" {
  expect with_minimum(20_000, none, sampled("5 g", dry: "819 g")) == :rejected
}
