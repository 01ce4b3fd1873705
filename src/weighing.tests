import ./fixtures { mass, total, weighed }

test "the true weight is within half a step of the reading" {
  truck = weighed("31240 kg", step: "20 kg")
  expect (truck.low(), truck.high()) == (mass("31230 kg"), mass("31250 kg"))
}

test "a reading of zero may hide half a step, but no weight is negative" {
  nothing = weighed("0 g", step: "1 g")
  expect (nothing.low(), nothing.high()) == (0, mass("0.5 g"))
}

test "the errors of several weighings add up" {
  both = total([weighed("250 g", step: "1 g"), weighed("300 g", step: "10 g")])
  expect (both.low, both.reading, both.high) == (mass("544.5 g"), mass("550 g"), mass("555.5 g"))
}

test "a total can reach a million tonnes, and no more" {
  half = weighed("499999 t", step: "2 t")
  expect total([half, half]).high == max_mass
  expect Total.of([half, half, weighed("0 g", step: "0.01 mg")]) is none
}
