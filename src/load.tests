import ./fixtures { truck, weighed }

fn Truck.nets(self) -> (Int, Int, Int) { (@least_net(), @net(), @most_net()) }

test "both truck weighings widen the net load's range" {
  expect truck("31240 kg", "13080 kg", step: "20 kg").nets() == (18_140, 18_160, 18_180)
}

test "a finer scale's net load is rounded to the nearest kilogram" {
  expect truck("900.5 kg", "800 kg", step: "0.1 kg").nets() == (100, 101, 101)
}

test "the net load is never negative" {
  barely = Truck { loaded: weighed("1010 kg", "10 kg"), empty: weighed("1000 kg", "100 kg") }
  expect barely.nets() == (0, 10, 65)
}

// The truck reads 3000 kg loaded, on line 2, in steps of 20 kg.
fn coarser(empty: Str, step: Str, line: Int) -> Text {
  loaded = Weighing { ..fixtures.weighed("3000 kg", "20 kg", "loaded"), line: 2 }
  Truck {
    loaded,
    empty: Weighing { ..fixtures.weighed(empty, step, "empty"), line },
  }.coarser().label
}

test "the truck's weighing with the larger step is the coarser, or the first of a tie" {
  expect coarser("1000 kg", step: "10 kg", line: each(1, 3)) == "loaded"
  expect coarser("1000 kg", step: "50 kg", line: each(1, 3)) == "empty"
  expect coarser("1000 kg", step: "20 kg", line: 1) == "empty"
  expect coarser("1000 kg", step: "20 kg", line: 3) == "loaded"
}

test "an empty reading of zero adds only half its step" {
  expect coarser("0 kg", step: "30 kg", line: 1) == "loaded"
  expect coarser("0 kg", step: "40 kg", line: 3) == "loaded"
  expect coarser("0 kg", step: "50 kg", line: 3) == "empty"
}
