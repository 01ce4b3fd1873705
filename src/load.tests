import ./fixtures { truck, weighed }

fn Truck.nets(self) -> (Int, Int, Int) { (@least_net(), @net(), @most_net()) }

test "both truck weighings widen the net load's range" {
  expect truck("31240 kg", "13080 kg", step: "20 kg").nets() == (18_140, 18_160, 18_180)
}

test "a finer scale's net load is rounded to the nearest kilogram" {
  expect truck("900.5 kg", "800 kg", step: "0.1 kg").nets() == (100, 101, 101)
}

test "the net load is never negative" {
  barely = Truck { loaded: weighed("1010 kg", "10 kg"), empty: weighed("1000 kg", "100 kg") }
  expect barely.nets() == (0, 10, 65)
}
