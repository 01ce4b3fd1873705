fn largest_of(truck: Kilograms, contaminants: Kilograms, moisture: Kilograms) -> Source {
  Doubts { truck, contaminants, moisture }.largest()
}

test "the largest doubt is the first of any that tie" {
  expect [largest_of(2, 1, 1), largest_of(2, 2, 1), largest_of(2, 1, 2), largest_of(0, 0, 0)].all(
    source => source == :truck
  )
  expect largest_of(1, 2, each(0, 2)) == :contaminants
  expect largest_of(each(0, 2), 1, 3) == :moisture
}
