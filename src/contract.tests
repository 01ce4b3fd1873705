import ./fixtures { bands, mixed_paper }

fn moisture_rank(per_thousand: u16) -> Int {
  mixed_paper().moisture.rank(Share { part: per_thousand, whole: 1000 })
}

test "a limit belongs to the band that it ends" {
  expect [0, 100, 101, 120, 121, 180].map(n => moisture_rank(u16(n))) == [0, 0, 1, 1, 2, 2]
}

test "a share above the last limit is in no band" { expect moisture_rank(each(181, 1000)) == 3 }

test "limits rise, and deductions never fall" {
  expect bands([("a", 10, 0), ("b", each(10, 9), 2)]) fails OutOfOrder.limit
  expect bands([("a", 10, 2), ("b", 12, 1)]) fails OutOfOrder.deduction
  expect bands([("a", 10, 2), ("b", 12, 2)]).list.size == 2
}

test "bands in a row with the same grade and rate are one band" {
  expect bands([("a", 5, 0), ("b", 10, 2), ("b", 11, 2), ("b", 12, 2), ("b", 13, 3)])
    == bands([("a", 5, 0), ("b", 12, 2), ("b", 13, 3)])
}
