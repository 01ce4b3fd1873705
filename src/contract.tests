import ./fixtures { bands, mixed_paper }

fn moisture_rank(per_thousand: u16) -> Int {
  mixed_paper().moisture.rank(Share { part: per_thousand, whole: 1000 })
}

test "a limit belongs to the band that it ends" {
  expect [0, 100, 101, 120, 121, 180].map(n => moisture_rank(u16(n))) == [0, 0, 1, 1, 2, 2]
}

test "a share above the last limit is in no band" { expect moisture_rank(each(181, 1000)) == 3 }

test "limits rise, and deductions never fall" {
  expect bands([("a", 10, 0), ("b", each(10, 9), 2)]) fails OutOfOrder.limit
  expect bands([("a", 10, 2), ("b", 12, 1)]) fails OutOfOrder.deduction
  expect bands([("a", 10, 2), ("b", 12, 2)]).list.size == 2
}

test "bands in a row with the same grade and rate are one band" {
  expect bands([("a", 5, 0), ("b", 10, 2), ("b", 11, 2), ("b", 12, 2), ("b", 13, 3)])
    == bands([("a", 5, 0), ("b", 12, 2), ("b", 13, 3)])
}

fn sliding(up_to: Percentage, from: Percentage, to: Percentage) -> Band {
  Band { grade: "a", up_to, deduct: from, slides_to: to }
}

fn flat(up_to: Percentage, deduct: Percentage) -> Band { Band { grade: "a", up_to, deduct } }

fn in_a_row(list: [Band]) -> Bands {
  var built = Bands()
  for band in list { built.add(band) }
  built
}

fn rate_at(list: [Band], part: Int, whole: Int) -> Percentage? {
  in_a_row(list).grade(Share { part, whole })?.rate
}

test "a sliding rate rises from the limit before it to its own" {
  list = [flat(10, 0), sliding(12, 0, 2), sliding(18, 3, 9), flat(20, 9)]
  expect rate_at(list, 100, 1000) == 0
  expect rate_at(list, 105, 1000) == 0.5
  expect rate_at(list, 120, 1000) == 2
  expect rate_at(list, 121, 1000) == 3.1
  expect rate_at(list, each(180, 181, 200), 1000) == 9
  expect rate_at(list, 201, 1000) is none
}

test "a first band slides from 0%" {
  expect rate_at([sliding(10, 1, 3)], 0, 1000) == 1
  expect rate_at([sliding(10, 1, 3)], 50, 1000) == 2
}

test "the rate comes from the exact share, and is rounded down" {
  expect rate_at([sliding(100, 0, 100)], 2, 3) == 66.6666

  // The share prints as 0.6667%, which would make the rate 66.67%.
  expect rate_at([sliding(1, 0, 100)], 2, 300) == 66.6666
  expect rate_at([sliding(100, 0, 100)], units.max_mass - 1, units.max_mass) == 99.9999
}

test "no band starts below the rate at which a sliding one ends" {
  next = each(flat(12, 3.9999), sliding(12, 3.9999, 9))
  expect in_a_row([sliding(10, 2, 4), next]) fails OutOfOrder.deduction
}

test "a sliding band is never one with a neighbor" {
  list = [flat(5, 2), sliding(10, 2, 4), sliding(12, 4, 6), flat(14, 6)]
  expect in_a_row(list).list == list[..]
}

test "a band slides from the end of the flat bands that became one" {
  expect rate_at([flat(5, 0), flat(10, 0), sliding(20, 0, 10)], 15, 100) == 5
}
