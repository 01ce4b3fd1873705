test "each unit reads as the same mass" {
  (number, unit) = each(("1500000", "mg"), ("1500", "g"), ("1.5", "kg"), ("0.0015", "t"))
  expect parse_mass(number, unit) == 1_500_000_000
}

test "masses run from zero to a million tonnes, by 0.01 mg" {
  expect parse_mass("0", "g") == 0
  expect parse_mass("0.01", "mg") == 10
  expect parse_mass("1000000", "t") == max_mass
  expect parse_mass(each("0.000000000001", "1000000.001", "90000000", "-1"), "t") is none
}

test "a mass needs a plain number and a known unit" {
  expect parse_mass(each("31,240", "", "ten"), "kg") is none
  expect parse_mass("1", each("lb", "KG", "")) is none
}

test "a mass reads back as it was written" (hundredths_of_mg: u32, factor: u16) {
  mass = Int(hundredths_of_mg) * factor * 10
  text = mass_text(mass)
  (number, some(unit)) = text.cut(' ') else panic("a mass has a unit")
  expect parse_mass(number, unit) == mass
}

expect mass_text(221_500_000) == "221.5 g"
expect mass_text(31_240 * kilogram) == "31240 kg"

test "a percentage has its sign, and is from 0 to 100" {
  expect parse_percentage("12.5%") == 12.5
  expect parse_percentage("100%") == 100
  expect parse_percentage(each("12.5", "100.0001%", "-1%", "0.00001%", "%")) is none
}

expect percent_text(12.5) == "12.5%"
expect percent_text(100) == "100%"
