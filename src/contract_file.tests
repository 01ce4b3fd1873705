import ./file_texts { example_contract }
import ./fixtures { mixed_paper }
import ./lines { Mistake }

fn parse_error(text: Str) -> Text {
  _ = parse(text) catch Mistake { line, message } { return "{line else 0}: {message}" }
  "no mistake"
}

test "the example reads as its bands" { expect parse(example_contract) == mixed_paper() }

test "a file from Windows, or one with tabs, reads the same" {
  expect parse("\u{feff}" + example_contract.replace("\n", "\r\n").replace("  ", "\t"))
    == mixed_paper()
}

test "a contract needs one name, and bands for both measures" {
  expect parse_error("") == "0: there's no 'contract' line"
  expect parse_error("contract A\n\ncontract B") == "3: there's already a 'contract' line"
  expect parse_error("contract A") == "0: there's no 'contaminants' line"
  expect parse_error("contract A\ncontaminants up to 1% deduct 0% grade A")
    == "0: there's no 'moisture' line"
}

test "a line that can't be read is named" {
  expect parse_error("ash up to 1%")
    == "1: expected 'contract NAME', 'contaminants', 'moisture', 'tolerance' or 'minimum'"
  expect parse_error("moisture up to 1% deduct 0% grade")
    == "1: expected a band, as in 'moisture up to 12% deduct 2% grade B'"
  expect parse_error("moisture up to 0.12 deduct 0% grade A")
    == "1: '0.12' isn't a percentage from 0% to 100%, with up to 4 decimals"
  expect parse_error("contract A\u{1b}[2J") == "1: the line has a control character"
}

test "bands that are out of order are refused" {
  expect parse_error(example_contract + "moisture up to 18% deduct 9% grade soaked")
    == "11: a band's limit has to be above that of the band before it"
  expect parse_error(example_contract + "moisture up to 20% deduct 7% grade soaked")
    == "11: a band can't deduct less than the band before it"
}

test "a sliding band has two rates, and may follow a flat one" {
  bands = parse(
    example_contract + "moisture up to 20% deduct 8% to 12.5% grade soaked to the core"
  ).moisture
  expect bands.list.last()
    == Band { grade: "soaked to the core", up_to: 20, deduct: 8, slides_to: 12.5 }
}

test "a sliding band has to rise, over some width, from no less than the band before it" {
  expect parse_error("moisture up to 1% deduct 2% to {each("2%", "1.9999%")} grade A")
    == "1: a band's second rate has to be above its first"
  expect parse_error("contaminants up to 0% deduct 0% to 2% grade A")
    == "1: a sliding band's limit has to be above 0%"
  expect parse_error(example_contract + "moisture up to 20% deduct 7% to 12% grade soaked")
    == "11: a band can't deduct less than the band before it"
  expect parse_error("moisture up to 1% deduct 2% to 101% grade A")
    == "1: '101%' isn't a percentage from 0% to 100%, with up to 4 decimals"
  expect parse_error("moisture up to 1% deduct 2% to grade A").starts_with("1: expected a band")
}

test "a tolerance may come anywhere, and be from 0% to 100%" {
  expect parse("tolerance 0%\n" + example_contract) == Contract { ..mixed_paper(), tolerance: 0 }
  expect parse(example_contract + "tolerance 100%") == Contract { ..mixed_paper(), tolerance: 100 }
}

test "a contract has at most one tolerance, which is one percentage" {
  expect parse_error("tolerance 1%\ntolerance 1%") == "2: there's already a 'tolerance' line"
  expect parse_error(each("tolerance", "tolerance 50 kg", "tolerance 1% 2%"))
    == "1: expected a tolerance, as in 'tolerance 1%'"
  share = each("100.0001%", "-1%", "1", "0.00001%")
  expect parse_error("tolerance {share}")
    == "1: '{share}' isn't a percentage from 0% to 100%, with up to 4 decimals"
}

test "a minimum may come anywhere, in any unit, and be from 1 kg to a million tonnes" {
  weight = each("5 t", "5.000 t", "5000 kg", "5000000 g", "5000000000 mg")
  expect parse("minimum {weight}\n" + example_contract)
    == Contract { ..mixed_paper(), minimum: 5000 }
  expect parse(example_contract + "minimum 0.001 t").minimum == 1
  expect parse(example_contract + "minimum 1000000 t").minimum == 1_000_000_000
}

test "a contract has at most one minimum, which is one weight" {
  expect parse_error("minimum 5 t\nminimum 5 t") == "2: there's already a 'minimum' line"
  expect parse_error(each("minimum", "minimum 5", "minimum 5t", "minimum 5 t net"))
    == "1: expected a minimum, as in 'minimum 5 t'"
}

test "a minimum has to be whole kilograms, above zero and within the limit on a weight" {
  weight = each(
    "5.0005 t",
    "1000000.01 mg",
    "999 g",
    "0 kg",
    "-5 t",
    "1000000.001 t",
    "99999999999999999999 t",
    "5,000 kg",
    "5 lb",
  )
  expect parse_error("minimum {weight}")
    == "1: '{weight}' isn't a minimum in mg, g, kg or t, from 1 kg to 1000000 t by 1 kg"
}

test "a minimum may have a point only in tonnes" {
  weight = each("5000.0 kg", "5. kg", "5000.000 g", "5000000.0 mg")
  expect parse_error("minimum {weight}")
    == "1: '{weight}' could be misread, so a minimum may have a point only if it's in t"
}

type Count = Int where 1 <= it <= 1_000_000

// In tonnes, a point is a decimal point.
test "a minimum with its thousands set apart is never read as another weight" (count: Count) {
  (unit, in_a_kilogram) = each(("kg", 1), ("g", 1000), ("mg", 1_000_000))
  meant = count * each(1, 1000)
  number = (meant * in_a_kilogram).with_commas().replace(",", each(".", ",", " ", "'", ""))
  contract = parse(example_contract + "minimum {number} {unit}") catch _ {
    expect number.bytes.any(c => not c.is_digit())
    return
  }

  expect contract.minimum == meant
}
