// Reads a contract's file, which README.md describes.
import ./contract { Band, Bands, Contract, failing_grade }
import ./lines { Line, missing }
import ./units { Kilograms, Percentage, kilogram }

pub fn parse(text: Str) -> Contract {
  var name: Text? = none, tolerance: Percentage? = none, minimum: Kilograms? = none
  var contaminants = Bands(), moisture = Bands()
  for line in lines.split(text, name_keyword: "contract") {
    match line.words {
      ["contract", _, ..] => line.set_once(edit name, line.name(1, sign_of_term))
      ["contaminants", ..] => add_band(edit contaminants, line)
      ["moisture", ..] => add_band(edit moisture, line)
      ["tolerance", share] => line.set_once(edit tolerance, percentage(line, share))
      ["tolerance", ..] => fail line.mistake("expected a tolerance, as in 'tolerance 1%'")
      ["minimum", ..] => line.set_once(edit minimum, minimum_weight(line))
      else => fail line.mistake(
        "expected 'contract NAME', 'contaminants', 'moisture', 'tolerance' or 'minimum'"
      )
    }
  }

  contract_name = name else fail missing("contract")
  if contaminants.list.is_empty() { fail missing("contaminants") }
  if moisture.list.is_empty() { fail missing("moisture") }
  Contract { name: contract_name, contaminants, moisture, tolerance, minimum }
}

// Finds a keyword and its figure at the start of the words. The keyword may have joined the word
// before it.
fn sign_of_term(words: [Text]) -> Text? {
  [word, figure, ..] = words else return none
  if not (try figure.get(0)).is_digit() { return none }
  keyword = try ["minimum", "tolerance", "deduct"].first_where(ending => word.ends_with(ending))
  "{keyword} {figure}"
}

fn add_band(edit bands: Bands, line: Line) {
  band = flat_band(line)
    else sliding_band(line)
    else fail line.mistake("expected a band, as in '{line.words[0]} up to 12% deduct 2% grade B'")
  if band.grade.equals_no_case_ascii(failing_grade) {
    fail line.mistake("a grade can't be named '{band.grade}', as a load in its band is accepted")
  }

  bands.add(band) catch out_of_order { fail line.mistake(out_of_order.message) }
}

// Returns none if the line doesn't have a flat band's form.
fn flat_band(line: Line) -> Band? {
  [_, "up", "to", limit, "deduct", rate, "grade", _, ..] = line.words else return none
  grade = line.name(7, sign_of_term)
  Band { grade, up_to: percentage(line, limit), deduct: percentage(line, rate) }
}

// Returns none if the line doesn't have a sliding band's form.
fn sliding_band(line: Line) -> Band? {
  [_, "up", "to", limit, "deduct", first, "to", second, "grade", _, ..] =
    line.words else return none
  up_to = percentage(line, limit)
  (deduct, top) = (percentage(line, first), percentage(line, second))
  if top <= deduct {
    fail line.mistake("a band's second rate has to be above its first")
  }

  if up_to == 0 {
    fail line.mistake("a sliding band's limit has to be above 0%")
  }

  Band { grade: line.name(9, sign_of_term), up_to, deduct, slides_to: top }
}

fn percentage(line: Line, word: Str) -> Percentage {
  units.parse_percentage(word)
    else fail line.mistake("'{word}' isn't a percentage from 0% to 100%, with up to 4 decimals")
}

fn minimum_weight(line: Line) -> Kilograms {
  [_, number, unit] = line.words else fail line.mistake("expected a minimum, as in 'minimum 5 t'")
  minimum = whole_kilograms(number, unit) else fail line.mistake(
    "'{number} {unit}' isn't a minimum in mg, g, kg or t, from 1 kg to 1000000 t by 1 kg"
  )

  // Many people write five thousand as 5.000.
  if unit != "t" and number.has('.') {
    fail line.mistake(
      "'{number} {unit}' could be misread, so a minimum may have a point only if it's in t"
    )
  }

  minimum
}

// Returns none unless the weight is a whole number of kilograms, above zero.
fn whole_kilograms(number: Str, unit: Str) -> Kilograms? {
  mass = try units.parse_mass(number, unit)
  if mass > 0 and mass % kilogram == 0 { mass / kilogram } else { none }
}
