// Masses and percentages, and how people write them. Both are exact.

// Masses are counted in micrograms.
pub const kilogram = 1_000_000_000

// A million tonnes. The limit only keeps the product of two masses within an i128.
pub const max_mass = 1_000_000_000 * kilogram

pub type Mass = Int where 0 <= it <= max_mass

// Truck loads are settled in whole kilograms.
pub type Kilograms = Int where 0 <= it <= max_mass / kilogram

pub type Percent = Decimal(4)
pub type Percentage = Percent where 0 <= it <= 100

// A Percent's `units` are parts per million.
pub const million = 1_000_000

// The last place of each of these is 0.01 mg, so half of any mass that's read is a whole number of
// micrograms.
type InMilligrams = Decimal(2)
type InGrams = Decimal(5)
type InKilograms = Decimal(8)
type InTonnes = Decimal(11)

pub fn parse_mass(number: Str, unit: Str) -> Mass? {
  hundredths_of_mg = match unit {
    "mg" => (try InMilligrams.read(number)).units
    "g" => (try InGrams.read(number)).units
    "kg" => (try InKilograms.read(number)).units
    "t" => (try InTonnes.read(number)).units
    else => return none
  }

  Mass.of(try hundredths_of_mg.checked_mul(10))
}

pub fn is_unit(word: Str) -> Bool { parse_mass("0", word) is not none }

// The percent sign is required, so that nobody enters 0.12 and means 12%.
pub fn parse_percentage(text: Str) -> Percentage? {
  Percentage.of(try Percent.read(try text.strip_suffix("%")))
}

type ExactGrams = Decimal(6)
type ExactKilograms = Decimal(9)

// Writes every digit of a mass, with no commas, so that it can be typed into a load file.
pub fn mass_text(mass: Mass) -> Text {
  text = if mass < kilogram {
    "{ExactGrams.units(mass)} g"
  } else {
    "{ExactKilograms.units(mass)} kg"
  }

  text.without_trailing_zeros()
}

pub fn kg_text(weight: Kilograms) -> Text { "{weight.with_commas()} kg" }

pub fn percent_text(percent: Percent) -> Text { "{percent}%".without_trailing_zeros() }
