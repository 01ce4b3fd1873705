// The text of the contracts and loads that tests share. fixtures.tests builds values instead.

pub const example_contract: Str = embed "../examples/contract.txt"
pub const settled_example: Str = embed "../examples/settled.txt"
pub const in_doubt_example: Str = embed "../examples/in-doubt.txt"

// The example's bands.
const flat_bands = """
  contaminants up to 1% deduct 0% grade clean
  contaminants up to 3% deduct 2% grade fair
  contaminants up to 5% deduct 5% grade dirty
  moisture up to 10% deduct 0% grade dry
  moisture up to 12% deduct 2% grade damp
  moisture up to 18% deduct 8% grade wet

  """

// These reject a load with over 3% of contaminants.
pub const strict_flat_bands: Text =
  flat_bands.replace("contaminants up to 5% deduct 5% grade dirty\n", "")

// Each sliding band deducts 1% for each point.
pub const sliding_bands = """
  contaminants up to 1% deduct 0% grade clean
  contaminants up to 5% deduct 0% to 4% grade fair
  moisture up to 10% deduct 0% grade dry
  moisture up to 12% deduct 0% to 2% grade damp
  moisture up to 18% deduct 2% to 8% grade wet

  """

pub const flat_contract: Text = "contract Mixed paper\n" + flat_bands
pub const sliding_contract: Text = "contract Mixed paper, sliding\n" + sliding_bands

// Its last band rises by more than 1% for each point.
pub const steep_contract: Text = sliding_contract.replace("2% to 8%", "2% to 9%")

// A load's first six lines: its name, three scales and the truck's two weighings.
pub fn truck_lines(name: Str, loaded: Str, empty: Str = "7000 kg") -> Text {
  """
    load {name}
    scale bridge step 20 kg
    scale floor step 100 g
    scale bench step 1 g
    loaded {loaded} on bridge
    empty {empty} on bridge

    """
}

pub fn sorting_lines(found: Str) -> Text { "sorted 50 kg on floor\ncontaminant {found} on bench\n" }

pub fn drying_lines(wet: Str, dry: Str) -> Text { "wet {wet} on bench\ndry {dry} on bench\n" }

// The lines of both measures.
pub fn sample_lines(found: Str, wet: Str, dry: Str) -> Text {
  sorting_lines(found) + drying_lines(wet, dry)
}

// 4,300 kg, with sure grades.
pub fn light_load() -> Text {
  truck_lines("WP-3001", "11300 kg") + sample_lines("930 g", "550 g", "489 g")
}
