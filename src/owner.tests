// The contract and the loads from which the owner's reports of bugs are made.

pub const mixed_paper = """
  contract Mixed paper
  contaminants up to 1% deduct 0% grade clean
  contaminants up to 3% deduct 2% grade fair
  contaminants up to 5% deduct 5% grade dirty
  moisture up to 10% deduct 0% grade dry
  moisture up to 12% deduct 2% grade damp
  moisture up to 18% deduct 8% grade wet

  """

// A load's first six lines. The truck weighs 7000 kg empty.
pub fn truck(name: Str, loaded: Str) -> Text {
  """
    load {name}
    scale bridge step 20 kg
    scale floor step 100 g
    scale bench step 1 g
    loaded {loaded} on bridge
    empty 7000 kg on bridge

    """
}

pub fn sorted(found: Str) -> Text { "sorted 50 kg on floor\ncontaminant {found} on bench\n" }

pub fn dried(wet: Str, dry: Str) -> Text { "wet {wet} on bench\ndry {dry} on bench\n" }

// 4,300 kg, with sure grades.
pub fn light_load() -> Text {
  truck("WP-3001", "11300 kg") + sorted("930 g") + dried("550 g", "489 g")
}
