// What a name may hold, and how it's printed.
import random
import server/scenarios
import ./case_files { contract_text, load_text, printed }
import ./drawn
import ./lines { Mistake }
import ./owner { expect_refusal, light_load, mixed_paper }

test "a minimum that has run into a grade's name is refused" with scenarios {
  expect_refusal(
    mixed_paper.trim() + "minimum 5 t\n",
    light_load(),
    "contract:7: the name has 'minimum 5' in it, like an entry that needs its own line",
  )
}

test "a weighing that has run into another's name is refused" with scenarios {
  expect_refusal(
    mixed_paper,
    light_load() + "contaminant 20 g on bench film" + "contaminant 2 kg on bench\n",
    "load:11: the name has '2 kg on' in it, like an entry that needs its own line",
  )
}

// The file with its lines in a drawn order, once for each line ending that could go missing. Scales
// and bands keep their order, which matters.
fn with_each_ending_lost(file: Str, seed: Int) -> List<Text> {
  var rng = random.new(seed), entries = List<Text>()
  for line in file.lines() {
    is_free = line.words().first() is some("load" | "contract" | "tolerance" | "minimum")
    if not is_free { entries.push(line) }
  }

  for line in file.lines() {
    if not entries.has(line) { entries.insert(rng.between(0, entries.size), line) }
  }

  gap = if rng.chance(0.5) { "" } else { " " }
  List.filled_by(entries.size - 1, i => {
    entries[..i + 1].join("\n") + gap + entries[i + 1..].join("\n")
  })
}

test "no two entries of a contract can share a line unnoticed" (seed: Int) {
  case = drawn.case_with_minimum(seed)
  for contract in with_each_ending_lost(contract_text(case), seed) {
    expect printed(contract, load_text(case)) fails Mistake { .. }
  }
}

test "no two entries of a load can share a line unnoticed" (seed: Int) {
  case = drawn.case(seed)
  for load in with_each_ending_lost(load_text(case), seed) {
    expect printed(contract_text(case), load) fails Mistake { .. }
  }
}
