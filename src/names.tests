// What a name may hold, and how it's printed.
import server/scenarios
import ./owner { expect_refusal, light_load, mixed_paper }

test "a minimum that has run into a grade's name is refused" with scenarios {
  expect_refusal(
    mixed_paper.trim() + "minimum 5 t\n",
    light_load(),
    "contract:7: the name has 'minimum 5' in it, like an entry that needs its own line",
  )
}

test "a weighing that has run into another's name is refused" with scenarios {
  expect_refusal(
    mixed_paper,
    light_load() + "contaminant 20 g on bench film" + "contaminant 2 kg on bench\n",
    "load:11: the name has '2 kg on' in it, like an entry that needs its own line",
  )
}
