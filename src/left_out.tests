// Loads whose files leave out a measure's samples.
import server/scenarios { CommandResult }
import ./owner { mixed_paper, sorted, truck }
import ./terms { expect_result }

test "a load that's under the minimum is rejected with no samples" with scenarios {
  stdout = """
    LOAD REJECTED
    Load      WP-3005
    Contract  Mixed paper

    Weighing   Reading  Scale    Step
    loaded    11300 kg  bridge  20 kg
    empty      7000 kg  bridge  20 kg

    Net load       4,300 kg
    Less rejected  4,300 kg
    Payable            0 kg

    The net load is under the contract's minimum of 5,000 kg.

    """
  load = truck("WP-3005", "11300 kg")
  expect_result(mixed_paper + "minimum 5 t\n", load, CommandResult { exit_code: 1, stdout })
}

test "a load that's too dirty is rejected with no moisture sample" with scenarios {
  stdout = """
    LOAD REJECTED
    Load      WP-3006
    Contract  Mixed paper

    Weighing      Reading  Scale    Step
    loaded       25160 kg  bridge  20 kg
    empty         7000 kg  bridge  20 kg
    sorted          50 kg  floor   100 g
    contaminant      5 kg  bench     1 g

    Measure        As read   Lowest   Highest  Grade
    contaminants  10.0000%  9.9890%  10.0111%  rejected

    Net load       18,160 kg
    Less rejected  18,160 kg
    Payable             0 kg

    The whole range of contaminants is above the contract's limit of 5%.

    """
  load = truck("WP-3006", "25160 kg") + sorted("5000 g")
  expect_result(mixed_paper, load, CommandResult { exit_code: 1, stdout })
}
