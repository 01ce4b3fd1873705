// The owner's cases for a minimum, and loads that are near one, run through the real main.
import server/scenarios
import ./file_texts {
  flat_contract, light_load, sample_lines, sliding_bands, strict_flat_bands, truck_lines,
}
import ./running { expect_refusal, expect_report }

test "a load under the minimum is rejected" with scenarios {
  load = truck_lines("WP-2001", "11300 kg") + sample_lines("930 g", "500 g", "445 g")
  stdout = """
    LOAD REJECTED
    Load      WP-2001
    Contract  Mixed paper

    Weighing      Reading  Scale    Step
    loaded       11300 kg  bridge  20 kg
    empty         7000 kg  bridge  20 kg
    sorted          50 kg  floor   100 g
    contaminant     930 g  bench     1 g
    wet             500 g  bench     1 g
    dry             445 g  bench     1 g

    Measure        As read    Lowest   Highest  Grade
    contaminants   1.8600%   1.8571%   1.8629%  fair
    moisture      11.0000%  10.8108%  11.1889%  damp

    Net load       4,300 kg
    Less rejected  4,300 kg
    Payable            0 kg

    The net load is under the contract's minimum of 5,000 kg.

    """
  contract = "contract Mixed paper\nminimum 5 t\n{strict_flat_bands}"
  expect_report(contract, load, exit_code: 1, stdout)
}

test "the minimum is on the net load, before any deduction" with scenarios {
  load = truck_lines("WP-2002", "31240 kg", "13080 kg") + sample_lines("930 g", "500 g", "420 g")
  stdout = """
    SETTLEMENT TICKET
    Load      WP-2002
    Contract  Mixed paper

    Weighing      Reading  Scale    Step
    loaded       31240 kg  bridge  20 kg
    empty        13080 kg  bridge  20 kg
    sorted          50 kg  floor   100 g
    contaminant     930 g  bench     1 g
    wet             500 g  bench     1 g
    dry             420 g  bench     1 g

    Measure        As read    Lowest   Highest  Grade
    contaminants   1.8600%   1.8571%   1.8629%  fair
    moisture      16.0000%  15.8158%  16.1839%  wet

    Net load           18,160 kg
    Less contaminants     156 kg  0.86% of 18,160 kg
    Less moisture       1,080 kg  6% of 18,004 kg
    Payable            16,924 kg  16.924 t

    The scales' steps put the payable weight between 16,872 kg and 16,977 kg.
    Both are within the tolerance of 181 kg.

    """
  contract = "contract Mixed paper\ntolerance 1%\n{sliding_bands}minimum 17.5 t\n"
  expect_report(contract, load, exit_code: 0, stdout)
}

test "the minimum comes ahead of the other reasons, in kilograms" with scenarios {
  load = truck_lines("WP-2003", "20860 kg", "12940 kg") + sample_lines("2100 g", "500 g", "390 g")
  stdout = """
    LOAD REJECTED
    Load      WP-2003
    Contract  Mixed paper

    Weighing      Reading  Scale    Step
    loaded       20860 kg  bridge  20 kg
    empty        12940 kg  bridge  20 kg
    sorted          50 kg  floor   100 g
    contaminant    2.1 kg  bench     1 g
    wet             500 g  bench     1 g
    dry             390 g  bench     1 g

    Measure        As read    Lowest   Highest  Grade
    contaminants   4.2000%   4.1948%   4.2053%  rejected
    moisture      22.0000%  21.8218%  22.1779%  rejected

    Net load       7,920 kg
    Less rejected  7,920 kg
    Payable            0 kg

    The net load is under the contract's minimum of 12,500 kg.
    The whole range of contaminants is above the contract's limit of 3%.
    The whole range of moisture is above the contract's limit of 18%.

    """
  contract = "minimum 12500 kg\ncontract Mixed paper\n{strict_flat_bands}"
  expect_report(contract, load, exit_code: 1, stdout)
}

test "neither a tolerance nor a grade in doubt saves a light load" with scenarios {
  load = truck_lines("WP-2004", "7900 kg") + sample_lines("340 g", "250 g", "205 g")
  stdout = """
    LOAD REJECTED
    Load      WP-2004
    Contract  Mixed paper

    Weighing     Reading  Scale    Step
    loaded       7900 kg  bridge  20 kg
    empty        7000 kg  bridge  20 kg
    sorted         50 kg  floor   100 g
    contaminant    340 g  bench     1 g
    wet            250 g  bench     1 g
    dry            205 g  bench     1 g

    Measure        As read    Lowest   Highest  Grade
    contaminants   0.6800%   0.6783%   0.6817%  clean
    moisture      18.0000%  17.6352%  18.3633%  wet or rejected

    Net load       900 kg
    Less rejected  900 kg
    Payable          0 kg

    The net load is under the contract's minimum of 5,000 kg.

    """
  contract = "contract Mixed paper\ntolerance 100%\nminimum 5000000 g\n{sliding_bands}"
  expect_report(contract, load, exit_code: 1, stdout)
}

test "a net load that rounds to exactly the minimum is enough" with scenarios {
  load = """
    load WP-2005
    scale floor step 100 g
    scale bench step 1 g
    loaded 540.2 kg on floor
    empty 40.4 kg on floor
    sorted 50 kg on floor
    contaminant 930 g on bench
    wet 500 g on bench
    dry 445 g on bench

    """
  stdout = """
    SETTLEMENT TICKET
    Load      WP-2005
    Contract  Mixed paper

    Weighing      Reading  Scale   Step
    loaded       540.2 kg  floor  100 g
    empty         40.4 kg  floor  100 g
    sorted          50 kg  floor  100 g
    contaminant     930 g  bench    1 g
    wet             500 g  bench    1 g
    dry             445 g  bench    1 g

    Measure        As read    Lowest   Highest  Grade
    contaminants   1.8600%   1.8571%   1.8629%  fair
    moisture      11.0000%  10.8108%  11.1889%  damp

    Net load           500 kg
    Less contaminants   10 kg  2% of 500 kg
    Less moisture        9 kg  2% of 490 kg
    Payable            481 kg  0.481 t

    The scales' steps put the payable weight between 481 kg and 481 kg.

    """
  contract = "contract Mixed paper\nminimum 500 kg\n{strict_flat_bands}"
  expect_report(contract, load, exit_code: 0, stdout)
}

test "a rejection doesn't mention a minimum that was met" with scenarios {
  load = truck_lines("WP-2006", "31240 kg", "13080 kg") + sample_lines("340 g", "500 g", "390 g")
  stdout = """
    LOAD REJECTED
    Load      WP-2006
    Contract  Mixed paper

    Weighing      Reading  Scale    Step
    loaded       31240 kg  bridge  20 kg
    empty        13080 kg  bridge  20 kg
    sorted          50 kg  floor   100 g
    contaminant     340 g  bench     1 g
    wet             500 g  bench     1 g
    dry             390 g  bench     1 g

    Measure        As read    Lowest   Highest  Grade
    contaminants   0.6800%   0.6783%   0.6817%  clean
    moisture      22.0000%  21.8218%  22.1779%  rejected

    Net load       18,160 kg
    Less rejected  18,160 kg
    Payable             0 kg

    The whole range of moisture is above the contract's limit of 18%.

    """
  contract = "contract Mixed paper\nminimum 5 t\n{strict_flat_bands}"
  expect_report(contract, load, exit_code: 1, stdout)
}

const wp_2007: Text =
  truck_lines("WP-2007", "31240 kg", "13080 kg") + sample_lines("930 g", "500 g", "445 g")

test "a minimum that isn't whole kilograms is refused" with scenarios {
  message =
    "contract:2: " + "'5.0005 t' isn't a minimum in mg, g, kg or t, from 1 kg to 1000000 t by 1 kg"
  contract = "contract Mixed paper\nminimum 5.0005 t\n{strict_flat_bands}"
  expect_refusal(contract, wp_2007, message)
}

test "a minimum with a point between its thousands is refused" with scenarios {
  expect_refusal(
    flat_contract + "minimum 5.000 kg\n",
    light_load(),
    "contract:8: '5.000 kg' could be misread, so a minimum may have a point only if it's in t",
  )
}

test "a second minimum is refused" with scenarios {
  message = "contract:8: there's already a 'minimum' line"
  contract = "contract Mixed paper\nminimum 5 t\n{strict_flat_bands}minimum 5 t\n"
  expect_refusal(contract, wp_2007, message)
}

test "a load that could be on either side of the minimum is left in doubt" with scenarios {
  stdout = """
    NET LOAD IN DOUBT: NO TICKET
    Load      WP-2007
    Contract  Mixed paper

    Weighing      Reading  Scale    Step
    loaded       31240 kg  bridge  20 kg
    empty        13080 kg  bridge  20 kg
    sorted          50 kg  floor   100 g
    contaminant     930 g  bench     1 g
    wet             500 g  bench     1 g
    dry             445 g  bench     1 g

    Measure        As read    Lowest   Highest  Grade
    contaminants   1.8600%   1.8571%   1.8629%  fair
    moisture      11.0000%  10.8108%  11.1889%  damp

    Net load  18,160 kg

    The scales' steps put the payable weight between 0 kg and 17,461 kg.
    They put the net load between 18,140 kg and 18,180 kg, and the contract's minimum is 18,170 kg.

    The net load is in doubt.
    The weighing most to blame is loaded, on line 5.
    Weigh the truck on a finer scale.

    """
  contract = "contract Mixed paper\nminimum 18.17 t\n{strict_flat_bands}"
  expect_report(contract, wp_2007, exit_code: 3, stdout)
}

test "a grade in doubt is advised on after a net load in doubt" with scenarios {
  load = truck_lines("WP-4001", "12000 kg") + sample_lines("930 g", "125 g", "112 g")
  stdout = """
    NET LOAD IN DOUBT: NO TICKET
    Load      WP-4001
    Contract  Mixed paper

    Weighing      Reading  Scale    Step
    loaded       12000 kg  bridge  20 kg
    empty         7000 kg  bridge  20 kg
    sorted          50 kg  floor   100 g
    contaminant     930 g  bench     1 g
    wet             125 g  bench     1 g
    dry             112 g  bench     1 g

    Measure        As read   Lowest   Highest  Grade
    contaminants   1.8600%  1.8571%   1.8629%  fair
    moisture      10.4000%  9.6385%  11.1554%  dry or damp

    Net load  5,000 kg

    The scales' steps put the payable weight between 0 kg and 4,920 kg.
    They put the net load between 4,980 kg and 5,020 kg, and the contract's minimum is 5,000 kg.

    The net load is in doubt.
    The weighing most to blame is loaded, on line 5.
    Weigh the truck on a finer scale.

    The grade for moisture is in doubt.
    The weighing most to blame is dry, on line 10.
    Its step of 1 g, on bench, makes 53% of the range.
    Replace the old sample with a new one, in the same weighings on the same scales.
      To halve the range: dry at least 260 g of wet paper in all.
      To decide the grade, if the load is truly as read: dry at least 480 g of wet paper in all.

    """
  contract = flat_contract + "minimum 5 t\n"
  expect_report(contract, load, exit_code: 3, stdout)
}
