// The owner's cases for sliding bands and a tolerance, run through the real main.
import server/scenarios
import ./file_texts {
  example_contract, in_doubt_example, sample_lines, sliding_contract, steep_contract, truck_lines,
}
import ./running { expect_refusal, expect_report }

const wp_2001: Text =
  truck_lines("WP-2001", "31240 kg", "13080 kg") + sample_lines("930 g", "300 g", "256 g")

const wp_2001_ticket = """
  SETTLEMENT TICKET
  Load      WP-2001
  Contract  Mixed paper, sliding

  Weighing      Reading  Scale    Step
  loaded       31240 kg  bridge  20 kg
  empty        13080 kg  bridge  20 kg
  sorted          50 kg  floor   100 g
  contaminant     930 g  bench     1 g
  wet             300 g  bench     1 g
  dry             256 g  bench     1 g

  Measure        As read    Lowest   Highest  Grade
  contaminants   1.8600%   1.8571%   1.8629%  fair
  moisture      14.6667%  14.3572%  14.9751%  wet

  Net load           18,160 kg
  Less contaminants     156 kg  0.86% of 18,160 kg
  Less moisture         920 kg  5.1111% of 18,004 kg
  Payable            17,084 kg  17.084 t

  The scales' steps put the payable weight between 17,001 kg and 17,169 kg.

  """

test "a ticket uses the sliding rates as read, and its range those at each end" with scenarios {
  expect_report(steep_contract, wp_2001, exit_code: 0, wp_2001_ticket)
}

test "a band that starts below the end of a sliding one is refused" with scenarios {
  message = "contract:6: a band can't deduct less than the band before it"
  contract = steep_contract.replace("2% to 9%", "1.9999%")
  expect_refusal(contract, wp_2001, message)
}

test "a ticket gives the tolerance that its range is just within" with scenarios {
  stdout = wp_2001_ticket + "Both are within the tolerance of 85 kg.\n"
  expect_report(steep_contract + "tolerance 0.4681%\n", wp_2001, exit_code: 0, stdout)
}

test "a load that reads on two limits gets a ticket, graded as read" with scenarios {
  load = truck_lines("WP-2002", "33000 kg", "13000 kg") + sample_lines("500 g", "250 g", "220 g")
  stdout = """
    SETTLEMENT TICKET
    Load      WP-2002
    Contract  Mixed paper, sliding

    Weighing      Reading  Scale    Step
    loaded       33000 kg  bridge  20 kg
    empty        13000 kg  bridge  20 kg
    sorted          50 kg  floor   100 g
    contaminant     500 g  bench     1 g
    wet             250 g  bench     1 g
    dry             220 g  bench     1 g

    Measure        As read    Lowest   Highest  Grade
    contaminants   1.0000%   0.9980%   1.0021%  clean or fair
    moisture      12.0000%  11.6232%  12.3753%  damp or wet

    Net load           20,000 kg
    Less contaminants       0 kg  0% of 20,000 kg
    Less moisture         400 kg  2% of 20,000 kg
    Payable            19,600 kg  19.600 t

    The scales' steps put the payable weight between 19,493 kg and 19,696 kg.
    Both are within the tolerance of 200 kg.
    The grade for contaminants is taken as read: clean.
    The grade for moisture is taken as read: damp.

    """
  expect_report("tolerance 1%\n" + steep_contract, load, exit_code: 0, stdout)
}

test "a load that might fail stays in doubt, however large the tolerance" with scenarios {
  load = truck_lines("WP-2004", "33000 kg", "13000 kg") + sample_lines("930 g", "250 g", "205 g")
  stdout = """
    GRADE IN DOUBT: NO TICKET
    Load      WP-2004
    Contract  Mixed paper, sliding

    Weighing      Reading  Scale    Step
    loaded       33000 kg  bridge  20 kg
    empty        13000 kg  bridge  20 kg
    sorted          50 kg  floor   100 g
    contaminant     930 g  bench     1 g
    wet             250 g  bench     1 g
    dry             205 g  bench     1 g

    Measure        As read    Lowest   Highest  Grade
    contaminants   1.8600%   1.8571%   1.8629%  fair
    moisture      18.0000%  17.6352%  18.3633%  wet or rejected

    Net load  20,000 kg

    The scales' steps put the payable weight between 0 kg and 18,148 kg.

    The grade for moisture is in doubt.
    The weighing most to blame is dry, on line 10.
    Its step of 1 g, on bench, makes 55% of the range.
    Replace the old sample with a new one, in the same weighings on the same scales.
      To halve the range: dry at least 510 g of wet paper in all.
      To decide the grade, if the load is truly as read: no sample is sure to, as it reads on a band's limit.

    """
  contract = steep_contract + each("", "tolerance 0%\n", "tolerance 100%\n")
  expect_report(contract, load, exit_code: 3, stdout)
}

test "a kilogram beyond the tolerance leaves the weight in doubt, with sure grades" with scenarios {
  stdout = """
    WEIGHT IN DOUBT: NO TICKET
    Load      WP-2001
    Contract  Mixed paper, sliding

    Weighing      Reading  Scale    Step
    loaded       31240 kg  bridge  20 kg
    empty        13080 kg  bridge  20 kg
    sorted          50 kg  floor   100 g
    contaminant     930 g  bench     1 g
    wet             300 g  bench     1 g
    dry             256 g  bench     1 g

    Measure        As read    Lowest   Highest  Grade
    contaminants   1.8600%   1.8571%   1.8629%  fair
    moisture      14.6667%  14.3572%  14.9751%  wet

    Net load  18,160 kg

    The scales' steps put the payable weight between 17,001 kg and 17,169 kg.
    As read it is 17,084 kg, and the tolerance is 84 kg.
    The truck makes 38 kg of doubt, contaminants 1 kg and moisture 129 kg.

    The rate for moisture is in doubt.
    The weighing most to blame is dry, on line 10.
    Its step of 1 g, on bench, makes 54% of the range.
    Replace the old sample with a new one, in the same weighings on the same scales.
      To halve the range: dry at least 610 g of wet paper in all.

    """
  expect_report(steep_contract + "tolerance 0.468%\n", wp_2001, exit_code: 3, stdout)
}

test "of two grades in doubt, only the one that withholds the ticket gets advice" with scenarios {
  stdout = """
    WEIGHT IN DOUBT: NO TICKET
    Load      WP-1043, Harbor Salvage
    Contract  Mixed paper, sliding

    Weighing      Reading  Scale    Step
    loaded       29860 kg  bridge  20 kg
    empty        12940 kg  bridge  20 kg
    sorted          50 kg  floor   100 g
    contaminant     500 g  bench     1 g
    wet             250 g  spring    5 g
    dry             221 g  bench     1 g

    Measure        As read    Lowest   Highest  Grade
    contaminants   1.0000%   0.9980%   1.0021%  clean or fair
    moisture      11.6000%  10.5050%  12.6733%  damp or wet

    Net load  16,920 kg

    The scales' steps put the payable weight between 16,430 kg and 16,855 kg.
    As read it is 16,650 kg, and the tolerance is 169 kg.
    The truck makes 39 kg of doubt, contaminants 0 kg and moisture 386 kg.

    The grade for moisture is in doubt.
    The weighing most to blame is wet, on line 14.
    Its step of 5 g, on spring, makes 82% of the range.
    Replace the old sample with a new one, in the same weighings on the same scales.
      To halve the range: dry at least 520 g of wet paper in all.
      To decide the grade, if the load is truly as read: dry at least 1.4 kg of wet paper in all.

    """
  load = in_doubt_example.replace("340 g", "500 g")
  expect_report(steep_contract + "tolerance 1%\n", load, exit_code: 3, stdout)
}

test "a light load's doubt is blamed on the truck's coarser weighing" with scenarios {
  load = """
    load WP-2003
    scale bridge step 20 kg
    scale floor step 100 g
    scale bench step 1 g
    scale old step 50 kg
    loaded 4520 kg on bridge
    empty 3300 kg on old
    sorted 50 kg on floor
    contaminant 930 g on bench
    wet 250 g on bench
    dry 223 g on bench

    """
  stdout = """
    WEIGHT IN DOUBT: NO TICKET
    Load      WP-2003
    Contract  Mixed paper

    Weighing     Reading  Scale    Step
    loaded       4520 kg  bridge  20 kg
    empty        3300 kg  old     50 kg
    sorted         50 kg  floor   100 g
    contaminant    930 g  bench     1 g
    wet            250 g  bench     1 g
    dry            223 g  bench     1 g

    Measure        As read    Lowest   Highest  Grade
    contaminants   1.8600%   1.8571%   1.8629%  fair
    moisture      10.8000%  10.4208%  11.1777%  damp

    Net load  1,220 kg

    The scales' steps put the payable weight between 1,139 kg and 1,206 kg.
    As read it is 1,173 kg, and the tolerance is 12 kg.
    The truck makes 67 kg of doubt, contaminants 0 kg and moisture 0 kg.

    The net load is in doubt.
    The weighing most to blame is empty, on line 7.
    Weigh the truck on a finer scale.

    """
  expect_report(example_contract + "tolerance 1%\n", load, exit_code: 3, stdout)
}

test "a rate in doubt is advised on, with no grade to decide" with scenarios {
  load = truck_lines("WP-4002", "25160 kg") + sample_lines("930 g", "300 g", "256 g")
  stdout = """
    WEIGHT IN DOUBT: NO TICKET
    Load      WP-4002
    Contract  Mixed paper, sliding

    Weighing      Reading  Scale    Step
    loaded       25160 kg  bridge  20 kg
    empty         7000 kg  bridge  20 kg
    sorted          50 kg  floor   100 g
    contaminant     930 g  bench     1 g
    wet             300 g  bench     1 g
    dry             256 g  bench     1 g

    Measure        As read    Lowest   Highest  Grade
    contaminants   1.8600%   1.8571%   1.8629%  fair
    moisture      14.6667%  14.3572%  14.9751%  wet

    Net load  18,160 kg

    The scales' steps put the payable weight between 17,090 kg and 17,240 kg.
    As read it is 17,164 kg, and the tolerance is 72 kg.
    The truck makes 38 kg of doubt, contaminants 1 kg and moisture 111 kg.

    The rate for moisture is in doubt.
    The weighing most to blame is dry, on line 10.
    Its step of 1 g, on bench, makes 54% of the range.
    Replace the old sample with a new one, in the same weighings on the same scales.
      To halve the range: dry at least 610 g of wet paper in all.

    """
  contract = sliding_contract + "tolerance 0.4%\n"
  expect_report(contract, load, exit_code: 3, stdout)
}
