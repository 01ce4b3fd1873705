// The owner's cases for which doubts in a weight get a paragraph, run through the real main.
import server/scenarios
import ./file_texts { flat_contract, sample_lines, sorting_lines, truck_lines }
import ./running { expect_report }

test "a doubt that withholds the ticket is advised on, and not a larger one" with scenarios {
  load = truck_lines("WP-3003", "8800 kg") + sample_lines("930 g", "125 g", "112 g")
  stdout = """
    WEIGHT IN DOUBT: NO TICKET
    Load      WP-3003
    Contract  Mixed paper

    Weighing     Reading  Scale    Step
    loaded       8800 kg  bridge  20 kg
    empty        7000 kg  bridge  20 kg
    sorted         50 kg  floor   100 g
    contaminant    930 g  bench     1 g
    wet            125 g  bench     1 g
    dry            112 g  bench     1 g

    Measure        As read   Lowest   Highest  Grade
    contaminants   1.8600%  1.8571%   1.8629%  fair
    moisture      10.4000%  9.6385%  11.1554%  dry or damp

    Net load  1,800 kg

    The scales' steps put the payable weight between 1,711 kg and 1,784 kg.
    As read it is 1,729 kg, and the tolerance is 27 kg.
    The truck makes 38 kg of doubt, contaminants 0 kg and moisture 35 kg.

    The grade for moisture is in doubt.
    The weighing most to blame is dry, on line 10.
    Its step of 1 g, on bench, makes 53% of the range.
    Replace the old sample with a new one, in the same weighings on the same scales.
      To halve the range: dry at least 260 g of wet paper in all.
      To decide the grade, if the load is truly as read: dry at least 480 g of wet paper in all.

    """
  expect_report(flat_contract + "tolerance 1.5%\n", load, exit_code: 3, stdout)
}

test "two doubts that would each withhold the ticket are both advised on" with scenarios {
  load = truck_lines("WP-3004", "8200 kg") + sample_lines("930 g", "125 g", "112 g")
  stdout = """
    WEIGHT IN DOUBT: NO TICKET
    Load      WP-3004
    Contract  Mixed paper

    Weighing     Reading  Scale    Step
    loaded       8200 kg  bridge  20 kg
    empty        7000 kg  bridge  20 kg
    sorted         50 kg  floor   100 g
    contaminant    930 g  bench     1 g
    wet            125 g  bench     1 g
    dry            112 g  bench     1 g

    Measure        As read   Lowest   Highest  Grade
    contaminants   1.8600%  1.8571%   1.8629%  fair
    moisture      10.4000%  9.6385%  11.1554%  dry or damp

    Net load  1,200 kg

    The scales' steps put the payable weight between 1,134 kg and 1,196 kg.
    As read it is 1,153 kg, and the tolerance is 12 kg.
    The truck makes 39 kg of doubt, contaminants 0 kg and moisture 23 kg.

    The net load is in doubt.
    The weighing most to blame is loaded, on line 5.
    Weigh the truck on a finer scale.

    The grade for moisture is in doubt.
    The weighing most to blame is dry, on line 10.
    Its step of 1 g, on bench, makes 53% of the range.
    Replace the old sample with a new one, in the same weighings on the same scales.
      To halve the range: dry at least 260 g of wet paper in all.
      To decide the grade, if the load is truly as read: dry at least 480 g of wet paper in all.

    """
  expect_report(flat_contract + "tolerance 1%\n", load, exit_code: 3, stdout)
}

test "all three doubts are advised on, in order" with scenarios {
  load = truck_lines("WP-4003", "8200 kg")
    + sorting_lines("500 g")
    + "wet 125 g on bench front\ndry 112 g on bench front\n"
    + "wet 125 g on bench rear\ndry 112 g on bench rear\n"
  stdout = """
    WEIGHT IN DOUBT: NO TICKET
    Load      WP-4003
    Contract  Mixed paper

    Weighing     Reading  Scale    Step
    loaded       8200 kg  bridge  20 kg
    empty        7000 kg  bridge  20 kg
    sorted         50 kg  floor   100 g
    contaminant    500 g  bench     1 g
    wet (front)    125 g  bench     1 g
    dry (front)    112 g  bench     1 g
    wet (rear)     125 g  bench     1 g
    dry (rear)     112 g  bench     1 g

    Measure        As read   Lowest   Highest  Grade
    contaminants   1.0000%  0.9980%   1.0021%  clean or fair
    moisture      10.4000%  9.6385%  11.1554%  dry or damp

    Net load  1,200 kg

    The scales' steps put the payable weight between 1,134 kg and 1,220 kg.
    As read it is 1,176 kg, and the tolerance is 12 kg.
    The truck makes 39 kg of doubt, contaminants 23 kg and moisture 24 kg.

    The net load is in doubt.
    The weighing most to blame is loaded, on line 5.
    Weigh the truck on a finer scale.

    The grade for contaminants is in doubt.
    The weighing most to blame is sorted, on line 7.
    Its step of 100 g, on floor, makes 50% of the range. One other weighing adds as much.
    Replace the old sample with a new one, in the same weighings on the same scales.
      To halve the range: sort at least 110 kg in all.
      To decide the grade, if the load is truly as read: no sample is sure to, as it reads on a band's limit.

    The grade for moisture is in doubt.
    The weighing most to blame is dry (front), on line 10.
    Its step of 1 g, on bench, makes 26% of the range. One other weighing adds as much.
    Replace the old sample with a new one, in the same weighings on the same scales.
      To halve the range: dry at least 510 g of wet paper in all.
      To decide the grade, if the load is truly as read: dry at least 960 g of wet paper in all.

    """
  contract = flat_contract + "tolerance 1%\n"
  expect_report(contract, load, exit_code: 3, stdout)
}
