GRADE IN DOUBT: NO TICKET
Load      WP-1043, Harbor Salvage
Contract  Mixed paper

Weighing      Reading  Scale    Step
loaded       29860 kg  bridge  20 kg
empty        12940 kg  bridge  20 kg
sorted          50 kg  floor   100 g
contaminant     340 g  bench     1 g
wet             250 g  spring    5 g
dry             221 g  bench     1 g

Measure        As read    Lowest   Highest  Grade
contaminants   0.6800%   0.6783%   0.6817%  clean
moisture      11.6000%  10.5050%  12.6733%  damp or wet

Net load  16,920 kg

The scales' steps put the payable weight between 15,548 kg and 16,602 kg.

The grade for moisture is in doubt.
The weighing most to blame is wet, on line 14.
Its step of 5 g, on spring, makes 82% of the range.
Replace the old sample with a new one, in the same weighings on the same scales.
  To halve the range: dry at least 520 g of wet paper in all.
  To decide the grade, if the load is truly as read: dry at least 1.4 kg of wet paper in all.
