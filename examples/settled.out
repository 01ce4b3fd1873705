SETTLEMENT TICKET
Load      WP-1042, Northside Recycling
Contract  Mixed paper

Weighing                     Reading  Scale    Step
loaded                      31240 kg  bridge  20 kg
empty                       13080 kg  bridge  20 kg
sorted                         50 kg  floor   100 g
contaminant (plastic film)     620 g  bench     1 g
contaminant (cans)             310 g  bench     1 g
wet (front bale)               250 g  bench     1 g
dry (front bale)               223 g  bench     1 g
wet (rear bale)                300 g  bench     1 g
dry (rear bale)                266 g  bench     1 g

Measure        As read    Lowest   Highest  Grade
contaminants   1.8600%   1.8561%   1.8639%  fair
moisture      11.0909%  10.7468%  11.4338%  damp

Net load           18,160 kg
Less contaminants     363 kg  2% of 18,160 kg
Less moisture         355 kg  2% of 17,797 kg
Payable            17,442 kg  17.442 t

The scales' steps put the payable weight between 17,423 kg and 17,461 kg.
