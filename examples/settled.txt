load WP-1042, Northside Recycling

scale bridge  step 20 kg
scale floor   step 100 g
scale bench   step 1 g

loaded       31240 kg  on bridge
empty        13080 kg  on bridge

sorted       50 kg     on floor
contaminant  620 g     on bench  plastic film
contaminant  310 g     on bench  cans

wet          250 g     on bench  front bale
dry          223 g     on bench  front bale
wet          300 g     on bench  rear bale
dry          266 g     on bench  rear bale
