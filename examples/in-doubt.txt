load WP-1043, Harbor Salvage

scale bridge  step 20 kg
scale floor   step 100 g
scale spring  step 5 g
scale bench   step 1 g

loaded       29860 kg  on bridge
empty        12940 kg  on bridge

sorted       50 kg     on floor
contaminant  340 g     on bench

wet          250 g     on spring
dry          221 g     on bench
