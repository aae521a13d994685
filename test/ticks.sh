#!/bin/sh
# Takes a census of ticks of 2400-7000 Hz. They're mostly in the band, so they have to be listed.
set -eu
. "$(dirname "$0")/helpers.sh"

cp "$(dirname "$0")/ticks.wav" .
expect_report census ticks.wav << 'END'
0.041 s from 16 microphones, 0.2 m apart, filtered to 3000-7000 Hz
60,200 positions, 0.02 m apart
1 slice

Singer       x (m)       y (m)     bearing     distance (m)   sang (s)
     1        0.80        1.18        34.1     1.38 to 1.45   0-0.041
Bearings are in degrees right of straight ahead, from the middle of the row.
Any distance in a singer's range fits its sound to within 1 dB.

END
