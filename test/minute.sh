#!/bin/sh
# Maps a minute of six crickets. The list is the one that the program gave before it was tuned, when
# it mapped every position again after each subtraction.
set -eu
. "$(dirname "$0")/helpers.sh"

"$PROGRAM" simulate --out clip.wav --seconds 60 --random 6 --seed 2 > /dev/null
"$PROGRAM" map clip.wav > report
table_rows report > listed
diff - listed << 'END'
     1        0.58        1.10         0.0        27.8   1.22 to 1.29
     2        0.74        1.14        -1.3        33.0   1.32 to 1.41
     3        0.98        1.46        -4.6        33.9   1.69 to 1.81
     4       -1.28        2.42        -7.6       -27.9   2.58 to 2.91
     5        0.46        2.46        -8.9        10.6   2.36 to 2.55
     6       -1.60        2.36       -11.2       -34.1   2.77 to 3.00
END
