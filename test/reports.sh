#!/bin/sh
# Compares the built program's list of singers with the one that's expected, line by line.
set -eu
. "$(dirname "$0")/helpers.sh"

# Simulates with the given options, and reads the expected lines from standard input. The first has
# to match exactly, and the others to within 5 cm and 1 dB.
expect_list() {
  cat > expected
  "$PROGRAM" simulate --out clip.wav "$@" > /dev/null
  "$PROGRAM" map clip.wav > report
  table_rows report > listed
  awk '
    FILENAME == "expected" { count++; line[count] = $0; x[count] = $2; y[count] = $3; level[count] = $4; next }
    { found++ }
    found == 1 && $0 != line[1] { is_wrong = 1 }
    ($2 - x[found]) ^ 2 + ($3 - y[found]) ^ 2 > 0.05 ^ 2 || ($4 - level[found]) ^ 2 > 1 { is_wrong = 1 }
    END { exit is_wrong || found != count }' expected listed ||
    { echo "from $*, expected:"; cat expected; echo "but got:"; cat listed; exit 1; }
}

# A faint cricket, almost in line with a louder one.
expect_list --cricket -0.5,0.24 --cricket 0.6,1.2 --cricket 1.6,3.6 << 'END'
     1       -0.50        0.24         0.0       -64.4   0.54 to 0.57
     2        0.60        1.20        -8.1        26.6   1.30 to 1.38
     3        1.60        3.58       -17.4        24.1   3.69 to 4.16
END

# In each of these, three crickets leak into the estimates of each other's songs.
expect_list --seed 83 << 'END'
     1       -0.48        1.52         0.0       -17.5   1.53 to 1.66
     2       -1.62        1.32        -3.0       -50.8   2.03 to 2.17
     3       -0.20        1.82        -5.4        -6.3   1.78 to 1.96
END

expect_list --seed 144 << 'END'
     1        0.92        2.24         0.0        22.3   2.33 to 2.57
     2        1.72        1.94        -3.3        41.6   2.44 to 2.72
     3       -0.02        2.68        -5.8        -0.4   2.52 to 2.82
END

expect_list --seed 5 << 'END'
     1       -0.86        2.08         0.0       -22.5   2.12 to 2.34
     2        0.60        2.58        -2.8        13.1   2.52 to 2.78
     3        0.08        2.52        -4.3         1.8   2.38 to 2.60
END
