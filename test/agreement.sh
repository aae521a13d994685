#!/bin/sh
# Compares the vector map with the plain one at full size, on the processor's real instructions.
set -eu
. "$(dirname "$0")/helpers.sh"

# Simulates with the options in $1, and maps with those in $2.
expect_agreement() {
  "$PROGRAM" simulate --out clip.wav $1 > /dev/null
  expect_exit 0 "$PROGRAM" map clip.wav --check $2
  expect_text err 'The maps agree exactly'
}

# The spec's size: a second from sixteen microphones, and several thousand positions.
expect_agreement "--seed 4" "--step 0.08"
expect_text out '3,800 positions'

# The plain map takes over a hundred times as long. If the times are alike, one method made both.
awk '{ exit !($12 > 4 * $7) }' err || fail "the plain map was as quick as the vector one"

# A distant tone is equally loud in every channel, so the 16-bit sum is as full as it gets.
expect_agreement "--tone 0,9000 --noise 0 --seconds 0.1" "--width 0.001 --depth 9000 --step 100"

# A tone like that, on a map that's large enough to be walked.
expect_agreement "--tone 0,9000 --noise 0 --seconds 0.3 --spacing 0.02" "--spacing 0.02 --step 0.1"

# More positions than are handled at once.
expect_agreement "--microphones 3 --seconds 0.002" "--step 0.006"

# The fewest and the most microphones.
expect_agreement "--microphones 3 --seconds 0.013" "--step 0.04"
expect_agreement "--microphones 256 --spacing 0.02 --seconds 0.05" "--spacing 0.02 --step 0.3"
