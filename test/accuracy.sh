#!/bin/sh
# Places crickets, and checks where the built program finds them with its default row and map.
set -eu
. "$(dirname "$0")/helpers.sh"

# Simulates with the options after the first two. The report has to list just the places in $1, in
# any order, each within $2 metres.
expect_singers() {
  places=$1
  tolerance=$2
  shift 2
  "$PROGRAM" simulate --out clip.wav "$@" > /dev/null
  "$PROGRAM" map clip.wav > report
  table_rows report | awk -v places="$places" -v tolerance="$tolerance" '
    { found++; x[found] = $2; y[found] = $3 }
    END {
      count = split(places, place, " ")
      if (found + 0 != count) exit 1
      for (i = 1; i <= count; i++) {
        split(place[i], at, ",")
        is_found = 0
        for (j = 1; j <= found; j++) {
          if ((x[j] - at[1]) ^ 2 + (y[j] - at[2]) ^ 2 <= tolerance ^ 2) is_found = 1
        }
        if (!is_found) exit 1
      }
    }' || fail "expected singers at '$places' from: $*: $(cat report)"
}

# A lone, clear chirp, all over the ground in front of the row. Most of these are between positions.
seed=0
for x in -1.5 -1.07 -0.61 0.01 0.333 0.9 1.49; do
  for y in 0.2 0.41 0.755 1.13 1.5; do
    seed=$((seed + 1))
    expect_singers "$x,$y" 0.1 --cricket "$x,$y" --seconds 0.05 --noise 0.02 --seed $seed
  done
done

# Each of these falls between positions, and a ghost over 10 cm away is the strongest on the map.
for case in 1.271,0.201:806 1.482,0.215:630 1.274,0.244:1649 1.253,0.214:939 -1.475,0.206:2922; do
  place=${case%:*}
  expect_singers "$place" 0.1 --cricket "$place" --seconds 0.05 --noise 0.02 --seed "${case#*:}"
done

# Noise alone.
for seconds in 0.01 0.1 1; do
  expect_singers "" 0 --random 0 --seconds $seconds
done

# A cricket that's fainter than the noise at every microphone.
expect_singers "0.5,1" 0.1 --cricket 0.5,1 --noise 1.5

# A far cricket that's fainter than a near one's ghosts.
expect_singers "-0.7,0.3 1.2,3.1" 0.2 --cricket -0.7,0.3 --cricket 1.2,3.1 --seconds 0.4

# Four at once, of which two are nearly in line.
expect_singers "-1.5,2 0.2,0.9 0.5,2.4 1.7,1.5" 0.15 --seconds 0.4 \
  --cricket -1.5,2 --cricket 0.2,0.9 --cricket 0.5,2.4 --cricket 1.7,1.5

# Far from the row, off its ends and even just beyond the map, the range has the true distance.
for place in 0.3,3.9 -2.5,3.3 2.8,0.35 -2.2,0.25 0.5,4.2; do
  "$PROGRAM" simulate --out clip.wav --cricket "$place" --seconds 0.05 --noise 0.02 > /dev/null
  "$PROGRAM" map clip.wav > report
  awk -v place="$place" '
    BEGIN { split(place, at, ","); distance = sqrt(at[1] ^ 2 + at[2] ^ 2) }
    /^Singer/ { getline; is_within = $6 <= distance && ($7 == "or" || distance <= $8) }
    END { exit !is_within }' report || fail "the range misses $place: $(cat report)"
done
