#!/bin/sh
# Takes a census of twelve crickets that take turns, and compares it with a map of each slice.
set -eu
. "$(dirname "$0")/helpers.sh"

set --
turn=0
for place in -2,1.5 1.2,0.9 0.3,2.6 -0.8,1.1 2.1,2.2 -1.4,2.9 0.1,0.7 1.5,3.2 -0.3,1.9 2.4,1.1 \
    -2.3,2.6 0.9,1.7; do
  set -- "$@" --cricket "$place,$turn.2,$((turn + 2)).6"
  turn=$((turn + 1))
done

"$PROGRAM" simulate --out clip.wav --seconds 14.5 "$@" > /dev/null
"$PROGRAM" census clip.wav --csv census.csv > report

# The sightings are just what map lists, in the same order.
for from in $(seq 0 13); do
  to=$((from + 1))
  [ $to -lt 14 ] || to=14.5
  "$PROGRAM" map clip.wav --from "$from" --to $to > map
  table_rows map | awk -v slice="$from,$to" '{ print slice "," $2 "," $3 }'
done > listed
sed 1d census.csv | cut -d, -f1,2,4,5 | diff listed -

# No two from one slice share a row, and each row has the times of its own sightings.
sed 1d census.csv | cut -d, -f1,3 | sort | uniq -d | diff /dev/null -
sed 1d census.csv | awk -F, '
  !($3 in end) { times[$3] = $1; count++ }
  ($3 in end) && end[$3] != $1 { times[$3] = times[$3] "-" end[$3] ", " $1 }
  { end[$3] = $2 }
  END { for (singer = 1; singer <= count; singer++) print singer, times[singer] "-" end[singer] }' > sang
table_rows report | sed -E 's/^ *([0-9]+) .*   /\1 /' | diff sang -

[ "$(wc -l < sang)" -eq 12 ]

# Clips change neither the report nor the CSV, and each one's map lists the singer of its row.
"$PROGRAM" census clip.wav --csv again.csv --clips clips | diff report -
cmp census.csv again.csv
[ "$(ls -A clips | wc -l)" -eq 12 ]
table_rows report | while read -r singer x y bearing near to far _; do
  "$PROGRAM" map "clips/singer-$singer.wav" > map
  awk '{ print $2, $3, $5, $6, $7, $8 }' map | grep -qxF -- "$x $y $bearing $near $to $far" ||
    fail "singer $singer isn't in the map of its clip: $(cat map)"
done
