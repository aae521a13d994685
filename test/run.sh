#!/bin/sh
# Tests the output and exit codes of the built program, $PROGRAM. It runs in an empty folder.
set -eu
. "$(dirname "$0")/helpers.sh"

expect_exit 0 "$PROGRAM" simulate --out meadow.wav --cricket 0.5,1
expect_text out 'cricket at 0.5,1'
[ "$(wc -c < meadow.wav)" -eq $((44 + 16 * 48000 * 2)) ]

# A second from sixteen microphones, over the default map.
expect_exit 0 "$PROGRAM" map meadow.wav --csv meadow.csv
expect_text out '60,200 positions'
expect_text out 'ghost peaks'
[ "$(wc -l < meadow.csv)" -eq 60201 ]
sort -t, -k3 -n meadow.csv | tail -n 1 > strongest
expect_text strongest '0.5000,1.0000,'

# A link to the recording is still the recording.
cp meadow.wav original.wav
ln -s meadow.wav link.csv
expect_refusal 2 map meadow.wav --step 0.5 --csv link.csv
expect_refusal 2 census meadow.wav --step 0.5 --csv link.csv
mkdir linked
ln meadow.wav linked/singer-1.wav
expect_refusal 2 census meadow.wav --step 0.1 --clips linked
ln -sf ../meadow.wav linked/singer-1.wav
expect_refusal 1 census meadow.wav --step 0.1 --clips linked
cmp meadow.wav original.wav

# A clip doesn't replace a CSV that a link has led to its name.
ln -s new/singer-1.wav ahead.csv
expect_refusal 2 census meadow.wav --step 0.1 --clips new --csv ahead.csv
expect_text ahead.csv 'from,to,singer'

# A census that's refused makes no folder, and nor does one with an empty table.
expect_refusal 2 census meadow.wav --step 0.1 --clips unmade/clips --csv link.csv
expect_exit 0 "$PROGRAM" simulate --out far.wav --cricket -5,6
expect_exit 0 "$PROGRAM" census far.wav --clips unmade/clips
expect_text out 'beyond the map, on a bearing'
[ ! -e unmade ]

# A long row, on a map that's large enough to be walked. At 7.5 m apart, the delays are just short
# enough for that, and at 10 m they aren't.
for spacing in 7.5 10; do
  expect_exit 0 "$PROGRAM" simulate --out long.wav --spacing $spacing
  expect_exit 0 "$PROGRAM" map long.wav --spacing $spacing --width 200 --depth 100 --step 0.8
  expect_text out '31,375 positions'
done

expect_refusal 1 map meadow.csv
expect_text err "isn't a WAV file"

# The recorder stopped before it could finish the header, which counts only the first millisecond,
# or the first ten.
for seconds in 0.001 0.01; do
  expect_exit 0 "$PROGRAM" simulate --out start.wav --seconds $seconds
  { head -c 44 start.wav; tail -c +45 meadow.wav; } > unfinished.wav
  expect_refusal 1 map unfinished.wav
  expect_text err 'longer than its header says'
  expect_refusal 1 census unfinished.wav --to 0.001
  expect_text err 'longer than its header says'
done

expect_refusal 1 simulate --out missing/meadow.wav
expect_text err 'no such file or folder'

# Standard output is on a full disk.
if [ -c /dev/full ]; then
  for command in 'simulate --out full.wav' 'map meadow.wav' 'census meadow.wav' --help 'simulate --help'; do
    expect_exit 1 sh -c '"$PROGRAM" $1 > /dev/full' sh "$command"
    expect_text err 'the disk is full'
  done
fi

expect_exit 0 "$PROGRAM" --help
expect_text out usage
