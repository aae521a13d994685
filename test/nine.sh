#!/bin/sh
# Compares whole reports of the built program, for a row of nine microphones.
set -eu
. "$(dirname "$0")/helpers.sh"

expect_output simulate -o singer-1.wav --seconds 2 --seed 3 --microphones 9 --noise 0.01 \
  --cricket 0.48,1.2 --cricket -2.8,0.8,1,2 << 'END'
Recorded 2 s from 9 microphones, 0.2 m apart.
  cricket at 0.48,1.2
  cricket at -2.8,0.8 from 1 to 2 s
END

# The recording has a clip's name, and neither that clip nor a CSV may replace it.
cp singer-1.wav original.wav
expect_refusal 2 census singer-1.wav --step 0.04 --clips .
expect_text err 'a clip would replace the recording'
cmp singer-1.wav original.wav
expect_refusal 2 map singer-1.wav --step 0.04 --csv ./singer-1.wav
expect_text err '--csv names the recording'
cmp singer-1.wav original.wav

# The warning about few microphones comes before the one about the step.
expect_report census singer-1.wav --step 0.04 << 'END'
2 s from 9 microphones, 0.2 m apart, filtered to 3000-7000 Hz
15,100 positions, 0.04 m apart
2 slices

Singer       x (m)       y (m)     bearing     distance (m)   sang (s)
     1        0.48        1.20        21.8     1.21 to 1.39   0-2
     2       -2.80        0.84       -73.3     1.92 or more   1-2
Bearings are in degrees right of straight ahead, from the middle of the row.
Any distance in a singer's range fits its sound to within 1 dB.

With under ten working microphones, singers are often missed or misplaced.
The step is over half a wavelength, so a singer near the row can fall between
positions and be misplaced. A smaller --step is more reliable.
END

# Both crickets sing above this band, in every slice.
expect_report census singer-1.wav --low 1000 --high 2500 --from 0.5 --slice 0.5 << 'END'
1.5 s from 9 microphones, 0.2 m apart, filtered to 1000-2500 Hz
60,200 positions, 0.02 m apart
3 slices

No singer stands out from the noise.

A sound outside the band was left off the list. (0.5-2 s)
With under ten working microphones, singers are often missed or misplaced.
END

# The first cricket alone, on a small map that's made both ways.
expect_report map singer-1.wav --to 0.2 --width 2 --depth 1.6 --check << 'END'
0.2 s from 9 microphones, 0.2 m apart, filtered to 3000-7000 Hz
8,080 positions, 0.02 m apart

        |          ...              .::-.             :.  .::...      |
    1.5 |          ...             ..:--              ..:.:::         |
        |          ...              .---             ..:=.::          |
        |           ...              -=-             .=++..           |
        |             ...            .--.             %%=..           |
        |               ..            .-:.           +@=.             |
        |               ..            .--.           1@.            ..|
        |                .             :::         .-%+            ...|
        |                              ..:.       .:-+            .:: |
      1 |                   .            :..    . :.:..          .::  |
        |.                  .             ::.  .. .  .          ...   |
        |.    .             ..            :.-.:.               .::.   |
        |                   .. .         .. = -               .:::    |
        |                      ..        .  :.:.              ::      |
        |                      .:.      .     :..          .:.:       |
        |                      ... ::  .      :. .      .. :.         |
    0.5 |                          .:. .          .     : ::         .|
        |                        .   .   .        .  ::.:           ..|
        |                   .    .   .   ..        : .- . .       ....|
        |                   .            .:   .   -.. :    .  .   .   |
        |                                    :-=: -   .       .       |
        |                              .  . :::=: ...    . .. .       |
        |                            .:. :: . .  ..  .. . .           |
        |                      .. .  .:- .. ::  ..  ... ..            |
      0 +------o-----o-----o-----o-----o-----o-----o-----o-----o------+
        -1            -0.5             0             0.5             1
Metres, with o for a microphone.
Power: 1 [ .:-=+*#%@] 8.6 times that of sound that doesn't line up

Singer       x (m)       y (m)  level (dB)     bearing   distance (m)
     1        0.48        1.20         0.0        21.8   1.21 to 1.39
Bearings are in degrees right of straight ahead, from the middle of the row.
Any distance in a singer's range fits its sound to within 1 dB.

With under ten working microphones, singers are often missed or misplaced.
END
expect_text err 'The maps agree exactly'
