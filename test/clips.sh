#!/bin/sh
# Saves clips of a census with the built program, and compares whole reports of their maps.
set -eu
. "$(dirname "$0")/helpers.sh"

# The first singer's middle sighting is its last, and the third's is in the long last slice.
expect_output simulate -o c.wav --seconds 4.5 --seed 6 --cricket 0.98,1.48,0,0.8 \
  --cricket 1.02,1.52,1,1.8 --cricket 1,1.5,2,2.8 --cricket -1.2,2.2,3.1,9 \
  --cricket -0.2,0.9,1,3.8 << 'END'
Recorded 4.5 s from 16 microphones, 0.2 m apart.
  cricket at 0.98,1.48 from 0 to 0.8 s
  cricket at 1.02,1.52 from 1 to 1.8 s
  cricket at 1,1.5 from 2 to 2.8 s
  cricket at -1.2,2.2 from 3.1 to 9 s
  cricket at -0.2,0.9 from 1 to 3.8 s
END

expect_report census c.wav --clips june/clips << 'END'
4.5 s from 16 microphones, 0.2 m apart, filtered to 3000-7000 Hz
60,200 positions, 0.02 m apart
4 slices

Singer       x (m)       y (m)     bearing     distance (m)   sang (s)
     1        1.00        1.50        33.7     1.75 to 1.88   0-3
     2       -0.20        0.90       -12.5     0.89 to 0.96   1-4.5
     3       -1.20        2.20       -28.6     2.41 to 2.63   3-4.5
Bearings are in degrees right of straight ahead, from the middle of the row.
Any distance in a singer's range fits its sound to within 1 dB.

END

expect_report map june/clips/singer-1.wav << 'END'
1 s from 16 microphones, 0.2 m apart, filtered to 3000-7000 Hz
60,200 positions, 0.02 m apart

      4 |         .            . .. ..    .  .  . ..                   ....|
        |                     .  ..       .  .   .                    ...  |
        |                     .   ..      . ..  ..                  ...    |
        |                         ..        .   .. .               ..      |
        |                          ..      ..                   ...    .   |
      3 |                          ..  ..  .                   ..    ...   |
        |                           .. :.                     ..   .       |
        |     .    .                   =:                      ..          |
        |      ...                     -:                     ..           |
        |        ...                   :..                 ....            |
        |         ....               .  . .         ..    ....             |
      2 |            ....  ...      ..    . ..    ...  ....                |
        |               .   ::.     ..    . .     .  ...                   |
        |                     .   ...      ....     2=.                    |
        |                         .:.      ...     .-.                     |
        |                          :.      ..                              |
      1 |                          .  .@:   .   .                          |
        |                          ..  1:  .                               |
        |                           ..    :..                              |
        |                            ..  ..  ..                            |
        |                              :                                   |
        |                              .. .                                |
      0 +----------------o-o-o--o-o-o-o-o--o-o-o-o-o--o-o-o----------------+
        -3         -2         -1          0         1          2          3
Metres, with o for a microphone.
Power: 1 [ .:-=+*#%@] 10.2 times that of sound that doesn't line up

Singer       x (m)       y (m)  level (dB)     bearing   distance (m)
     1       -0.20        0.90         0.0       -12.5   0.89 to 0.96
     2        1.00        1.50        -4.6        33.7   1.75 to 1.88
Bearings are in degrees right of straight ahead, from the middle of the row.
Any distance in a singer's range fits its sound to within 1 dB.

END

# The samples are those of the third second, after a header of 44 bytes.
second=$((48000 * 16 * 2))
tail -c +45 june/clips/singer-1.wav > samples
tail -c +$((45 + 2 * second)) c.wav | head -c $second | cmp - samples

# A census of two singers replaces their clips, and leaves the third.
expect_report census c.wav --from 2.25 --to 3 --slice 0.3 --step 0.04 --clips june/clips << 'END'
0.75 s from 16 microphones, 0.2 m apart, filtered to 3000-7000 Hz
15,100 positions, 0.04 m apart
2 slices

Singer       x (m)       y (m)     bearing     distance (m)   sang (s)
     1       -0.20        0.88       -12.8     0.88 to 0.96   2.25-3
     2        1.00        1.48        34.0     1.72 to 1.84   2.25-3
Bearings are in degrees right of straight ahead, from the middle of the row.
Any distance in a singer's range fits its sound to within 1 dB.

The step is over half a wavelength, so a singer near the row can fall between
positions and be misplaced. A smaller --step is more reliable.
END

expect_report map june/clips/singer-1.wav --step 0.04 << 'END'
0.3 s from 16 microphones, 0.2 m apart, filtered to 3000-7000 Hz
15,100 positions, 0.04 m apart

      4 |         .              ..               .          .         ....|
        |                  .  .   .       ..     ..                   ..   |
        |                         ..      . ..   .                  ...    |
        |                          .        .   ..                         |
        |                          ..      ..                   ..     .   |
      3 |                           .   .  .                   ..      .   |
        |                           .  .:  .                  ..    .      |
        |      .                       .=                       .          |
        |      . .                      -                     ..           |
        |        ....                  .:                   ...            |
        |          ....              .  . .         ..    ....             |
      2 |            ...   ..       ..    ....     ..   ..                 |
        |                   .:.     ..    ...     .  ....                  |
        |                     .     .      . ..     2=.                    |
        |                         .:.      ....    .:.                     |
        |                          ..      ..                              |
      1 |                          .   :@      .                           |
        |                           .  1@  .                               |
        |                           .:    .:                               |
        |                             .       .                            |
        |                               :                                  |
        |                              ..  .                               |
      0 +----------------o-o-o--o-o-o-o-o--o-o-o-o-o--o-o-o----------------+
        -3         -2         -1          0         1          2          3
Metres, with o for a microphone.
Power: 1 [ .:-=+*#%@] 9.7 times that of sound that doesn't line up

Singer       x (m)       y (m)  level (dB)     bearing   distance (m)
     1       -0.20        0.88         0.0       -12.8   0.88 to 0.96
     2        1.00        1.48        -4.4        34.0   1.72 to 1.84
Bearings are in degrees right of straight ahead, from the middle of the row.
Any distance in a singer's range fits its sound to within 1 dB.

The step is over half a wavelength, so a singer near the row can fall between
positions and be misplaced. A smaller --step is more reliable.
END

expect_report map june/clips/singer-3.wav << 'END'
1.5 s from 16 microphones, 0.2 m apart, filtered to 3000-7000 Hz
60,200 positions, 0.02 m apart

      4 |        ..                 ..    .  .              ..         ....|
        |          .       .      . ..    .  .                       ....  |
        |                         ....    . ..     ..              ....    |
        |                         .. .    . .      .              ...      |
        |                          ... ..  ..                   ...        |
      3 |                          ......  .                   .           |
        |                            ..::                                  |
        |     .          ..           .=:                                  |
        |      ...        ...         .-:                                  |
        |        ...       .2:         :..                                 |
        |         ....      --.      .    .         .                      |
      2 |            ..    .....    ..    .       ..                       |
        |                   ::.     ..    . .    ...                       |
        |                    ..   .::      ....                            |
        |                         .:.      :..                             |
        |                         .:.      ..                              |
      1 |                          .  .@:   .                              |
        |                              1:  .                               |
        |                           ..    :.                               |
        |                         .   .   .  .                             |
        |                             .:                                   |
        |                            . ....                                |
      0 +----------------o-o-o--o-o-o-o-o--o-o-o-o-o--o-o-o----------------+
        -3         -2         -1          0         1          2          3
Metres, with o for a microphone.
Power: 1 [ .:-=+*#%@] 11.2 times that of sound that doesn't line up

Singer       x (m)       y (m)  level (dB)     bearing   distance (m)
     1       -0.20        0.90         0.0       -12.5   0.89 to 0.96
     2       -1.20        2.20        -6.3       -28.6   2.41 to 2.63
Bearings are in degrees right of straight ahead, from the middle of the row.
Any distance in a singer's range fits its sound to within 1 dB.

END

echo 'Warm and still.' > notes.txt
expect_refusal 1 census c.wav --clips notes.txt
expect_refusal 2 map c.wav --clips june/clips
[ "$(cat notes.txt)" = 'Warm and still.' ]
[ "$(ls -A june/clips)" = "$(printf 'singer-%s.wav\n' 1 2 3)" ]
