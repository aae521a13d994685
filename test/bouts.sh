#!/bin/sh
# Compares whole reports of the built program, for crickets that sing in bouts.
set -eu
. "$(dirname "$0")/helpers.sh"

# One cricket sings throughout, one in two bouts, one in the middle, and one beyond the map.
expect_output simulate -o a.wav --seconds 4.5 --seed 1 --cricket -1,2 --cricket 0.8,1.2,0,0.8 \
  --cricket 0.41,3.3,1.1,2.7 --cricket 0.8,1.2,3.2,9 --cricket -5,6,2,9 << 'END'
Recorded 4.5 s from 16 microphones, 0.2 m apart.
  cricket at -1,2
  cricket at 0.8,1.2 from 0 to 0.8 s
  cricket at 0.41,3.3 from 1.1 to 2.7 s
  cricket at 0.8,1.2 from 3.2 to 9 s
  cricket at -5,6 from 2 to 9 s
END

expect_report census a.wav << 'END'
4.5 s from 16 microphones, 0.2 m apart, filtered to 3000-7000 Hz
60,200 positions, 0.02 m apart
4 slices

Singer       x (m)       y (m)     bearing     distance (m)   sang (s)
     1        0.80        1.20        33.7     1.40 to 1.49   0-1, 3-4.5
     2       -1.00        2.00       -26.6     2.15 to 2.33   0-4.5
     3        0.40        3.24         7.0     3.14 to 3.57   1-3
Bearings are in degrees right of straight ahead, from the middle of the row.
Any distance in a singer's range fits its sound to within 1 dB.

Something sings beyond the map, on a bearing of -40 degrees. (2-4.5 s)
END

expect_report map a.wav --from 1 --to 2 << 'END'
1 s from 16 microphones, 0.2 m apart, filtered to 3000-7000 Hz
60,200 positions, 0.02 m apart

      4 | .....                      ..                                    |
        |  ......                    ..       ..                           |
        |    ..... .          ..      ..      -:                           |
        |      ......         ..      ...     -.                           |
        |         ....         ..      ..     2                            |
      3 |          ....        ..      ..    .:                            |
        |          ..  .      ...      ..    .                             |
        |               ....  ..       ..                                  |
        |                  .....       ..                                  |
        |                   ::-:       ...                                 |
        |                    :@@       ..                                  |
      2 |             ..      *1-     .:.                                  |
        |              ..      :-.    ::                                   |
        |              ..        .......                                   |
        |               ..          .:.                                    |
        |                ...       .                                       |
      1 |                 ...             .. . .                           |
        |                   ...            .                               |
        |                     .:.     ..                                   |
        |                .       ...: .                                    |
        |                  .  .   ..: ...                                  |
        |                     ...      ..                                  |
      0 +----------------o-o-o--o-o-o-o-o--o-o-o-o-o--o-o-o----------------+
        -3         -2         -1          0         1          2          3
Metres, with o for a microphone.
Power: 1 [ .:-=+*#%@] 9.4 times that of sound that doesn't line up

Singer       x (m)       y (m)  level (dB)     bearing   distance (m)
     1       -1.00        2.00         0.0       -26.6   2.15 to 2.33
     2        0.40        3.24        -4.4         7.0   3.14 to 3.57
Bearings are in degrees right of straight ahead, from the middle of the row.
Any distance in a singer's range fits its sound to within 1 dB.

END

expect_report census a.wav --from 0.5 --to 2 --slice 0.4 --step 0.04 << 'END'
1.5 s from 16 microphones, 0.2 m apart, filtered to 3000-7000 Hz
15,100 positions, 0.04 m apart
3 slices

Singer       x (m)       y (m)     bearing     distance (m)   sang (s)
     1        0.80        1.20        33.7     1.40 to 1.49   0.5-0.9
     2       -1.00        2.00       -26.6     2.15 to 2.33   0.5-2
     3        0.40        3.24         7.0     3.14 to 3.57   1.3-2
Bearings are in degrees right of straight ahead, from the middle of the row.
Any distance in a singer's range fits its sound to within 1 dB.

The step is over half a wavelength, so a singer near the row can fall between
positions and be misplaced. A smaller --step is more reliable.
END

expect_refusal 2 census a.wav --to 4.6

# Three crickets on one bearing take turns, and two of them are close enough to become one singer.
expect_output simulate -o b.wav --seconds 4 --seed 2 --cricket 0.5,1,0,0.8 --cricket 1.5,3,1,1.8 \
  --cricket 1.54,3.06,3,3.8 --cricket -1.5,2.5,3,3.8 << 'END'
Recorded 4 s from 16 microphones, 0.2 m apart.
  cricket at 0.5,1 from 0 to 0.8 s
  cricket at 1.5,3 from 1 to 1.8 s
  cricket at 1.54,3.06 from 3 to 3.8 s
  cricket at -1.5,2.5 from 3 to 3.8 s
END

expect_report census b.wav << 'END'
4 s from 16 microphones, 0.2 m apart, filtered to 3000-7000 Hz
60,200 positions, 0.02 m apart
4 slices

Singer       x (m)       y (m)     bearing     distance (m)   sang (s)
     1        0.50        1.00        26.6     1.09 to 1.15   0-1
     2        1.52        3.04        26.6     3.17 to 3.54   1-2, 3-4
     3       -1.52        2.54       -30.9     2.76 to 3.08   3-4
Bearings are in degrees right of straight ahead, from the middle of the row.
Any distance in a singer's range fits its sound to within 1 dB.

END

# The second slice holds only the last few milliseconds of a chirp.
expect_output simulate -o one.wav --seconds 2 --seed 64 --noise 0.03 --cricket 0.8,1.2,0,1 << 'END'
Recorded 2 s from 16 microphones, 0.2 m apart.
  cricket at 0.8,1.2 from 0 to 1 s
END

expect_report census one.wav << 'END'
2 s from 16 microphones, 0.2 m apart, filtered to 3000-7000 Hz
60,200 positions, 0.02 m apart
2 slices

Singer       x (m)       y (m)     bearing     distance (m)   sang (s)
     1        0.80        1.20        33.7     1.40 to 1.49   0-1
Bearings are in degrees right of straight ahead, from the middle of the row.
Any distance in a singer's range fits its sound to within 1 dB.

END
