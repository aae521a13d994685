#!/bin/sh
# Compares whole reports with those that are expected, for sounds that don't belong in the table.
set -eu
. "$(dirname "$0")/helpers.sh"

# A cricket that's well beyond the map.
"$PROGRAM" simulate -o a.wav --cricket 0,8 > /dev/null
expect_report map a.wav << 'END'
1 s from 16 microphones, 0.2 m apart, filtered to 3000-7000 Hz
60,200 positions, 0.02 m apart

      4 |           .. ..----:.    .:. . .... .-.    .:----:.....          |
        |            .. ..::--:.   ...  :...:  ..    :--::... .            |
        |                ....:::.....  .  : .  .. ..::-:....               |
        |                  . .:--::..  .    .  ..:::=::...                 |
        |.                    .:---.. . .   .   .----:  .                 .|
      3 |=:.                   .:-=-:.    .   .:-==-... .                :-|
        |++-:.                 .:--=-:..    . .:--=:.                  :-=+|
        |+++=-:.               .:-:::=:: ..  :=::---.                :-=+++|
        |+++++=-:.             ..--.:-:-- :-.-:::--:.             .:-==++++|
        |==++=+==-:.           .:-..::=--==--:=::.-::           ..-===++++=|
        | :-=+=====-:..         .. :.::=-**--.::: .:.         .:-=====++-:.|
      2 |   :-======---:.     . . .. :--*-@*.-:..  . .     .:--=======-:.  |
        |     .::--=-=----..  .   . :::+:=+:+::....      .:-=====--::.     |
        |        ..::--=--:-.:..   .:-.-:==:-.- :    .::---==---:...       |
        |           ..:------=::.::.- -.-.--.- - : :.-==-----:..           |
        |              ..::--=---:-:-.-.: --.- -:-:---=---:..              |
      1 |                  ..-:-:=:=.- : ::.: -.=:+:-:=:.                  |
        |                    : :.+:=:=:--==::--==-=:: .                    |
        |                       : ::.---=+@++--.:..:                       |
        |                    .   . :.--+=**:+:-.: .   .                    |
        |                       . ....:.:.: :.:. . .                       |
        |                     .                      .                     |
      0 +----------------o-o-o--o-o-o-o-o--o-o-o-o-o--o-o-o----------------+
        -3         -2         -1          0         1          2          3
Metres, with o for a microphone.
Power: 1 [ .:-=+*#%@] 2.1 times that of sound that doesn't line up

No singer stands out inside the map.

Something sings beyond the map, on a bearing of 0 degrees.
END

# Its sound fits the back of a larger map to within 1 dB.
expect_report map a.wav --width 16 --depth 7.6 << 'END'
1 s from 16 microphones, 0.2 m apart, filtered to 3000-7000 Hz
304,380 positions, 0.02 m apart

        |                   :--:         @1         :--:                   |
        |                    :==.        ##         ==-                    |
        |                     -=-        =+.       -=-                     |
      6 |                     .-=:      .::.      :--.                     |
        |                      .--:     .::.     .--:                      |
        |            ..         .::.    ....    .:::                       |
        |            ....        ....   .  .   ....        ...             |
      4 |             .....        ..          ..        .....             |
        |               .....                          .....               |
        |                 .....       ..    ..        .....                |
        |                  .....       ..  ...      .....                  |
      2 |                    .....      ..:.      .....                    |
        |                       .....    .:.    ....                       |
        |                           ..... . .....                          |
        |                             ....:...                             |
        |                               ....                               |
      0 +--------------------------oooooooooooooo--------------------------+
                    -5                    0                   5
Metres, with o for a microphone.
Power: 1 [ .:-=+*#%@] 4.7 times that of sound that doesn't line up

Singer       x (m)       y (m)  level (dB)     bearing   distance (m)
     1        0.00        7.58         0.0         0.0   7.07 to 9.53
Bearings are in degrees right of straight ahead, from the middle of the row.
Any distance in a singer's range fits its sound to within 1 dB.

END

# One cricket inside the map, and two beyond it.
"$PROGRAM" simulate -o a.wav --cricket -1,2 --cricket 3.1,9 --cricket -5.03,6 --noise 0.005 > /dev/null
expect_report map a.wav << 'END'
1 s from 16 microphones, 0.2 m apart, filtered to 3000-7000 Hz
60,200 positions, 0.02 m apart

      4 | .....    .                ...                                    |
        |  ......  .                 ...                                   |
        |    .......                 ...                                   |
        |      ......                 ...                                  |
        |        .....                 ..                                  |
      3 |         ......               ...                                 |
        |          ..... .             ...                                 |
        |               .....          ..                                  |
        |                 .:....       ..                                  |
        |                  .::-:       ...                                 |
        |                    :@@       ..                                  |
      2 |                     #1-      ..                                  |
        |              .       :-..   ..                                   |
        |              ..        ......                                    |
        |               ..          .:.                                    |
        |                ...       .. .                                    |
      1 |                 ...             .                                |
        |                   ...                                            |
        |                     .:.       .                                  |
        |                        ....                                      |
        |                         ..: ...                                  |
        |                     ..       ..                                  |
      0 +----------------o-o-o--o-o-o-o-o--o-o-o-o-o--o-o-o----------------+
        -3         -2         -1          0         1          2          3
Metres, with o for a microphone.
Power: 1 [ .:-=+*#%@] 13.4 times that of sound that doesn't line up

Singer       x (m)       y (m)  level (dB)     bearing   distance (m)
     1       -1.00        2.00         0.0       -26.6   2.15 to 2.33
Bearings are in degrees right of straight ahead, from the middle of the row.
Any distance in a singer's range fits its sound to within 1 dB.

Something sings beyond the map, on a bearing of -40 degrees.
Something sings beyond the map, on a bearing of 19 degrees.
END

# All three sing above this band.
expect_report map a.wav --low 1000 --high 2500 << 'END'
1 s from 16 microphones, 0.2 m apart, filtered to 1000-2500 Hz
60,200 positions, 0.02 m apart

      4 | .. ..                      ..                                    |
        |  ......                    ...                                   |
        |    .......                  ..                                   |
        |      ......                 ...                                  |
        |        .....                 ..                                  |
      3 |        .......               ...                                 |
        |          ..... .             ...                                 |
        |               .....          ...                                 |
        |                 .:....       ..                                  |
        |                  .::-:       ...                                 |
        |                    :@@       .:                                  |
      2 |                     #@-      ..                                  |
        |              .       --..   ..                                   |
        |              ..        ......                                    |
        |               ..          .:.                                    |
        |                ..        ....                                    |
      1 |                 ...             .                                |
        |                   ...                                            |
        |                     .:.       .                                  |
        |                        ....                                      |
        |                         ..: ...                                  |
        |                     ..       ..                                  |
      0 +----------------o-o-o--o-o-o-o-o--o-o-o-o-o--o-o-o----------------+
        -3         -2         -1          0         1          2          3
Metres, with o for a microphone.
Power: 1 [ .:-=+*#%@] 12.2 times that of sound that doesn't line up

No singer stands out from the noise.

A sound outside the band was left off the list.
END

# Simulates with the options in $1, and maps with those in $2. All of the sound is outside that band.
expect_only_mention() {
  "$PROGRAM" simulate -o a.wav $1 > /dev/null
  "$PROGRAM" map a.wav $2 | sed '1,/^Power/d; /^Distance gets vague/,$d' > start
  printf '\n%s\n\n%s\n' 'No singer stands out from the noise.' \
    'A sound outside the band was left off the list.' | diff - start
}

# With next to no noise, a song's faint spill stands out, and so does the filter's first ring.
expect_only_mention '--seed 7 --seconds 0.1 --noise 0.001 --cricket -8.13,10.02 --cricket -0.81,0.51' \
  '--low 1000 --high 2500'
expect_only_mention '--seconds 0.05 --noise 0 --tone 1.63,2.84' '--low 7400 --high 8000'
