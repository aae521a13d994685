# Notes

## Open questions
- The spec doesn't say whether a recording is a file. Here it's a WAV file with a channel for each
  microphone, so a made-up recording and a real one take the same path.
- The spec doesn't say what "near the row" and "close" mean. Here, with the default row and map, a
  chirp from 0.2 m to 1.5 m in front of the row has to peak within 10 cm of where it was placed.

## Rules that must always hold
1. The map is the one that a plain sample-by-sample version makes, however loud the recording is.
2. A lone, clear chirp near the row peaks close to where it was placed.
3. I'm not sent to look for a cricket when there was only noise, or twice for the same cricket.
4. Every report admits that distance gets vague far from the microphones, and that pure tones can
   leave ghost peaks.
5. A damaged recording is refused with a reason, and never crashes the command.
6. Making a map never harms my recording.

## Other rules
- Sound travels at 343 m/s, the meadow is flat, and each delay is rounded to a whole sample.
- A row has 2 to 256 evenly spaced microphones. They share a 16-bit sum, so after filtering the
  samples are scaled to fit it, which leaves 12 bits each for sixteen microphones.
- Power isn't corrected for distance. A singer's level is as heard at the row, against the first's.
- The picture and the CSV show the whole recording, ghosts included. The list of singers comes from
  subtracting each one and mapping again, so a faint singer's number may stand on a dark spot.
- A singer is listed only if it stands clear of the noise, and is within 20 dB of the first. A much
  fainter peak right beside a singer is taken for a trace of it. There are always fewer singers than
  microphones.
- The report warns if `--step` is over half a wavelength, since a near singer may then be misplaced.
- `map` refuses a clip that's shorter than sound takes to cross the row, a band that reaches half the
  sample rate, and a map of over 100 million positions.
- `simulate` replaces its output file, and the same options always give the same recording.
- The exit code is 1 if a file can't be read, decoded or written, and 2 for options that can't be met.
