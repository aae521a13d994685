# Notes

## Open questions
- The spec doesn't say whether a recording is a file. Here it's a WAV file with a channel for each
  microphone, so a made-up recording and a real one take the same path.
- The spec doesn't say what "near the row" and "close" mean. Here, with the default row and map, a
  chirp from 0.2 m to 1.5 m in front of the row has to peak within 10 cm of where it was placed.

## Rules that must always hold
1. The map is the one that a plain sample-by-sample version makes, however loud the recording is.
2. A lone, clear chirp near the row peaks close to where it was placed.
3. I'm not sent to look for a cricket when there was only noise, or twice for the same cricket.
4. Every report admits that distance gets vague far from the microphones, and that pure tones can
   leave ghost peaks.
5. A damaged recording is refused with a reason, and never crashes the command.
6. Making a map never harms my recording.
