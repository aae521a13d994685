# Notes

## Open questions
- In a clip with next to no noise, a good microphone has under a thousandth of the others' energy if
  the only sound is a cut chirp that it misses. Should it still be named as silent? I follow the rule as
  it's given, so it is.
- Two cases can't be told reliably from a false singer, and rule 3 comes first. One is a brief tick at
  a clip's very end, beside a louder sound that's cut or outside the band. The other is a broad song
  beside a far louder call outside the band that's abrupt, or at the same spot. Either may be dropped,
  as README.md says. Are these accepted as limits of rule 7?

## Rules that must always hold
1. The map is the one that a plain sample-by-sample version makes, however loud the recording is.
2. A lone, clear chirp from 0.2 m to 1.5 m in front of the default row is listed within 10 cm of
   where it was placed, unless it's a nearly pure song within 0.4 m of the row. This is about the
   list: the picture and the CSV may peak at a ghost.
3. With only noise, or a few clear singers, wherever they are and wherever the recording is cut, I'm
   not sent to search a spot on the map where nothing sings in my band, or twice for the same singer.
   One whose sound fits the map to within 1 dB is still listed there. README.md's limits are accepted:
   crickets in unison or very near the row, only eight microphones, only 16,000 samples a second,
   noisy microphones, four or more far singers, and abrupt calls outside the band.
4. Every report, of a map or a census, admits that distance gets vague far from the microphones, and
   that pure tones can leave ghost peaks.
5. A damaged recording is refused with a reason, and never crashes the command, even if the damage is
   outside the part that I asked for.
6. Making a map or taking a census never harms my recording.
7. A real, faint cricket inside the map and the band isn't dropped from the list to keep false ones
   off it. The same limits are accepted: unison, very near the row, eight microphones, 16,000 samples
   a second, noisy microphones, four or more far singers, and abrupt calls outside the band.
8. `map --from --to` gives exactly the report and CSV of a file that holds just that part.
9. Every singer that `map` lists for a slice is in exactly one row of the census, with that slice's
   time, and no two from one slice share a row. The table has nothing else.
10. With the default row, rate, map and slice, a census needs at most 150 MB more than the file's
    size. It takes no longer than mapping each slice separately.
11. Mapping a singer's clip, with the census's spacing, map and band, lists a singer with the place,
    bearing and distance range of its row.
12. An undamaged recording is read, however large its tags are.

## Other rules
- Sound travels at 343 m/s, the meadow is flat, and each delay is rounded to a whole sample.
- A row has 3 to 256 evenly spaced microphones, though `simulate` may make one of 2. They share
  a 16-bit sum, so after filtering the samples are scaled to fit it, which leaves 12 bits each for
  sixteen microphones.
- A recording of two channels is refused with exit code 1, after any damage and before a part or a band
  that doesn't suit it.
- A microphone is working unless it's silent or left out. If under ten are, in a map or in any one
  slice, the first warning says so.
- Rows of over 32 microphones stay, slow as they are, and so does the default step of 2 cm.
- Power isn't corrected for distance. A singer's level is as heard at the row, against that of the
  table's first singer.
- The picture and the CSV show the whole recording, ghosts included. The list of singers comes from
  subtracting each one and mapping again, so a faint singer's number may stand on a dark spot.
- A singer beyond the map's back or sides gets no row and no mark, but a line with its bearing, in
  whole degrees. Those lines go from left to right.
- A song with at least half of its energy in the band counts as in the band, whatever else sings.
- A sound whose pitch stays over a quarter beyond the band gets no row, mark or bearing, even at thirty
  times a cricket's amplitude. Nearer the band, it may or may not. If one that stands out is dropped,
  the report says so once, after the bearings and before any line about microphones. The picture and
  the CSV still show it.
- A chirp that's cut by either end of a slice, part or file is listed in its true place, or ignored
  without a word if too little is left. It gives no false row or bearing, and gets no good microphone
  left out. The picture and the CSV still show it.
- The first singer may be listed between the map's positions, at a quarter step, if it's near the row
  and is stronger there than the map's peak. Off the ends of the row it has to be 5% stronger.
- A microphone is left out if the sound that no singer explains is over eight times as strong there
  as at three quarters of the row, and as at a neighbor, and is over an eighth of all that it heard.
  The report numbers it from the left, from 1. The picture and the CSV leave it out too, and `--check`
  checks each map that's made on the way.
- A microphone is silent if three others each have over 1,000 times its energy, after filtering. Those
  that are left out count on neither side. A silent one stays in the map.
- There are always fewer singers than microphones, counting those beyond the map.
- A singer beyond the map gets no line if it's over 22 dB below the first sound that's found.
- The report warns if `--step` is over half a wavelength at `--high`, since a near singer may then be
  misplaced.
- `map` refuses a clip that's shorter than sound takes to cross the row, a band that reaches half the
  sample rate, and a map of over 100 million positions.
- `--from` and `--to` are rounded to frames before they're judged, so a time that's under half a frame
  outside the recording means its end. Damage is reported before a part that can't be met.
- A census is refused if one of its slices is too short for `map`, or `--slice` rounds to no frames.
  A `--slice` that's longer than the part gives one slice.
- In a census, distance ranges that only touch overlap, and one that ends in "or more" has no far end.
  Distances that agree to nine places are a tie. A singer's middle sighting goes by the distance of
  its place from the middle of the row. The "nearest" first sighting is the nearest on the ground.
- A census's line about a bearing keeps the first bearing that it was given. A slice's bearings are
  taken from left to right, and two of them may share a line.
- A census is refused, with exit code 2, if one of its clips would replace the recording or the CSV.
  It then saves neither clips nor a CSV, unless the CSV's name is a link to a clip that isn't there
  yet. That only shows once the CSV is saved.
- The folder for clips is made first, so the CSV may go in it. The CSV is saved next, and then the
  clips in the table's order. If one can't be written, what was saved before it stays.
- A clip has a plain header, and none of the recording's tags.
- A bout's times are when its chirps leave the cricket, and may run past the recording's end.
- A recording counts as damaged if it's cut short, or goes on for over 64 KB after its header says
  that it ends. It's also damaged if over 64 KB follows its counted samples, besides whole tags. A tag
  is a chunk that fits in the file, with a name of four printable ASCII characters other than `data`,
  and nothing is one after the first thing that isn't. A tag's byte of padding is part of it, and that
  of the samples counts toward the 64 KB. Whatever follows the samples is otherwise ignored.
- `simulate` replaces its output file, and the same options always give the same recording.
- The exit code is 1 if a file can't be read, decoded or written, or standard output can't be
  written. It's 2 for options that can't be met.
