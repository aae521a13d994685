# Notes

## Rules that must always hold
1. The map is the one that a plain sample-by-sample version makes, however loud the recording is.
2. A lone, clear chirp from 0.2 m to 1.5 m in front of the default row is listed within 10 cm of
   where it was placed, unless it's a nearly pure song within 0.4 m of the row. This is about the
   list: the picture and the CSV may peak at a ghost.
3. With only noise, or a few clear singers, wherever they are and wherever the recording is cut, I'm
   not sent to search a spot on the map where nothing sings in my band, or twice for the same singer.
   One whose sound fits the map to within 1 dB is still listed there. Nor is a real, faint cricket
   inside the map and the band dropped from the list to keep false ones off it.

   README.md's limits are accepted for both: crickets in unison or very near the row, only eight
   microphones, only 16,000 samples a second, noisy microphones, four or more far singers, and abrupt
   calls outside the band. Two more songs may be dropped. One is a brief tick at a clip's very end,
   beside a louder sound that's cut or outside the band. The other is a broad song beside a far louder
   call outside the band that's abrupt, or at the same spot.
4. Every report, of a map or a census, admits that distance gets vague far from the microphones, and
   that pure tones can leave ghost peaks.
5. An undamaged recording is read, however large its tags are. A damaged one is refused with a reason,
   and never crashes the command, even if the damage is outside the part that I asked for.

   A recording is damaged if it's cut short, if it goes on for over 64 KB after its header says that it
   ends, or if over 64 KB follows its counted samples, besides whole tags. A tag is a chunk that fits in
   the file, with a name of four printable ASCII characters other than `data`, and nothing is one after
   the first thing that isn't. A tag's byte of padding is part of it, and that of the samples counts
   toward the 64 KB. Whatever follows the samples is otherwise ignored.
6. Making a map or taking a census never harms my recording.
7. `map --from --to` gives exactly the report and CSV of a file that holds just that part.
8. Every singer that `map` lists for a slice is in exactly one row of the census, with that slice's
   time, and no two from one slice share a row. The table has nothing else.
9. With the default row, rate, map and slice, a census needs at most 150 MB more than the file's
   size. It takes no longer than mapping each slice separately.
10. Mapping a singer's clip, with the census's spacing, map and band, lists a singer with the place,
    bearing and distance range of its row.

## Other rules
### The map and its list
- Sound travels at 343 m/s, and each delay is rounded to a whole sample.
- The microphones share a 16-bit sum, so after filtering the samples are scaled to fit it, which leaves
  12 bits each for sixteen microphones.
- Power isn't corrected for distance.
- The first singer may be listed between the map's positions, at a quarter step, if it's near the row
  and is stronger there than the map's peak. Off the ends of the row it has to be 5% stronger.
- A brief sound has to stand clearer of the noise than a steady one.
- The limit of 22 dB counts from the first sound that's found, even if that's a cut chirp that's
  ignored, and holds for bearings too. If the first is beyond the map, a singer inside it only has to be
  within 25 dB of the map's strongest position.
- A peak right beside a singer, and over 11 dB fainter, is taken for a trace of it. That's within about
  9 cm to either side, 2 m in front of the default row, and farther in front or behind. Within 25 steps
  of the row it's 7 dB, and a third wider.
- There are always fewer singers than microphones, counting those beyond the map.
- A singer beyond the map gets no mark in the picture. A sound over a quarter beyond the band gets no
  mark or bearing, and stays off the list even at thirty times a cricket's amplitude.
- The lines below the table give bearings first, in whole degrees from left to right. One line for any
  sounds outside the band that stood out comes next, and then those about microphones.
- The report warns if `--step` is over half a wavelength at `--high`.

### Microphones
- A microphone is left out if the sound that no singer explains is over eight times as strong there
  as at three quarters of the row, and as at a neighbor, and is over an eighth of all that it heard.
  The picture and the CSV leave it out too, and `--check` checks each map that's made on the way.
- A microphone is silent if three others each have over 1,000 times its energy, after filtering, even
  if it's a good one. Those that are left out count on neither side. A silent one stays in the map.
- A microphone is working unless it's silent or left out. If under ten are, in a map or in any one
  slice, that's the report's first warning, wherever in the row they are.
- A chirp that's cut by either end of a slice, part or file gets no good microphone left out, and gives
  no false bearing.

### A census
- A sighting joins an earlier singer if it's within 2 degrees of that singer's first sighting, and their
  distance ranges overlap. If several fit, the nearest wins, and then the earliest. A row shows its
  singer's middle sighting.
- Distance ranges that only touch overlap, and one that ends in "or more" has no far end. Distances
  that agree to nine places are a tie. A singer's middle sighting goes by the distance of its place
  from the middle of the row. The "nearest" first sighting is the nearest on the ground.
- Each line about a bearing, the band or a microphone appears once, with its times. Bearings within 2
  degrees share a line, which keeps the first that it was given. A slice's bearings are taken from left
  to right, and two of them may share a line.
- A remainder that's shorter than `--slice` joins the last slice, or is the only one. Times count from
  the recording's start, even with `--from`.
- The folder for clips is made if it's missing, unless the table is empty. That's done first, so the CSV
  may go in it. The CSV is saved next, and then the clips in the table's order. If one can't be written,
  what was saved before it stays.
- A clip has a plain header, and none of the recording's tags.

### Refusals
- A recording of two channels is refused with exit code 1. Damage is reported before that, and a part
  or a band that doesn't suit the recording after both.
- `map` refuses a clip that's shorter than sound takes to cross the row, a band that reaches half the
  sample rate, and a map of over 100 million positions.
- `--from` and `--to` are rounded to frames before they're judged, so a time that's under half a frame
  outside the recording means its end.
- A census is refused if one of its slices is too short for `map`, or `--slice` rounds to no frames.
- If a clip would replace the recording or the CSV, the exit code is 2. Neither clips nor a CSV are
  saved, unless the CSV's name is a link to a clip that isn't there yet. That only shows once the CSV
  is saved.

### Simulating
- `simulate` replaces its output file, and the same options always give the same recording. It may
  make a row of two microphones.
- A bout has the chirps that leave the cricket from FROM until just before TO, which may be past the
  recording's end.
