# Reviews

## 2027-01-07, after the ticket for clips

### Bugs
**1. A census lists a cricket that isn't there, if a bout ends just after a slice begins.**

    crickets simulate -o one.wav --seconds 2 --seed 64 --noise 0.03 --cricket 0.8,1.2,0,1
    crickets census one.wav --clips clips

The right answer is one row, at 0.80, 1.20. It's a lone, clear cricket with the usual song, row and
rate, so rule 3 of NOTES.md applies and none of its accepted limits does. `map one.wav` lists just
that one. But the census adds a second, 2.4 m away, with no warning of its own, and saves a voucher
for it as `singer-2.wav`:

    Singer       x (m)       y (m)     bearing     distance (m)   sang (s)
         1        0.80        1.20        33.7     1.40 to 1.49   0-1
         2        0.52        3.56         8.3     3.10 to 4.22   1-2

`map one.wav --from 1` lists the false one too, and `--from 0.99` lists the real one.

That's 3 of 900 seeds for one bout, but a long recording has many bouts. I made minutes in which three
crickets take turns in 30 bouts, most ending near a whole second. Seven of eight with `--noise` from 0
to 0.03 had a false row. Two also had a false bearing, and left out a good microphone. I never saw it
at the default noise of 0.1, so it's the clearer recordings that suffer.

**2. With `--clips`, a census can't send its CSV to another command.** In bash:

    crickets simulate -o two.wav --seconds 2
    crickets census two.wav --csv >(cat > sightings.csv) --clips clips

It should give the report, the CSV and three clips. The same command works without `--clips`, and the
ticket says that "the report and any CSV are the same as without the option". Instead it searches the
whole recording, prints `crickets: "/dev/fd/63": access is denied`, and exits with 1, having saved
nothing. A named pipe and `/dev/stdout` both work. This one is minor.

### For the owner to decide
README.md or NOTES.md allows each of these, or doesn't cover it, but it could hurt.

- **A header that counts too few samples hides the rest.** I set a 3 s file's `data` size to 1 s, and
  left its total size right. The census reported 1 s, and missed the cricket that sang later, with no
  warning. A second `data` chunk is skipped in the same way. Should such a file count as damaged?
- **A crowd is cut short without warning.** `simulate --random 12` lists eight. Should the report say
  that there may be more?
- **A folder that's used again mixes two nights' clips.** Nothing in an older, higher-numbered clip
  says which recording or time it came from, so it can pass for a voucher of the new census.
- **A failure to save costs the whole search,** which is minutes for a long recording. One way to meet
  it is `census night.wav --clips .`, where `night.wav` is a link to another folder. That's denied,
  with advice about package.stet that a user can't follow.
- **Dead microphones aren't reported.** With the last eight silent, README.md's three crickets were
  listed as four. With one or four silent, the list was right.
- **A slightly wrong `--spacing` misplaces every singer.** With 0.21 for 0.2, the cricket at 0.8, 1.2
  was listed at 0.84, 1.38, with a range of 1.58 to 1.66 m. Its real distance is 1.44 m.

### What else I tried, and found no bug in
- 2,340 drawn meadows of one to three crickets. Every lone one was within 10 cm, and nothing false was
  listed. Six listed two close crickets as one, as README.md warns.
- 5,233 maps and censuses with odd rows, rates, bands, maps and slices. None crashed.
- Censuses with slices down to 0.1 s, crickets between positions near the row, narrow bands, strong
  wind, harmonics, and tones or calls outside the band at thirty times a cricket's amplitude. Slices of
  0.1 s gave one false bearing in 200, which looks like bug 1.
- Uneven, inverted and clipped microphones, offsets, hum, dropouts and very quiet recordings. A click
  in every channel at once is given a bearing of 0 degrees.
- Files that are empty, cut short, unfinished or doubled, and extensible ones of 24 and 32 bits with
  other chunks. Their clips held the very bytes of a slice, and mapped as their rows.
- Odd folder names, pipes, a full disk for the report, and a recording that's reached as a clip or as
  the CSV by hard and symbolic links. The recording was never harmed.
- A census of the largest file, of 4.3 GB, silent but for its last 5 s. It took 266 s and 75 MB more
  than the file's size, and its times and clips were right.
