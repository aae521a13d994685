# Reviews

## 2027-01-07, after the ticket for clips

### Bugs
**1. A census lists a cricket that isn't there, if a bout ends just after a slice begins.**

    crickets simulate -o one.wav --seconds 2 --seed 64 --noise 0.03 --cricket 0.8,1.2,0,1
    crickets census one.wav --clips clips

The right answer is one row, at 0.80, 1.20. It's a lone, clear cricket with the usual song, row and
rate, so rule 3 of NOTES.md applies and none of its accepted limits does. `map one.wav` lists just
that one. But the census adds a second, 2.4 m away, with no warning of its own, and saves a voucher
for it as `singer-2.wav`:

    Singer       x (m)       y (m)     bearing     distance (m)   sang (s)
         1        0.80        1.20        33.7     1.40 to 1.49   0-1
         2        0.52        3.56         8.3     3.10 to 4.22   1-2

`map one.wav --from 1` lists the false one too, and `--from 0.99` lists the real one.

That's 3 of 900 seeds for one bout, but a long recording has many bouts. I made minutes in which three
crickets take turns in 30 bouts, most ending near a whole second. Seven of eight with `--noise` from 0
to 0.03 had a false row. Two also had a false bearing, and left out a good microphone. I never saw it
at the default noise of 0.1, so it's the clearer recordings that suffer.

**2. With `--clips`, a census can't send its CSV to another command.** In bash:

    crickets simulate -o two.wav --seconds 2
    crickets census two.wav --csv >(cat > sightings.csv) --clips clips

It should give the report, the CSV and three clips. The same command works without `--clips`, and the
ticket says that "the report and any CSV are the same as without the option". Instead it searches the
whole recording, prints `crickets: "/dev/fd/63": access is denied`, and exits with 1, having saved
nothing. A named pipe and `/dev/stdout` both work. This one is minor.

### For the owner to decide
README.md or NOTES.md allows each of these, or doesn't cover it, but it could hurt.

- **A header that counts too few samples hides the rest.** I set a 3 s file's `data` size to 1 s, and
  left its total size right. The census reported 1 s, and missed the cricket that sang later, with no
  warning. A second `data` chunk is skipped in the same way. Should such a file count as damaged?
- **A crowd is cut short without warning.** `simulate --random 12` lists eight. Should the report say
  that there may be more?
- **A folder that's used again mixes two nights' clips.** Nothing in an older, higher-numbered clip
  says which recording or time it came from, so it can pass for a voucher of the new census.
- **A failure to save costs the whole search,** which is minutes for a long recording. One way to meet
  it is `census night.wav --clips .`, where `night.wav` is a link to another folder. That's denied,
  with advice about package.stet that a user can't follow.
- **Dead microphones aren't reported.** With the last eight silent, README.md's three crickets were
  listed as four. With one or four silent, the list was right.
- **A slightly wrong `--spacing` misplaces every singer.** With 0.21 for 0.2, the cricket at 0.8, 1.2
  was listed at 0.84, 1.38, with a range of 1.58 to 1.66 m. Its real distance is 1.44 m.

### What else I tried, and found no bug in
- 2,340 drawn meadows of one to three crickets. Every lone one was within 10 cm, and nothing false was
  listed. Six listed two close crickets as one, as README.md warns.
- 5,233 maps and censuses with odd rows, rates, bands, maps and slices. None crashed.
- Censuses with slices down to 0.1 s, crickets between positions near the row, narrow bands, strong
  wind, harmonics, and tones or calls outside the band at thirty times a cricket's amplitude. Slices of
  0.1 s gave one false bearing in 200, which looks like bug 1.
- Uneven, inverted and clipped microphones, offsets, hum, dropouts and very quiet recordings. A click
  in every channel at once is given a bearing of 0 degrees.
- Files that are empty, cut short, unfinished or doubled, and extensible ones of 24 and 32 bits with
  other chunks. Their clips held the very bytes of a slice, and mapped as their rows.
- Odd folder names, pipes, a full disk for the report, and a recording that's reached as a clip or as
  the CSV by hard and symbolic links. The recording was never harmed.
- A census of the largest file, of 4.3 GB, silent but for its last 5 s. It took 266 s and 75 MB more
  than the file's size, and its times and clips were right.

## 2027-01-07, a second look

I looked where the review above didn't: other kinds of song, songs among other sounds, other rows, and
files that change during a census. I didn't try its two bugs again, and the code hasn't changed since.

### Bugs
**1. A loud, clear singer is dropped as "outside the band" if its song is a broad buzz that overlaps
the band's edge.** `simulate` can't make one, so save this as `buzz.py`:

    import math, random, struct, sys, wave  # buzz.py FILE X,Y,LOW,HIGH...
    random.seed(1)
    mics = [[random.gauss(0, 200) for _ in range(48000)] for _ in range(16)]
    for x, y, low, high in (map(float, each.split(',')) for each in sys.argv[2:]):
        tones = [(low + (high - low) * (k + random.random()) / 150, 7 * random.random()) for k in range(150)]
        song = [300 * sum(math.sin(math.tau * f * n / 48000 + p) for f, p in tones) for n in range(49000)]
        for index, mic in enumerate(mics):
            far = math.hypot(x - (index - 7.5) * 0.2, y)
            for n in range(48000): mic[n] += song[n + 1000 - round(far / 343 * 48000)] / far
    with wave.open(sys.argv[1], 'wb') as out:
        out.setparams((16, 2, 48000, 0, 'NONE', ''))
        out.writeframes(b''.join(struct.pack('<16h', *map(round, frame)) for frame in zip(*mics)))

Then, first alone and then beside a second insect:

    python3 buzz.py alone.wav 0.8,1.2,2600,7000
    crickets map alone.wav
    python3 buzz.py pair.wav 0.8,1.2,3000,8000 -1,2,10000,11000
    crickets map pair.wav

Each should list one singer, at 0.80, 1.20. The first has 91% of its sound in the band, and the second
80%, and neither has any that's a quarter beyond it. Rule 7 says that a real cricket in the map and the
band isn't dropped, and none of its limits applies. (NOTES.md leaves open a sound that's just beyond
the band, but these are mostly inside it.) The picture peaks at 14 times the noise, and yet both maps,
and both censuses, say:

    No singer stands out from the noise.

    A sound outside the band was left off the list.

The second singer is listed rightly if the insect at 10 kHz is taken away. So it vanishes whenever that
one sings, and the line about the band gives no hint that two were dropped.

With pulsed buzzes at drawn places, 2500-7000 Hz alone was lost 20 times of 20. Buzzes of 3000-8000 and
4000-9000 Hz were listed 20 times of 20 alone, and never beside a sound outside the band. The same went
for a bush-cricket's 8-20 kHz with `--low 8000 --high 16000`, beside a sound at a cricket's pitch. A
buzz of just 3000-7000 Hz was always listed, and `--low 2000 --high 9000` finds both singers above.

**2. With two microphones, a lone, clear cricket gets a wrong bearing and a narrow, wrong range.**

    crickets simulate -o stereo.wav --microphones 2 --cricket 0.5,1.2
    crickets map stereo.wav

It's 1.3 m away, on a bearing of 23 degrees. SPEC.md says that it should peak close to there. Two
microphones can't tell its distance, but they can tell its bearing, so the report should give that and
a vague range, or else refuse the file. It gives this, and says to trust the direction:

    Singer       x (m)       y (m)  level (dB)     bearing   distance (m)
         1        0.04        0.02         0.0        63.4   0.04 to 0.05

Of 100 lone crickets from 0.5 to 1.5 m out, 64 had a bearing over 5 degrees off, and 75 were outside
their range. With three microphones one was misplaced, and with four or five none. An ordinary stereo
file is taken for such a row. Rule 3 accepts "only eight microphones", but README.md describes that as a
rare ghost among four crickets.

**3. With microphones a metre apart, a cricket is sometimes listed twice.** This one is minor.

    crickets simulate -o long.wav --seed 12 --spacing 1 \
      --cricket -0.1,2.18 --cricket 0.67,0.94 --cricket -1.96,1.5
    crickets map long.wav --spacing 1

Rule 3 asks for three rows, and there are four. The cricket at 0.67, 0.94 is listed at 0.82, 0.98 and
again, 7 dB fainter, at 0.68, 0.94. Six of 80 such meadows had an extra row, and none of 80 with 0.5 m
or with 0.75 m. README.md's warning about long rows is only about singers beyond the map.

### For the owner to decide
- **Rows of four to six microphones often misplace a few crickets, with no warning.** With four, half
  of 100 meadows of two crickets had a false singer. With six, 28 of 100 meadows of three did. Should
  the report warn of a short row?
- **A cricket behind the row is listed in the meadow,** at its mirror image. No straight row can tell
  the two apart, but neither the report nor README.md says so.
- **Height passes for distance.** With the microphones 1 m above a cricket at 0.8, 1.2, it was listed
  at 0.80, 1.56, on a bearing 7 degrees off. NOTES.md says that the meadow is flat, but README.md
  doesn't say that the row has to be at the crickets' height.
- **An echo is listed as another cricket.** One from the ground, at a fifth of the amplitude, gave a
  second row in 7 of 40 meadows. One from a wall 1 m behind the cricket gave a second row in 27 of
  40. README.md only says that echoes weren't tried.
- **High sample rates are slow.** A second of three crickets takes 0.2 s at 48,000 samples a second,
  but 1.4 s at 96,000, 5.7 s at 384,000 and 22 s at 768,000. README.md gives only the first.

### What else I tried, and found no bug in
- Trills, ticks, buzzes inside the band, songs at its edges, and bands from 1-3 kHz to 12-30 kHz. Sound
  at 337 and 349 m/s, as on a cold or a hot night, moved two crickets by only 4 to 8 cm.
- Rates from 22,050 to 384,000, rows of 10 to 32 microphones, maps from 1 m by 1 m to 20 m by 15 m, and
  clips down to 20 ms. A row only 30 cm long had a poor place in 3 of 30 meadows of three.
- Usual songs beside sounds from 100 Hz to 30 kHz at thirty times their amplitude, near and far, with
  narrow bands, and with a cricket beyond the map too.
- 150 censuses of crickets that stay put. None got two rows. One that was 0.17 m from the last
  microphone was listed 0.4 m off.
- `simulate` piped into `map`, a census from a pipe, the CSV and the report sent to one file, and a
  recording that's moved or emptied during a census. Four censuses at once saved whole clips in one
  folder. A recording that's read from standard input is still spared.
- Rule 10's memory, from a pipe and with nine crickets and clips: 60 MB over the file's size.
- Color on a terminal, and `--check` on a part and on a map of one position.
