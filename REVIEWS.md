# Reviews

## 2027-01-07, at 892de4c

Two bugs, neither in `--from` or `--to`. All the sound was synthetic.

Tried, and found right:
- Odd and edge values of `--from` and `--to`, parts with no notes or no frames, a whole-tape part in
  all three outputs, and the ticket's jig at 440 Hz and reel at 434.
- Every note from F3 to E7, in four tones and at nine rates from 8000 to 96,000.
- Drawn tunes with cuts and octave leaps, through hiss, with quick slurs and with 18 dB between
  notes. Rolls on each string, and tunes in three keys on fiddles from 428 to 452 Hz.
- Bad, empty and doubled lists, and the program's own output as its input.
- An hour at 8000 (8 s), an hour with 890 pauses of hum (9 s), the last part of an hour at 44,100
  (14 s), and five minutes at 96,000 on one line (3 s).

To make the inputs below, save this as play.py, and run
`python3 -c "from play import play; CALL" | tmp/main --rate 44100`.

    from math import sin, tau
    import random
    def play(notes, vibrato=0, hum={}, hiss=0):
        # notes: (cents above 440 Hz or None, ms). hum: {hertz: amplitude}.
        random.seed(1); phase = n = 0
        for cents, ms in notes:
            for _ in range(ms * 44100 // 1000):
                t = n / 44100; n += 1
                x = random.gauss(0, hiss) + sum(a * sin(tau * f * t) for f, a in hum.items())
                if cents is not None:
                    phase += tau * 440 * 2 ** ((cents + vibrato * sin(tau * 6 * t)) / 1200) / 44100
                    x += sum(a * sin(k * phase) for k, a in enumerate([1, .7, .5, .3, .25, .15], 1))
                print(round(8000 * x))

### Bug 1: steady mains hum is listed as dozens of notes, and can make a true player flat

D5, F#5 and G5 are played in tune at 440 Hz, between pauses of three seconds. The hum is 30 dB down,
is below C4, and never stops or changes.

    play([(None,3000),(500,300),(900,300),(1000,300),(None,3000)], hum={100:.03,200:.03}, hiss=.025)

- **Right answer:** those three notes, at 0 cents from 440 Hz. Rule 8 says that hum is never listed
  as a note and never moves the reference. The hum alone gives that answer, and so does the hiss
  alone, which is 32 dB down. An old tape has both.
- **What it did:** it listed 24 main notes and 16 ornaments that nobody played, on G3. The reference
  is 450.0 Hz, and all three real notes are "-39, flat". `--abc reel` writes bars of `G,`. With
  `hiss=.03` there are 89 false notes, and the real ones are 44 cents flat. With .02 or .05 it's right.

It doesn't take hiss. With `hum={60:.04,120:.02,240:.012}` and none, it lists 114 ornaments on B3.
Of 200 drawn mixes of the first seven harmonics of 50 or 60 Hz, 26 dB down, 19 were listed as 20 to
393 brief notes in eight seconds of pause. Most of those were at C4 or above.

README.md warns of "hum that never lasts a second", and NOTES.md says that an unpitched frame ends a
hum. But these hums last for the whole recording, so a user couldn't tell that the warning is theirs.

### Bug 2: with an ordinary vibrato, a note a semitone from its neighbors is lost

G5, a quaver on an F#5 that's 10 cents sharp, and G5 are slurred, with a vibrato of 25 cents each way.

    play([(None,40),(1000,260),(910,130),(1000,260)], vibrato=25)

- **Right answer:** G5, F#5 and G5 as main notes, as with `vibrato=0`. The step is 90 cents. NOTES.md
  lets slurred pitches join only up to 80 cents apart, and its limit on vibrato is 60 cents each way.
  A high leading note is just the kind of tuning that the spec wants kept.
- **What it did:** it listed one main G5, from 0.040 to 0.690, and no F#5. The reference is 436.7 Hz,
  and with `--reference 440` the G5 is "-13, flat". It depends on where in the vibrato the step falls.

A full semitone goes wrong too. `play([(1000,130),(900,130),(1000,130)], vibrato=35)`, with
`--reference 440`, is three quavers. It's listed as a main G5, a 200 ms slide on F#5 and an ornament.

### For the owner to decide

These are within the limits that README.md or NOTES.md gives, but each could hurt a user, and none
prints a warning.
- **A quieter tune on a tape loses notes, even when it's taken by itself.** After a jig, an air of
  D4 B3 A3 B3 D4 A3 is recorded 20 dB lower, and its last note lasts 1.2 s. With `--from` at the air,
  both A3s are dropped as hum, though the tape has none. In a file of its own it's right. At 42 dB
  lower, the part has no notes at all. Should the loud playing be the part's own?
- **A sliver of the tune before moves the bar lines.** With `--from` 10 ms before the end of the
  jig's last note, the reel begins `dz3 z4 | z4 z4 |`. This is the open question in NOTES.md.
- **A hum at 300 Hz, the sixth harmonic of 50 Hz mains, is a note.** With `hum={300:.03}` in bug 1's
  tune, the reference is 449.5 Hz, and each real note is 37 cents flat.
- **A last note that dies away gains ornaments.** An E5 that fades by 15 dB a second into hiss is
  followed by three on E5. A G4 that fades into a 200 Hz hum is followed by one on G3.
- **A vibrato splits notes from 50 cents each way,** where NOTES.md says 60. At 50, there were 24
  false notes beside 180 real ones. At 45 there were none.
- **An open D that rings 12 dB under the tune** turns D5 and A5 into D4, and G5 into three ornaments.

These were settled earlier, and are still so. Four columns are read as one channel, two octaves down.
A G3 with weak odd harmonics is G4. At A = 432 Hz, a phrase that dwells on a flat F5 is named a
semitone out. An echo that's 12 dB down and 300 ms late is listed again, and two strokes with a dip of
5 dB between them are one note.

## 2027-01-07, second review, at 962d0c5

This looked where the review above didn't, and found two more bugs. All the sound was synthetic.

Tried, and found right:
- Lists with a byte order mark, CR or CRLF, an offset, or a scale from 1e-40 to 1e30. A link, a pipe
  that stalls for 40 s and a full disk. WAV, UTF-16, a heading and `nan` are refused.
- An hour at 44,100 as 3 GB on one line (13 s), and eleven rates from 8001 to 768,000.
- Clipping, coarse samples, a drifting offset, flutter, brown noise and a foot tapping at up to 100 Hz.
- Trills, crans, rolls with a semitone's tap, rocking octaves, and 1590 cuts at or beside an octave
  or a twelfth from the note before, most of them into a brief note.
- Slides with no vibrato, of four shapes and 150 to 700 ms, from A3 to B5 and through hiss.
- A reel, straight and swung, and a jig, with rolls, cuts, trebles and triplets, from sound to ABC,
  at 125 to 170 ms a quaver. Faster playing is in the owner's list.

### Bug 1: with a slight vibrato, a slide is a main note, and can make a true player flat

D5 is played, and then a slide of 300 ms from E5 up into F#5. It's all in tune at 440 Hz, with a
vibrato of 15 cents each way. This uses play.py, above.

    play([(None,220),(500,300)] + [(700+200*i/30,10) for i in range(30)] + [(900,400)], vibrato=15)

- **Right answer:** D5, a `slide` and F#5, within a few cents of 440 Hz, as with `vibrato=0`. NOTES.md
  says that a slide wider than a semitone is listed as an ornament or a `slide`. Its only exception
  is one that falls away into a rest.
- **What it did:** it listed the slide as a main E5, "centered". The reference is 450.5 Hz, and the
  two real notes are "-44, flat" and "-47, flat". Without the slide, the reference is 440.3 Hz.

With `vibrato=10` and a first rest of 170 ms, the slide is a main F5, "-29, flat", and
`--abc jig --quaver-ms 200` gives `d2"^-29"=f ^f3`. The collector would note an F natural that
nobody aimed at.

It depends on where in the vibrato the slide falls. Of 17 first rests from 100 to 260 ms, 6 gave a
false main note at 10 cents, and 16 did at 15 cents. Five of those moved the reference by over 20
cents. In an air of five seconds with three slides, the reference held, but two slides were main
notes at 10 cents, and all three at 20.

### Bug 2: decimal commas are read as twice the samples, if a comma and a space part the numbers

This is the demo phrase as `0,4512, 0,3307, …`, which is what joining the samples with ", " gives
where decimals are written with a comma.

    python3 demo/phrase.py | awk '{ printf "%s%.4f", (NR > 1 ? ", " : ""), $1 / 32768 }' \
      | tr . , | tmp/main --rate 44100

- **Right answer:** exit 1 with "a number has a comma in it", as for `0,4512 0,3307`, or else
  demo/phrase.out, as without the `tr`. NOTES.md says that a line such as `0,5 0,25` is refused, and
  this one shows just as plainly which commas are inside its numbers.
- **What it did:** it exited with 0, and listed the phrase an octave down and twice as long. The
  reference is 444.9 Hz in place of 436.0, and the C5 +35 is a C4 +45. It looks like a real tune.

Two such columns, as in `0,5, 0,25` on each line, are read as one channel too. So are thousands, as
in `950, 1,200, 1,400`, where the phrase became 20 false notes.

### For the owner to decide

These follow the rules as they're written, but each could hurt a user, and none prints a warning.
- **A semitone's slide makes its note flat.** With 200 ms of slide from F5, and then 150 ms of a true
  F#5, the last table says "-16, flat". Should a note's tuning be measured where it's held?
- **A fast reel's triplet is lost.** At 110 ms a quaver, its notes last 73 ms, but one can measure 65.
  `(3Bcd` is then `{B}cd`. At 100 ms it's `{Bcd}`, and a quaver that's been cut can be a grace
  note too. README.md only suggests raising `--ornament-ms`.
- **One loud click can remove a quaver from the tune.** Six samples at three times the music's peak,
  in the middle of a 130 ms A4, leave two ornaments and no main note.
- **A string that rings on for a moment adds a low note.** E5 to A4, with the E5 falling 8 dB in the
  first 20 ms, has an ornament on A3 between them. If that takes 40 ms, the A4 is an ornament too.
- **A room's boom is listed.** Noise that's 30 dB down and peaks at 200 Hz, about 70 Hz wide, gave 15
  false notes in six seconds of pause. At 250 Hz and 30 Hz wide, it gave 79.
- **Stereo that's saved as two rows,** one for each channel, is listed as the tune played twice. A row
  of times above the samples makes every time late by the recording's length.
