# Fiddle Tune Pitch Tracker

This command turns a solo fiddle recording into notes. It's for a collector of Irish tunes who wants
a first transcription that keeps the quick ornaments and the player's own tuning.

It measures the pitch in frames of 5 ms by the YIN method, avoids octave slips by a best-path
search, and finds the fiddle's own A to measure each note against. It can list the notes, or write
them down in ABC notation.

## Running it

Run these commands in the project's top folder:

    stet build
    python3 demo/phrase.py > tmp/phrase.txt
    tmp/main --rate 44100 tmp/phrase.txt

They build the program, make up a phrase with a roll and a cut in it, and print its notes:

    Reference: A4 = 436.0 Hz (-16 cents from 440)

    Notes
    start    end  kind       note  cents  hertz
    0.000  0.105  unpitched
    0.105  0.360  main       A4        0  436.0
    0.360  0.485  main       B4        0  489.3
    0.485  0.490  unpitched
    0.490  0.515  ornament   D5        0  581.9
    0.515  0.525  unpitched
    0.525  0.630  main       B4        0  489.3
    0.630  0.660  ornament   A4        0  436.0
    0.660  0.770  main       B4        0  489.3
    0.770  0.895  main       C5      +35  529.0
    0.895  0.900  unpitched
    0.900  1.025  main       E5        0  653.2
    1.025  1.035  unpitched
    1.035  1.055  ornament   A5        0  871.9
    1.055  1.060  unpitched
    1.060  1.320  main       F#5     -20  724.8
    1.320  1.720  main       E5        0  653.2
    1.720  1.820  unpitched

    How the player places each main note
    note  times  cents  flattest  sharpest  placed
    A4        1      0         0         0  centered
    B4        3      0         0         0  centered
    C5        1    +35       +35       +35  sharp
    E5        2      0         0         0  centered
    F#5       1    -20       -20       -20  flat

Times are in seconds. A cent is a hundredth of a semitone, and +35 is that much sharp of the named
note, in equal temperament from the fiddle's A. The last table gives each note's median.

The recording is a text file of numbers on any scale, in one channel, separated by lines, spaces or
commas. With no file, it's read from standard input. A line is refused if a comma alone parts some
of its numbers and a space or a tab parts others, as in `0,5 0,25` or `950, 1,200`, since it's likely
to have commas inside its numbers. An hour at 44,100 Hz takes about 12 seconds on four cores, and
900 MB.

| Option | What it does |
|-|-|
| `--rate HZ` | Give the samples a second, from 8000 to 768000. It's required, since a wrong guess would misname every note. |
| `--from SECONDS` | Transcribe from this time on, such as `95` or `95.25`. It's rounded to the nearest 5 ms. |
| `--to SECONDS` | Stop just before this time, rounded in the same way. A time past the end means the end. |
| `--reference HZ` | Give the fiddle's A, if you know it. It's needed for one that's over a quarter tone from 440. |
| `--ornament-ms MS` | A note that's shorter than this is an ornament. It's 70, and a slow air may want 150. |
| `--frames` | List each frame's pitch in place of the notes. |
| `--abc TYPE` | Write the notes down in ABC, as a `reel`, `hornpipe`, `jig` or `slip-jig`. It can't go with `--frames`. |
| `--quaver-ms MS` | With `--abc`, give a quaver's length, from 50 to 2000. Otherwise it's found from the notes. |
| `--pickup N` | With `--abc`, give the quavers before the first bar line. It's 0, and has to be less than a bar. |
| `--key KEY` | With `--abc`, choose one of G, D, A, C, F and Bb. Otherwise it's the one that fits the main notes best. |

It exits with 1 for a bad list of samples, or if `--abc` finds no main note. It exits with 2 for a
bad option, a part with no frames or a file that can't be read, and with 3 if the output couldn't be
written.

## Writing the tune down

Add `--abc` and the tune's type:

    tmp/main --rate 44100 tmp/phrase.txt --abc reel --quaver-ms 130

That prints the same notes in ABC notation:

    X:1
    T:Untitled
    R:reel
    M:4/4
    L:1/8
    Q:1/2=115
    K:G
    % Reference: A4 = 436.0 Hz (-16 cents from 440)
    A2~B2- B"^+35"ce{a}f- | fe3 |]
    % 0.105: A4 0, B4 0, D5 0, B4 0, A4 0, B4 0, C5 +35, E5 0, A5 0, F#5 -20, E5 0

A roll is written as `~`, and other ornaments and slides as grace notes. A main note that's 25 cents
or more out is marked with its cents. The comment under a line has the time of its first note, and
each of the report's notes with its cents. NOTES.md has the exact rules.

## Taking one tune from a set

Say that a tape has a jig, and then a reel from 95.25 to 190 seconds, with the fiddle retuned
between them. A run on the whole tape shows the pauses between tunes as long unpitched rows. Then
take each tune by itself:

    tmp/main --rate 44100 tape.txt --to 95.25 --abc jig
    tmp/main --rate 44100 tape.txt --from 95.25 --to 190 --abc reel

The reference, the last table, and ABC's quaver and key come from that part's notes alone, and
`--frames` lists only its frames. Times still count from the tape's start. To try it, take a piece
of the phrase above:

    tmp/main --rate 44100 tmp/phrase.txt --from 1 --to 1.5

That prints:

    Reference: A4 = 436.0 Hz (-16 cents from 440)

    Notes
    start    end  kind       note  cents  hertz
    1.000  1.025  main       E5        0  653.2
    1.025  1.035  unpitched
    1.035  1.055  ornament   A5        0  871.9
    1.055  1.060  unpitched
    1.060  1.320  main       F#5     -20  724.8
    1.320  1.500  main       E5        0  653.2

    How the player places each main note
    note  times  cents  flattest  sharpest  placed
    E5        2      0         0         0  centered
    F#5       1    -20       -20       -20  flat

A note that crosses an edge is listed as far as the edge, with the kind and the pitch of the whole
note. So the first E5 here is still a main note. The whole tape is measured each time, since that's
how its hum and its loud playing are known, so a part takes as long as the whole tape does.

## How it hears the playing

**Cuts keep their own pitch.** A cut is a brief, clear pitch that leads straight into a note one to
five semitones below it. It's listed at its own pitch, whatever note came before it. Any other brief
jump of an octave is usually taken for roughness, and stays part of its note.

**Slurred notes are told apart.** A clean, slurred step of 90 cents or more, between notes of 130 ms
or more, gives a main note on each side, with a vibrato of up to 35 cents each way. A held note with
such a vibrato is one note.

**A slide isn't a main note.** A note that glides on into the next is a `slide` if its pitch keeps
moving one way, and gains in every 120 ms. So with a vibrato of up to 15 cents each way, a slide of
a tone in 300 ms or less is never a main note. A note that's held for 250 ms first stays main, and
so does a quaver of 130 ms with no vibrato.

**A note is tuned by its median pitch.** But a main note that slides in by 50 cents or more, and
then holds a pitch within 10 cents for 100 ms, is tuned by the median of the held part alone.

**An old tape's hum is left unpitched,** so it has no part in the reference or the last table,
though `--frames` shows it. A hum is a second or more of faint sound, at least 20 dB quieter than
the loud playing. It's either one note below C4, or a broken hum, which is sound at an even level
with one pitch that keeps coming and going. That takes three breaks, or one below C4. There may be
several hums, and any sound that faint within a semitone of one is dropped, anywhere in the
recording.

NOTES.md has the finer rules.

## Limits

All the test recordings are synthetic, so the program hasn't been tried on a real fiddle. Its ABC
hasn't been tried in another ABC program.

### The recording
- Stereo that's saved as two rows is listed as the tune twice. A table of four columns or more can't
  be told from a wrapped list, and is read as one channel.
- It follows one note at a time, so a double stop may come out unpitched, or as one lower note.
- In a room with much echo, quick ornaments can be lost or land in the wrong octave. An echo that's
  loud, or lasts over a quarter of a second, can be listed as a note.
- A click can turn a quaver into two ornaments. A string that rings on can add a low ornament, and a
  note that fades into hiss can gain some.

### Ornaments and octaves
- An ornament that's under 30 ms can be lost anywhere.
- At 110 ms a quaver or less, a triplet's notes can be ornaments. `--ornament-ms 50` mends that.
- Repeated notes are listed as one if the sound dips by under 6 dB between them, or slowly by under
  12 dB.
- Sound can't always tell a cut from roughness. A note that jumps an octave at its very end, just
  before a step down from there, can be listed with a cut. So can a low note whose fundamental is
  very weak.
- A moment's jump of an octave, a twelfth or two octaves and back is taken for roughness, even if it
  was played on purpose. But roughness can be listed as an ornament in another octave if it's so
  sudden or so strong that the wave stops repeating at the note, or is bent by most of a semitone.
- A G3 whose odd harmonics have under about 8% of its power is listed as G4.

### Slides and vibrato
- Steps and slides were only tried with vibratos of 5 to 8 Hz. A vibrato that swings 60 cents or
  more each way is listed as a run of notes, and one of 50 cents can be.
- About one in four quavers that have a vibrato and then glide on is called a slide, and so are some
  briefer notes.
- A slide can be a main note if it has a vibrato and takes over 300 ms, or if its vibrato is wider
  than 15 cents each way. One that falls away into a rest may end in a main note.
- A slide into a note still counts toward its tuning if it's narrower than 50 cents, or if the hold
  is under 100 ms, or swings by nearly 10 cents each way or more. It also counts if it stalls for
  about 120 ms on the way, as a very slow one can at its start or under a vibrato.

### The reference
- The reference is looked for within a quarter tone of 440 Hz. So a fiddle that's tuned a semitone
  up has its notes named as they sound, unless `--reference` says otherwise.
- Within that range, 440 Hz isn't favored. At A = 432 Hz, an F5 that's 20 cents flat is also the open
  E of a fiddle at 452 Hz. If such notes outweigh the open strings, the tune is named a semitone out.

### Hum
- A very soft note below C4 that lasts a second is taken for hum, even if it has a scratch or two.
- A second of soft strokes on one note is taken for hum if only scratches part them, with no dip in
  loudness. It can be if they hardly dip.
- A much quieter tune on a tape can lose its low notes as hum, even with `--from`. In a file of its
  own it keeps them.
- A hum also sounds under the notes. It can bend a low one by a few cents, and a note that fades
  slowly into it can be followed by a false one, an octave or a twelfth lower.
- A hum that's missed is listed as notes, and can move the reference. `--reference` helps then: the
  false notes stay, but the real ones are measured against the right A. A hum is missed if:
  - it's at C4 or above, and has only a break or two, or none.
  - it never lasts a second between the notes, or isn't faint.
  - it's broken, and swells, fades or pulses deeply.
  - it's so buried in hiss that its pitch shows only a few times, or wanders by a semitone.

### Sets of tunes, and ABC
- One run is one tune, with one type, one key and one tempo. Take each tune from a set with `--from`
  and `--to`.
- Where tunes run together, take `--from` from a row's start. In one trial, 10 ms of the tune before
  turned the pickup `GE` into `(3gGE`.
- ABC's lengths are a guess. Each is rounded to whole quavers, apart from triplets, and the quaver is
  taken from the median note. If that isn't a quaver, as in the short phrase above, give
  `--quaver-ms`.
- A wrong length moves the later bar lines, since they're counted from the first note, and not
  heard. So does a wrong `--pickup`.

## What's proved

The proofs begin at the measured frames and the part of them that's to be listed, whatever those
are, and end at the cells of the notes table, or at ABC's bars and note names. They cover the runs
that finish, and don't rule out a crash. A note is only promised where it's inside the part.
Measuring the sound is only tested, and so is putting the proved pieces together into one report or
tune.

### Frames and notes
- Notes never overlap, and notes and unpitched stretches together cover every frame of the part
  exactly once, and no frame outside it. They're the whole recording's, cut at the part's edges,
  and the rules below on a note's length, kind and pitch are about the whole note.
- A frame that wasn't measured to repeat clearly has no pitch, and is in no note. A sound that's
  40 dB quieter than the loud playing is measured as not repeating.
- The search finds the cheapest path, by the program's own costs.
- A pitch that's plain for 60 ms is followed, in all but its first and last 25 ms, whatever is on
  either side. Plain means that it's both the highest clear pitch and the search's favorite in each
  frame, and moves under 10 cents a frame. If it lasts 75 ms, there's a note there, unless a frame
  in its middle 25 ms is hushed.
- A frame is only hushed, which takes its pitch away, if it's one of these:
  - Hum.
  - A change of bow, which is a dip in loudness inside one note.
  - Ringing or echo, which is over within a quarter of a second of an earlier note. It's 15 dB
    quieter at that note's own pitch, or 24 dB quieter at a harmonic, or 24 dB quieter and under
    70 ms. Two of its frames may be louder or later.
- Once a hum is found, no faint sound within a semitone of it is in any note. No frame that was
  measured as loud is taken for hum. What's taken for a broken hum lasts a second or more. Finding
  a hum is only tested, and so is telling a broken one from soft playing.
- A cut's frames get their own pitch, whatever the search chose, and no other frames do. A cut is 10
  to 65 ms of a pitch that leads straight into the search's next note, 60 to 549 cents below.
- After the search, a frame loses its pitch only if it's hushed, or if the search held it away from
  its highest clear pitch. Of what's left, wherever a pitch is steady for 25 ms, there's a note.
  Steady means that no two frames are 60 cents apart. A steady pitch of 15 ms or more with no pitch
  on either side is exactly one note.
- The ornaments are exactly the notes that are shorter than `--ornament-ms`. A steady note is never
  called a slide.

Where these say that there's a note, it may be part of the note beside it, and have that one's name.
Telling slurred notes apart is only tested.

### Tuning
- Each note keeps a pitch that was measured in it, beside its nearest note. That note, the cents
  and the reference add up to exactly that pitch.
- That pitch is the median of the note's frames, or for a main note, of a part that lasts 100 ms or
  more. A note whose frames are all under 42 cents apart can't have been slid into, and always has
  the median of them all. For a wider main note, whether it was slid into, and which part is held,
  is only tested.
- A reference that's given is the one that's used. Any other is within a quarter tone of 440 Hz.
- If none is given, and the part's notes are measured as whole semitones apart, to the cent, each is
  shown as 0 cents, however the fiddle is tuned, and whatever is on the rest of the tape. Real
  playing is never so exact. For that the reference is only tested, and so is whether the notes are
  named in the right semitone.

### Printing
- The notes table has a row for each note or stretch, in order. Its times, kind, name and cents read
  back as exactly those, so the rows cover just the part's frames, once each.
- A run that exits with 0 has printed all the text that it made, and nothing else.

### ABC, before the bars are put into text
- The bars hold exactly the report's notes, once each and in order, as main notes, rolls and grace
  notes. No ornament or slide is taken for a main note, and no main note for a grace note.
- Whatever is taken for a roll is one: a main note, an ornament above, the note, an ornament below
  and the note, with no gap over 30 ms.
- Every bar but the last is exactly full, and the last is never overfull. A triplet counts as two
  quavers, and a pickup is full at the length that was asked for.
- A note's accidental, letter and octave read back as its pitch, given the key and the notes that
  were spelled before it in the bar, whichever octaves an accidental is taken to reach.

## What's only tested

These things are tested, and not proved. A drawn input is one that a test makes up at random.

- **A frame is measured rightly.** Its dips, which are the delays at which it repeats, are compared
  with a plain YIN's on drawn sound. Whether it's faint is tried on each side of the limit.
- **The right dip is a frame's favorite,** so that a real note has a plain pitch, in its own octave.
- **Roughness stays in its note's octave.** That's tried on drawn frames, and from sound on every
  note from G3 to E6. The limits above have the cases where it doesn't.
- **A phrase's octave doesn't depend on what was played across a rest,** or on a hum in it.
- **A cut's name doesn't depend on the note before it.** The proof stops short of that, since the
  path's next note might.
- **What was played is what's listed,** with the fiddle's tuning told apart from the player's. Drawn
  tunes, in five tones and at six sample rates, have to come out exactly through hiss and a faint
  echo. With an echo that's 10 dB down, nine in ten have to. Their ornaments last 30 ms or more,
  their slurred steps are 80 cents or more, and the louder echo's rests aren't checked.
- **Notes are parted in the right places,** at steps, changes of bow, rough patches and slides.
  Steps of 90 cents or more are drawn under a vibrato too.
- **Slides are told from main notes.** They're drawn in four shapes, with and without a vibrato.
- **A note that's slid into is tuned as it's held.** That's tried on drawn slides of up to 300 ms.
- **A note's ringing is left out,** and soft playing is listed at the right pitch.
- **A real hum is measured as one long, faint note, and doesn't move the reference.** That's tried
  on drawn tunes over hums of 165 to 250 Hz.
- **A broken hum is found, and soft playing isn't taken for one.** That's tried on drawn mixes of
  the mains' harmonics and hiss, and on drawn strokes, rests, cuts and scratches.
- **`--from` and `--to` name the right frames,** for drawn times at and beside each half. A part
  that's the whole recording changes no answer.
- **A part's reference is its own,** even when its notes aren't exactly in tune. Each of two drawn
  tunes on one tape has to come out against its own tuning.
- **The samples and the options are read rightly, and the rest of the report is printed rightly.**
  That's the columns, the hertz, the reference's line, the last table and `--frames`. Drawn reports
  are read back from their text.
- **ABC's text is right,** with its ties, and each bar's notes are spelled in order, afresh. Drawn
  tunes are read back by ABC's rules, and have to give the report's notes and full bars.
- **Every roll is found, and ABC's quaver, lengths, rests, triplets, key, marks and lines follow
  their rules.** Drawn tunes are compared with a plain model of those.
