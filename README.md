# Fiddle Tune Pitch Tracker

Turns a solo fiddle recording into notes, keeping quick ornaments and the player's own tuning. It
measures the pitch every 5 ms by the YIN method, avoids octave slips by a best-path search, and
finds the fiddle's own A to measure each note against.

## Running it

    stet build
    python3 demo/phrase.py > tmp/phrase.txt
    tmp/main --rate 44100 tmp/phrase.txt

That makes up a phrase with a roll and a cut in it, and prints:

    Reference: A4 = 436.0 Hz (-16 cents from 440)

    Notes
    start    end  kind       note  cents  hertz
    0.000  0.105  unpitched
    0.105  0.360  main       A4        0  436.0
    0.360  0.485  main       B4        0  489.3
    0.485  0.490  unpitched
    0.490  0.515  ornament   D5        0  581.9
    0.515  0.525  unpitched
    0.525  0.630  main       B4        0  489.3
    0.630  0.660  ornament   A4        0  436.0
    0.660  0.770  main       B4        0  489.3
    0.770  0.895  main       C5      +35  529.0
    0.895  0.900  unpitched
    0.900  1.025  main       E5        0  653.2
    1.025  1.035  unpitched
    1.035  1.055  ornament   A5        0  871.9
    1.055  1.060  unpitched
    1.060  1.320  main       F#5     -20  724.8
    1.320  1.720  main       E5        0  653.2
    1.720  1.820  unpitched

    How the player places each main note
    note  times  cents  flattest  sharpest  placed
    A4        1      0         0         0  centered
    B4        3      0         0         0  centered
    C5        1    +35       +35       +35  sharp
    E5        2      0         0         0  centered
    F#5       1    -20       -20       -20  flat

Times are in seconds. A cent is a hundredth of a semitone, and +35 is that much sharp of the named
note, in equal temperament from the fiddle's A. The last table gives each note's median.

The recording is a text file of numbers on any scale, one channel, separated by lines, spaces or
commas. A line that has both bare commas and spaces between its numbers is refused, since it's
likely to have decimal commas. With no file, it's read from standard input. An hour at 44,100 Hz
takes about 12 seconds on four cores, and 900 MB.

| Option | |
|-|-|
| `--rate HZ` | Samples a second, from 8000 to 768000. It's required. |
| `--from SECONDS` | Transcribe from this time on, such as `95` or `95.25`. It's rounded to the nearest 5 ms. |
| `--to SECONDS` | Stop just before this time, rounded in the same way. A time past the end means the end. |
| `--reference HZ` | The fiddle's A, if you know it. Give it for one that's over a quarter tone from 440. |
| `--ornament-ms MS` | A note that's shorter than this is an ornament. It's 70, and a slow air may want 150. |
| `--frames` | List each frame's pitch in place of the notes. |
| `--abc TYPE` | Write the notes down in ABC, as a `reel`, `hornpipe`, `jig` or `slip-jig`. It can't go with `--frames`. |
| `--quaver-ms MS` | With `--abc`, a quaver's length, from 50 to 2000. Otherwise it's found from the notes. |
| `--pickup N` | With `--abc`, the quavers before the first bar line. It's 0, and has to be less than a bar. |
| `--key KEY` | With `--abc`, one of G, D, A, C, F and Bb. Otherwise it's the one that fits the main notes best. |

It exits with 1 for a bad list of samples, or if `--abc` finds no main note. It exits with 2 for a
bad option, a part with no frames or a file that can't be read, and with 3 if the output couldn't be
written.

A brief, clear pitch that leads straight into a note one to five semitones below it is a cut. It's
listed at its own pitch, whatever note came before it. Any other brief jump of an octave is usually
taken for roughness, and stays part of its note. Sound can't always tell the two apart, so a note
that jumps an octave at its very end, just before such a step down, can be listed with a cut.

A note that glides on into the next is a `slide` if its pitch keeps moving one way, and gains in
every 120 ms. So with a vibrato of up to 15 cents each way, a slide of a tone in 300 ms or less is
never a main note. A note that's held for 250 ms first stays main, and so does a quaver of 130 ms
with no vibrato. Elsewhere sound can't always tell. About one in four quavers that have a vibrato
and then glide on is called a slide, and so are some briefer notes. A slower slide with a vibrato,
or one with a wider vibrato, can be a main note.

A clean, slurred step of 90 cents or more parts notes of 130 ms or more, with a vibrato of up to 35
cents each way. That and the slides were tried with vibratos of 5 to 8 Hz.

A main note that slides in by 50 cents or more, and then holds a pitch within 10 cents for 100 ms,
is tuned by the held part alone. The slide still counts toward the tuning if it's narrower, or if
the hold is briefer, or swings by nearly 10 cents each way or more. It also counts if it stalls for
about 120 ms on the way, as a very slow one can at its start or under a vibrato.

An old tape's hum is left unpitched, so it has no part in the reference or the last table, though
`--frames` shows it. A hum is a second or more of faint sound, at least 20 dB quieter than the loud
playing. It's either one note below C4, or at an even level with one pitch that keeps coming and
going. That takes three breaks, or one below C4. Any sound that faint within a semitone of a hum is
dropped, anywhere in the recording. So a long, very soft low note can be taken for hum, and so can
soft strokes of one note that hardly dip in loudness.

The rule misses a hum that:
- is at C4 or above, and has only a break or two, or none.
- never lasts a second between the notes, or isn't that faint.
- is broken, and swells, fades or pulses deeply.
- is so buried in hiss that its pitch shows only a few times, or wanders by a semitone.

Such a hum is listed as notes, and can move the reference. `--reference` helps then: the false notes
stay, but the real ones are measured against the right A. A hum also sounds under the notes: it can
bend a low one by a few cents, and a note that fades slowly into it can be followed by a false one,
an octave or a twelfth lower.

It follows one note at a time, so a double stop may come out unpitched, or as one lower note. In a
room with much echo, quick ornaments can be lost or land in the wrong octave. One that's under 30 ms
can be lost anywhere.

## Writing the tune down

    tmp/main --rate 44100 tmp/phrase.txt --abc reel --quaver-ms 130

That prints the same notes in ABC notation:

    X:1
    T:Untitled
    R:reel
    M:4/4
    L:1/8
    Q:1/2=115
    K:G
    % Reference: A4 = 436.0 Hz (-16 cents from 440)
    A2~B2- B"^+35"ce{a}f- | fe3 |]
    % 0.105: A4 0, B4 0, D5 0, B4 0, A4 0, B4 0, C5 +35, E5 0, A5 0, F#5 -20, E5 0

A roll is written as `~`, and other ornaments and slides as grace notes. A main note that's 25 cents
or more out is marked with its cents. The comment under a line has the time of its first note, and
each of the report's notes with its cents. NOTES.md has the exact rules.

It's a first draft, with these limits:
- **One run is one tune,** with one type, one key and one tempo. Take each tune from a set with
  `--from` and `--to`.
- **Lengths are a guess.** Each is rounded to whole quavers, apart from triplets, and the quaver is
  taken from the median note. If that isn't a quaver, as in the short phrase above, give
  `--quaver-ms`.
- **A wrong length moves the later bar lines,** since they're counted from the first note, and not
  heard. So does a wrong `--pickup`.

## Taking one tune from a set

Say that a tape has a jig, and then a reel from 95.25 to 190 seconds, with the fiddle retuned
between them. A run on the whole tape shows the pauses between tunes as long unpitched rows. Then
take each tune by itself:

    tmp/main --rate 44100 tape.txt --to 95.25 --abc jig
    tmp/main --rate 44100 tape.txt --from 95.25 --to 190 --abc reel

The reference, the last table, and ABC's quaver and key come from that part's notes alone, and
`--frames` lists only its frames. Times still count from the tape's start. To try it, take a piece
of the phrase above:

    tmp/main --rate 44100 tmp/phrase.txt --from 1 --to 1.5

That prints:

    Reference: A4 = 436.0 Hz (-16 cents from 440)

    Notes
    start    end  kind       note  cents  hertz
    1.000  1.025  main       E5        0  653.2
    1.025  1.035  unpitched
    1.035  1.055  ornament   A5        0  871.9
    1.055  1.060  unpitched
    1.060  1.320  main       F#5     -20  724.8
    1.320  1.500  main       E5        0  653.2

    How the player places each main note
    note  times  cents  flattest  sharpest  placed
    E5        2      0         0         0  centered
    F#5       1    -20       -20       -20  flat

A note that crosses an edge is listed as far as the edge, with the kind and the pitch of the whole
note. So the first E5 here is still a main note. The whole tape is measured each time, since that's
how its hum and its loud playing are known, so a part takes as long as the whole tape does.

## What's proved

The proofs begin at the measured frames and the part of them that's to be listed, whatever those
are, and end at the cells of the notes table, or at ABC's bars and note names. They cover the runs
that finish, and don't rule out a crash. A note is only promised where it's inside the part.
Measuring the sound is only tested, and so is putting the proved pieces together into one report or
tune.

Frames and notes:
- Notes never overlap, and notes and unpitched stretches together cover every frame of the part
  exactly once, and no frame outside it. They're the whole recording's, cut at the part's edges,
  and the rules below on a note's length, kind and pitch are about the whole note.
- A frame that wasn't measured to repeat clearly has no pitch, and is in no note. A sound that's
  40 dB quieter than the loud playing is measured as not repeating.
- The search finds the cheapest path, by the program's own costs.
- A pitch that's plain for 60 ms is followed, in all but its first and last 25 ms, whatever is on
  either side. Plain means that it's both the highest clear pitch and the search's favorite in each
  frame, and moves under 10 cents a frame. If it lasts 75 ms, there's a note there, unless a frame
  in its middle 25 ms is hushed.
- A frame is only hushed, which takes its pitch away, if it's one of these:
  - Hum.
  - A change of bow, which is a dip in loudness inside one note.
  - Ringing or echo, which is over within a quarter of a second of an earlier note. It's 15 dB
    quieter at that note's own pitch, or 24 dB quieter at a harmonic, or 24 dB quieter and under
    70 ms. Two of its frames may be louder or later.
- Once a hum is found, no faint sound within a semitone of it is in any note. No frame that was
  measured as loud is taken for hum. What's taken for a broken hum lasts a second or more. Finding
  a hum is only tested, and so is telling a broken one from soft playing.
- A cut's frames get their own pitch, whatever the search chose, and no other frames do. A cut is 10
  to 65 ms of a pitch that leads straight into the search's next note, 60 to 549 cents below.
- After the search, a frame loses its pitch only if it's hushed, or if the search held it away from
  its highest clear pitch. Of what's left, wherever a pitch is steady for 25 ms, there's a note.
  Steady means that no two frames are 60 cents apart. A steady pitch of 15 ms or more with no pitch
  on either side is exactly one note.
- The ornaments are exactly the notes that are shorter than `--ornament-ms`. A steady note is never
  called a slide.

Where these say that there's a note, it may be part of the note beside it, and have that one's name.
Telling slurred notes apart is only tested.

Tuning:
- Each note keeps a pitch that was measured in it, beside its nearest note. That note, the cents
  and the reference add up to exactly that pitch.
- That pitch is the median of the note's frames, or for a main note, of a part that lasts 100 ms or
  more. Whether a note was slid into, and which part is held, is only tested.
- A reference that's given is the one that's used. Any other is within a quarter tone of 440 Hz.
- If none is given, and the part's notes are measured as whole semitones apart, to the cent, each is
  shown as 0 cents, however the fiddle is tuned, and whatever is on the rest of the tape. Real
  playing is never so exact. For that the reference is only tested, and so is whether the notes are
  named in the right semitone.

Printing:
- The notes table has a row for each note or stretch, in order. Its times, kind, name and cents read
  back as exactly those, so the rows cover just the part's frames, once each.
- A run that exits with 0 has printed all the text that it made, and nothing else.

ABC, before the bars are put into text:
- The bars hold exactly the report's notes, once each and in order, as main notes, rolls and grace
  notes. No ornament or slide is taken for a main note, and no main note for a grace note.
- Whatever is taken for a roll is one: a main note, an ornament above, the note, an ornament below
  and the note, with no gap over 30 ms.
- Every bar but the last is exactly full, and the last is never overfull. A triplet counts as two
  quavers, and a pickup is full at the length that was asked for.
- A note's accidental, letter and octave read back as its pitch, given the key and the notes that
  were spelled before it in the bar, whichever octaves an accidental is taken to reach.

## What's only tested

- **Measuring a frame.** Its dips are compared with a plain YIN's, on drawn sound. Whether it's
  faint is tried on each side of the limit.
- **Which dip is a frame's favorite,** so that a real note has a plain pitch, in the right octave.
- **That roughness stays in its note's octave,** on drawn frames, and from sound on every note from
  G3 to E6. NOTES.md has the cases where it doesn't.
- **That a phrase's octave doesn't depend on what was played across a rest,** or on a hum in it.
- **That a cut's name doesn't depend on the note before it,** since the path's next note might.
- **That what was played is what's listed,** with the fiddle's tuning told apart from the player's.
  Drawn tunes, in five tones and at six sample rates, have to come out exactly through hiss and a
  faint echo. With an echo that's 10 dB down, nine in ten have to. Their ornaments last 30 ms or
  more, their slurred steps are 80 cents or more, and the louder echo's rests aren't checked.
- **Where notes are parted:** at steps, changes of bow, rough patches and slides. Steps of 90 cents
  or more are drawn under a vibrato too.
- **Which long notes are slides,** on drawn slides of four shapes, with and without a vibrato.
- **That a note that's slid into is tuned as it's held,** on drawn slides of up to 300 ms.
- **That a note's ringing is left out,** and that soft playing is listed at the right pitch.
- **That a real hum is measured as one long, faint note, and doesn't move the reference,** on drawn
  tunes over hums of 165 to 250 Hz.
- **That a broken hum is found, and that soft playing isn't taken for one,** on drawn mixes of the
  mains' harmonics and hiss, and on drawn strokes, rests, cuts and scratches.
- **Which frames `--from` and `--to` name,** on drawn times at and beside each half, and that a part
  that's the whole recording changes no answer.
- **That a part's reference is its own,** when its notes aren't exactly in tune. Each of two drawn
  tunes on one tape has to come out against its own tuning.
- **Reading the samples and the options, and the rest of the printing:** the columns, the hertz, the
  reference's line, the last table and `--frames`. Drawn reports are read back from their text.
- **ABC's text,** with its ties, and that each bar's notes are spelled in order, afresh. Drawn tunes
  are read back by ABC's rules, and have to give the report's notes and full bars.
- **That every roll is found, and ABC's quaver, lengths, rests, triplets, key, marks and lines.**
  Drawn tunes are compared with a plain model of the rules.

All the test recordings are synthetic: it hasn't been tried on a real fiddle. Its ABC hasn't been
tried in another ABC program.
