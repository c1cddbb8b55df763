# Notes

## Open questions
- **Is a faint, even second below C4 a hum if it has only a break or two?** It's taken to be one, as
  it is with no break. So a long, very soft low note with a scratch in it is dropped.
- **Are soft strokes a hum if only scratches part them, with no dip in loudness?** They sound just
  like a pitch that comes and goes at an even level, so a second of them is taken for one.

## Rules that must always hold
1. Notes never overlap, and notes and unpitched stretches together cover every frame exactly once.
   With `--from` or `--to`, that's every frame of the part, and no frame outside it.
2. A frame with no clear repetition is never given a pitch, not even to fill a gap in a note.
3. A note's measured tuning is always kept beside its nearest note name. It's a pitch that was
   measured in that note.
4. A moment's roughness doesn't throw a note into another octave, but a real leap is followed, even
   when it's played softly.
5. A quick ornament is kept, and isn't mistaken for a main note.
6. A fiddle that's tuned high or low isn't reported as a player who plays sharp or flat.
7. A cut's name doesn't depend on the note before it. A cut is a brief, clear pitch that leads
   straight into a note one to five semitones below it, and is never taken for roughness.
8. Hum, broken or not, is never listed as a note, and never moves the reference. A recording with no
   hum loses no note to that rule. A sound is faint if it's at least 20 dB quieter than the loud
   playing. A hum is a second or more of one note below C4 that's faint all that time. So is a
   second or more of faint sound at an even level in which one pitch, however high, keeps coming and
   going. There may be several. Anywhere in that recording, a faint sound within a semitone of one
   is hum, and not an ornament. Soft, repeated strokes stay notes, and so does a soft note at C4 or
   above with no more than two breaks.
9. Read by ABC's rules, the tune that `--abc` prints has exactly the report's notes, in order and at
   the same pitches, with `~` standing for a roll.
10. Every bar of that tune but the pickup and the last is exactly full.
11. A part that's the whole recording gives the same answer as no `--from` or `--to`.

## Other rules that a user would notice
- `--rate` has no default, since a wrong guess would misname every note.
- The list may be in one pair of square brackets, and `#` begins a comment.
- A list is refused if several lines have two numbers, or three, and fewer lines have more. It's
  likely to be stereo, or to have times or decimal commas. A table of four columns or more can't be
  told from a wrapped list, and is read as one channel.
- A line is refused if a comma alone parts some of its numbers, and a space or a tab parts others,
  with or without a comma, as in `0,5 0,25` or `950, 1,200`.
- The lowest pitch that's looked for is 160 Hz, a little under E3.
- A clear repetition is a YIN normalized difference of at most 0.2.
- A G3 whose odd harmonics have under about 8% of its power is listed as G4.
- A sound that's 40 dB quieter than the loud playing is unpitched, even if it repeats.
- The loud playing is the level that a twentieth of the clearly repeating frames reach. So a hum
  that's nearly all of a recording isn't faint. Levels are measured after the filter, which favors
  low notes by up to 8 dB. Only the 24 dB of an echo at a harmonic are measured before it.
- A flat C4 isn't below C4. That means nearer to B3 than to C4 at A = 440 Hz, which is under 254 Hz,
  whatever the reference.
- The false note that can follow a fade into hum is kept, since dropping it could lose a soft leap.
- A hum's pitch is its median, and so is a faint sound's. So a soft note with a vibrato is kept or
  dropped whole. A louder note loses only the frames in which it's faint.
- A hum is looked for down to 43 dB, since it may waver across the 40 dB limit.
- A pitch keeps coming and going if it comes back three times, or once below C4. Returns within
  100 ms count as one, and coming back from under the 40 dB limit counts too.
- A level is even if the quietest frame of every 20 ms is within 3 dB of one level, and its first
  half is within 1.5 dB of its second. So a rest, a change of bow or a fade ends a broken hum.
- So does a note of another pitch, unless it's hissy and either the hum measured an octave low, or
  under 70 ms and within a semitone of it. All of a broken hum is unpitched, with any such notes.
- A steady whine that the rule on hum doesn't reach is a note, and counts toward the reference.
- A note's ringing or echo is over within a quarter of a second of it. It's 15 dB quieter at the
  note's own pitch, or 24 dB quieter at an octave, a twelfth or a higher harmonic, or 24 dB quieter
  and under 70 ms at any pitch. Those are unpitched, even if they were played, unless they're cuts.
  An echo that's louder or longer can still be listed as a note.
- A soft leap doesn't start that quarter second again, so its own echo can be listed if it's later.
  What follows a soft leap is only dropped if it's 15 dB quieter than the leap too.
- The last frame counts in full, so the listing may end up to 5 ms after the recording.
- A pitch has to last 15 ms to be a note. Anything briefer is listed as unpitched, though `--frames`
  shows its pitch.
- An unpitched frame always ends a note, so a scratch in the middle of one makes two.
  So does roughness that comes and goes at once, whose frames are then listed as unpitched.
- A change of bow is a dip of 6 dB within 25 ms on each side, or 12 dB within half a second.
  Repeated notes with a gentler dip are listed as one.
- A change of bow parts two notes of one pitch by one unpitched frame, where the sound is quietest.
- Pitches that are less than 60 cents apart run together as one note, whose pitch is their median.
  If they're slurred, the blur between them can join pitches that are up to 80 cents apart.
- A clean, slurred step of 90 cents or more, between notes of 130 ms or more, gives a main note on
  each side, with a vibrato of up to 35 cents each way. A held note with such a vibrato is one note.
  Clean means that the step is over within 15 ms.
- A vibrato that swings 60 cents or more each way is listed as a run of notes.
- A moment's roughness is up to about 55 ms in a note's middle, or 25 ms at either end, while the
  wave goes on repeating at the note's own pitch. A change so sudden or so strong that it stops
  repeating there, or bends the pitch by most of a semitone, can still be listed as an ornament in
  another octave, as a real leap would be.
- A jump of an octave, a twelfth or two octaves and back is taken for roughness within those limits,
  even if it was played on purpose.
- The search starts afresh after a rest, which is hum, or a gap that's 15 dB quieter or over 55 ms
  long. `--frames` is made before any hum is known, so it can show a brief note at the hum's pitch.
- A cut leads straight into a note if that's within 15 ms, with no drop of 15 dB between them. So a
  rest of 15 ms or more parts them, and one of 10 ms may not. A cut is brief if it's under 70 ms,
  whatever `--ornament-ms` says.
- A cut's fall is taken to the nearest semitone, so it's from 60 to 549 cents.
- A cut's pitch is the highest at which it repeats clearly. So a low note whose fundamental is very
  weak can seem to end in one.
- A slide of a semitone is usually part of its note. A wider one is listed before it, as an ornament
  if it's brief and otherwise as a `slide`. One that falls away into a rest may end in a main note.
- With a vibrato of up to 15 cents each way, a slide of a tone in 300 ms or less gives no main note
  before the one it arrives at. A note that's held for 250 ms before it glides on stays main, as
  does a quaver of 130 ms with no vibrato.
- A slide covers 60 cents or more, with its last third 25 cents on from its start, and runs into the
  next note with no step. It's never within 4 cents for 115 ms, and gains 3 cents in every 120 ms.
- If a main note begins with a slide of 50 cents or more, and then holds a pitch within 10 cents for
  100 ms or more, its tuning is the median of the held part alone, wherever that's used. Its row
  keeps its start and end. A slide's first moment isn't measured, so 42 measured cents are enough.
- Within 10 cents means either way, and the longest such hold is taken. It goes on over a waver of
  up to 30 cents that comes back, so that one swing of a vibrato isn't taken for it. It doesn't
  count if most of the note is further on, since it was then only a stall in the slide.
- The reference is the one that the main notes agree with best. Long notes count for more, and G3,
  D4, A4 and E5 count eight times, since they're the open strings. It's one value for the part.
  One that they'd agree with better a cent further out, past the quarter tone, is a last resort.
- The reference is looked for within a quarter tone of A = 440 Hz, so a fiddle that's tuned a
  semitone up has its notes named as they sound, unless `--reference` says otherwise.
- Within that range 440 Hz isn't favored. At A = 432 Hz, an F5 that's 20 cents flat is also the open
  E of a fiddle at 452 Hz. If such notes outweigh the open strings, the tune is named a semitone
  out.
- `--reference` takes 220 to 880 Hz, and is rounded to a whole cent.
- A note that's exactly between two names takes the upper one. The black notes are spelled C#, Eb,
  F#, G# and Bb.
- A note is called sharp or flat if its median is 10 cents or more from its name. With an even
  number of notes, the median is the sharper of the middle two.

### In a part
- `--from` and `--to` are rounded halves up, so 0.0025 is 0.005. `.5` and `1e2` are numbers too.
- The recording's end is the end of its last frame, so `--from` can be that frame's start.
- Notes are found in the whole recording, and then cut to the part. So the loud playing, a hum, and
  the note that an echo follows or a cut leads into may all be outside the part.
- A note that an edge cuts short keeps the whole note's kind and pitch. So the last 20 ms of a main
  note count in the last table, and are a quaver in ABC.
- A note that crosses an edge counts toward the reference only for its time inside the part.
- In ABC, a roll that loses any of its five notes at an edge is written as the notes that are left.

### In ABC
- A roll is a main note, an ornament above, the note again, an ornament below and the note again,
  with no gap over 30 ms. Pitches are compared by name, and the earliest roll is taken first. It
  counts as one main note, with `~` and its first cents. "The note again" may be of any kind, even a
  slide.
- Other ornaments and slides are grace notes, before the next main note, or else after the last.
- A main note's time runs to the next one's start, or the last's to its own end. Grace notes that
  lead into it, with no gap over 30 ms, start it.
- Without `--quaver-ms`, the quaver is the median time, kept within 50 to 2000 ms. In reels and
  hornpipes, which are swung, it's half the median of each time plus the next, unless there's only
  one. Of two middle values, the lower is taken.
- A note's length is its time in quavers, and at least one. Lengths, the quaver's milliseconds and
  `Q:` are rounded to the nearest whole, halves up. Lengths and `Q:` go by the rounded quaver.
- Each full quaver between a note's end and the next start turns a quaver of its length into a rest,
  but the note keeps one. A grace note that doesn't lead into a note doesn't shorten a rest.
- Three main notes that together take under 2⅓ quavers are a triplet, two quavers long, with no
  rest. One starts only on a beat's first or third quaver in 4/4, and on its first or second in the
  jigs. If a jig's beat allows both, the quicker is taken, or the first on a tie. It allows the
  second only after a note of one quaver.
- A beat is four quavers in 4/4 and three in the jigs, and a pickup's beats are counted back from
  its bar line. Notes and rests are split at each beat, and the notes tied.
- Without `--key`, the key is the first of G, D, A, C, F and Bb that leaves fewest main notes
  outside it.
- Notes keep the report's spelling. One gets an accidental if it's outside the key, or its letter
  has had one earlier in the bar, in any octave. Grace notes and tied parts count.
- A main note that's 25 cents or more out is marked once, as in `"^+35"`.
- A line has four bars, besides the pickup. A comment under it lists the report's notes that are
  first written there, if any, including a roll's five. It begins with the first one's start.
