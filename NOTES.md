# Notes

## Rules that must always hold
Comments in src/ cite these by number.

1. Notes never overlap, and notes and unpitched stretches together cover every frame exactly once.
   With `--from` or `--to`, that's every frame of the part, and no frame outside it. A part that's
   the whole recording gives the same answer as no `--from` or `--to`.
2. A frame with no clear repetition is never given a pitch, not even to fill a gap in a note.
3. A note's measured tuning is always kept beside its nearest note name. It's a pitch that was
   measured in that note.
4. A moment's roughness doesn't throw a note into another octave, but a real leap is followed, even
   when it's played softly.
5. A quick ornament is kept, and isn't mistaken for a main note.
6. A fiddle that's tuned high or low isn't reported as a player who plays sharp or flat.
7. A cut's name doesn't depend on the note before it. A cut is a brief, clear pitch that leads
   straight into a note one to five semitones below it, and is never taken for roughness.
8. Hum, broken or not, is never listed as a note, and never moves the reference. README.md says what
   a hum is. A recording with no hum loses no note to this rule, so soft strokes with a dip between
   them stay notes, and so does a soft note at C4 or above with no more than two breaks.
9. Read by ABC's rules, the tune that `--abc` prints has exactly the report's notes, in order and at
   the same pitches, with `~` standing for a roll.
10. Every bar of that tune but the pickup and the last is exactly full.

## Other rules that a user would notice

### In the samples and the frames
- The list may be in one pair of square brackets, and `#` begins a comment.
- A list is refused if several lines have two numbers, or three, and fewer lines have more. It's
  likely to be stereo, or to have times or decimal commas.
- The lowest pitch that's looked for is 160 Hz, a little under E3.
- A clear repetition is a YIN normalized difference of at most 0.2.
- The loud playing is the level that a twentieth of the clearly repeating frames reach. So a hum
  that's nearly all of a recording isn't faint. Levels are measured after the filter, which favors
  low notes by up to 8 dB. Only the 24 dB of an echo at a harmonic are measured before it.
- The last frame counts in full, and the recording ends where it does. So the listing may end up to
  5 ms after the samples, and `--from` can be that frame's start.

### Where notes are parted
- A pitch has to last 15 ms to be a note. Anything briefer is listed as unpitched, though `--frames`
  shows its pitch.
- An unpitched frame always ends a note, so a scratch in the middle of one makes two. So does
  roughness that comes and goes at once, whose frames are then listed as unpitched.
- A change of bow is a dip of 6 dB within 25 ms on each side, or 12 dB within half a second. It
  parts two notes of one pitch by one unpitched frame, where the sound is quietest.
- Pitches that are less than 60 cents apart run together as one note. If they're slurred, the blur
  between them can join pitches that are up to 80 cents apart.
- A slurred step is clean if it's over within 15 ms.

### In roughness, cuts and ringing
- A moment's roughness is up to about 55 ms in a note's middle, or 25 ms at either end, while the
  wave goes on repeating at the note's own pitch. It's a jump of an octave, a twelfth or two
  octaves.
- The search starts afresh after a rest, which is hum, or a gap that's 15 dB quieter or over 55 ms
  long. `--frames` is made before any hum is known, so it can show a brief note at the hum's pitch.
- A cut is brief if it's under 70 ms, whatever `--ornament-ms` says. It leads straight into a note
  if that's within 15 ms, with no drop of 15 dB between them. So a rest of 15 ms or more parts them,
  and one of 10 ms may not. Its pitch is the highest at which it repeats clearly.
- A note's ringing or echo is over within a quarter of a second of it. It's 15 dB quieter at the
  note's own pitch, or 24 dB quieter at an octave, a twelfth or a higher harmonic, or 24 dB quieter
  and under 70 ms at any pitch. Those are unpitched, even if they were played, unless they're cuts.
- A soft leap doesn't start that quarter second again, so its own echo can be listed if it's later.
  What follows a soft leap is only dropped if it's 15 dB quieter than the leap too.

### In slides
- A slide of a semitone is usually part of its note. A wider one is listed before it, as an ornament
  if it's brief and otherwise as a `slide`.
- A slide covers 60 cents or more, with its last third 25 cents on from its start, and runs into the
  next note with no step. It's never within 4 cents for 115 ms, and gains 3 cents in every 120 ms.
- A note that's tuned by its held part has that tuning wherever it's used, and its row keeps its
  start and end. A slide's first moment isn't measured, so 42 measured cents count as 50.
- A hold is within 10 cents either way, and the longest is taken. It goes on over a waver of up to
  30 cents that comes back, so that one swing of a vibrato isn't taken for it. It doesn't count if
  most of the note is further on, since it was then only a stall in the slide.

### In hum
- Below C4 means nearer to B3 than to C4 at A = 440 Hz, which is under 254 Hz, whatever the
  reference. So a flat C4 isn't below C4.
- A hum's pitch is its median, and so is a faint sound's. So a soft note with a vibrato is kept or
  dropped whole. A louder note loses only the frames in which it's faint.
- A hum is looked for down to 43 dB, since it may waver across the 40 dB limit. Coming back from
  under that limit counts as a break, and breaks within 100 ms count as one.
- A level is even if the quietest frame of every 20 ms is within 3 dB of one level, and its first
  half is within 1.5 dB of its second. So a rest, a change of bow or a fade ends a broken hum.
- A note of another pitch ends a broken hum too, unless it's hissy and either the hum measured an
  octave low, or under 70 ms and within a semitone of it. All of a broken hum is unpitched, with any
  such notes.

### In the reference and the names
- The reference is the one that the main notes agree with best. Long notes count for more, and G3,
  D4, A4 and E5 count eight times, since they're the open strings. It's one value for the part.
  One that they'd agree with better a cent further out, past the quarter tone, is a last resort.
- `--reference` takes 220 to 880 Hz, and is rounded to a whole cent.
- A note that's exactly between two names takes the upper one. The black notes are spelled C#, Eb,
  F#, G# and Bb.
- A note is called sharp or flat if its median is 10 cents or more from its name. With an even
  number of notes, the median is the sharper of the middle two.

### In a part
- `--from` and `--to` are rounded halves up, so 0.0025 is 0.005. `.5` and `1e2` are numbers too.
- The note that an echo follows, or that a cut leads into, may be outside the part.
- What's left of a main note at an edge counts in the last table, and is at least a quaver in ABC,
  even if it's only 20 ms. It counts toward the reference only for its time inside the part.
- In ABC, a roll that loses any of its five notes at an edge is written as the notes that are left.

### In ABC
- A roll is a main note, an ornament above, the note again, an ornament below and the note again,
  with no gap over 30 ms. Pitches are compared by name, and the earliest roll is taken first. It
  counts as one main note, with `~` and its first cents. "The note again" may be of any kind, even a
  slide.
- Grace notes go before the next main note, or else after the last.
- A main note's time runs to the next one's start, or the last's to its own end. Grace notes that
  lead into it, with no gap over 30 ms, start it.
- Without `--quaver-ms`, the quaver is the median time, kept within 50 to 2000 ms. In reels and
  hornpipes, which are swung, it's half the median of each time plus the next, unless there's only
  one. Of two middle values, the lower is taken.
- A note's length is its time in quavers, and at least one. Lengths, the quaver's milliseconds and
  `Q:` are rounded to the nearest whole, halves up. Lengths and `Q:` go by the rounded quaver.
- Each full quaver between a note's end and the next start turns a quaver of its length into a rest,
  but the note keeps one. A grace note that doesn't lead into a note doesn't shorten a rest.
- Three main notes that together take under 2⅓ quavers are a triplet, two quavers long, with no
  rest. One starts only on a beat's first or third quaver in 4/4, and on its first or second in the
  jigs. If a jig's beat allows both, the quicker is taken, or the first on a tie. It allows the
  second only after a note of one quaver.
- A beat is four quavers in 4/4 and three in the jigs, and a pickup's beats are counted back from
  its bar line. Notes and rests are split at each beat, and the notes tied.
- Without `--key`, the key is the first of G, D, A, C, F and Bb that leaves fewest main notes
  outside it.
- Notes keep the report's spelling. One gets an accidental if it's outside the key, or its letter
  has had one earlier in the bar, in any octave. Grace notes and tied parts count.
- A main note's cents are marked only once, even if it's tied.
- A line has four bars, besides the pickup. Its comment has the notes that are first written there,
  including a roll's five, and is left out if there are none.
