# Notes

## Open questions
- **What does a list of samples look like?** SPEC.md doesn't say. It's taken to be one channel of
  numbers in a text file. Such a list doesn't hold its sample rate, and a wrong guess would misname
  every note, so `--rate` has no default.
- **How brief is an ornament?** A note under 70 ms is taken to be one, since a reel's quavers last
  100 ms or more.
- **Is a fiddle that's tuned a semitone up playing in D or in E flat?** The sound can't tell us. The
  reference is looked for within a quarter tone of A = 440 Hz, so notes are named as they sound.

## Rules that must always hold
1. Notes never overlap, and notes and unpitched stretches together cover every frame exactly once.
2. A frame with no clear repetition is never given a pitch, not even to fill a gap in a note.
3. A note's measured tuning is always kept beside its nearest note name.
4. A moment's roughness doesn't throw a note into another octave, but a real leap is followed.
5. A quick ornament is kept, and isn't mistaken for a main note.
6. A fiddle that's tuned high or low isn't reported as a player who plays sharp or flat.
