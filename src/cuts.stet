// Gives each cut its own pitch, whatever the best path made of it.
//
// A cut that's an octave or a twelfth above the note before it also repeats at that note's pitch,
// so the path takes it for roughness. Only what comes next tells the two apart: a cut leads
// straight into a note a little below it.
import ./frames { Frame }
import ./pitch { Pitch, semitone }
import ./spans { Span }

// Two frames are too few to be listed. But if they kept the wrong octave, they and a blurred frame
// could be listed as a note that nobody played.
const min_cut_frames = 2

// Under 70 ms. The path doesn't take anything longer for a slip.
const max_cut_frames = 13

// From here on, a fall is nearer to six semitones than to five.
const fall_limit_cents = 5 * semitone + semitone / 2

// The change from one pitch to the next can blur this many frames.
pub const max_blur_frames = 3

// 15 dB. A short rest leaves no more frames unpitched than a blur does, but it's this much quieter.
const rest_share = 0.03

// `tracked` has the best path's pitches, and `own` those that the frames have by themselves.
pub fn restore(tracked: [Pitch?], own: [Pitch?], frames: [Frame]) -> List<Pitch?> {
  require tracked.size == frames.size and own.size == frames.size

  claim result.size == frames.size
  claim every at, found in result { found == tracked[at] or found == own[at] }

  notes = spans.divide(tracked).filter(span => span.pitch is not none)
  var pitches = copy tracked
  for span in spans.divide(own, min_cut_frames) {
    if is_cut(span, notes, frames) {
      for at in span.start..span.end { pitches[at] = own[at] }
    }
  }

  pitches
}

fn is_cut(span: Span, notes: [Span], frames: [Frame]) -> Bool {
  // A note that ends within a frame or two of the span is only what the path made of it.
  position = notes.partition_point(note => note.end < span.end + spans.min_note_frames)
  next = notes.get(position) else return false
  (some(from), some(to)) = (span.pitch, next.pitch) else return false
  span.size() <= max_cut_frames
    and spans.min_step_cents <= from - to < fall_limit_cents
    and leads_straight_into(span, next, frames)
}

fn leads_straight_into(span: Span, next: Span, frames: [Frame]) -> Bool {
  between = frames[span.end..max(span.end, next.start)]
  power = frames[span.middle()].power
  between.size <= max_blur_frames and between.all(frame => frame.power >= rest_share * power)
}
