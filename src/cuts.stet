// Gives each cut its own pitch, whatever the best path made of it.
//
// A cut that's an octave or a twelfth above the note before it also repeats at that note's pitch,
// so the path takes it for roughness. Only what comes next tells the two apart: a cut leads
// straight into a note a little below it.
import ./frames { Frame, max_blur_frames, rest_share }
import ./pitch { Pitch, semitone }
import ./spans { Span }
import ./steps

// Two frames are too few to be listed. But if they kept the wrong octave, they and a blurred frame
// could be listed as a note that nobody played.
const min_cut_frames = 2

// From here on, a fall is nearer to six semitones than to five.
const fall_limit_cents = 5 * semitone + semitone / 2

// Rule 7, in numbers of its own. The frame is in a pitch of 10 to 65 ms that leads straight into
// the path's next note, one to five semitones below it. Nothing here looks at the note before.
pub spec fn is_in_cut(at: Int, own_spans: [Span], path_spans: [Span], frames: [Frame]) -> Bool {
  any span in own_spans {
    span.start <= at < span.end and is_cut_by_rule(span, path_spans, frames)
  }
}

pub spec fn is_cut_by_rule(span: Span, path_spans: [Span], frames: [Frame]) -> Bool {
  next = path_spans.first_where(note => note.pitch is not none and note.end >= span.end + 3)
    else return false
  (some(from), some(to)) = (span.pitch, next.pitch) else return false
  2 <= span.end - span.start <= 13
    and 60 <= from - to < 550
    and next.start <= span.end + 3
    and span.end <= frames.size
    and next.start <= frames.size
    and every between in span.end..next.start {
      frames[between].power >= 0.03 * frames[(span.start + span.end) / 2].power
    }
}

// `tracked` has the best path's pitches, and `own` those that the frames have by themselves.
pub fn restore(tracked: [Pitch?], own: [Pitch?], frames: [Frame]) -> List<Pitch?> {
  require tracked.size == frames.size and own.size == frames.size

  claim result.size == frames.size

  // A cut's frames take their own pitches, and all the others keep the path's.
  claim every at, found in result {
    found
      == if is_in_cut(at, spans.divide(own, 2), spans.divide(tracked), frames) {
        own[at]
      } else {
        tracked[at]
      }
  }

  spec path_spans = spans.divide(tracked)
  own_spans = spans.divide(own, min_cut_frames)
  notes = spans.notes_in(tracked)
  var pitches = copy tracked
  for position, span in own_spans {
    invariant every at, found in pitches {
      found
        == if is_in_cut(at, own_spans[..position], path_spans, frames) {
          own[at]
        } else {
          tracked[at]
        }
    }

    prove is_cut(span, notes, frames) == is_cut_by_rule(span, path_spans, frames) by {
      next_note_is_found(path_spans, frames.size, span.end + 3)
    }

    if is_cut(span, notes, frames) {
      for at in span.start..span.end { pitches[at] = own[at] }
    }
  }

  pitches
}

// A cut is brief, and the path doesn't take anything longer for a slip.
pub fn is_cut(span: Span, notes: [Span], frames: [Frame]) -> Bool {
  // A note that ends within a frame or two of the span is only what the path made of it.
  position = notes.partition_point(note => note.end < span.end + spans.min_note_frames)
  next = notes.get(position) else return false
  (some(from), some(to)) = (span.pitch, next.pitch) else return false
  span.is_brief()
    and steps.min_step_cents <= from - to < fall_limit_cents
    and leads_straight_into(span, next, frames)
}

fn leads_straight_into(span: Span, next: Span, frames: [Frame]) -> Bool {
  between = frames[span.end..max(span.end, next.start)]
  power = frames[span.middle()].power
  between.size <= max_blur_frames and between.all(frame => frame.power >= rest_share * power)
}

// The notes are in order, so halving finds the first that reaches `end`.
proof fn next_note_is_found(all: [Span], frame_count: Int, end: Int) {
  require spans.tile(all, frame_count)

  spec notes = all.filter(span => span.pitch is not none)
  claim notes.is_partitioned(note => note.end < end)
  claim notes.first_where(note => note.end >= end)
    == all.first_where(note => note.pitch is not none and note.end >= end)
  claim every note in notes { note.start < note.end <= frame_count }
}
