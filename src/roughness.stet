// Keeps a note's rough patch from being listed as an ornament.
//
// The wave doesn't repeat across a sudden change, so roughness that comes and goes at once is cut
// off from its note by unpitched frames. The path holds it at the note's pitch, where it would pass
// for a quick repeat of the note. But unlike a stroke of a treble, it also repeats higher up.
import ./frames { Frame, max_blur_frames }
import ./pitch { Pitch }
import ./spans { Span }
import ./steps
import ./track

// Takes the pitch from the rough frames of each such patch, which leaves it like any other scratch.
pub fn drop_patches(pitches: [Pitch?], frames: [Frame]) -> List<Pitch?> {
  require pitches.size == frames.size

  claim result.size == pitches.size

  // A frame that has its own pitch keeps it, so no cut is lost.
  claim every at, found in result {
    found == pitches[at] or (found is none and pitches[at] != track.own_pitch(frames[at]))
  }

  notes = spans.notes_in(pitches)
  var kept = copy pitches
  for position, note in notes {
    if is_patch(notes, position, pitches, frames) {
      for at in note.start..note.end {
        if is_rough(pitches, frames, at) { kept[at] = none }
      }
    }
  }

  kept
}

// A patch is brief, since anything longer is a main note at the right pitch. If the note beside it
// is rough too, that's just the fiddle's tone, as it can be on the G string.
fn is_patch(notes: [Span], position: Int, pitches: [Pitch?], frames: [Frame]) -> Bool {
  note = notes[position]
  neighbors = notes[max(position - 1, 0)..min(position + 2, notes.size)]
  note.is_brief()
    and is_rough(pitches, frames, note.middle())
    and neighbors.any(
      other => are_one_note(note, other) and not is_rough(pitches, frames, other.middle())
    )
}

fn is_rough(pitches: [Pitch?], frames: [Frame], at: Int) -> Bool {
  pitches[at] != track.own_pitch(frames[at])
}

fn are_one_note(a: Span, b: Span) -> Bool {
  (some(first), some(second)) = (a.pitch, b.pitch) else return false
  steps.are_one_pitch(first, second) and max(a.start - b.end, b.start - a.end) <= max_blur_frames
}
