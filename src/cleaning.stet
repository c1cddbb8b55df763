// Works out the pitch that each frame brings to a note, if any.
//
// The search gives a pitch to nearly every frame that repeats clearly. This takes it away again
// where the frame is a change of bow, hum, a note's ringing or a rough patch, in that order.
import ./bowing
import ./frames { Frame }
import ./hum
import ./pitch { Pitch }
import ./ringing
import ./roughness
import ./spans
import ./track

// There are 75 ms of a plain pitch from `start`, and none of the middle 25 ms is hushed.
pub spec fn is_plain_note(frames: [Frame], start: Int) -> Bool {
  track.hold_plainly(frames, start, start + 15)
    and every at in start + 5..start + 10 { not is_hushed(frames, at) }
}

// The frame is a change of bow, a note's ringing or echo, or hum.
spec fn is_hushed(frames: [Frame], at: Int) -> Bool {
  bowing.is_bow_change(at, spans.divide(tracked_pitches(frames)), frames)
    or ringing.is_in_ringing(at, spans.divide(stroke_pitches(frames)), frames)
    or is_hum(frames, at)
}

pub spec fn is_hum(frames: [Frame], at: Int) -> Bool {
  hum.is_in_hum(at, bowing.part_repeated_notes(track.follow(frames), frames), frames)
}

// What the search finds, once it knows where any hum is.
spec fn tracked_pitches(frames: [Frame]) -> [Pitch?] {
  track.follow(frames, hum.find(bowing.part_repeated_notes(track.follow(frames), frames), frames))
}

// The pitches that the notes are made of: the strokes', less ringing and roughness.
pub fn note_pitches(frames: [Frame]) -> List<Pitch?> {
  claim result.size == frames.size
  claim every at, chosen in result {
    if chosen is some(found) { frames[at].repeats_clearly_at(found) }
  }

  claim every at, found in result {
    if is_hum(frames, at) { found is none }
  }

  // A tracked frame keeps its pitch, unless it's hushed or the path held it off its own.
  spec tracked = tracked_pitches(frames)
  claim every at, found in result {
    found == tracked[at]
      or (found is none and (is_hushed(frames, at) or tracked[at] != track.own_pitch(frames[at])))
  }

  claim every start in 0..frames.size {
    if is_plain_note(frames, start) { spans.is_steady(result, start + 5, start + 10) }
  }

  strokes = stroke_pitches(frames)
  pitches = roughness.drop_patches(ringing.drop_faint_repeats(strokes, frames), frames)
  prove every start in 0..frames.size {
    if is_plain_note(frames, start) { spans.is_steady(pitches, start + 5, start + 10) }
  } by {
    prove every at in start + 5..start + 10 { track.is_amid_plain(frames, at) }
    prove every at in start + 5..start + 10 { pitches[at] == track.plain_pitch(frames[at]) }

    small_moves_are_steady(pitches, start + 5)
  }

  pitches
}

// The tracked pitches, less bow changes and hum. Soft strokes of one note don't add up to a hum.
fn stroke_pitches(frames: [Frame]) -> List<Pitch?> {
  claim result.size == frames.size

  spec tracked = tracked_pitches(frames)
  claim every at, found in result {
    if is_hum(frames, at) {
      found is none
    } else {
      found == tracked[at]
        or (found is none and bowing.is_bow_change(at, spans.divide(tracked), frames))
    }
  }

  parted = bowing.part_repeated_notes(track.follow(frames), frames)
  stretches = hum.find(parted, frames)
  if stretches.is_empty() { return parted }

  // The search took the hum for a note, which a brief one beside it could be a slip from.
  hum.drop(bowing.part_repeated_notes(track.follow(frames, stretches), frames), stretches)
}

proof fn small_moves_are_steady(pitches: [Pitch?], start: Int) {
  require 0 <= start <= pitches.size - 5, every at in start..start + 5 { pitches[at] is not none }
  require every at in start + 1..start + 5 {
    ((pitches[at] else 0) - (pitches[at - 1] else 0)).abs() < 10
  }

  claim spans.is_steady(pitches, start, start + 5)
}
