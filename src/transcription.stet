// Lists a part of a recording as notes and unpitched stretches, against the fiddle's reference.
import ./cleaning { is_plain_note, note_pitches }
import ./frames { Frame }
import ./notes { Note }
import ./parts { Part }
import ./pitch { Pitch }
import ./slides
import ./spans { Span }
import ./tuning { Reference, Witness, are_in_tune }

// The frames from `start` up to but not including `end`, which are unpitched if there's no note.
pub data Event { start: Size, end: Size, note: Note? }

// There's no reference if there are no notes, unless one was given.
pub data Transcription { reference: Reference?, events: List<Event> }

pub data Settings {
  reference: Reference?,  // If it's none, it's found from the notes.
  ornament_ms: Int,       // A note that's shorter than this is an ornament.
}

pub spec fn Event.covers(self, frame: Int) -> Bool { @start <= frame < @end }

// The event is all that the part holds of the span, and is a note if that span is.
spec fn Event.is_cut_from(self, span: Span, part: Part) -> Bool {
  @start == max(span.start, part.start)
    and @end == min(span.end, part.end)
    and (@note is none) == (span.pitch is none)
}

// The event is cut from the span, and any note in it is right for that whole span.
spec fn Event.is_of(self, span: Span, part: Part, pitches: [Pitch?], ornament_ms: Int) -> Bool {
  @is_cut_from(span, part) and if @note is some(note) { note.fits(span, pitches, ornament_ms) }
}

// The whole recording's notes and unpitched stretches, whichever part is listed.
spec fn whole_spans(frames: [Frame]) -> [Span] { spans.divide(note_pitches(frames)) }

spec fn Transcription.has_note_in(self, start: Int, end: Int) -> Bool {
  any event in @events {
    event.note is not none and event.start < end and start < event.end
  }
}

spec fn measured_pitches(events: [Event]) -> [Pitch] {
  events.filter_map(event => event.note?.tuning.measured)
}

// Lists the part. Its notes are found in the whole recording, since a hum may show itself only
// elsewhere, and what's left of a main note at an edge would pass for an ornament.
pub fn transcribe(frames: [Frame], part: Part, settings: Settings) -> Transcription {
  require part.end <= frames.size

  // Each frame of the part is in exactly one note or unpitched stretch, and those are in order. No
  // other frame is in any.
  claim every frame in part.start..part.end {
    result.events.count(event => event.covers(frame)) == 1
  }

  claim every event in result.events { part.start <= event.start < event.end <= part.end }
  claim every at in 1..result.events.size { result.events[at - 1].end == result.events[at].start }

  // They're the whole recording's, as far as the part's edges.
  claim every event in result.events {
    any span in whole_spans(frames) { event.is_cut_from(span, part) }
  }

  // No note takes in a frame that doesn't repeat clearly.
  claim every event in result.events {
    if event.note is not none {
      every frame in event.start..event.end { frames[frame].repeats_clearly() }
    }
  }

  // No note takes in a frame of hum.
  claim every event in result.events {
    if event.note is not none {
      every frame in event.start..event.end { not cleaning.is_hum(frames, frame) }
    }
  }

  // A note's name and cents come from a pitch that was measured in it, and the reported reference.
  claim every event in result.events {
    if event.note is some(note) {
      note.tuning.reference == result.reference and any span in whole_spans(frames) {
        event.is_cut_from(span, part) and any frame in span.start..span.end {
          frames[frame].repeats_clearly_at(note.tuning.measured)
        }
      }
    }
  }

  // The ornaments are just the notes whose whole length is under the limit, at 5 ms a frame.
  claim every event in result.events {
    if event.note is some(note) {
      any span in whole_spans(frames) {
        event.is_cut_from(span, part)
          and (note.role is :ornament) == (5 * (span.end - span.start) < settings.ornament_ms)
      }
    }
  }

  // A note that holds its pitch is never a slide.
  claim every event in result.events {
    if event.note?.role == :slide {
      any span in whole_spans(frames) {
        event.is_cut_from(span, part)
          and not spans.is_steady(note_pitches(frames), span.start, span.end)
      }
    }
  }

  // A note's pitch is the median of all its frames', or of the held part of a main note.
  claim every event in result.events {
    if event.note is some(note) {
      any span in whole_spans(frames) {
        event.is_cut_from(span, part)
          and notes.is_tuning_of(note.tuning.measured, span, note.role, note_pitches(frames))
      }
    }
  }

  // A note whose frames are all under 42 cents apart has the median of them all.
  claim every event in result.events {
    if event.note is some(note) {
      any span in whole_spans(frames) {
        event.is_cut_from(span, part)
          and if slides.is_too_level(span, note_pitches(frames)) {
            spans.is_median(note.tuning.measured, note_pitches(frames)[span.start..span.end])
          }
      }
    }
  }

  // A steady pitch is listed if it lasts for 25 ms, or for 15 ms with no pitch on either side.
  claim every start in part.start..=part.end - 5 {
    if spans.is_steady(note_pitches(frames), start, start + 5) {
      result.has_note_in(start, start + 5)
    }
  }

  claim every start in 0..part.end {
    every end in start + 3..=frames.size {
      if end > part.start and spans.stands_alone(note_pitches(frames), start, end) {
        any event in result.events {
          event.note is not none
            and event.start == max(start, part.start)
            and event.end == min(end, part.end)
        }
      }
    }
  }

  // Whatever else is played, 75 ms of a plain pitch gives a note, unless its middle is hushed.
  claim every start in 0..frames.size {
    if is_plain_note(frames, start) and part.start <= start + 5 and start + 10 <= part.end {
      result.has_note_in(start + 5, start + 10)
    }
  }

  // A reference that's given is the one that's used. Otherwise any note gives one near 440 Hz.
  claim if settings.reference is not none {
    result.reference == settings.reference
  } else if result.reference is some(found) {
    -50 <= found <= 50 and result.has_note_in(part.start, part.end)
  }

  // If the notes are all in tune with a fiddle, however that's tuned, none is shown sharp or flat.
  claim every fiddle in -50..50 {
    if settings.reference is none and are_in_tune(measured_pitches(result.events), fiddle) {
      every event in result.events {
        if event.note is some(note) { note.tuning.cents == 0 }
      }
    }
  }

  pitches = note_pitches(frames)
  tiles = spans.divide(pitches)
  all = part.spans_among(tiles)
  at_440 = all.map(span => Event {
    start: part.trim(span).start,
    end: part.trim(span).end,
    note: notes.of(span, pitches, settings.ornament_ms),
  })

  reference = settings.reference else reference_from(at_440)
  events = if reference is some(found) { named_against(at_440, found) } else { at_440 }

  prove every at, span in all { events[at].is_of(span, part, pitches, settings.ornament_ms) }
  prove every event in events {
    any span in tiles { event.is_of(span, part, pitches, settings.ornament_ms) }
  }

  prove every span in tiles {
    if part.overlaps(span) {
      any event in events { event.is_cut_from(span, part) }
    }
  }

  prove every frame in part.start..part.end { events.count(event => event.covers(frame)) == 1 } by {
    covered_once(events, part.start, frame)
  }

  prove every at in 0..events.size {
    if events[at].note is some(note) { note.tuning.reference == reference }
  }

  prove if reference is some(found) and are_in_tune(measured_pitches(events), found) {
    every event in events {
      if event.note is some(note) { note.tuning.cents == 0 }
    }
  }

  Transcription { reference, events }
}

// Events that follow each other from `start` cover each frame from there up to their end once.
proof fn covered_once(events: [Event], start: Int, frame: Int) {
  require frame >= start
  require every at, event in events {
    event.start < event.end and event.start == if at == 0 { start } else { events[at - 1].end }
  }

  claim events.count(event => event.covers(frame))
    == if frame < (events.last()?.end else start) { 1 } else { 0 }

  if not events.is_empty() { covered_once(events[..events.size - 1], start, frame) }
}

// Only a main note is aimed at a pitch, so the others count only if there's nothing else to go by.
// A note counts only for its time in the part, or another tune's long last note could outweigh it.
fn reference_from(events: [Event]) -> Reference? {
  proved require every event in events { event.start < event.end }

  claim (result is none) == every event in events { event.note is none }
  claim if result is some(found) { -50 <= found <= 50 }
  claim every fiddle in -50..50 {
    if are_in_tune(measured_pitches(events), fiddle) and result is some(found) {
      are_in_tune(measured_pitches(events), found)
    }
  }

  mains = events.filter(event => event.note?.role == :main)
  counted = if mains.is_empty() { events } else { mains }
  tuning.find_reference(counted.filter_map(event => event.note.map(note => {
    Witness { pitch: note.tuning.measured, frames: event.end - event.start }
  })))
}

fn named_against(events: [Event], reference: Reference) -> List<Event> {
  claim measured_pitches(result) == measured_pitches(events)

  events.map(event => Event {
    ..event,
    note: event.note.map(note => note.named_against(reference)),
  })
}
