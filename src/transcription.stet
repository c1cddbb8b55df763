// Turns a recording's frames into named main notes and ornaments.
import ./frames { Frame, frame_ms }
import ./parts { Part }
import ./pitch { Pitch }
import ./slides
import ./spans { Span }
import ./tuning { Reference, Tuning }
import ./cleaning { is_plain_note, note_pitches }

// A slide is too long for an ornament, but only passes through its pitch on the way to another.
pub type Role = main | ornament | slide

pub data Note { tuning: Tuning, role: Role }

// The frames from `start` up to but not including `end`, which are unpitched if there's no note.
pub data Event { start: Size, end: Size, note: Note? }

// There's no reference if there are no notes, unless one was given.
pub data Transcription { reference: Reference?, events: List<Event> }

pub data Settings {
  reference: Reference?,  // If it's none, it's found from the notes.
  ornament_ms: Int,       // A note that's shorter than this is an ornament.
}

pub spec fn Event.covers(self, frame: Int) -> Bool { @start <= frame < @end }

// The event is all that the part holds of the span, and is a note if that span is.
spec fn Event.is_cut_from(self, span: Span, part: Part) -> Bool {
  @start == max(span.start, part.start)
    and @end == min(span.end, part.end)
    and (@note is none) == (span.pitch is none)
}

// The pitch is the median of the note's frames, or of those that a main note holds after a slide.
spec fn is_tuning_of(measured: Pitch, span: Span, role: Role, pitches: [Pitch?]) -> Bool {
  held = if role is :main { slides.held_part(span, pitches) else span } else { span }
  span.start <= held.start <= held.end <= span.end <= pitches.size
    and spans.is_median(measured, pitches[held.start..held.end])
}

// The whole recording's notes and unpitched stretches, whichever part is listed.
spec fn whole_spans(frames: [Frame]) -> [Span] { spans.divide(note_pitches(frames)) }

spec fn Transcription.has_note_in(self, start: Int, end: Int) -> Bool {
  any event in @events {
    event.note is not none and event.start < end and start < event.end
  }
}

spec fn are_in_tune(events: [Event], fiddle: Int) -> Bool {
  every event in events {
    if event.note is some(note) { (note.tuning.measured - fiddle) % 100 == 0 }
  }
}

// Lists the part. Its notes are found in the whole recording, since a hum may show itself only
// elsewhere, and what's left of a main note at an edge would pass for an ornament.
pub fn transcribe(frames: [Frame], part: Part, settings: Settings) -> Transcription {
  require part.end <= frames.size

  // Each frame of the part is in exactly one note or unpitched stretch, and those are in order. No
  // other frame is in any.
  claim every frame in part.start..part.end {
    result.events.count(event => event.covers(frame)) == 1
  }

  claim every event in result.events { part.start <= event.start < event.end <= part.end }
  claim every at in 1..result.events.size { result.events[at - 1].end == result.events[at].start }

  // They're the whole recording's, as far as the part's edges.
  claim every event in result.events {
    any span in whole_spans(frames) { event.is_cut_from(span, part) }
  }

  // No note takes in a frame that doesn't repeat clearly.
  claim every event in result.events {
    if event.note is not none {
      every frame in event.start..event.end { frames[frame].repeats_clearly() }
    }
  }

  // No note takes in a frame of hum.
  claim every event in result.events {
    if event.note is not none {
      every frame in event.start..event.end { not cleaning.is_hum(frames, frame) }
    }
  }

  // A note's name and cents come from a pitch that was measured in it, and the reported reference.
  claim every event in result.events {
    if event.note is some(note) {
      note.tuning.reference == result.reference and any span in whole_spans(frames) {
        event.is_cut_from(span, part) and any frame in span.start..span.end {
          frames[frame].repeats_clearly_at(note.tuning.measured)
        }
      }
    }
  }

  // The ornaments are just the notes whose whole length is under the limit, at 5 ms a frame.
  claim every event in result.events {
    if event.note is some(note) {
      any span in whole_spans(frames) {
        event.is_cut_from(span, part)
          and (note.role is :ornament) == (5 * (span.end - span.start) < settings.ornament_ms)
      }
    }
  }

  // A note that holds its pitch is never a slide.
  claim every event in result.events {
    if event.note?.role == :slide {
      any span in whole_spans(frames) {
        event.is_cut_from(span, part)
          and not spans.is_steady(note_pitches(frames), span.start, span.end)
      }
    }
  }

  // A note's pitch is the median of all its frames', or of the held part of a main note.
  claim every event in result.events {
    if event.note is some(note) {
      any span in whole_spans(frames) {
        event.is_cut_from(span, part)
          and is_tuning_of(note.tuning.measured, span, note.role, note_pitches(frames))
      }
    }
  }

  // A steady pitch is listed if it lasts for 25 ms, or for 15 ms with no pitch on either side.
  claim every start in part.start..=part.end - 5 {
    if spans.is_steady(note_pitches(frames), start, start + 5) {
      result.has_note_in(start, start + 5)
    }
  }

  claim every start in 0..part.end {
    every end in start + 3..=frames.size {
      if end > part.start and spans.stands_alone(note_pitches(frames), start, end) {
        any event in result.events {
          event.note is not none
            and event.start == max(start, part.start)
            and event.end == min(end, part.end)
        }
      }
    }
  }

  // Whatever else is played, 75 ms of a plain pitch gives a note, unless its middle is hushed.
  claim every start in 0..frames.size {
    if is_plain_note(frames, start) and part.start <= start + 5 and start + 10 <= part.end {
      result.has_note_in(start + 5, start + 10)
    }
  }

  // A reference that's given is the one that's used. Otherwise any note gives one near 440 Hz.
  claim if settings.reference is not none {
    result.reference == settings.reference
  } else if result.reference is some(found) {
    -50 <= found <= 50 and result.has_note_in(part.start, part.end)
  }

  // If the notes are all in tune with a fiddle, however that's tuned, none is shown sharp or flat.
  claim every fiddle in -50..50 {
    if settings.reference is none and are_in_tune(result.events, fiddle) {
      every event in result.events {
        if event.note is some(note) { note.tuning.cents == 0 }
      }
    }
  }

  pitches = note_pitches(frames)
  tiles = spans.divide(pitches)
  all = part.spans_among(tiles)
  readings = all.map(span => reading_of(span, pitches, settings.ornament_ms))
  reference = settings.reference else reference_from(readings, part)
  events = readings.map(reading => Event {
    start: part.trim(reading.span).start,
    end: part.trim(reading.span).end,
    note: reading.span.pitch.map(measured => Note {
      tuning: Tuning(measured, reference else panic("any note gives a reference")),
      role: reading.role else panic("a note has a role"),
    }),
  })

  prove every at, span in all { readings[at].is_of(span, pitches, settings.ornament_ms) }
  prove every at, span in all { events[at].is_cut_from(span, part) }
  prove every span in tiles {
    if part.overlaps(span) {
      any event in events { event.is_cut_from(span, part) }
    }
  }

  prove every frame in part.start..part.end { events.count(event => event.covers(frame)) == 1 } by {
    covered_once(events, part.start, frame)
  }

  prove every at, reading in readings { reading.span.pitch == events[at].note?.tuning.measured }
  prove every fiddle in -50..50 {
    if are_in_tune(events, fiddle) { agree_with(readings, fiddle) }
  }

  prove if reference is some(found) and agree_with(readings, found) {
    every event in events {
      if event.note is some(note) { note.tuning.cents == 0 }
    }
  }

  Transcription { reference, events }
}

// Events that follow each other from `start` cover each frame from there up to their end once.
proof fn covered_once(events: [Event], start: Int, frame: Int) {
  require frame >= start
  require every at, event in events {
    event.start < event.end and event.start == if at == 0 { start } else { events[at - 1].end }
  }

  claim events.count(event => event.covers(frame))
    == if frame < (events.last()?.end else start) { 1 } else { 0 }

  if not events.is_empty() { covered_once(events[..events.size - 1], start, frame) }
}

// Only a main note is aimed at a pitch, so the others count only if there's nothing else to go by.
// A note counts only for its time in the part, or another tune's long last note could outweigh it.
fn reference_from(readings: [Reading], part: Part) -> Reference? {
  proved require every reading in readings { part.overlaps(reading.span) }

  claim (result is none) == every reading in readings { reading.span.pitch is none }
  claim if result is some(found) { -50 <= found <= 50 }
  claim every fiddle in -50..50 {
    if agree_with(readings, fiddle) and result is some(found) { agree_with(readings, found) }
  }

  mains = readings.filter(reading => reading.span.pitch is not none and reading.role == :main)
  witnesses = if mains.is_empty() { readings } else { mains }
  tuning.find_reference(witnesses.map(reading => part.trim(reading.span)))
}

// A span with the pitch that it's to be tuned by, and its role if it's a note.
data Reading { span: Span, role: Role? }

spec fn Reading.is_of(self, span: Span, pitches: [Pitch?], ornament_ms: Int) -> Bool {
  @span.start == span.start
    and @span.end == span.end
    and (@span.pitch is none) == (span.pitch is none)
    and if @span.pitch is some(measured) {
      @role is some(role)
        and (role is :ornament) == (5 * (span.end - span.start) < ornament_ms)
        and (role is not :slide or not spans.is_steady(pitches, span.start, span.end))
        and span.end <= pitches.size
        and (any frame in span.start..span.end { pitches[frame] == measured })
        and is_tuning_of(measured, span, role, pitches)
    }
}

spec fn agree_with(readings: [Reading], fiddle: Int) -> Bool {
  every reading in readings {
    if reading.span.pitch is some(measured) { (measured - fiddle) % 100 == 0 }
  }
}

fn reading_of(span: Span, pitches: [Pitch?], ornament_ms: Int) -> Reading {
  claim if span.start < span.end
      and span.is_measured(pitches)
      and (span.pitch is not some(middle)
        or spans.is_median(middle, pitches[span.start..span.end])) {
    result.is_of(span, pitches, ornament_ms)
  }

  if span.pitch is none { return Reading { span, role: none } }
  role = role_of(span, pitches, ornament_ms)
  held = if role is :main { slides.held_part(span, pitches) else span } else { span }
  Reading { span: Span { ..span, pitch: held.pitch }, role }
}

fn role_of(span: Span, pitches: [Pitch?], ornament_ms: Int) -> Role {
  if span.size() * frame_ms < ornament_ms { return :ornament }
  if slides.is_slide(span, pitches) { :slide } else { :main }
}
