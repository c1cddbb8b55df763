// Turns a recording's frames into named main notes and ornaments.
import ./bowing
import ./frames { Frame, frame_ms }
import ./pitch { Pitch }
import ./roughness
import ./spans { Span }
import ./track
import ./tuning { Reference, Tuning }

// A slide is too long for an ornament, but only passes through its pitch on the way to another.
pub type Role = main | ornament | slide

pub data Note { tuning: Tuning, role: Role }

// The frames from `start` up to but not including `end`, which are unpitched if there's no note.
pub data Event { start: Size, end: Size, note: Note? }

// There's no reference if there are no notes, unless one was given.
pub data Transcription { reference: Reference?, events: List<Event> }

pub data Settings {
  reference: Reference?,  // If it's none, it's found from the notes.
  ornament_ms: Int,       // A note that's shorter than this is an ornament.
}

spec fn Event.covers(self, frame: Int) -> Bool { @start <= frame < @end }

pub fn transcribe(frames: [Frame], settings: Settings) -> Transcription {
  // Each frame is in exactly one note or unpitched stretch, and those are in order.
  claim every frame in 0..frames.size { result.events.count(event => event.covers(frame)) == 1 }
  claim every event in result.events { event.start < event.end <= frames.size }
  claim every at in 1..result.events.size { result.events[at - 1].end == result.events[at].start }

  // No note takes in a frame that doesn't repeat clearly.
  claim every event in result.events {
    if event.note is not none {
      every frame in event.start..event.end { frames[frame].repeats_clearly() }
    }
  }

  // A note's name and cents come from a pitch that was measured in it, and the reported reference.
  claim every event in result.events {
    if event.note is some(note) {
      note.tuning.reference == result.reference and any frame in event.start..event.end {
        frames[frame].repeats_clearly_at(note.tuning.measured)
      }
    }
  }

  // The ornaments are just the notes that are shorter than the limit, at 5 ms a frame.
  claim every event in result.events {
    if event.note is some(note) {
      (note.role is :ornament) == (5 * (event.end - event.start) < settings.ornament_ms)
    }
  }

  bowed = bowing.part_repeated_notes(track.follow(frames), frames)
  pitches = roughness.drop_patches(bowed, frames)
  all = spans.divide(pitches)
  reference = settings.reference else reference_from(all, pitches, settings.ornament_ms)
  events = all.map(span => Event {
    start: span.start,
    end: span.end,
    note: span.pitch.map(measured => Note {
      tuning: Tuning(measured, reference else panic("any note gives a reference")),
      role: role_of(span, pitches, settings.ornament_ms),
    }),
  })

  prove every frame in 0..frames.size { events.count(event => event.covers(frame)) == 1 } by {
    covered_once(events, frame)
  }

  Transcription { reference, events }
}

// Events that follow each other from frame 0 cover each frame up to their end once.
proof fn covered_once(events: [Event], frame: Int) {
  require frame >= 0
  require every at, event in events {
    event.start < event.end and event.start == if at == 0 { 0 } else { events[at - 1].end }
  }

  claim events.count(event => event.covers(frame))
    == if frame < (events.last()?.end else 0) { 1 } else { 0 }

  if not events.is_empty() { covered_once(events[..events.size - 1], frame) }
}

// Only a main note is aimed at a pitch, so the others count only if there's nothing else to go by.
fn reference_from(all: [Span], pitches: [Pitch?], ornament_ms: Int) -> Reference? {
  mains =
    all.filter(span => span.pitch is not none and role_of(span, pitches, ornament_ms) is :main)
  tuning.find_reference(if mains.is_empty() { all } else { mains })
}

fn role_of(span: Span, pitches: [Pitch?], ornament_ms: Int) -> Role {
  if span.size() * frame_ms < ornament_ms { return :ornament }
  if is_slide(span, pitches) { :slide } else { :main }
}

// A slide moves at least this far from each third of its length to the next.
const min_slide_cents = 30

// Whether the pitch keeps moving one way, and runs on into the next note without a jump.
fn is_slide(span: Span, pitches: [Pitch?]) -> Bool {
  next = (pitches.get(span.end) else return false) else return false
  last = pitches[span.end - 1] else panic("a note's frames have pitches")
  if (next - last).abs() >= min_slide_cents { return false }

  third = span.size() / 3
  early = spans.median(pitches, span.start, span.start + third)
  middle = spans.median(pitches, span.start + third, span.end - third)
  late = spans.median(pitches, span.end - third, span.end)
  min(middle - early, late - middle) >= min_slide_cents
    or min(early - middle, middle - late) >= min_slide_cents
}
