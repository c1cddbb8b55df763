// Turns a recording's frames into named main notes and ornaments.
import ./bowing
import ./frames { Frame, frame_ms }
import ./spans { Span }
import ./track
import ./tuning { Reference, Tuning }

pub type Role = main | ornament
pub data Note { tuning: Tuning, role: Role }

// The frames from `start` up to but not including `end`, which are unpitched if there's no note.
pub data Event { start: Size, end: Size, note: Note? }

pub fn Event.ms(self) -> Int { (@end - @start) * frame_ms }

// There's no reference if there are no notes, unless one was given.
pub data Transcription { reference: Reference?, events: List<Event> }

pub data Settings {
  reference: Reference?,  // If it's none, it's found from the notes.
  ornament_ms: Int,       // A note that's shorter than this is an ornament.
}

spec fn Event.covers(self, frame: Int) -> Bool { @start <= frame < @end }

pub fn transcribe(frames: [Frame], settings: Settings) -> Transcription {
  // Each frame is in exactly one note or unpitched stretch, and those are in order.
  claim every frame in 0..frames.size { result.events.count(event => event.covers(frame)) == 1 }
  claim every event in result.events { event.start < event.end <= frames.size }
  claim every at in 1..result.events.size { result.events[at - 1].end == result.events[at].start }

  // No note takes in a frame that doesn't repeat clearly.
  claim every event in result.events {
    if event.note is not none {
      every frame in event.start..event.end { frames[frame].repeats_clearly() }
    }
  }

  // A note's name and cents come from a pitch that was measured in it, and the reported reference.
  claim every event in result.events {
    if event.note is some(note) {
      note.tuning.reference == result.reference and any frame in event.start..event.end {
        frames[frame].repeats_clearly_at(note.tuning.measured)
      }
    }
  }

  // The ornaments are just the notes that are shorter than the limit, at 5 ms a frame.
  claim every event in result.events {
    if event.note is some(note) {
      (note.role is :ornament) == (5 * (event.end - event.start) < settings.ornament_ms)
    }
  }

  all = spans.divide(bowing.part_repeated_notes(track.follow(frames), frames))
  reference = settings.reference else tuning.find_reference(all)
  events = all.map(span => Event {
    start: span.start,
    end: span.end,
    note: span.pitch.map(measured => Note {
      tuning: Tuning(measured, reference else panic("any note gives a reference")),
      role: role_of(span, settings.ornament_ms),
    }),
  })

  prove every frame in 0..frames.size { events.count(event => event.covers(frame)) == 1 } by {
    covered_once(events, frame)
  }

  Transcription { reference, events }
}

// Events that follow each other from frame 0 cover each frame up to their end once.
proof fn covered_once(events: [Event], frame: Int) {
  require frame >= 0
  require every at, event in events {
    event.start < event.end and event.start == if at == 0 { 0 } else { events[at - 1].end }
  }

  claim events.count(event => event.covers(frame))
    == if frame < (events.last()?.end else 0) { 1 } else { 0 }

  if not events.is_empty() { covered_once(events[..events.size - 1], frame) }
}

fn role_of(span: Span, ornament_ms: Int) -> Role {
  if span.size() * frame_ms < ornament_ms { :ornament } else { :main }
}
