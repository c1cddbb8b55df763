// Turns a recording's frames into named main notes and ornaments.
import ./bowing
import ./frames { Frame, frame_ms }
import ./spans { Span }
import ./track
import ./tuning { Reference, Tuning }

pub type Role = main | ornament
pub data Note { tuning: Tuning, role: Role }

// The frames from `start` up to but not including `end`, which are unpitched if there's no note.
pub data Event { start: Size, end: Size, note: Note? }

pub fn Event.ms(self) -> Int { (@end - @start) * frame_ms }

// There's no reference if there are no notes, unless one was given.
pub data Transcription { reference: Reference?, events: List<Event> }

pub data Settings {
  reference: Reference?,  // If it's none, it's found from the notes.
  ornament_ms: Int,       // A note that's shorter than this is an ornament.
}

pub fn transcribe(frames: [Frame], settings: Settings) -> Transcription {
  all = spans.divide(bowing.part_repeated_notes(track.follow(frames), frames))
  reference = settings.reference else tuning.find_reference(all)
  events = all.map(span => Event {
    start: span.start,
    end: span.end,
    note: span.pitch.map(measured => Note {
      tuning: Tuning(measured, reference else panic("any note gives a reference")),
      role: role_of(span, settings.ornament_ms),
    }),
  })

  Transcription { reference, events }
}

fn role_of(span: Span, ornament_ms: Int) -> Role {
  if span.size() * frame_ms < ornament_ms { :ornament } else { :main }
}
