// Gives each note its role, and the pitch that it's tuned by.
import ./frames { frame_ms }
import ./pitch { Pitch }
import ./slides
import ./spans { Span }
import ./tuning { Reference, Tuning }

// A slide is too long for an ornament, but only passes through its pitch on the way to another.
pub type Role = main | ornament | slide

pub data Note { tuning: Tuning, role: Role }

// The pitch is the median of the note's frames, or of those that a main note holds after a slide.
pub spec fn is_tuning_of(measured: Pitch, span: Span, role: Role, pitches: [Pitch?]) -> Bool {
  held = if role is :main { slides.held_part(span, pitches) else span } else { span }
  span.start <= held.start <= held.end <= span.end <= pitches.size
    and spans.is_median(measured, pitches[held.start..held.end])
}

// Its role and its measured pitch are right for the span's frames.
pub spec fn Note.fits(self, span: Span, pitches: [Pitch?], ornament_ms: Int) -> Bool {
  (@role is :ornament) == (5 * (span.end - span.start) < ornament_ms)
    and (@role is not :slide or not spans.is_steady(pitches, span.start, span.end))
    and span.end <= pitches.size
    and (any frame in span.start..span.end { pitches[frame] == @tuning.measured })
    and is_tuning_of(@tuning.measured, span, @role, pitches)
    and if slides.is_too_level(span, pitches) {
      spans.is_median(@tuning.measured, pitches[span.start..span.end])
    }
}

// Returns none for an unpitched span. The note is named against A = 440 Hz, since the fiddle's own
// reference can only be found from the notes.
pub fn of(span: Span, pitches: [Pitch?], ornament_ms: Int) -> Note? {
  claim (result is none) == (span.pitch is none)
  claim if result is some(note)
      and span.start < span.end
      and span.is_measured(pitches)
      and span.pitch is some(middle)
      and spans.is_median(middle, pitches[span.start..span.end]) {
    note.fits(span, pitches, ornament_ms)
  }

  median = try span.pitch
  role = role_of(span, pitches, ornament_ms)
  measured = if role is :main { slides.held_part(span, pitches)?.pitch else median } else { median }
  Note { tuning: Tuning(measured, 0), role }
}

fn role_of(span: Span, pitches: [Pitch?], ornament_ms: Int) -> Role {
  if span.size() * frame_ms < ornament_ms { return :ornament }
  if slides.is_slide(span, pitches) { :slide } else { :main }
}

pub fn Note.named_against(self, reference: Reference) -> Note {
  Note { ..self, tuning: Tuning(@tuning.measured, reference) }
}
