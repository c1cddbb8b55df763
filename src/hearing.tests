// Takes a made-up recording all the way from sound to notes, and sums up what was heard.
import ./frames
import ./notes { Note }
import ./parts { Part }
import ./sounds { Player }
import ./transcription { Event, Settings }
import ./tunes { Tune }
import ./tuning { Reference, Tuning }

// A transcription, with ways for a test to look at it.
pub data Heard { reference: Reference?, events: List<Event> }

// With no `to_ms`, the part runs to the end.
pub fn heard(player: Player, from_ms: Int = 0, to_ms: Int? = none, ornament_ms: Int = 70) -> Heard {
  analyzed = frames.analyze(player.recording())
  part = Part { start: from_ms / 5, end: to_ms.map(ms => ms / 5) else analyzed.size }
  found = transcription.transcribe(analyzed, part, Settings { reference: none, ornament_ms })
  Heard { reference: found.reference, events: found.events }
}

pub fn Heard.notes(self) -> List<Note> { @events.filter_map(event => event.note) }

pub fn Heard.main_pitches(self) -> List<Int> {
  @notes().filter(note => note.role is :main).map(note => Int(note.tuning.measured))
}

// The notes' names, with each ornament in parentheses.
pub fn Heard.outline(self) -> Text {
  @notes().map(note => outlined(note.tuning.name(), note.role is :ornament)).join(" ")
}

// Each note's name, its start and end in milliseconds, and its cents.
pub fn Heard.timed(self) -> List<Text> {
  @events.filter_map(event => event.note.map(note => {
    "{note.tuning.name()} {5 * event.start}-{5 * event.end} {note.tuning.cents}"
  }))
}

// `note` is a MIDI number.
pub fn name_of(note: Int) -> Text { Tuning(100 * note, 0).name() }

// The outline that should be heard.
pub fn outline_of(tune: Tune) -> Text {
  tune.strokes().map(stroke => outlined(name_of(stroke.note), stroke.is_ornament)).join(" ")
}

fn outlined(name: Str, is_ornament: Bool) -> Text {
  if is_ornament { "({name})" } else { name }
}

// Expects the notes that were played, in their roles, with the fiddle's tuning and the player's.
pub fn expect_tune(result: Heard, tune: Tune) {
  expect result.outline() == outline_of(tune)
  expect result.reference is some(found) and (found - tune.fiddle_cents).abs() <= 2

  notes = result.notes()
  for at, stroke in tune.strokes() {
    if stroke.is_ornament { continue }
    expect notes[at].role is :main and (notes[at].tuning.cents - stroke.cents).abs() <= 3
  }
}
