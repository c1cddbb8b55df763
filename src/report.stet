// Puts the results into words and tables.
import unicode
import ./frames { frame_ms }
import ./pitch { Pitch }
import ./transcription { Event, Transcription }
import ./tuning { Reference }

pub fn full(result: Transcription) -> Text {
  [reference_line(result.reference), event_table(result.events)].join("\n")
}

fn reference_line(found: Reference?) -> Text {
  reference = found else return "Reference: none, since no notes were found\n"
  "Reference: A4 = {hertz_text(tuning.a_of(reference))} Hz ({signed(reference)} cents from 440)\n"
}

fn event_table(events: [Event]) -> Text {
  var rows: List<List<Text>> = [["start", "end", "kind", "note", "cents", "hertz"]]
  for event in events { rows.push(event_row(event)) }
  unicode.format_table(rows, [:right, :right, :left, :left, :right, :right])
}

fn event_row(event: Event) -> List<Text> {
  times: List<Text> = [seconds_text(event.start), seconds_text(event.end)]
  note = event.note else return times + ["unpitched"]
  times + [
    note.role.name,
    note.tuning.name(),
    signed(note.tuning.cents),
    hertz_text(note.tuning.measured),
  ]
}

// One line for each frame, with its start and its pitch, for a plot or a closer look.
pub fn frame_list(pitches: [Pitch?]) -> Text {
  var out = "seconds\thertz\n"
  for at, found in pitches {
    shown = if found is some(measured) { hertz_text(measured) } else { "-" }
    out.add("{seconds_text(at)}\t{shown}\n")
  }

  out
}

fn seconds_text(frame: Int) -> Text {
  ms = frame * frame_ms
  "{ms / 1000}.{(ms % 1000).zero_pad(3)}"
}

fn hertz_text(measured: Pitch) -> Text { pitch.hertz(measured).to_fixed(1) }

fn signed(cents: Int) -> Text {
  if cents > 0 { "+{cents}" } else { "{cents}" }
}
