// Puts the results into words and tables.
import unicode
import ./frames { frame_ms }
import ./intonation { Placement }
import ./pitch { Pitch }
import ./transcription { Event, Transcription }
import ./tuning { Reference }

pub fn full(result: Transcription) -> Text {
  var sections: List<Text> = [reference_line(result.reference)]
  sections.push("Notes\n" + event_table(result.events))
  placements = intonation.placements(result.events)
  if not placements.is_empty() {
    sections.push("How the player places each main note\n" + placement_table(placements))
  }

  sections.join("\n")
}

fn reference_line(found: Reference?) -> Text {
  reference = found else return "Reference: none, since no notes were found\n"
  "Reference: A4 = {hertz_text(tuning.a_of(reference))} Hz ({signed(reference)} cents from 440)\n"
}

fn event_table(events: [Event]) -> Text {
  var rows: List<List<Text>> = [["start", "end", "kind", "note", "cents", "hertz"]]
  for event in events { rows.push(event_row(event)) }
  unicode.format_table(rows, [:right, :right, :left, :left, :right, :right])
}

fn event_row(event: Event) -> List<Text> {
  times: List<Text> = [seconds_text(event.start), seconds_text(event.end)]
  note = event.note else return times + ["unpitched"]
  times + [
    note.role.name,
    note.tuning.name(),
    signed(note.tuning.cents),
    hertz_text(note.tuning.measured),
  ]
}

fn placement_table(placements: [Placement]) -> Text {
  var rows: List<List<Text>> = [["note", "times", "cents", "flattest", "sharpest", "placed"]]
  for placement in placements {
    rows.push([
      placement.usual.name(),
      "{placement.count}",
      signed(placement.usual.cents),
      signed(placement.flattest),
      signed(placement.sharpest),
      placement.leaning().name,
    ])
  }

  unicode.format_table(rows, [:left, :right, :right, :right, :right, :left])
}

// One line for each frame, with its start and its pitch, for a plot or a closer look.
pub fn frame_list(pitches: [Pitch?]) -> Text {
  var out = "seconds\thertz\n"
  for at, found in pitches {
    shown = if found is some(measured) { hertz_text(measured) } else { "-" }
    out.add("{seconds_text(at)}\t{shown}\n")
  }

  out
}

fn seconds_text(frame: Int) -> Text {
  ms = frame * frame_ms
  "{ms / 1000}.{(ms % 1000).zero_pad(3)}"
}

fn hertz_text(measured: Pitch) -> Text { pitch.hertz(measured).to_fixed(1) }

fn signed(cents: Int) -> Text {
  if cents > 0 { "+{cents}" } else { "{cents}" }
}
