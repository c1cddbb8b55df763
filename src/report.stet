// Puts the results into words and tables.
import unicode
import ./frames { frame_ms }
import ./intonation { Placement }
import ./parts { Part }
import ./pitch { Pitch }
import ./transcription { Event, Transcription }
import ./tuning { Reference }

pub fn full(result: Transcription) -> Text {
  var sections: List<Text> = [reference_line(result.reference)]
  sections.push("Notes\n" + event_table(result.events))
  placements = intonation.placements(result.events)
  if not placements.is_empty() {
    sections.push("How the player places each main note\n" + placement_table(placements))
  }

  sections.join("\n")
}

pub fn reference_line(found: Reference?) -> Text {
  reference = found else return "Reference: none, since no notes were found\n"
  "Reference: A4 = {hertz_text(tuning.a_of(reference))} Hz ({signed(reference)} cents from 440)\n"
}

fn event_table(events: [Event]) -> Text {
  unicode.format_table(event_rows(events), [:right, :right, :left, :left, :right, :right])
}

// The milliseconds that a reader sees in a time such as 1.025.
spec fn ms_in(cell: [u8]) -> Int? {
  (seconds, some(thousandths)) = cell.cut('.') else return none
  if thousandths.size != 3 { return none }
  1000 * (try parsed_int(seconds)) + (try parsed_int(thousandths))
}

spec fn row_covers(row: [Text], frame: Int) -> Bool {
  row.size >= 2
    and ms_in(row[0]) is some(start)
    and ms_in(row[1]) is some(end)
    and start <= 5 * frame < end
}

// The row reads back as the event's times, and as a note's name with its tuning beside it.
spec fn row_shows(row: [Text], event: Event) -> Bool {
  row.size == (if event.note is none { 3 } else { 6 })
    and ms_in(row[0]) == 5 * event.start
    and ms_in(row[1]) == 5 * event.end
    and if event.note is some(note) {
      row[2] == note.role.name
        and tuning.note_named(row[3]) == note.tuning.note
        and parsed_int(row[4]) == note.tuning.cents
    } else {
      row[2] == "unpitched"
    }
}

fn event_rows(events: [Event]) -> List<List<Text>> {
  // Under the heading there's a row for each event, in order.
  claim result.size == events.size + 1
  claim every at, event in events { row_shows(result[at + 1], event) }

  // So the rows cover each frame just as often as the events do.
  claim every frame: Size {
    result[1..].count(row => row_covers(row, frame)) == events.count(event => event.covers(frame))
  }

  var rows: List<List<Text>> = [["start", "end", "kind", "note", "cents", "hertz"]]
  for event in events { rows.push(event_row(event)) }
  rows
}

fn event_row(event: Event) -> List<Text> {
  claim row_shows(result, event)

  times: List<Text> = [seconds_text(event.start), seconds_text(event.end)]
  note = event.note else return times + ["unpitched"]
  times + [
    note.role.name,
    note.tuning.name(),
    signed(note.tuning.cents),
    hertz_text(note.tuning.measured),
  ]
}

fn placement_table(placements: [Placement]) -> Text {
  var rows: List<List<Text>> = [["note", "times", "cents", "flattest", "sharpest", "placed"]]
  for placement in placements {
    rows.push([
      placement.usual.name(),
      "{placement.count}",
      signed(placement.usual.cents),
      signed(placement.flattest),
      signed(placement.sharpest),
      placement.leaning().name,
    ])
  }

  unicode.format_table(rows, [:left, :right, :right, :right, :right, :left])
}

// One line for each frame of the part, with its start and its pitch, for a plot or a closer look.
pub fn frame_list(pitches: [Pitch?], part: Part) -> Text {
  var out = "seconds\thertz\n"
  for at in part.start..part.end {
    shown = if pitches[at] is some(measured) { hertz_text(measured) } else { "-" }
    out.add("{seconds_text(at)}\t{shown}\n")
  }

  out
}

pub fn seconds_text(frame: Size) -> Text {
  claim ms_in(result) == 5 * frame

  ms = frame * frame_ms
  "{ms / 1000}.{(ms % 1000).zero_pad(3)}"
}

fn hertz_text(measured: Pitch) -> Text { pitch.hertz(measured).to_fixed(1) }

pub fn signed(cents: Int) -> Text {
  claim parsed_int(result) == cents

  if cents > 0 { "+{cents}" } else { "{cents}" }
}
