// Reads a printed report as the collector would. It uses none of the program's code.

pub data Row { start_ms: Int, end_ms: Int, kind: Text, note: PrintedNote? }
pub data PrintedNote { number: Int, cents: Int, hertz: F64 }
pub data Listing { reference_hertz: F64?, reference_cents: Int?, rows: List<Row> }

pub const names: List<Text> = ["C", "C#", "D", "Eb", "E", "F", "F#", "G", "G#", "A", "Bb", "B"]

pub fn read(report: Str) -> Listing {
  lines = report.lines()
  expect lines[2] == "Notes"
    and lines[3].words().list().join(" ") == "start end kind note cents hertz"

  below = lines[4..]
  notes = below[..below.find_where(line => line.is_empty()) else below.size]
  heading = lines[0].words().list()
  Listing {
    reference_hertz: heading[3].to_float(),
    reference_cents: heading[5].trim_prefix("(").to_int(),
    rows: notes.map(line => read_row(line)),
  }
}

fn read_row(line: Str) -> Row {
  cells = line.words().list()
  expect cells.size == if cells[2] == "unpitched" { 3 } else { 6 }

  note = cells.get(3).map(name => PrintedNote {
    number: note_number(name),
    cents: cells[4].to_int() else panic("those aren't cents"),
    hertz: cells[5].to_float() else panic("that isn't a frequency"),
  })

  Row { start_ms: read_ms(cells[0]), end_ms: read_ms(cells[1]), kind: cells[2], note }
}

pub fn read_ms(cell: Str) -> Int {
  (1000.0 * (cell.to_float() else panic("that isn't a time"))).round().to_int()
    else panic("that isn't finite")
}

pub fn note_number(name: Str) -> Int {
  letter = name.trim_chars(ascii_set("-0123456789"))
  octave = name[letter.size..].to_int() else panic("that isn't an octave")
  12 * (octave + 1) + (names.find_where(known => known == letter) else panic("that isn't a note"))
}

// Whether the frequency is that many cents above MIDI's note 0, to the tenth that's printed.
pub fn is_at(hertz: F64, cents: Int) -> Bool {
  (hertz - 440.0 * (F64(cents - 6900) / 1200.0).exp2()).abs() <= 0.0501
}

// Rules 1 and 3, on the page: the rows run from the start to the end with no gap and no overlap,
// and each note's name, its cents and the reference come to the frequency beside them.
pub fn Listing.expect_sound(self, end_ms: Int, start_ms: Int = 0) {
  if @reference_cents is some(cents) {
    expect @reference_hertz is some(hertz) and is_at(hertz, 6900 + cents)
  }

  var now_ms = start_ms
  for row in @rows {
    expect row.start_ms == now_ms and row.end_ms > now_ms
    now_ms = row.end_ms
    note = row.note else continue
    expect -50 <= note.cents < 50
    expect @reference_cents is some(cents)
      and is_at(note.hertz, cents + 100 * note.number + note.cents)
  }

  expect now_ms == end_ms
}
