import ./listings
import ./notes { Note, Role }
import ./tuning { Tuning }

fn note_at(start: Size, end: Size, measured: Pitch, role: Role = :main) -> Event {
  Event { start, end, note: Note { tuning: Tuning(measured, -20), role } }
}

test "each note is listed with its name, its cents and its frequency" {
  events: List<Event> = [
    Event { start: 0, end: 20, note: none },
    note_at(20, 25, 7385, :ornament),
    note_at(25, 60, 7250),
    note_at(60, 2201, 6880),
  ]
  expect full(Transcription { reference: -20, events }) == """
    Reference: A4 = 434.9 Hz (-20 cents from 440)

    Notes
    start     end  kind       note  cents  hertz
    0.000   0.100  unpitched
    0.100   0.125  ornament   D5       +5  582.3
    0.125   0.300  main       C#5     -30  538.6
    0.300  11.005  main       A4        0  434.9

    How the player places each main note
    note  times  cents  flattest  sharpest  placed
    A4        1      0         0         0  centered
    C#5       1    -30       -30       -30  flat

    """
}

expect frame_list([none, 6900, 6908], Part { start: 0, end: 3 })
  == "seconds\thertz\n0.000\t-\n0.005\t440.0\n0.010\t442.0\n"

type Length = Int where 1 <= it <= 1_000_000

test "any transcription can be read back from its report" (
  reference: Reference,
  drawn: List<(Length, (Pitch, Role)?)>,
) {
  var events = List<Event>(), end = 0
  for (length, played) in drawn {
    note = played.map(((measured, role)) => Note { tuning: Tuning(measured, reference), role })
    events.push(Event { start: end, end: end + length, note })
    end += length
  }

  listing = listings.read(full(Transcription { reference, events }))
  listing.expect_sound(5 * end)
  expect listing.reference_cents == reference and listing.rows.size == events.size
  for at, row in listing.rows {
    expect row.end_ms == 5 * events[at].end
    expect row.kind == (events[at].note?.role.name else "unpitched")
    expect row.note.map(note => reference + 100 * note.number + note.cents)
      == events[at].note?.tuning.measured
  }
}

test "the frame list has a line for each frame of the part, with its time and its pitch" (
  before: List<Pitch?>,
  first: Pitch?,
  rest: List<Pitch?>,
  after: List<Pitch?>,
) {
  pitches = [first] + rest
  part = Part { start: before.size, end: before.size + pitches.size }
  text = frame_list(before + pitches + after, part)
  lines = text.lines()
  expect lines.size == pitches.size + 1
  for at, found in pitches {
    (time, some(shown)) = lines[at + 1].cut('\t') else panic("there are two columns")
    expect listings.read_ms(time) == 5 * (before.size + at)
    if found is some(measured) {
      expect shown.to_float() is some(hertz) and listings.is_at(hertz, measured)
    } else {
      expect shown == "-"
    }
  }
}
