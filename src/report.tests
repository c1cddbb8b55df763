import ./transcription { Note, Role }
import ./tuning { Tuning }

fn note_at(start: Size, end: Size, measured: Pitch, role: Role = :main) -> Event {
  Event { start, end, note: Note { tuning: Tuning(measured, -20), role } }
}

test "each note is listed with its name, its cents and its frequency" {
  events: List<Event> = [
    Event { start: 0, end: 20, note: none },
    note_at(20, 25, 7385, :ornament),
    note_at(25, 60, 7250),
    note_at(60, 2201, 6880),
  ]
  expect full(Transcription { reference: -20, events }) == """
    Reference: A4 = 434.9 Hz (-20 cents from 440)

    Notes
    start     end  kind       note  cents  hertz
    0.000   0.100  unpitched
    0.100   0.125  ornament   D5       +5  582.3
    0.125   0.300  main       C#5     -30  538.6
    0.300  11.005  main       A4        0  434.9

    How the player places each main note
    note  times  cents  flattest  sharpest  placed
    A4        1      0         0         0  centered
    C#5       1    -30       -30       -30  flat

    """
}

expect frame_list([none, 6900, 6908]) == "seconds\thertz\n0.000\t-\n0.005\t440.0\n0.010\t442.0\n"
