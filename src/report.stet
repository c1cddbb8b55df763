// Puts the results into words and tables.
import ./frames { frame_ms }
import ./pitch { Pitch }

// One line for each frame, with its start and its pitch, for a plot or a closer look.
pub fn frame_list(pitches: [Pitch?]) -> Text {
  var out = "seconds\thertz\n"
  for at, found in pitches {
    shown = if found is some(measured) { hertz_text(measured) } else { "-" }
    out.add("{seconds_text(at)}\t{shown}\n")
  }

  out
}

fn seconds_text(frame: Int) -> Text {
  ms = frame * frame_ms
  "{ms / 1000}.{(ms % 1000).zero_pad(3)}"
}

fn hertz_text(measured: Pitch) -> Text { pitch.hertz(measured).to_fixed(1) }

expect frame_list([none, 6900, 6908]) == "seconds\thertz\n0.000\t-\n0.005\t440.0\n0.010\t442.0\n"
expect seconds_text(12_201) == "61.005"
