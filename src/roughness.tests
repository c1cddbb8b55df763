import ./yin { Dip }

// Frames in a row, and the pitch that the path gave them.
data Part { pitch: Pitch?, count: Size, is_rough: Bool = false }

fn clean(pitch: Pitch, count: Size) -> Part { Part { pitch, count } }
fn rough(pitch: Pitch, count: Size) -> Part { Part { pitch, count, is_rough: true } }
fn gap(count: Size) -> Part { Part { pitch: none, count } }

fn Part.frame(self) -> Frame {
  pitch = @pitch else return Frame { dips: [], power: 1.0, full_power: 1.0 }
  var dips: List<Dip> = [Dip { pitch, aperiodicity: 10 }]
  if @is_rough {
    dips.insert(0, Dip { pitch: pitch + 1200, aperiodicity: 190 })
  }

  Frame { dips, power: 1.0, full_power: 1.0 }
}

// The number of frames in each note that's left.
fn sizes_left(parts: [Part]) -> List<Int> {
  pitches = parts.flat_map(part => List.filled(part.count, part.pitch))
  frames = parts.flat_map(part => List.filled(part.count, part.frame()))
  spans.divide(drop_patches(pitches, frames))
    .filter(span => span.pitch is not none)
    .map(span => span.size())
}

test "a rough patch is dropped, in a note's middle or at either end" {
  patch = rough(5700, each(3, 13))
  expect sizes_left([clean(5700, 20), gap(1), patch, gap(1), clean(5700, 30)]) == [20, 30]
  expect sizes_left([patch, gap(3), clean(5700, 30)]) == [30]
  expect sizes_left([clean(5700, 20), gap(3), patch]) == [20]
}

test "a rough note is kept if it's long, stands apart or has another pitch" {
  expect sizes_left([clean(5700, 20), gap(1), rough(5700, 14)]) == [20, 14]
  expect sizes_left([clean(5700, 20), gap(4), rough(5700, 6)]) == [20, 6]
  expect sizes_left([clean(5700, 20), gap(1), rough(5640, 6), gap(1), clean(5700, 20)])
    == [20, 6, 20]
}

test "a treble is kept, even on a fiddle whose low notes always repeat at the octave" {
  expect sizes_left([clean(5700, 20), gap(1), clean(5700, 9), gap(1), clean(5700, 9)]) == [20, 9, 9]
  expect sizes_left([rough(5700, 20), gap(1), rough(5700, 9), gap(1), rough(5700, 9)]) == [20, 9, 9]
}
