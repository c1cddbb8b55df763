// Frames in a row, and the pitch that the path gave them.
data Part { pitch: Pitch?, count: Size, is_faint: Bool, power: F64 = 1.0 }

fn faint(pitch: Pitch, count: Size) -> Part { Part { pitch, count, is_faint: true } }
fn loud(pitch: Pitch, count: Size) -> Part { Part { pitch, count, is_faint: false } }
fn gap(count: Size) -> Part { Part { pitch: none, count, is_faint: true } }
fn rest(count: Size) -> Part { Part { ..gap(count), power: 0.1 } }

// The pitch and the number of frames of each note that's left.
fn left(parts: [Part]) -> List<(Int, Int)> {
  pitches = parts.flat_map(part => List.filled(part.count, part.pitch))
  frames = parts.flat_map(part => {
    List.filled(part.count, Frame {
      dips: [],
      power: part.power,
      full_power: part.power,
      is_faint: part.is_faint,
    })
  })

  spans.divide(drop(pitches, find(pitches, frames)))
    .filter_map(span => span.pitch.map(found => (Int(found), span.size())))
}

// That many swings of 100 ms, 40 cents to each side of the pitch.
fn wavering(pitch: Pitch, count: Size) -> List<Part> {
  List.filled(count, [0, 20, 40, 20, 0, 0, -20, -40, -20, 0])
    .flat_map(swing => swing.map(cents => faint(pitch + cents, 2)))
}

test "a hum is a second of one note below C4, and is faint all that time" {
  expect left([faint(5949, 200)]) == []
  expect left([faint(5950, 200)]) == [(5950, 200)]
  expect left([faint(5535, 199)]) == [(5535, 199)]
  expect left([faint(5535, 150), loud(5535, 1), faint(5535, 150)]) == [(5535, 301)]
  expect left([faint(5535, 150), rest(1), faint(5535, 150)]) == [(5535, 150), (5535, 150)]
  expect left([faint(5535, 150), faint(5600, 150)]) == [(5535, 150), (5600, 150)]
  expect left(wavering(5535, 10)) == []
}

// That many sounds of one pitch, with that between each and the next.
fn repeated(sound: Part, between: Part, count: Size) -> List<Part> {
  List.filled_by(2 * count - 1, at => if at % 2 == 0 { sound } else { between })
}

test "a second at an even level is a hum if its pitch breaks off three times, or once below C4" {
  expect left(repeated(faint(6400, 47), gap(4), 4)) == []
  expect left(repeated(faint(6400, 46), gap(5), 4)).size == 4
  expect left(repeated(faint(6400, 100), gap(4), 3)).size == 3
  expect left(repeated(faint(5949, 150), gap(1), 2)) == []
  expect left(repeated(faint(5950, 150), gap(1), 2)).size == 2
}

test "flickers at one scratch are one break" {
  scratch: List<Part> = [gap(2), faint(6400, 1), gap(2), faint(6400, 1), gap(2)]
  note: List<Part> = [faint(6400, 100)]
  expect left(note + scratch + note + scratch + note).size == 3
}

test "a pitch that comes and goes isn't a hum if it's loud, dips or has other notes between" {
  expect left(repeated(loud(6400, 30), gap(4), 9)).size == 9
  expect left(repeated(faint(6400, 30), rest(4), 9)).size == 9
  expect left(repeated(faint(6400, 30), faint(each(6200, 6700), 4), 9)).size == 17
}

test "a broken hum's pitch gives it away in the rest of the recording" {
  hum = repeated(faint(6400, 30), gap(4), 9)
  expect left(hum + [loud(6400, 40), faint(6500, 5), rest(1), faint(6501, 5)])
    == [(6400, 40), (6501, 5)]
}

test "a faint sound within a semitone of any hum is dropped, before it or after it" {
  hums: List<Part> = [gap(1), faint(5350, 200), gap(1), faint(5850, 200), gap(1)]
  (near, far) = each((5250, 5249), (5450, 5451), (5750, 5749), (5950, 5951))
  expect left([faint(near, 3)] + hums + [faint(near, 40)]) == []
  expect left([faint(far, 3)] + hums + [loud(near, 40)]) == [(far, 3), (near, 40)]
}

test "a soft note whose vibrato crosses that semitone is kept or dropped whole" {
  expect left([faint(5535, 200), gap(1)] + wavering(5645, 3)) == [(5645, 60)]
  expect left([faint(5535, 200), gap(1)] + wavering(5625, 3)) == []
}

test "a loud note is parted from a hum that it runs into, and keeps its own pitch" {
  expect left([faint(5535, 2), loud(5500, 30), faint(5535, 200), loud(5500, 20)])
    == [(5500, 30), (5500, 20)]
}
