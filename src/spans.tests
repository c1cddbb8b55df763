import math { tau }

fn held(pitch: Pitch?, count: Size) -> List<Pitch?> { List.filled(count, pitch) }

fn outline(pitches: [Pitch?]) -> List<(Int, Int, Pitch?)> {
  divide(pitches).map(span => (Int(span.start), Int(span.end), span.pitch))
}

expect divide([]) == []

test "notes, a cut and a rest each get their own frames" {
  expect outline(held(6900, 20) + held(7300, 3) + held(6905, 20) + held(none, 7))
    == [(0, 20, 6900), (20, 23, 7300), (23, 43, 6905), (43, 50, none)]
}

test "a blur between notes is part of the unpitched stretch" {
  expect outline(held(6900, 9) + held(none, 1) + held(7000, 2) + held(7100, 9))
    == [(0, 9, 6900), (9, 12, none), (12, 21, 7100)]
}

test "a tight semitone is two notes" {
  expect outline(held(7830, 20) + held(7900, 20)) == [(0, 20, 7830), (20, 40, 7900)]
}

test "a note that wavers between C and C sharp is one note" {
  expect outline(List.filled_by(30, at => if at % 8 < 4 { 7240 } else { 7260 })) == [(0, 30, 7240)]
}

test "a vibrato is one note at its center, wherever its swing begins" {
  phase = F64(each(0..8)) / 8.0
  pitches: List<Pitch?> = List.filled_by(128, at => {
    Pitch.of(6900 + (try (45.0 * (tau * (phase + F64(at) / 32.0)).sin()).round().to_int()))
  })

  expect outline(pitches) == [(0, 128, 6900)]
}

test "a slide up a semitone doesn't pull its note flat" {
  slide: List<Pitch?> = List.filled_by(10, at => Pitch(7700 + 10 * at))
  expect outline(slide + held(7800, 30)) == [(0, 40, 7800)]
}

type Degree = Int where 0 <= it <= 4
type Length = Int where 3 <= it <= 30

test "held pitches come back as the notes that they were" (tune: List<(Degree?, Length)>) {
  var pitches = List<Pitch?>(), expected = List<Span>()
  for (degree, length) in tune {
    pitch = degree.map(step => Pitch(6900 + 100 * step))
    if expected.last() is some(last) and last.pitch == pitch { continue }
    expected.push(Span { start: pitches.size, end: pitches.size + length, pitch })
    pitches.grow_by(length, pitch)
  }

  expect divide(pitches) == expected
}

test "a step against a vibrato is found where it is, though the frames after it are near the mean" {
  swing: List<Pitch?> = List.filled_by(52, at => {
    center = if at < 26 { 7810 } else { 7900 }
    Pitch.of(center - (try (35.0 * (tau * F64(at - 26) / 40.0).sin()).round().to_int()))
  })

  expect divide(swing).map(span => span.size()) == [26, 26]
}

test "a clean step of under 60 cents is still one note" {
  expect outline(held(7841, 30) + held(7900, 31)) == [(0, 61, 7900)]
}
