import ./hearing { heard }
import ./sounds { played }

test "the line between ornaments and main notes can be moved for a slow air" {
  air = played([(71.0, 100), (69.0, 300)])
  expect heard(air).outline() == "B4 A4"
  expect heard(air, ornament_ms: 150).outline() == "(B4) A4"
}

test "a note of exactly the limit is a main note" {
  pitches: List<Pitch?> = List.filled(17, 6900)
  expect role_of(Span { start: 3, end: 17, pitch: 6900 }, pitches, 70) == :main
  expect role_of(Span { start: 3, end: 16, pitch: 6900 }, pitches, 70) == :ornament
}

test "a note is only tuned by its held part if its frames are 42 cents apart" {
  (cents, expected) = each((41, 7784), (42, 7800))
  slide: List<Pitch?> = List.filled_by(30, at => Pitch(7800 - cents + max(at - 1, 0)))
  pitches = slide + List.filled(22, 7800)
  [span] = spans.divide(pitches) else panic("it's one note")
  expect of(span, pitches, 70)?.tuning.measured == expected
}
