import ./hearing { heard }
import ./sounds { played }

test "the line between ornaments and main notes can be moved for a slow air" {
  air = played([(71.0, 100), (69.0, 300)])
  expect heard(air).outline() == "B4 A4"
  expect heard(air, ornament_ms: 150).outline() == "(B4) A4"
}

test "a note of exactly the limit is a main note" {
  pitches: List<Pitch?> = List.filled(17, 6900)
  expect role_of(Span { start: 3, end: 17, pitch: 6900 }, pitches, 70) == :main
  expect role_of(Span { start: 3, end: 16, pitch: 6900 }, pitches, 70) == :ornament
}
