// These tests go all the way from sound to notes.
import ./hearing { heard, name_of }
import ./sounds { Player, played }

test "a cut that's an octave or a twelfth above the note before it is listed at its own pitch" {
  (before, rest_ms, cut, after, expected, start, end) = each(
    (62.0, 0, 74, 71.0, "D4 (D5) B4", 27, 32),
    (67.0, 0, 79, 76.0, "G4 (G5) E5", 27, 31),
    (57.0, 0, 76, 73.0, "A3 (E5) C#5", 27, 32),
    (66.0, 300, 78, 74.0, "F#4 (F#5) D5", 86, 91),
  )
  var player = played([(before, 130)], 8000)
  player.rest(rest_ms)
  player.play(F64(cut), 30)
  player.play(after, 200)
  result = heard(player)
  expect result.outline() == expected

  ornament = result.events.filter(event => event.note is not none)[1]
  expect (ornament.start - start).abs() <= 1 and (ornament.end - end).abs() <= 1
  expect (result.notes()[1].tuning.measured - 100 * cut).abs() <= 2
}

type LowNote = Int where 55 <= it <= 71
type Fall = Int where 1 <= it <= 5
type CutMs = Int where 25 <= it <= 60
type NoteMs = Int where 90 <= it <= 94

test "a cut is heard above any note whose harmonic it is" (
  before: LowNote,
  fall: Fall,
  before_ms: NoteMs,
  cut_ms: CutMs,
  has_rest: Bool,
) {
  for cut in [before + 12, before + 19] {
    var player = played([(F64(before), before_ms)])
    if has_rest { player.rest(50) }
    player.play(F64(cut), cut_ms)
    player.play(F64(cut - fall), 90)
    expect heard(player).outline() == "{name_of(before)} ({name_of(cut)}) {name_of(cut - fall)}"
  }
}

test "a cut is heard while the open string an octave below still rings" {
  var player = played([(62.0, 130), (74.0, 40), (71.0, 130)])
  var ringing = Player()
  ringing.rest(130)

  // It's loud enough to make D4 the favorite, but the wave still repeats clearly at D5.
  ringing.play_shaped(40, [0.25], _ => (62.0, 1.0))
  player.mix(ringing)
  expect heard(player).outline() == "D4 (D5) B4"
}

// Plays an A3 whose odd harmonics are as strong as `odd` says at each millisecond. Without them,
// it repeats at A4.
fn rough_a3(ms: Int, odd: fn(F64) -> F64) -> Player {
  var player = Player(8000), odd_part = Player(8000)
  player.play_shaped(ms, [0.0, 0.7, 0.0, 0.3, 0.0, 0.15], _ => (57.0, 1.0))
  odd_part.play_shaped(ms, [1.0, 0.0, 0.5, 0.0, 0.25], at => (57.0, odd(at)))
  player.mix(odd_part)
  player
}

test "roughness in a note's middle isn't a cut, even if a step down from it comes later" {
  var player = rough_a3(300, at => (((at - 150.0).abs() - 15.0) / 25.0).clamp(0.0, 1.0))
  expect heard(player).outline() == "A3"

  player.play(66.0, 100)
  expect heard(player).outline() == "A3 F#4"
}

test "roughness at a note's start, or at its end before a rest, isn't a cut" {
  var player = rough_a3(250, at => if at < 20.0 { 0.0 } else { 1.0 })
  player.rest(100)
  player.append(rough_a3(250, at => if at < 230.0 { 1.0 } else { 0.0 }))
  player.rest(each(15, 20, 50))
  expect heard(player).outline() == "A3 A3"

  player.play(66.0, 100)
  expect heard(player).outline() == "A3 A3 F#4"
}
