// These tests go all the way from sound to notes.
import ./hearing { heard, name_of }
import ./repeating { BowChange, repeated }
import ./sounds { Player, played, played_softly }
import ./tunes { Tone }

test "the ringing between two strokes isn't a third, though a sudden fade parts it from them" {
  note = each(55, 58)
  (tone, vibrato, dip) = each(
    (Tone.nasal, 0, BowChange { decibels: 22, fade_ms: 20, ring_ms: 10, swell_ms: 20 }),
    (Tone.nasal, 0, BowChange { decibels: 22, fade_ms: 20, ring_ms: 100, swell_ms: 20 }),
    (Tone.mellow, 24, BowChange { decibels: 22, fade_ms: 20, ring_ms: 10, swell_ms: 20 }),
    (Tone.mellow, 33, BowChange { decibels: 34, fade_ms: 20, ring_ms: 10, swell_ms: 30 }),
    (Tone.nasal, 6, BowChange { decibels: 16, fade_ms: 96, ring_ms: 138, swell_ms: 22 }),
    (Tone.reedy, 11, BowChange { decibels: 31, fade_ms: 30, ring_ms: 20, swell_ms: 40 }),
  )
  expect heard(repeated(note, 2, dip, tone, vibrato)).outline() == "{name_of(note)} {name_of(note)}"
}

test "a faint echo isn't a note where it favors an octave, or is bent out of tune" {
  (rate, tone, first, ms, second, echo, seed, expected) = each(
    (16_000, Tone.thin, 71.37, 108, 69.37, 0.021, 2, "B4 A4"),
    (22_050, Tone.mellow, 59.11, 158, 55.0, 0.024, 20, "B3 G3"),
    (48_000, Tone.mellow, 59.88, 160, 55.03, 0.02, 36_614, "C4 G3"),
  )
  var player = Player(rate)
  player.play_shaped(ms, tone.harmonics(), _ => (first, 1.0))
  player.rest(100)
  player.play_shaped(100, tone.harmonics(), _ => (second, 1.0))
  player.add_echo(echo, seed)
  expect heard(player).outline() == expected
}

test "ringing is measured against the stroke before it, and not the ringing before that" {
  dip = BowChange { decibels: 24, fade_ms: 20, ring_ms: 139, swell_ms: 21 }
  expect heard(repeated(57, 3, dip)).outline() == "A3 A3 A3"
}

test "a note's faint echo in a rest isn't a note" {
  var player = Player()
  for note in [71.0, 74.0] {
    player.play(note, 200)
    player.rest(200)
  }

  player.add_echo(0.05, 1)
  expect heard(player).outline() == "B4 D5"
}

test "soft playing isn't taken for the ringing of the note before it" {
  (rest_ms, note, ms, volume, next, expected) = each(
    (30, 74.0, 100, 0.3, 76.0, "D5 D5 E5"),    // It isn't faint enough,
    (30, 74.0, 300, 0.05, 76.0, "D5 D5 E5"),   // lasts too long,
    (200, 74.0, 100, 0.05, 76.0, "D5 D5 E5"),  // comes too late,
    (30, 73.0, 100, 0.05, 76.0, "D5 C#5 E5"),  // has another pitch,
    (30, 73.0, 45, 0.1, 74.0, "D5 (C#5) D5"),  // is a tap
    (30, 74.0, 45, 0.1, 71.0, "D5 (D5) B4"),   // or is a cut.
  )
  var player = played([(74.0, 150)])
  player.rest(rest_ms)
  player.play_shaped(ms, sounds.bowed, _ => (note, volume))
  player.play_shaped(150, sounds.bowed, _ => (next, volume))
  expect heard(player).outline() == expected
}

test "a soft quaver an octave or a twelfth up isn't taken for the ringing of the note before it" {
  (first, leap, last, expected) =
    each((62.0, 74.0, 71.0, "D4 D5 B4"), (57.0, 76.0, 73.0, "A3 E5 C#5"))
  var player = played([(first, 200)], 8000)
  player.play_softly(leap, 130, 18)
  player.play(last, 200)
  expect heard(player).outline() == expected
}

test "a soft quaver that isn't a harmonic of the note before it is no echo, even 24 dB down" {
  weak_fundamental: List<F64> = [0.2, 1.0, 0.35, 0.4, 0.15]
  (note, harmonics, expected) = each(
    (64.0, sounds.bowed, "E5 E4 B4"),
    (64.0, weak_fundamental, "E5 E4 B4"),
    (57.0, sounds.bowed, "E5 A3 B4"),
    (91.8, sounds.bowed, "E5 G#6 B4"),  // It repeats at E4, as the E5 does.
  )
  var player = played([(76.0, 200)], 8000)
  player.play_softly(note, 130, each(20, 28), harmonics)
  player.play(71.0, 200)
  expect heard(player).outline() == expected
}

test "a sound an octave or more above a note is its echo only if it's 24 dB down" {
  above = each(74, 81, 86)
  (decibels, expected) = each((23, "D4 {name_of(above)} B4"), (25, "D4 B4"))
  player = played_softly([(62.0, 200, 0), (F64(above), 130, decibels), (71.0, 200, 0)])
  expect heard(player).outline() == expected
}

test "after a soft leap, a sound is only dropped if it's much fainter still, and soon over" {
  (note, ms, decibels, expected) = each(
    (62.0, 100, 16, "D4 D5 D4"),  // It's a leap back,
    (74.0, 200, 34, "D4 D5 D5"),  // outlasts any echo of the D4,
    (62.0, 100, 36, "D4 D5"),     // is the D4's ringing
    (74.0, 100, 34, "D4 D5"),     // or is the D5's.
  )
  var player = played_softly([(62.0, 200, 0), (74.0, 100, 16)])
  player.rest(20)
  player.play_softly(note, ms, decibels)
  expect heard(player).outline() == expected
}

type QuaverMs = Int where 100 <= it <= 240
type SofterDecibels = Int where 0 <= it <= 23

test "a quaver at any other pitch is listed, though it's played softly" (
  first: tunes.FiddleNote,
  tone: Tone,
  ms: QuaverMs,
  decibels: SofterDecibels,
  other: tunes.FiddleNote,
) {
  for second in [other, first + 12, first + 19, first + 24, first - 12, first - 19] {
    if second == first or not (55 <= second <= 88) { continue }
    var player = Player()
    player.play_softly(F64(first), 150, 0, tone.harmonics())
    player.play_softly(F64(second), ms, decibels, tone.harmonics())
    player.rest(20)
    expect heard(player).outline() == "{name_of(first)} {name_of(second)}"
  }
}
