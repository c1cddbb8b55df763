// These tests go all the way from sound to notes.
import ./hearing { heard }
import ./repeating { BowChange, repeated, stroke_ms }
import ./slurring { VibratoCents, usual_wave }
import ./sounds { Player, played }
import ./tunes { Tone }

test "bowing tells repeated notes apart, and keeps a treble" {
  var player = Player()
  for ms in [130, 130, 60, 60, 140] { player.play_stroke(76.0, ms) }
  expect heard(player).outline() == "E5 E5 (E5) (E5) E5"
}

test "three strokes of one note are three notes, though the string rings on between them" {
  var player = Player()
  for _ in 0..3 {
    player.play_shaped(200, sounds.bowed, at => (69.0, min(0.135 + at / 46.0, 1.0)))
    player.play_shaped(80, sounds.bowed, at => (69.0, (-at / 40.0).exp()))
  }

  expect heard(player).outline() == "A4 A4 A4"
}

type StrokeCount = Int where 2 <= it <= 3

test "each stroke of a repeated note is a main note, however gently the sound dips between them" (
  note: tunes.FiddleNote,
  tone: Tone,
  count: StrokeCount,
  dip: BowChange,
  vibrato: VibratoCents,
) {
  found =
    heard(repeated(note, count, dip, tone, vibrato)).events.filter(event => event.note is not none)
  expect found.size == count
  for stroke, event in found {
    middle_ms = stroke * (stroke_ms + dip.ms()) + stroke_ms / 2
    expect event.note?.role == :main and 5 * event.start <= middle_ms < 5 * event.end
  }
}

test "a long note with vibrato and a pulsing bow is one note" {
  var player = Player()
  player.play_shaped(700, sounds.bowed, at => {
    swing = usual_wave.swing(at)
    (71.0 + 0.3 * swing, 1.0 + 0.4 * swing)
  })

  expect heard(player).outline() == "B4"
}

test "a note that swells from a whisper isn't parted because a loud one came before it" {
  var player = played([(each(67.0, 70.0, 74.0), 150)])
  player.play_shaped(500, sounds.bowed, at => (71.0, (0.1 + (at - 100.0) / 200.0).clamp(0.1, 1.0)))
  expect heard(player).notes().count(note => note.tuning.name() == "B4") == 1
}

test "a quiet tap is kept whole" {
  var player = Player()
  player.play(71.0, 100)
  player.play_shaped(30, sounds.bowed, _ => (69.0, 0.4))
  player.play(71.0, 100)
  expect heard(player).outline() == "B4 (A4) B4"
}
