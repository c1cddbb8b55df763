// Makes recordings of slurred playing, with slides and a vibrato. It uses none of the program's
// arithmetic.
import math { pi, tau }
import ./sounds { Player }

pub type SlideShape = straight | eased | slowing | hastening

// The share of the way that's left, when that share of the time has gone.
fn SlideShape.left(self, time: F64) -> F64 {
  match self {
    :straight => 1.0 - time
    :eased => (1.0 + (pi * time).cos()) / 2.0
    :slowing => (1.0 - time) * (1.0 - time)
    :hastening => 1.0 - time * time
  }
}

// The finger moves from one pitch to another, which are MIDI numbers.
pub data Move { from: F64, to: F64, ms: Int, shape: SlideShape = :straight }

pub fn hold(note: F64, ms: Int) -> Move { Move { from: note, to: note, ms } }

pub type VibratoCents = Int where 0 <= it <= 35  // Each way.
pub type VibratoHertz = F64 where 5.0 <= it <= 8.0
pub type Degrees = Int where 0 <= it < 360

// The shape of a vibrato, apart from its width. One that lingers is at its center for a third of
// the time.
pub data Wave { hertz: VibratoHertz = 6.0, phase: Degrees = 0, lingers: Bool = false }

// It has a cycle of 170 ms.
pub const usual_wave = Wave { hertz: 1000.0 / 170.0 }

// Where the vibrato is at that time, from -1 to 1.
pub fn Wave.swing(self, ms: F64) -> F64 {
  turns = ms * @hertz / 1000.0 + F64(@phase) / 360.0
  if not @lingers { return (tau * turns).sin() }

  into_swing = turns.floor_mod(0.5)
  (tau * (turns - into_swing + min(into_swing / 0.65, 0.5))).sin()
}

// Plays the moves in one bow, with a vibrato of that many cents each way.
pub fn slur(
  edit player: Player,
  moves: [Move],
  vibrato: Int = 0,
  wave: Wave = Wave {},
  harmonics: [F64] = sounds.bowed,
) {
  var start_ms = 0
  for move in moves {
    player.play_shaped(move.ms, harmonics, at => {
      note = move.to + (move.from - move.to) * move.shape.left(at / F64(move.ms))
      (note + F64(vibrato) / 100.0 * wave.swing(F64(start_ms) + at), 1.0)
    })

    start_ms += move.ms
  }
}

// A recording of just those moves, at 8000 samples a second, between rests of 50 ms.
pub fn slurred(
  moves: [Move],
  vibrato: Int = 0,
  wave: Wave = Wave {},
  harmonics: [F64] = sounds.bowed,
) -> Player {
  var player = Player(8000)
  player.rest(50)
  slur(edit player, moves, vibrato, wave, harmonics)
  player.rest(50)
  player
}
