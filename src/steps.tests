// These tests go all the way from sound to notes.
import ./hearing { heard }
import ./slurring { Move, VibratoCents, Wave, hold, slurred }
import ./tunes { Tone }

type StepCents = Int where 90 <= it <= 200
type HeldMs = Int where 130 <= it <= 260

// A step from one slurred note to the next, and how long that one lasts.
data Slur { cents: StepCents, is_upward: Bool, ms: HeldMs }
type Slurs = List<Slur> where it.size <= 3

// Expects a main note for each that's played, which is no further out than the vibrato takes it.
fn expect_steps(note: Int, slurs: [Slur], vibrato: Int, wave: Wave, tone: Tone) {
  var pitches: List<Int> = [100 * note], moves: List<Move> = [hold(F64(note), 130)]
  for at, slur in slurs {
    pitches.push(pitches[at] + if slur.is_upward { slur.cents } else { -slur.cents })
    moves.push(hold(F64(pitches[at + 1]) / 100.0, slur.ms))
  }

  found = heard(slurred(moves, vibrato, wave, tone.harmonics())).main_pitches()
  expect found.size == pitches.size
  for at, pitch in pitches { expect (found[at] - pitch).abs() <= vibrato + 2 }
}

type MiddleNote = Int where 61 <= it <= 83

test "each slurred note is a main note, whatever its vibrato" (
  note: MiddleNote,
  slurs: Slurs,
  vibrato: VibratoCents,
  wave: Wave,
  tone: Tone,
) {
  expect_steps(note, slurs, vibrato, wave, tone)
}

test "the least step between quavers is found under the widest vibrato, wherever it falls" {
  wave = Wave { hertz: each(5.0, 6.0, 8.0), phase: 20 * each(0..18), lingers: each(false, true) }

  slurs = List.filled_by(3, at => Slur { cents: 90, is_upward: at == 1, ms: 130 })
  expect_steps(71, slurs, 35, wave, :bowed)
}

type LongMs = Int where 130 <= it <= 800

test "a held note is one note, whatever its vibrato" (
  note: tunes.FiddleNote,
  ms: LongMs,
  vibrato: VibratoCents,
  wave: Wave,
  tone: Tone,
) {
  for cents in [vibrato, 35] {
    player = slurred([hold(F64(note), ms)], cents, wave, tone.harmonics())
    expect heard(player).notes().map(found => found.role) == [:main]
  }
}
