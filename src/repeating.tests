// Makes recordings of one note that's bowed again and again, with a dip in loudness between the
// strokes. It uses none of the program's arithmetic.
import ./slurring { usual_wave }
import ./sounds { Player }
import ./tunes { Tone }

pub type DipDecibels = Int where 14 <= it <= 35
pub type RampMs = Int where 20 <= it <= 150
pub type RingMs = Int where 10 <= it <= 150

// The sound fades between two strokes, rings on quietly, and swells again.
pub data BowChange { decibels: DipDecibels, fade_ms: RampMs, ring_ms: RingMs, swell_ms: RampMs }

// Each stroke is at its full volume for this long.
pub const stroke_ms = 100

pub fn BowChange.ms(self) -> Int { @fade_ms + @ring_ms + @swell_ms }

// The volume, that many milliseconds after the dip begins. It's 1 before and after the dip.
fn BowChange.volume(self, at: F64) -> F64 {
  depth = min(at / F64(@fade_ms), (F64(@ms()) - at) / F64(@swell_ms)).clamp(0.0, 1.0)
  10.0.pow(-depth * F64(@decibels) / 20.0)
}

// Plays that many strokes, with a vibrato of that many cents each way.
pub fn repeated(
  note: Int,
  count: Int,
  dip: BowChange,
  tone: Tone = :bowed,
  vibrato: Int = 0,
) -> Player {
  period_ms = stroke_ms + dip.ms()
  var player = Player()
  player.play_shaped(count * period_ms - dip.ms(), tone.harmonics(), at => {
    swing = F64(vibrato) / 100.0 * usual_wave.swing(at)
    (F64(note) + swing, dip.volume(at.floor_mod(F64(period_ms)) - F64(stroke_ms)))
  })

  player
}
