// Pitches are whole cents, which is finer than an ear or the measurement, and keeps sums exact.

// Cents above MIDI's note 0, with A4 at 440 Hz. So 440 Hz is 6900, and the range is all of MIDI's.
pub type Pitch = Int where 0 <= it <= 12_700

pub const semitone = 100
pub const octave = 1200

pub const concert_a = 6900
const concert_a_hz = 440.0

pub fn of_hertz(hertz: F64) -> Pitch? {
  cents = F64(concert_a) + F64(octave) * (hertz / concert_a_hz).log2()
  Pitch.of(try cents.round().to_int())
}

pub fn hertz(pitch: Pitch) -> F64 { concert_a_hz * (F64(pitch - concert_a) / F64(octave)).exp2() }

test of_hertz {
  440.0 => 6900
  220.0 => 5700
  196.0 => 5500
  442.0 => 6908
  0.0   => none
  -1.0  => none
  1e9   => none
}

test "a pitch survives being turned into hertz" (pitch: Pitch) {
  expect of_hertz(hertz(pitch)) == pitch
}
