// Finds the fiddle's reference pitch, and names notes against it.
part proofs/tuning

import ./pitch { Pitch, semitone }

// How many cents the fiddle's A is above 440 Hz.
pub type Reference = Int where -1200 <= it <= 1200

pub fn a_of(reference: Reference) -> Pitch { pitch.concert_a + reference }
pub fn reference_of(a: Pitch) -> Reference { a - pitch.concert_a }

// A measured pitch together with its nearest note. There's no way to have one without the other.
pub type Tuning {
  pub readonly measured: Pitch,
  pub readonly reference: Reference,
  pub readonly note: Int,   // A MIDI number, so 69 is A4.
  pub readonly cents: Int,  // Positive is sharp of the note, and negative is flat.
}
  // The note and the cents give back exactly what was measured.
  claim @reference + 100 * @note + @cents == @measured

  // No other note is nearer.
  claim -50 <= @cents < 50

pub fn Tuning.new(measured: Pitch, reference: Reference) -> Tuning {
  claim result.measured == measured and result.reference == reference

  note = (measured - reference + semitone / 2).floor_div(semitone)
  Tuning { measured, reference, note, cents: measured - reference - semitone * note }
}

// Irish tunes are mostly in sharp keys, and are likelier to have E flat and B flat than D sharp and
// A sharp.
const letters: List<Text> = ["C", "C#", "D", "Eb", "E", "F", "F#", "G", "G#", "A", "Bb", "B"]

// The MIDI number that a musician would read in a name such as F#5.
pub spec fn note_named(name: [u8]) -> Int? {
  above_c = match try name.first() {
    'C' => 0
    'D' => 2
    'E' => 4
    'F' => 5
    'G' => 7
    'A' => 9
    'B' => 11
    else => return none
  }

  shift = if name.get(1) == '#' { 1 } else if name.get(1) == 'b' { -1 } else { 0 }
  octave = try parsed_int(name[1 + shift.abs()..])
  12 * (octave + 1) + above_c + shift
}

pub fn Tuning.name(self) -> Text {
  claim note_named(result) == @note

  "{letters[@note.floor_mod(12)]}{@octave()}"
}

pub fn Tuning.letter(self) -> u8 { letters[@note.floor_mod(12)][0] }
pub fn Tuning.octave(self) -> Int { @note.floor_div(12) - 1 }

pub type Accidental = flat | natural | sharp

pub fn Tuning.accidental(self) -> Accidental {
  sign = letters[@note.floor_mod(12)].get(1) else return :natural
  if sign == '#' { :sharp } else { :flat }
}

// G3, D4, A4 and E5. The player's fingers don't place these, so they're the best witnesses.
const open_strings = [55, 62, 69, 76]
const open_string_weight = 8

// A note that's this far out of tune with a reference says nothing for it.
const max_support_cents = 25

// A note that has a say in the reference, and how many frames it counts for.
pub data Witness { pitch: Pitch, frames: Size } where frames > 0

// Each pitch is a whole number of semitones from the reference.
pub spec fn are_in_tune(pitches: [Pitch], reference: Int) -> Bool {
  every found in pitches { (found - reference) % 100 == 0 }
}

spec fn pitches_of(all: [Witness]) -> [Pitch] { all.map(witness => witness.pitch) }

// Returns the reference that the notes agree with best, or none if there are no notes. It isn't an
// average, which a player's flat thirds would drag down.
pub fn find_reference(all: [Witness]) -> Reference? {
  claim (result is none) == all.is_empty()
  claim if result is some(found) { -50 <= found <= 50 }

  // However the fiddle is tuned, a player who's in tune with it is never found to be sharp or flat.
  claim every fiddle in -50..50 {
    if are_in_tune(pitches_of(all), fiddle) and result is some(found) {
      are_in_tune(pitches_of(all), found)
    }
  }

  if all.is_empty() { return none }
  candidates = List.filled_by(semitone + 1, at => Reference(at - semitone / 2))
  best = candidates.max_by(reference => {
    (is_peak(all, reference), agreement(all, reference), -reference.abs())
  })

  prove every fiddle in -50..50 {
    if are_in_tune(pitches_of(all), fiddle) and best is some(found) {
      are_in_tune(pitches_of(all), found)
    }
  } by {
    if best is some(found) {
      own_tuning_peaks(all, fiddle)
      prove candidates[fiddle + 50] == fiddle
      no_other_peak(all, fiddle, found)
    }
  }

  best
}

// At either end of the range, the agreement may still be rising toward a reference that's out of
// range, at which the notes would be open strings. Stopping there would put them all out of tune.
fn is_peak(all: [Witness], reference: Reference) -> Bool {
  claim result == peaks_at(all, reference)

  here = agreement(all, reference)
  here > 0 and here >= agreement(all, reference - 1) and here >= agreement(all, reference + 1)
}

fn agreement(all: [Witness], reference: Reference) -> Int {
  claim result == exact_agreement(all, reference)

  all.sum(witness => support(witness, reference))
}

fn support(witness: Witness, reference: Reference) -> Int {
  claim result == exact_support(witness, reference)

  tuning = Tuning(witness.pitch, reference)
  weight = if open_strings.has(tuning.note) { open_string_weight } else { 1 }
  witness.frames * weight * max(max_support_cents - tuning.cents.abs(), 0)
}
