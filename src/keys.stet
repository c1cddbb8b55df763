// Chooses the key, and spells each pitch as ABC does in that key.
import cli
import ./melody { Figure }
import ./tuning { Accidental, Tuning }

// Of keys that fit a tune equally well, the earliest here is chosen.
pub table Key | title: Str | sharps: Str | flats: Str {
  g           | "G"        | "F"         | ""
  d           | "D"        | "FC"        | ""
  a           | "A"        | "FCG"       | ""
  c           | "C"        | ""          | ""
  f           | "F"        | ""          | "B"
  b_flat      | "Bb"       | ""          | "BE"
}

Key is cli.Cli {
  g as "G", d as "D", a as "A", c as "C", f as "F", b_flat as "Bb"
}

fn Key.signature(self, letter: u8) -> Accidental {
  if @sharps.has(letter) { :sharp } else if @flats.has(letter) { :flat } else { :natural }
}

fn Key.has(self, note: Tuning) -> Bool { note.accidental() == @signature(note.letter()) }

pub fn best_for(figures: [Figure]) -> Key {
  Key.all.min_by(key => figures.count(figure => not key.has(figure.main.tuning)))
    else panic("there are keys")
}

// Spells the notes of one bar, in order.
pub type Speller { key: Key, marked_letters: Set<u8> }

pub fn Speller.new(key: Key) -> Speller { Speller { key, marked_letters: Set() } }

// ABC's readers differ on whether an accidental reaches other octaves. So once a letter has had
// one, it has one for the rest of the bar.
pub fn Speller.spell(edit self, note: Tuning) -> Text {
  if @key.has(note) and not @marked_letters.has(note.letter()) { return letter_in_octave(note) }
  @marked_letters.add(note.letter())
  sign_of(note.accidental()) + letter_in_octave(note)
}

table sign_of(accidental: Accidental) -> Str {
  :flat    => "_"
  :natural => "="
  :sharp   => "^"
}

// C is C4 and c is C5. Each comma is an octave lower, and each apostrophe an octave higher.
fn letter_in_octave(note: Tuning) -> Text {
  octave = note.octave()
  if octave <= 4 { return "{Char(note.letter())}" + ",".repeat(4 - octave) }
  "{Char(note.letter().lower_ascii())}" + "'".repeat(octave - 5)
}
