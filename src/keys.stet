// Chooses the key, and spells each pitch as ABC does in that key.
import ./melody { Figure }
import ./tuning { Accidental, Tuning }

// Of keys that fit a tune equally well, the earliest here is chosen.
pub table Key | title: Str | sharps: Str | flats: Str {
  g           | "G"        | "F"         | ""
  d           | "D"        | "FC"        | ""
  a           | "A"        | "FCG"       | ""
  c           | "C"        | ""          | ""
  f           | "F"        | ""          | "B"
  b_flat      | "Bb"       | ""          | "BE"
}

pub Key is Shown {
  fn text(self) -> Text { @title }
}

pub Key is FromText {
  misfit = "must be G, D, A, C, F or Bb"
  fn read(text: Str) -> Key? { Key.all.first_where(key => key.title == text) }
}

fn Key.signature(self, letter: u8) -> Accidental {
  if @sharps.has(letter) { :sharp } else if @flats.has(letter) { :flat } else { :natural }
}

fn Key.has(self, note: Tuning) -> Bool { note.accidental() == @signature(note.letter()) }

pub fn best_for(figures: [Figure]) -> Key {
  Key.all.min_by(key => figures.count(figure => not key.has(figure.main.tuning)))
    else panic("there are keys")
}

// The semitones by which a note's own accidental moves it, if it has one.
spec fn shift_in(text: [u8]) -> Int? {
  match try text.first() {
    '_' => -1
    '=' => 0
    '^' => 1
    else => none
  }
}

spec fn unmarked(text: [u8]) -> [u8] {
  if shift_in(text) is none { text } else { text[1..] }
}

// The MIDI number that ABC gives a letter and its octave marks, such as G, or c'.
spec fn natural_in(text: [u8]) -> Int? {
  letter = try text.first()
  above_c = match letter.upper_ascii() {
    'C' => 0
    'D' => 2
    'E' => 4
    'F' => 5
    'G' => 7
    'A' => 9
    'B' => 11
    else => return none
  }

  octaves = text[1..].count_of('\'') - text[1..].count_of(',')
  (if letter >= 'a' { 72 } else { 60 }) + above_c + 12 * octaves
}

// Whether it's that MIDI number in the key, after the notes that are earlier in its bar. It has to
// be so whichever octaves an accidental is taken to reach.
spec fn reads_as(text: [u8], note: Int, key: Key, earlier: [Text]) -> Bool {
  natural = natural_in(unmarked(text)) else return false
  if shift_in(text) is some(shift) { return note == natural + shift }

  letter = text[0].upper_ascii()
  in_key = match (key, letter) {
    (:g, 'F') | (:d, 'F' | 'C') | (:a, 'F' | 'C' | 'G') => 1
    (:f, 'B') | (:b_flat, 'B' | 'E') => -1
    else => 0
  }

  note == natural + in_key and every other in earlier { marked_letter(other) != letter }
}

// The note's letter, as a capital, if it has an accidental.
spec fn marked_letter(text: [u8]) -> u8? {
  if shift_in(text) is none { none } else { text.get(1)?.upper_ascii() }
}

// Spells the notes of one bar, in order.
pub type Speller { key: Key, marked_letters: Set<u8>, written: ProofOnly<List<Text>> }
  claim every text in @written {
    if marked_letter(text) is some(letter) { @marked_letters.has(letter) }
  }

pub fn Speller.new(key: Key) -> Speller {
  Speller { key, marked_letters: Set(), written: proof_only([]) }
}

// ABC's readers differ on whether an accidental reaches other octaves. So once a letter has had
// one, it has one for the rest of the bar.
pub fn Speller.spell(edit self, note: Tuning) -> Text {
  claim reads_as(result, note.note, @key, old @written)
  claim @key == old @key and @written == old @written + [result]

  var text = letter_in_octave(note)
  if not @key.has(note) or @marked_letters.has(note.letter()) {
    @marked_letters.add(note.letter())
    text = sign_of(note.accidental()) + text
  }

  @written = proof_only(@written + [text])
  text
}

table sign_of(accidental: Accidental) -> Str {
  :flat    => "_"
  :natural => "="
  :sharp   => "^"
}

// C is C4 and c is C5. Each comma is an octave lower, and each apostrophe an octave higher.
fn letter_in_octave(note: Tuning) -> Text {
  claim result.size > 0 and result[0].upper_ascii() == note.letter()
  claim natural_in(result) == note.note - (Int(note.accidental()) - 1)

  octave = note.octave()
  if octave <= 4 { return "{Char(note.letter())}" + ",".repeat(4 - octave) }
  "{Char(note.letter().lower_ascii())}" + "'".repeat(octave - 5)
}
