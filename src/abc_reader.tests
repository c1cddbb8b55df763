// Reads printed ABC by the notation's own rules. It uses none of the program's code.

// Tied parts are one note. A pitch is a MIDI number.
pub data SheetNote { pitch: Int, is_grace: Bool, is_rolled: Bool }

// Lengths are in thirds of a quaver. `listed` is what the comments say, as in "C5 +35".
pub data Sheet { full_bar: Int, bars: List<Int>, notes: List<SheetNote>, listed: List<Text> }

// ABC lets a reader choose which later notes of the bar an accidental reaches.
pub type Reach = every_octave | own_octave

table fifths_of(key: Str) -> Int {
  "Bb" => -2
  "F"  => -1
  "C"  => 0
  "G"  => 1
  "D"  => 2
  "A"  => 3
  else => panic("that isn't a key")
}

pub fn read(text: Str, reach: Reach) -> Sheet {
  lines = text.lines()
  (top, some(bottom)) = lines[3].trim_prefix("M:").cut('/') else panic("there's a meter")
  expect lines[4] == "L:1/8" and lines[7].starts_with("% Reference")

  var music = "", listed = List<Text>()
  for line in lines[8..] {
    if line.cut(':').1 is some(notes) {
      expect line.starts_with("% ")
      for note in notes.split(',') { listed.push(note.trim()) }
    } else {
      music.add(line)
    }
  }

  var reader = Reader { fifths: fifths_of(lines[6].trim_prefix("K:")), reach }
  bars = (music.strip_suffix("|]") else panic("the tune has an end")).split('|')
    .map(bar => { reader.read_bar(bar) })

  expect not reader.is_tied
  Sheet { full_bar: 24 * number(top) / number(bottom), bars, notes: reader.notes, listed }
}

fn number(text: Str) -> Int { text.to_int() else panic("that isn't a number") }

type Reader { fifths: Int, reach: Reach, notes: List<SheetNote> = [], is_tied: Bool = false }

// Returns the bar's length.
fn Reader.read_bar(edit self, bar: Str) -> Int {
  var in_force = Map<Int, Int>(), thirds = 0, at = 0
  var accidental: Int? = none, is_grace = false, is_rolled = false, triplet_left = 0
  while at < bar.size {
    sign = bar[at]
    at += 1
    match sign {
      ' ' => {}
      '"' => at += bar[at..].find_or_end('"') + 1
      '{' | '}' => is_grace = sign == '{'
      '~' => is_rolled = true
      '-' => @is_tied = true
      '^' => accidental = 1
      '=' => accidental = 0
      '_' => accidental = -1
      '(' => {
        expect bar[at] == '3' and triplet_left == 0
        triplet_left = 3
        at += 1
      }
      else => {
        marks = bar[at..bar.skip(at, octave_marks)]
        digits = bar[at + marks.size..bar.skip(at + marks.size, all_digits)]
        at += marks.size + digits.size
        if not is_grace {
          thirds += (digits.to_int() else 1) * if triplet_left > 0 { 2 } else { 3 }
          if triplet_left > 0 { triplet_left -= 1 }
        }

        if sign == 'z' {
          expect not @is_tied
          continue
        }

        natural = natural_pitch(sign) + 12 * (marks.count("'") - marks.count(","))
        reached = if @reach is :own_octave { natural } else { natural.floor_mod(12) }
        if accidental.take() is some(shift) { in_force[reached] = shift }
        pitch = natural + (in_force.get(reached) else @signature(sign))
        @add(SheetNote { pitch, is_grace, is_rolled: replace(edit is_rolled, false) })
      }
    }
  }

  expect triplet_left == 0 and not is_grace
  thirds
}

const octave_marks = ascii_set(",'")
const all_digits = ascii_set("0123456789")

fn natural_pitch(letter: u8) -> Int {
  60 + ("C D EF G A Bc d ef g a b".find(letter) else panic("that isn't a note"))
}

// Sharps come in this order, and flats in the opposite one.
fn Reader.signature(self, letter: u8) -> Int {
  place = "fcgdaeb".find(letter.lower_ascii()) else panic("that isn't a note")
  if place < @fifths { 1 } else if 6 - place < -@fifths { -1 } else { 0 }
}

fn Reader.add(edit self, note: SheetNote) {
  if replace(edit @is_tied, false) {
    expect not note.is_grace and not note.is_rolled and @notes.last()?.pitch == note.pitch
  } else {
    @notes.push(note)
  }
}
