fn named(measured: Pitch, reference: Reference) -> (Text, Int) {
  tuning = Tuning(measured, reference)
  (tuning.name(), tuning.cents)
}

test named {
  6900, 0   => ("A4", 0)
  5500, 0   => ("G3", 0)
  5949, 0   => ("B3", 49)
  5950, 0   => ("C4", -50)
  7780, 0   => ("F#5", -20)
  7000, 0   => ("Bb4", 0)
  6930, 30  => ("A4", 0)
  7240, -20 => ("C#5", -40)
  7000, 100 => ("A4", 0)
}

fn found_in(pitches: [Int]) -> Reference? {
  find_reference(pitches.map(found => Witness { pitch: Pitch(found), frames: 20 }))
}

test "the fiddle's tuning is told apart from the player's, up to a quarter tone either way" {
  offset = each(-50..=50)

  // D major with flat thirds and sevenths, which are most of the notes.
  tune = [6200, 6580, 6580, 6900, 7090, 7270, 7270, 7400, 7600, 7780, 7780, 7780]
  expect found_in(tune.map(cents => cents + offset)) == offset
}

test "a tune with no open strings goes by the notes that agree" {
  expect found_in([7112, 7412, 7912, 7780]) == 12
}

test "a long note counts for more than an ornament" {
  expect find_reference([
    Witness { pitch: 7380, frames: 4 },
    Witness { pitch: 7880, frames: 4 },
    Witness { pitch: 7110, frames: 52 },
  ]) == 10
}

test "a tie goes to the reference that's nearer 440 Hz" { expect found_in([6905, 7615]) == 5 }

test "there's no reference without a note" { expect find_reference([]) is none }

test "a note beside an open string isn't taken for that string, played out of tune" {
  expect found_in([7670]) == -30
  expect found_in([7057, 5557, 5557, 6857]) == -43
}

test "a fiddle that's over a quarter tone sharp is flat of the next semitone, and still in tune" {
  expect found_in([6265, 6965, 7165]) == -35
}

test "notes on both sides of a quarter tone don't leave the reference where none supports it" {
  expect found_in([7545, 7655]) == -50
}
