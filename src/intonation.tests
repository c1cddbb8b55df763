import ./notes { Note, Role }
import ./pitch { Pitch }

fn placed(notes: [(Pitch, Role)]) -> List<Placement> {
  placements(List.filled_by(notes.size, at => {
    (measured, role) = notes[at]
    Event { start: at, end: at + 1, note: Note { tuning: Tuning(measured, 0), role } }
  }))
}

fn summary(notes: [(Pitch, Role)]) -> List<Text> {
  placed(notes).map(placement => {
    Placement { count, usual, flattest, sharpest } = placement
    "{count} {usual.name()} {usual.cents} ({flattest} to {sharpest})"
  })
}

test "each name has its median and its range, from the lowest up" {
  expect summary([(7782, :main), (6612, :main), (7760, :main), (7779, :main)])
    == ["1 F#4 12 (12 to 12)", "3 F#5 -21 (-40 to -18)"]
}

test "ornaments don't count" {
  expect summary([(7140, :ornament), (7100, :main), (7400, :ornament)]) == ["1 B4 0 (0 to 0)"]
}

test "ten cents is noticeably sharp or flat" {
  (measured, leaning) =
    each((7090, Leaning.flat), (7091, :centered), (7109, :centered), (7110, :sharp))
  expect placed([(measured, :main)])[0].leaning() == leaning
}

test "every main note is counted once" (notes: List<(Pitch, Role)>) {
  expect placed(notes).sum(placement => placement.count) == notes.count(note => note.1 is :main)
}

type NearA = Int where 6750 <= it < 7050

test "each name's figures are those of its own main notes" (notes: List<(NearA, Role)>) {
  var expected = List<Text>()
  for (name, center) in [("G#4", 6800), ("A4", 6900), ("Bb4", 7000)] {
    all = notes.filter(note => note.1 is :main).map(note => note.0 - center)
    own = all.filter(cents => -50 <= cents < 50)
    (some(low), some(high)) = (own.min(), own.max()) else continue
    median = own.filter(cents => 2 * own.count(other => other < cents) <= own.size).max()
      else panic("the lowest is among them")
    expected.push("{own.size} {name} {median} ({low} to {high})")
  }

  expect summary(notes.map(((measured, role)) => (Pitch(measured), role))) == expected
}
