// Groups the report's notes as a collector writes them: main notes, with their rolls and graces.
import ./frames { frame_ms }
import ./notes { Role }
import ./transcription { Event }
import ./tuning { Tuning }

// One of the report's notes, over the frames from `start` up to but not including `end`.
pub data Heard { start: Size, end: Size, tuning: Tuning, role: Role }

// A main note, with the grace notes before it. If it's rolled, `roll` has the roll's other four.
pub type Figure {
  pub readonly graces: List<Heard>,
  pub readonly main: Heard,
  pub readonly roll: List<Heard>,
}
  // No ornament is taken for a main note, no main note for a grace note, and nothing else for a
  // roll.
  claim @main.role is :main
  claim every grace in @graces { grace.role is not :main }
  claim @roll.size == 0 or is_roll([@main] + @roll)

pub type Melody { pub readonly figures: List<Figure>, pub readonly last_graces: List<Heard> }
  claim every grace in @last_graces { grace.role is not :main }

// Notes that are further apart aren't one movement of the hand.
const max_gap_ms = 30

const roll_size = 5

// The report's notes that it stands for, in order.
pub spec fn Figure.stands_for(self) -> [Heard] { @graces + [@main] + @roll }

pub spec fn Melody.stands_for(self) -> [Heard] {
  @figures.flat_map(figure => figure.stands_for()) + @last_graces
}

// The five are the note, an ornament above, the note, an ornament below and the note, and at 5 ms a
// frame, no gap between them is over 30 ms.
spec fn is_roll(five: [Heard]) -> Bool {
  five.size == 5
    and five[1].role is :ornament
    and five[3].role is :ornament
    and five[3].tuning.note < five[0].tuning.note < five[1].tuning.note
    and five[0].tuning.note == five[2].tuning.note == five[4].tuning.note
    and every at in 1..5 { 5 * (five[at].start - five[at - 1].end) <= 30 }
}

spec fn heard_in(event: Event) -> Heard? {
  note = try event.note
  Heard { start: event.start, end: event.end, tuning: note.tuning, role: note.role }
}

pub fn of(events: [Event]) -> Melody {
  // No note is lost, added, changed or moved.
  claim result.stands_for() == events.filter_map(event => heard_in(event))

  group(events.filter_map(event => {
    note = try event.note
    Heard { start: event.start, end: event.end, tuning: note.tuning, role: note.role }
  }))
}

fn group(notes: [Heard]) -> Melody {
  claim result.stands_for() == notes

  var figures = List<Figure>(), grouped = 0
  for at, note in notes {
    if at < grouped or note.role is not :main { continue }
    end = at + if starts_with_roll(notes[at..]) { roll_size } else { 1 }
    figures.push(Figure { graces: notes[grouped..at], main: note, roll: notes[at + 1..end] })
    grouped = end
  }

  Melody { figures, last_graces: notes[grouped..] }
}

// The note may be of any kind when it comes again, since it's often as brief as an ornament.
fn starts_with_roll(notes: [Heard]) -> Bool {
  claim result == (notes.size >= 5 and is_roll(notes[..5]))

  [first, above, second, below, third, ..] = notes else return false
  rolled = first.tuning.note
  above.role is :ornament
    and above.tuning.note > rolled
    and second.tuning.note == rolled
    and below.role is :ornament
    and below.tuning.note < rolled
    and third.tuning.note == rolled
    and leads_into(first, above)
    and leads_into(above, second)
    and leads_into(second, below)
    and leads_into(below, third)
}

fn leads_into(note: Heard, next: Heard) -> Bool { (next.start - note.end) * frame_ms <= max_gap_ms }

pub fn Figure.notes(self) -> List<Heard> {
  claim result == @stands_for()

  @graces + [@main] + @roll
}

// Grace notes that lead into the main note start it. A stray one before those doesn't.
pub fn Figure.start_ms(self) -> Int {
  var first = @main
  for grace in reverse @graces {
    if not leads_into(grace, first) { break }
    first = grace
  }

  first.start * frame_ms
}

pub fn Figure.end_ms(self) -> Int { (@roll.last()?.end else @main.end) * frame_ms }
