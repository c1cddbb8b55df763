// Groups the report's notes as a collector writes them: main notes, with their rolls and graces.
import ./frames { frame_ms }
import ./transcription { Event, Role }
import ./tuning { Tuning }

// One of the report's notes, over the frames from `start` up to but not including `end`.
pub data Heard { start: Size, end: Size, tuning: Tuning, role: Role }

// A main note, with the grace notes before it. If it's rolled, `roll` has the roll's other four.
pub data Figure { graces: List<Heard>, main: Heard, roll: List<Heard> }

pub data Melody { figures: List<Figure>, last_graces: List<Heard> }

// Notes that are further apart aren't one movement of the hand.
const max_gap_ms = 30

const roll_size = 5

pub fn of(events: [Event]) -> Melody {
  group(events.filter_map(event => {
    note = try event.note
    Heard { start: event.start, end: event.end, tuning: note.tuning, role: note.role }
  }))
}

fn group(notes: [Heard]) -> Melody {
  var figures = List<Figure>(), grouped = 0
  for at, note in notes {
    if at < grouped or note.role is not :main { continue }
    end = at + if starts_with_roll(notes[at..]) { roll_size } else { 1 }
    figures.push(Figure { graces: notes[grouped..at], main: note, roll: notes[at + 1..end] })
    grouped = end
  }

  Melody { figures, last_graces: notes[grouped..] }
}

// The note may be of any kind when it comes again, since it's often as brief as an ornament.
fn starts_with_roll(notes: [Heard]) -> Bool {
  [first, above, second, below, third, ..] = notes else return false
  rolled = first.tuning.note
  above.role is :ornament
    and above.tuning.note > rolled
    and second.tuning.note == rolled
    and below.role is :ornament
    and below.tuning.note < rolled
    and third.tuning.note == rolled
    and leads_into(first, above)
    and leads_into(above, second)
    and leads_into(second, below)
    and leads_into(below, third)
}

fn leads_into(note: Heard, next: Heard) -> Bool { (next.start - note.end) * frame_ms <= max_gap_ms }

// The report's notes that it stands for.
pub fn Figure.notes(self) -> List<Heard> { @graces + [@main] + @roll }

// Grace notes that lead into the main note start it. A stray one before those doesn't.
pub fn Figure.start_ms(self) -> Int {
  var first = @main
  for grace in reverse @graces {
    if not leads_into(grace, first) { break }
    first = grace
  }

  first.start * frame_ms
}

pub fn Figure.end_ms(self) -> Int { (@roll.last()?.end else @main.end) * frame_ms }
