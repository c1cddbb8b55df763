// Sums up how sharp or flat the player places each note.
import ./transcription { Event }
import ./tuning { Tuning }

// The main notes that have one name. Each octave is apart, since it's under a different finger.
pub data Placement { count: Size, usual: Tuning, flattest: Int, sharpest: Int }

pub type Leaning = flat | centered | sharp

// About the least that a listener notices in a melody.
const noticeable_cents = 10

pub fn Placement.leaning(self) -> Leaning {
  if @usual.cents.abs() < noticeable_cents { return :centered }
  if @usual.cents < 0 { :flat } else { :sharp }
}

// Returns them from the lowest note up. Ornaments and slides are left out, as a finger that's only
// passing isn't aiming at a pitch.
pub fn placements(events: [Event]) -> List<Placement> {
  tunings = events.filter_map(event => {
    note = try event.note
    if note.role is :main { note.tuning } else { none }
  })

  ordered = tunings.sorted_by(tuning => (tuning.note, tuning.cents))
  ordered.chunks_by(tuning => tuning.note).map(group => Placement {
    count: group.size,
    usual: group[group.size / 2],
    flattest: group[0].cents,
    sharpest: group[group.size - 1].cents,
  })
}
