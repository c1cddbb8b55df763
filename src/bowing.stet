// Finds where the bow changes between two notes of the same pitch.
//
// A smooth change of bow doesn't disturb the pitch, so only a dip in loudness shows that there are
// two quavers and not one crotchet.
import ./frames { Frame }
import ./pitch { Pitch }
import ./spans

// At a change of bow, the sound is at least 6 dB louder 25 ms earlier and 25 ms later.
const reach_frames = 5
const power_ratio = 4.0

// The frame is 6 dB quieter than those that are 25 ms before and after it.
pub spec fn is_lull(frames: [Frame], at: Int) -> Bool {
  5 <= at < frames.size - 5
    and min(frames[at - 5].power, frames[at + 5].power) >= 4.0 * frames[at].power
}

// Takes the pitch from the quietest frame of each change, which parts the notes on either side.
pub fn part_repeated_notes(pitches: [Pitch?], frames: [Frame]) -> List<Pitch?> {
  require pitches.size == frames.size

  claim result.size == pitches.size
  claim every at, found in result {
    found == pitches[at] or (found is none and is_lull(frames, at))
  }

  List.filled_by(pitches.size, at => if is_change(pitches, frames, at) {
    none
  } else {
    pitches[at]
  })
}

fn is_change(pitches: [Pitch?], frames: [Frame], at: Int) -> Bool {
  (first, last) = (at - reach_frames, at + reach_frames)
  if first < 0 or last >= frames.size { return false }

  // A tap is also quieter than the notes around it, and has no frame to spare.
  here = pitches[at] else return false
  is_one_note = pitches[first..last + 1].all(found => {
    found is some(near) and (near - here).abs() < spans.min_step_cents
  })

  is_one_note
    and frames[first..last + 1].find_min_by(frame => frame.power) == reach_frames
    and min(frames[first].power, frames[last].power) >= power_ratio * frames[at].power
}
