// Keeps an old tape's hum from being listed as a note, or from moving the reference.
//
// Sound can't always tell hum from soft playing. But a hum shows itself in a long pause, and its
// pitch then gives it away in the short rests too.
import ./bowing
import ./broken_hum
import ./frames { Frame }
import ./pitch { Pitch, semitone }
import ./spans { Span }

// A second.
pub const min_hum_frames = 200

// From here on, a pitch is nearer to C4 than to B3.
pub const pitch_limit = 6000 - semitone / 2

// The rule, in numbers of its own. The frame is in a broken hum, or in a faint sound that's within
// a semitone of any hum.
pub spec fn is_in_hum(at: Int, faint: [Span], broken: [Span]) -> Bool {
  are_in(at, broken) or any sound in faint {
    sound.start <= at < sound.end and is_near_hum(sound, faint, broken)
  }
}

// An unbroken hum is a faint sound below C4 that lasts for a second.
spec fn is_near_hum(sound: Span, faint: [Span], broken: [Span]) -> Bool {
  heard = sound.pitch else return false
  (any long in faint {
    long.pitch is some(hum)
      and hum < 5950
      and long.end - long.start >= 200
      and (heard - hum).abs() <= 100
  }) or any long in broken { long.pitch is some(hum) and (heard - hum).abs() <= 100 }
}

pub spec fn are_in(at: Int, sounds: [Span]) -> Bool {
  any sound in sounds { sound.start <= at < sound.end }
}

// Divides just the faint frames into notes, however brief. So a loud note is no part of the hum
// that follows straight on, and a hum that the 40 dB limit breaks up is still one note.
pub fn faint_sounds(pitches: [Pitch?], frames: [Frame]) -> List<Span> {
  require pitches.size == frames.size

  faint = List.filled_by(frames.size, at => {
    if frames[at].is_faint { pitches[at] else frames[at].lost_pitch } else { none }
  })

  // A soft stroke's change of bow may be under that limit, where it wasn't looked for.
  spans.divide(bowing.part_repeated_notes(faint, frames), 1)
}

// Returns the stretches that are hum, in the order in which they end.
pub fn find(pitches: [Pitch?], frames: [Frame]) -> List<Span> {
  spec sounds = faint_sounds(pitches, frames)
  claim every at in 0..frames.size {
    are_in(at, result) == is_in_hum(at, sounds, broken_hum.find(sounds, frames))
  }

  // However long or low a note is, none of it is hum while it's loud.
  claim every at, frame in frames {
    if are_in(at, result) { frame.is_faint }
  }

  faint = faint_sounds(pitches, frames)
  broken = broken_hum.find(faint, frames)
  hums = faint.filter(is_hum) + broken
  prove every sound in faint {
    hums.any(hum => are_near(sound, hum)) == is_near_hum(sound, faint, broken)
  }

  var stretches = faint.filter(sound => hums.any(hum => are_near(sound, hum)))

  // A broken hum's gaps are hum too, since the next search may find a pitch in them.
  stretches.extend(broken)
  prove every at in 0..frames.size { are_in(at, stretches) == is_in_hum(at, faint, broken) }
  stretches.sorted_by(stretch => stretch.end)
}

fn is_hum(faint: Span) -> Bool {
  faint.size() >= min_hum_frames and faint.pitch is some(found) and found < pitch_limit
}

fn are_near(a: Span, b: Span) -> Bool {
  (some(first), some(second)) = (a.pitch, b.pitch) else return false
  (first - second).abs() <= semitone
}

pub fn drop(pitches: [Pitch?], stretches: [Span]) -> List<Pitch?> {
  claim result.size == pitches.size
  claim every at, found in result {
    found == if are_in(at, stretches) { none } else { pitches[at] }
  }

  var kept = copy pitches
  for stretch in stretches {
    for at in stretch.start..stretch.end { kept[at] = none }
  }

  kept
}
