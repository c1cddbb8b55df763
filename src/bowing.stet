// Finds where the bow changes between two notes of the same pitch.
//
// A smooth change of bow doesn't disturb the pitch, so only a dip in loudness shows that there are
// two quavers and not one crotchet.
import ./frames { Frame, max_blur_frames }
import ./pitch { Pitch }
import ./spans { Span }

// At a quick change of bow, the sound is at least 6 dB louder 25 ms earlier and 25 ms later.
const quick_frames = 5
const quick_ratio = 4.0

// A gentler one has half a second on each side. It has to be 12 dB deep, since a vibrato or a
// pulsing bow can slowly take 6 dB from one long note.
const slow_frames = 100
const slow_ratio = 16.0

// The frame is at a dip in loudness inside one note, at least 25 ms from its ends.
pub spec fn is_bow_change(at: Int, all: [Span], frames: [Frame]) -> Bool {
  any note in all {
    note.pitch is not none and note.start + 5 <= at < note.end - 5 and is_lull(at, note, frames)
  }
}

// The frame is 6 dB quieter than those that are 25 ms before and after it, or it's the quietest
// between two of the note's frames that are 12 dB louder and within half a second of it.
spec fn is_lull(at: Int, note: Span, frames: [Frame]) -> Bool {
  if not (5 <= at < note.end - 5 and note.end <= frames.size) { return false }
  power = frames[at].power
  min(frames[at - 5].power, frames[at + 5].power) >= 4.0 * power
    or any before in max(at - 100, note.start)..at {
      any after in at + 1..min(at + 101, note.end) {
        frames[before].power >= 16.0 * power
          and frames[after].power >= 16.0 * power
          and every between in before..after { frames[between].power >= power }
      }
    }
}

// Takes the pitch from the quietest frame of each change, which parts the notes on either side.
pub fn part_repeated_notes(pitches: [Pitch?], frames: [Frame]) -> List<Pitch?> {
  require pitches.size == frames.size

  claim result.size == pitches.size
  claim every at, found in result {
    found == pitches[at] or (found is none and is_bow_change(at, spans.divide(pitches), frames))
  }

  // The dip has to be inside one note. A tap is also quieter than the notes around it, and has no
  // frame to spare.
  var parted = copy pitches
  spec all = spans.divide(pitches)
  for note in spans.notes_in(pitches) {
    invariant every done, found in parted {
      found == pitches[done] or (found is none and is_bow_change(done, all, frames))
    }

    for at in note.start + quick_frames..note.end - quick_frames {
      invariant every done, found in parted {
        found == pitches[done] or (found is none and is_bow_change(done, all, frames))
      }

      if is_quick_change(frames, at) or is_slow_change(frames, note, at) {
        prove is_lull(at, note, frames)
        prove is_bow_change(at, all, frames)
        parted[at] = none
      }
    }
  }

  parted
}

fn is_quick_change(frames: [Frame], at: Int) -> Bool {
  (first, last) = (at - quick_frames, at + quick_frames)
  min(frames[first].power, frames[last].power) >= quick_ratio * frames[at].power
    and is_quietest(frames, at, first, last)
}

fn is_slow_change(frames: [Frame], note: Span, at: Int) -> Bool {
  // The frames at a note's ends may have the loudness of the notes beside it.
  start = max(at - slow_frames, note.start + max_blur_frames)
  end = min(at + slow_frames + 1, note.end - max_blur_frames)
  loud = slow_ratio * frames[at].power
  before = frames[start..at].find_last_where(frame => frame.power >= loud) else return false
  after = frames[at + 1..end].find_where(frame => frame.power >= loud) else return false
  is_quietest(frames, at, start + before, at + 1 + after)
}

// Of frames that are equally quiet, only the first counts.
fn is_quietest(frames: [Frame], at: Int, first: Int, last: Int) -> Bool {
  power = frames[at].power
  frames[first..at].all(frame => frame.power > power)
    and frames[at..last + 1].all(frame => frame.power >= power)
}
