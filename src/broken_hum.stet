// Finds a hum that doesn't repeat clearly for long, because of hiss or its own harmonics.
//
// Its pitch comes and goes as a repeated note's does. But a player's strokes dip in loudness, a
// tune has other notes, and a last note dies away.
import math
import ./frames { Frame }
import ./hum { min_hum_frames, pitch_limit }
import ./pitch { Pitch, semitone }
import ./spans { Span }
import ./steps { are_one_pitch }

// A soft note may have a scratch or two. Below C4 it's taken for hum even with none.
const min_breaks = 3

// 100 ms. The pitch may flicker at the edges of one scratch, so breaks this close count as one.
const min_break_spacing = 20

// 3 dB either way. A change of bow dips by 6 dB or more.
const max_level_ratio = 2.0

// 1.5 dB, between the first half of a stretch and the second.
const max_fade_ratio = 1.4

// 20 ms, which is a whole cycle of the mains.
const cycle_frames = 4

// A played note repeats at least this well, unless it's all but lost in hiss.
const hissy_limit = 50

// Returns each second or more of faint sound at an even level in which one pitch keeps coming and
// going, with that pitch. `faint` has the faint sounds, and the stretches between them.
pub fn find(faint: [Span], frames: [Frame]) -> List<Span> {
  claim every found in result {
    found.pitch is not none
      and found.start + 200 <= found.end <= frames.size
      and every at in found.start..found.end { frames[at].is_faint }
  }

  sound_at = faint.flat_map(sound => List.filled(sound.size(), sound))
  var hums = List<Span>(), judged_to = 0
  for sound in faint {
    heard = sound.pitch else continue
    if sound.start < judged_to { continue }

    stretch = even_stretch(sound.middle(), heard, sound_at, frames)
    if stretch.size() < min_hum_frames { continue }

    sounding = List
      .filled_by(stretch.size(), at => stretch.start + at)
      .filter(at => sound_at[at].pitch is some(found) and are_one_pitch(found, heard))
    pitch = spans.median(sounding.map(at => sound_at[at].pitch), 0, sounding.size)
    needed = if pitch < pitch_limit { 1 } else { min_breaks }
    if count_breaks(sounding, frames) < needed { continue }

    if not fades(stretch, frames) { hums.push(Span { ..stretch, pitch }) }
    judged_to = stretch.end
  }

  hums
}

// The frames around `middle` that are faint, have its level, and are in no note of another pitch.
fn even_stretch(middle: Int, heard: Pitch, sound_at: [Span], frames: [Frame]) -> Span {
  require middle < frames.size

  claim result.end <= frames.size and every at in result.start..result.end { frames[at].is_faint }

  level = level_at(frames, middle)
  var start = middle, end = middle
  while start > 0 and goes_on(start - 1, level, heard, sound_at, frames) { start -= 1 }
  while end < frames.size and goes_on(end, level, heard, sound_at, frames) { end += 1 }
  Span { start, end, pitch: heard }
}

fn goes_on(at: Int, level: F64, heard: Pitch, sound_at: [Span], frames: [Frame]) -> Bool {
  frames[at].is_faint
    and are_within(level_at(frames, at), level, max_level_ratio)
    and not is_other_note(sound_at[at], heard, frames)
}

// A buzz's power pulses with the mains. Its troughs are even, and unlike its mean they still show
// the whole depth of a quick change of bow.
fn level_at(frames: [Frame], at: Int) -> F64 {
  cycle = frames[max(at - cycle_frames / 2, 0)..].first_items(cycle_frames)
  cycle.min_by(frame => frame.power)?.power else panic("it has the frame itself")
}

fn are_within(a: F64, b: F64, ratio: F64) -> Bool { max(a, b) <= ratio * min(a, b) }

// A hum that barely repeats can be measured an octave low, or for a moment up to a semitone out.
fn is_other_note(sound: Span, heard: Pitch, frames: [Frame]) -> Bool {
  other = sound.pitch else return false
  if sound.size() < spans.min_note_frames or are_one_pitch(other, heard) { return false }

  dips = frames[sound.middle()].dips
  is_hissy =
    not dips.any(dip => are_one_pitch(dip.pitch, other) and dip.aperiodicity <= hissy_limit)
  is_slip = other < heard - semitone and dips.any(dip => (dip.pitch - heard).abs() <= semitone)
  is_stray = sound.is_brief() and (other - heard).abs() <= semitone
  not (is_hissy and (is_slip or is_stray))
}

// How many times the pitch comes back, after a gap or from under the 40 dB limit. `sounding` has
// the frames that it's in.
fn count_breaks(sounding: [Int], frames: [Frame]) -> Int {
  var count = 0, earliest = 0
  for position in 1..sounding.size {
    (before, at) = (sounding[position - 1], sounding[position])
    surfaces = frames[before].lost_pitch is not none and frames[at].lost_pitch is none
    if (at > before + 1 or surfaces) and at >= earliest {
      count += 1
      earliest = at + min_break_spacing
    }
  }

  count
}

// A note that slowly dies away into hiss comes and goes too, and so does one that swells out of it.
fn fades(stretch: Span, frames: [Frame]) -> Bool {
  half = stretch.size() / 2
  early = math.sum(frames[stretch.start..stretch.start + half].map(frame => frame.power))
  late = math.sum(frames[stretch.end - half..stretch.end].map(frame => frame.power))
  not are_within(early, late, max_fade_ratio)
}
