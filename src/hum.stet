// Keeps an old tape's hum from being listed as a note, or from moving the reference.
//
// Sound can't always tell hum from soft playing. But a hum shows itself in a long pause, and its
// pitch then gives it away in the short rests too. This is the whole rule:
//
// 1. Only faint sound can be hum. That's at least 20 dB quieter than the loud playing.
// 2. An unbroken hum is a second or more of one faint note below C4.
// 3. A broken hum doesn't repeat clearly for long, because of hiss or its own harmonics. It's a
//    second or more of faint sound at an even level, in which one pitch breaks off and comes back
//    three times, or once below C4. A repeated note comes and goes too. But it's no hum if it dips
//    in loudness as a player's strokes do, has other notes as a tune does, or dies away.
// 4. Every frame of either kind is hum. So is any faint sound within a semitone of one, anywhere in
//    the recording.
import math
import ./bowing
import ./frames { Frame }
import ./pitch { Pitch, semitone }
import ./spans { Span }
import ./steps { are_one_pitch }

// A second.
const min_hum_frames = 200

const c4 = 6000

// The frame is hum of any kind. `pitches` has what the search found before any hum was known.
pub spec fn is_in_hum(at: Int, pitches: [Pitch?], frames: [Frame]) -> Bool {
  faint = faint_sounds(pitches, frames)
  is_hum_by_rule(at, faint, find_broken(faint, frames))
}

// The rule, in numbers of its own. The frame is in a broken hum, or in a faint sound that's within
// a semitone of any hum.
spec fn is_hum_by_rule(at: Int, faint: [Span], broken: [Span]) -> Bool {
  are_in(at, broken) or any sound in faint {
    sound.start <= at < sound.end and is_near_hum(sound, faint, broken)
  }
}

// An unbroken hum is a faint sound below C4 that lasts for a second.
spec fn is_near_hum(sound: Span, faint: [Span], broken: [Span]) -> Bool {
  heard = sound.pitch else return false
  (any long in faint {
    long.pitch is some(hum)
      and hum < 5950
      and long.end - long.start >= 200
      and (heard - hum).abs() <= 100
  }) or any long in broken { long.pitch is some(hum) and (heard - hum).abs() <= 100 }
}

pub spec fn are_in(at: Int, sounds: [Span]) -> Bool {
  any sound in sounds { sound.start <= at < sound.end }
}

// Divides just the faint frames into notes, however brief. So a loud note is no part of the hum
// that follows straight on, and a hum that the 40 dB limit breaks up is still one note.
fn faint_sounds(pitches: [Pitch?], frames: [Frame]) -> List<Span> {
  require pitches.size == frames.size

  faint = List.filled_by(frames.size, at => {
    if frames[at].is_faint { pitches[at] else frames[at].lost_pitch } else { none }
  })

  // A soft stroke's change of bow may be under that limit, where it wasn't looked for.
  spans.divide(bowing.part_repeated_notes(faint, frames), 1)
}

// Returns the stretches that are hum, in the order in which they end.
pub fn find(pitches: [Pitch?], frames: [Frame]) -> List<Span> {
  claim every at in 0..frames.size { are_in(at, result) == is_in_hum(at, pitches, frames) }

  // However long or low a note is, none of it is hum while it's loud.
  claim every at, frame in frames {
    if are_in(at, result) { frame.is_faint }
  }

  faint = faint_sounds(pitches, frames)
  broken = find_broken(faint, frames)
  hums = faint.filter(is_unbroken_hum) + broken
  prove every sound in faint {
    hums.any(hum => are_near(sound, hum)) == is_near_hum(sound, faint, broken)
  }

  var stretches = faint.filter(sound => hums.any(hum => are_near(sound, hum)))

  // A broken hum's gaps are hum too, since the next search may find a pitch in them.
  stretches.extend(broken)
  prove every at in 0..frames.size { are_in(at, stretches) == is_hum_by_rule(at, faint, broken) }
  stretches.sorted_by(stretch => stretch.end)
}

fn is_unbroken_hum(faint: Span) -> Bool {
  faint.size() >= min_hum_frames and faint.pitch is some(found) and is_below_c4(found)
}

// It's nearer to B3 than to C4, or lower still.
fn is_below_c4(heard: Pitch) -> Bool { heard < c4 - semitone / 2 }

fn are_near(a: Span, b: Span) -> Bool {
  (some(first), some(second)) = (a.pitch, b.pitch) else return false
  (first - second).abs() <= semitone
}

pub fn drop(pitches: [Pitch?], stretches: [Span]) -> List<Pitch?> {
  claim result.size == pitches.size
  claim every at, found in result {
    found == if are_in(at, stretches) { none } else { pitches[at] }
  }

  var kept = copy pitches
  for stretch in stretches {
    for at in stretch.start..stretch.end { kept[at] = none }
  }

  kept
}

// The rest of this file finds broken hums.

// A soft note may have a scratch or two. Below C4 it's taken for hum even with none.
const min_breaks = 3

// 100 ms. The pitch may flicker at the edges of one scratch, so breaks this close count as one.
const min_break_spacing = 20

// 3 dB either way. A change of bow dips by 6 dB or more.
const max_level_ratio = 2.0

// 1.5 dB, between the first half of a stretch and the second.
const max_fade_ratio = 1.4

// 20 ms, which is a whole cycle of the mains.
const cycle_frames = 4

// A played note repeats at least this well, unless it's all but lost in hiss.
const hissy_limit = 50

// Returns each second or more of faint sound at an even level in which one pitch keeps coming and
// going, with that pitch. `faint` has the faint sounds, and the stretches between them.
fn find_broken(faint: [Span], frames: [Frame]) -> List<Span> {
  claim every found in result {
    found.pitch is not none
      and found.start + 200 <= found.end <= frames.size
      and every at in found.start..found.end { frames[at].is_faint }
  }

  sound_at = faint.flat_map(sound => List.filled(sound.size(), sound))
  var hums = List<Span>(), judged_to = 0
  for sound in faint {
    heard = sound.pitch else continue
    if sound.start < judged_to { continue }

    stretch = even_stretch(sound.middle(), heard, sound_at, frames)
    if stretch.size() < min_hum_frames { continue }

    sounding = List
      .filled_by(stretch.size(), at => stretch.start + at)
      .filter(at => sound_at[at].pitch is some(found) and are_one_pitch(found, heard))
    pitch = spans.median(sounding.map(at => sound_at[at].pitch), 0, sounding.size)
    needed = if is_below_c4(pitch) { 1 } else { min_breaks }
    if count_breaks(sounding, frames) < needed { continue }

    if not fades(stretch, frames) { hums.push(Span { ..stretch, pitch }) }
    judged_to = stretch.end
  }

  hums
}

// The frames around `middle` that are faint, have its level, and are in no note of another pitch.
fn even_stretch(middle: Int, heard: Pitch, sound_at: [Span], frames: [Frame]) -> Span {
  require middle < frames.size

  claim result.end <= frames.size and every at in result.start..result.end { frames[at].is_faint }

  level = level_at(frames, middle)
  var start = middle, end = middle
  while start > 0 and goes_on(start - 1, level, heard, sound_at, frames) { start -= 1 }
  while end < frames.size and goes_on(end, level, heard, sound_at, frames) { end += 1 }
  Span { start, end, pitch: heard }
}

fn goes_on(at: Int, level: F64, heard: Pitch, sound_at: [Span], frames: [Frame]) -> Bool {
  frames[at].is_faint
    and are_within(level_at(frames, at), level, max_level_ratio)
    and not is_other_note(sound_at[at], heard, frames)
}

// A buzz's power pulses with the mains. Its troughs are even, and unlike its mean they still show
// the whole depth of a quick change of bow.
fn level_at(frames: [Frame], at: Int) -> F64 {
  cycle = frames[max(at - cycle_frames / 2, 0)..].first_items(cycle_frames)
  cycle.min_by(frame => frame.power)?.power else panic("it has the frame itself")
}

fn are_within(a: F64, b: F64, ratio: F64) -> Bool { max(a, b) <= ratio * min(a, b) }

// A hum that barely repeats can be measured an octave low, or for a moment up to a semitone out.
fn is_other_note(sound: Span, heard: Pitch, frames: [Frame]) -> Bool {
  other = sound.pitch else return false
  if sound.size() < spans.min_note_frames or are_one_pitch(other, heard) { return false }

  dips = frames[sound.middle()].dips
  is_hissy =
    not dips.any(dip => are_one_pitch(dip.pitch, other) and dip.aperiodicity <= hissy_limit)
  is_slip = other < heard - semitone and dips.any(dip => (dip.pitch - heard).abs() <= semitone)
  is_stray = sound.is_brief() and (other - heard).abs() <= semitone
  not (is_hissy and (is_slip or is_stray))
}

// How many times the pitch comes back, after a gap or from under the 40 dB limit. `sounding` has
// the frames that it's in.
fn count_breaks(sounding: [Int], frames: [Frame]) -> Int {
  var count = 0, earliest = 0
  for position in 1..sounding.size {
    (before, at) = (sounding[position - 1], sounding[position])
    surfaces = frames[before].lost_pitch is not none and frames[at].lost_pitch is none
    if (at > before + 1 or surfaces) and at >= earliest {
      count += 1
      earliest = at + min_break_spacing
    }
  }

  count
}

// A note that slowly dies away into hiss comes and goes too, and so does one that swells out of it.
fn fades(stretch: Span, frames: [Frame]) -> Bool {
  half = stretch.size() / 2
  early = math.sum(frames[stretch.start..stretch.start + half].map(frame => frame.power))
  late = math.sum(frames[stretch.end - half..stretch.end].map(frame => frame.power))
  not are_within(early, late, max_fade_ratio)
}
