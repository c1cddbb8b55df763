// Keeps a note's ringing or echo from being listed as another note.
//
// The wave doesn't repeat across a sudden fade, so what sounds on is cut off from its note by
// unpitched frames. It would pass for a repeat of the note, but that it's so much fainter.
import ./cuts
import ./frames { Frame, rest_share }
import ./pitch { Pitch, octave }
import ./spans { Span }

// A quarter of a second. What lasts longer after a note may be soft playing.
const max_ring_frames = 50

// A sudden fade bends the pitch that's measured for a low note.
const max_bend_cents = 80

// 24 dB. An echo may favor one of its note's harmonics, but a louder sound there is a soft leap.
const echo_share = 0.004

// The frame is a faint one of an earlier note's ringing or echo. This has numbers of its own.
pub spec fn is_in_ringing(at: Int, all: [Span], frames: [Frame]) -> Bool {
  any sound in all {
    sound.start <= at < sound.end and any note in all {
      any loud in note.start..note.end {
        is_faint_after(at, note.end, loud, frames) and is_ringing_by_rule(sound, note, loud, frames)
      }
    }
  }
}

// The frame is in the quarter second from `end`, and is 15 dB quieter than the frame at `loud`.
spec fn is_faint_after(at: Int, end: Int, loud: Int, frames: [Frame]) -> Bool {
  0 <= loud < end <= at < min(end + 50, frames.size)
    and frames[at].power < 0.03 * frames[loud].power
}

// All but two of the sound's frames are that faint. It has the note's own pitch, or else it's 24 dB
// down, and is either under 70 ms or a harmonic of the note.
spec fn is_ringing_by_rule(sound: Span, note: Span, loud: Int, frames: [Frame]) -> Bool {
  (some(heard), some(played)) = (sound.pitch, note.pitch) else return false
  if not (0 <= loud < frames.size and sound.start < sound.end <= frames.size) { return false }
  middle = frames[(sound.start + sound.end) / 2]
  is_brief = sound.end - sound.start <= 13
  whole = range_list(sound.start, sound.end)
  whole.count(at => not is_faint_after(at, note.end, loud, frames)) <= 2
    and if heard - played > 1120 {
      whole.count(at => not (frames[at].full_power < 0.004 * frames[loud].full_power)) <= 2
        and (is_brief or any dip in middle.dips { (dip.pitch - played).abs() < 80 })
    } else {
      (heard - played).abs() < 80 or (is_brief and middle.power < 0.004 * frames[loud].power)
    }
}

// Takes the pitch from the faint frames of each such repeat, which leaves it part of the rest.
pub fn drop_faint_repeats(pitches: [Pitch?], frames: [Frame]) -> List<Pitch?> {
  require pitches.size == frames.size

  claim result.size == pitches.size
  claim every at, found in result {
    found == pitches[at] or (found is none and is_in_ringing(at, spans.divide(pitches), frames))
  }

  spec all = spans.divide(pitches)
  notes = spans.notes_in(pitches)
  var kept = copy pitches, recent: Recent? = none
  for position, note in notes {
    invariant if recent is some(before) { all.has(before.loud.note) }

    if recent is some(before) and is_ringing(notes, position, before, frames) {
      prove is_ringing_by_rule(note, before.loud.note, before.loud.loudest, frames)
      for at in note.start..note.end {
        if before.loud.drowns(frames, at, rest_share) {
          prove is_faint_after(at, before.loud.note.end, before.loud.loudest, frames)
          kept[at] = none
        }
      }
    } else if edit recent is some(before) and may_be_echo(note, before.loud, frames) {
      before.last = Played(note, frames)
    } else {
      played = Played(note, frames)
      recent = Recent { loud: played, last: played }
    }
  }

  kept
}

// The last note that couldn't be an echo itself, and the last that was kept. They differ after a
// soft leap, and then what's nearly as loud as the leap is more soft playing.
data Recent { loud: Played, last: Played }

// A note that may ring on, and the frame in which it's loudest.
type Played { note: Span, pitch: Pitch, loudest: Size }
  claim @note.pitch == @pitch and @note.start <= @loudest < @note.end
  claim @note.end - max_ring_frames <= @loudest

fn Played.new(note: Span, frames: [Frame]) -> Played {
  // Only a long note's end rings on. Its first frames may have the loudness of the note before.
  start = max(note.start + spans.min_note_frames - 1, note.end - max_ring_frames)
  offset = frames[start..note.end].find_max_by(frame => frame.power) else panic("it has 3 frames")
  Played { note, pitch: note.pitch else panic("it's a note"), loudest: start + offset }
}

// Whether the frame comes soon after this note, with under that share of its power.
fn Played.drowns(self, frames: [Frame], at: Int, share: F64) -> Bool {
  @note.end <= at < @note.end + max_ring_frames
    and frames[at].power < share * frames[@loudest].power
}

// However soft a cut is, it can't depend on the note before it. But it has to lead into a note.
fn is_ringing(notes: [Span], position: Int, before: Recent, frames: [Frame]) -> Bool {
  note = notes[position]
  before.explains(note, frames)
    and (not cuts.is_cut(note, notes, frames) or before.explains(notes[position + 1], frames))
}

fn Recent.explains(self, note: Span, frames: [Frame]) -> Bool {
  is_faint_repeat(note, @loud, frames) and @last.drowns(frames, note.middle(), rest_share)
}

// A leap up also repeats at the note's pitch, and so may one down. Its own pitch gives it away.
fn is_faint_repeat(note: Span, played: Played, frames: [Frame]) -> Bool {
  claim if result and note.start < note.end <= frames.size {
    is_ringing_by_rule(note, played.note, played.loudest, frames)
  }

  if not may_be_echo(note, played, frames) { return false }

  rise = (note.pitch else panic("it's a note")) - played.pitch
  if rise > octave - max_bend_cents {
    limit = echo_share * frames[played.loudest].full_power
    holds_throughout(note, at => frames[at].full_power < limit)
  } else {
    rise.abs() < max_bend_cents or is_scrap(note, played, frames)
  }
}

fn may_be_echo(note: Span, played: Played, frames: [Frame]) -> Bool {
  played.drowns(frames, note.middle(), rest_share)
    and holds_throughout(note, at => played.drowns(frames, at, rest_share))
    and (frames[note.middle()].dips.any(dip => (dip.pitch - played.pitch).abs() < max_bend_cents)
      or is_scrap(note, played, frames))
}

// Where echoes cancel, the pitch can bend further. So what's brief and 24 dB down is taken for an
// echo at any pitch.
fn is_scrap(note: Span, played: Played, frames: [Frame]) -> Bool {
  note.is_brief() and played.drowns(frames, note.middle(), echo_share)
}

// The note's edges may be louder, so long as they wouldn't be left as a note.
fn holds_throughout(note: Span, is_quiet: fn(Int) -> Bool) -> Bool {
  var loud = 0
  for at in note.start..note.end {
    invariant loud == range_list(note.start, at).count(done => not is_quiet(done))

    if not is_quiet(at) { loud += 1 }
  }

  loud < spans.min_note_frames
}
