// Tells a pitch that's sliding from one that's held.
import ./pitch { Pitch }
import ./spans { Span, spread }
import ./steps

// A slide's last third is at least this far from its start. A note that only glides off at its very
// end isn't.
const min_travel_cents = 25

// From one side to the other of a vibrato of 35 cents each way.
const max_swing_cents = 70

// Whether the pitch keeps moving one way, and runs on into the next note without a step.
pub fn is_slide(span: Span, pitches: [Pitch?]) -> Bool {
  claim if result { not spans.is_steady(pitches, span.start, span.end) }

  steps.is_smooth_at(pitches, span.end)
    and travels(span, pitches)
    and not may_be_bent_by_stop(span, pitches)
}

// Whether the pitch covers a step, and keeps moving one way as it does.
fn travels(span: Span, pitches: [Pitch?]) -> Bool {
  cents = spans.measured_in(pitches, span.start, span.end)
  (early, late) = outer_thirds(span, pitches)
  direction = (cents[cents.size - 1] - early).sign()
  spread(cents) >= steps.min_step_cents
    and direction * (late - start_of(cents)) >= min_travel_cents
    and keeps_moving(cents, direction)
}

// A sudden stop bends the last few frames, which can then pass for the end of a slide. So if the
// sound stops just after it, a slide has to go further than a vibrato does, and hold no pitch.
fn may_be_bent_by_stop(span: Span, pitches: [Pitch?]) -> Bool {
  following = pitches[span.end..].first_items(spans.min_note_frames)
  if following.size == spans.min_note_frames and not following.has(none) { return false }

  (early, late) = outer_thirds(span, pitches)
  (late - early).abs() <= max_swing_cents or held_part(span, pitches) is not none
}

// The medians of the span's first third and its last.
fn outer_thirds(span: Span, pitches: [Pitch?]) -> (Pitch, Pitch) {
  third = span.size() / 3
  early = spans.median(pitches, span.start, span.start + third)
  late = spans.median(pitches, span.end - third, span.end)
  (early, late)
}

// 115 ms, which a quaver has between the blurs at its ends.
const still_frames = 23
const max_still_cents = 4

// 120 ms. A slide gains on a slight vibrato in that time. A held note doesn't, once a vibrato of
// any width has turned back.
const gain_frames = 24
const min_gain_cents = 3

fn keeps_moving(cents: [Pitch], direction: Int) -> Bool {
  for at in 0..=cents.size - still_frames {
    if spread(cents[at..at + still_frames]) <= max_still_cents { return false }
  }

  for at in 1..cents.size - gain_frames {
    if direction * (cents[at + gain_frames] - cents[at]) < min_gain_cents { return false }
  }

  true
}

// 50 cents, less what the slide has covered by the time that it's first measured.
const min_lead_in_cents = 42

// A pitch is held if the note stays this near it for 100 ms.
const hold_cents = 10
const min_hold_frames = 20

// From one side to the other of a vibrato of 15 cents each way.
const max_waver_cents = 30

// The note can't have been slid into, since its frames are all under 42 cents apart.
pub spec fn is_too_level(note: Span, pitches: [Pitch?]) -> Bool {
  spans.are_nearer_than(42, pitches, note.start, note.end)
}

// If the note slides into a pitch and holds it, returns the part that's held, with its own median.
pub fn held_part(note: Span, pitches: [Pitch?]) -> Span? {
  claim if result is some(held) {
    note.start <= held.start
      and held.start + 20 <= held.end <= note.end
      and held.pitch is some(middle)
      and held.is_measured(pitches)
      and spans.is_median(middle, pitches[held.start..held.end])
  }

  claim if is_too_level(note, pitches) { result is none }

  cents = spans.measured_in(pitches, note.start, note.end)
  target = try likeliest_target(cents)
  (start, end) = longest_hold(cents, target)
  if end - start < min_hold_frames or not slides_to(target, cents[..start]) { return none }

  // A vibrato can stall a slide part of the way, and then most of the note is further on.
  whole = spans.median(pitches, note.start, note.end)
  if (target - start_of(cents)).sign() == (whole - target).sign() { return none }

  from = note.start + start - wavering_frames(cents[..start].reversed(), target)
  to = note.start + end + wavering_frames(cents[end..], target)
  Span { start: from, end: to, pitch: spans.median(pitches, from, to) }
}

// The middle of the longest hold that's well away from the start, where a slow slide may linger.
fn likeliest_target(cents: [Pitch]) -> Pitch? {
  var far = cents.filter(found => (found - start_of(cents)).abs() >= min_lead_in_cents - hold_cents)
  far.sort()
  far.dedup()
  (start, end) = try far.map(target => longest_hold(cents, target)).max_by(hold => hold.1 - hold.0)
  cents[start..end].sorted()[(end - start) / 2]
}

fn slides_to(target: Pitch, lead_in: [Pitch]) -> Bool {
  lead_in.size > 1
    and lead_in[1..].any(found => (target - found).abs() >= min_lead_in_cents)
    and keeps_moving(lead_in, (target - start_of(lead_in)).sign())
}

// One swing of a slight vibrato can pass for a hold, whose median would then be off its center. So
// a hold takes in the frames beside it, for as long as they waver and come back.
fn wavering_frames(beside: [Pitch], target: Pitch) -> Size {
  gone = beside.find_where(found => (found - target).abs() > max_waver_cents) else beside.size
  last = beside[..gone].find_last_where(found => (found - target).abs() <= hold_cents) else return 0
  last + 1
}

// The start and the end of the longest run of frames that hold the pitch.
fn longest_hold(cents: [Pitch], target: Pitch) -> (Int, Int) {
  var longest = (0, 0), start = 0
  for at, found in cents {
    if (found - target).abs() > hold_cents {
      start = at + 1
    } else if at + 1 - start > longest.1 - longest.0 {
      longest = (start, at + 1)
    }
  }

  longest
}

// The very first frame may be blurred by the note before.
fn start_of(cents: [Pitch]) -> Pitch { cents[1] }
