// Tells a pitch that's sliding from one that's held.
import ./pitch { Pitch }
import ./spans { Span, spread }
import ./steps

// A slide's last third is at least this far from its start. A note that only glides off at its very
// end isn't.
const min_travel_cents = 25

// Between two frames, this is a jump and not a slide.
const min_jump_cents = 30

// From one side to the other of a vibrato of 35 cents each way.
const max_swing_cents = 70

// Whether the pitch keeps moving one way, and runs on into the next note without a jump.
pub fn is_slide(span: Span, pitches: [Pitch?]) -> Bool {
  claim if result { not spans.is_steady(pitches, span.start, span.end) }

  next = (pitches.get(span.end) else return false) else return false
  cents = spans.measured_in(pitches, span.start, span.end)
  last = cents[cents.size - 1]
  if (next - last).abs() >= min_jump_cents
      or steps.size_near(pitches, span.end) >= steps.min_cents {
    return false
  }

  third = span.size() / 3
  early = spans.median(pitches, span.start, span.start + third)
  late = spans.median(pitches, span.end - third, span.end)

  // A sudden stop bends the last few frames, so there they don't show how far the pitch has gone.
  following = pitches[span.end..].first_items(spans.min_note_frames)
  if following.size < spans.min_note_frames or following.has(none) {
    if (late - early).abs() <= max_swing_cents { return false }
  }

  direction = (last - early).sign()
  spread(cents) >= spans.min_step_cents
    and direction * (late - start_of(cents)) >= min_travel_cents
    and keeps_moving(cents, direction)
}

// 110 ms, which a quaver has between the blurs at its ends.
const still_frames = 22
const max_still_cents = 4

// 120 ms. A slide gains on a slight vibrato in that time. A held note doesn't, once a vibrato of
// any width has turned back.
const gain_frames = 24
const min_gain_cents = 3

fn keeps_moving(cents: [Pitch], direction: Int) -> Bool {
  for at in 0..=cents.size - still_frames {
    if spread(cents[at..at + still_frames]) <= max_still_cents { return false }
  }

  for at in 1..cents.size - gain_frames {
    if direction * (cents[at + gain_frames] - cents[at]) < min_gain_cents { return false }
  }

  true
}

// The very first frame may be blurred by the note before.
fn start_of(cents: [Pitch]) -> Pitch { cents[1] }
