// Says when two pitches are two notes, and finds where a finger steps from one to the next.
//
// Pitches that are 60 cents apart are two notes. But a vibrato can bring two notes' frames as near
// each other as one note's are. It moves the pitch smoothly, as a slide does, so a step still shows
// as a jump, which is a change in 15 ms beyond how the pitch moves just before and after.
//
// Sixty cents is the only limit that parts notes by itself. Three lower ones serve it:
// - A jump of 50 cents marks where a note may end, so the frames on each side get their own mean.
// - Means that are 40 cents apart are two notes if there's a jump of the full 60 between them.
// - A change of 30 cents in one frame is too quick for a slide. So a note doesn't slide into the
//   next across that, or across a jump of 50.
import ./frames { max_blur_frames }
import ./pitch { Pitch }

// That's wider than a vibrato's swing from its center, and narrower than a tight semitone.
pub const min_step_cents = 60

// A step of 90 cents can measure this little where it goes against a quick vibrato.
const min_jump_cents = 50

// A quaver has only part of a slow vibrato's cycle, so two quavers' means can be this near.
pub const min_wavering_step_cents = 40

// A slide moves less than this in a frame.
const min_lurch_cents = 30

// The frames that a step blurs are within this many of it.
const reach = 2

pub fn are_one_pitch(a: Pitch, b: Pitch) -> Bool { (a - b).abs() < min_step_cents }

// Returns the first frame after each jump, in order.
pub fn find_jumps(pitches: [Pitch?]) -> List<Int> {
  sizes = List.filled_by(pitches.size + 1, at => jump_at(pitches, at))
  var found = List<Int>()
  for at in 1..pitches.size {
    is_peak = sizes[at] > sizes[at - 1] and sizes[at] >= sizes[at + 1]
    if is_peak and sizes[at] >= min_jump_cents { found.push(at) }
  }

  found
}

// Whether the pitch runs on into the frame at `edge` as a slide's does, with no gap and no step.
pub fn is_smooth_at(pitches: [Pitch?], edge: Int) -> Bool {
  (some(last), some(next)) = (pitches[edge - 1], pitches.get(edge) else none) else return false
  (next - last).abs() < min_lurch_cents and jump_near(pitches, edge) < min_jump_cents
}

// The size of the largest jump that could have parted the frames at `edge`.
pub fn jump_near(pitches: [Pitch?], edge: Int) -> Int {
  var largest = 0
  for at in edge - reach..=edge + reach { largest = max(largest, jump_at(pitches, at)) }
  largest
}

// How many cents the pitch jumps on reaching the frame, beyond how it moves just before and after.
fn jump_at(pitches: [Pitch?], at: Int) -> Int {
  from = at - reach
  before = rise(pitches, from - max_blur_frames) else return 0
  jump = rise(pitches, from) else return 0
  after = rise(pitches, from + max_blur_frames) else return 0

  // Or the level frames beside a step would pass for one in the other direction.
  if jump.abs() <= max(before.abs(), after.abs()) { return 0 }
  (jump - (before + after) / 2).abs()
}

// How far the pitch rises in a blur's length, if it doesn't break off.
fn rise(pitches: [Pitch?], from: Int) -> Int? {
  to = from + max_blur_frames
  if from < 0 or to >= pitches.size or pitches[from..to].has(none) { return none }
  (try pitches[to]) - (try pitches[from])
}
