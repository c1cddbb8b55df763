// Finds where a finger steps cleanly from one slurred note to the next.
//
// A vibrato can bring two notes' frames as near each other as one note's are. But it moves the
// pitch smoothly, as a slide does, so a step still shows as a sudden change.
import ./frames { max_blur_frames }
import ./pitch { Pitch }

// A step of 90 cents can measure this little where it goes against a quick vibrato.
pub const min_cents = 50

// The frames that a step blurs are within this many of it.
const reach = 2

// Returns the first frame after each step, in order.
pub fn find(pitches: [Pitch?]) -> List<Int> {
  sizes = List.filled_by(pitches.size + 1, at => size_at(pitches, at))
  var found = List<Int>()
  for at in 1..pitches.size {
    is_peak = sizes[at] > sizes[at - 1] and sizes[at] >= sizes[at + 1]
    if is_peak and sizes[at] >= min_cents { found.push(at) }
  }

  found
}

// How many cents the pitch jumps on reaching the frame, beyond how it moves just before and after.
fn size_at(pitches: [Pitch?], at: Int) -> Int {
  from = at - reach
  before = rise(pitches, from - max_blur_frames) else return 0
  jump = rise(pitches, from) else return 0
  after = rise(pitches, from + max_blur_frames) else return 0

  // Or the level frames beside a step would pass for one in the other direction.
  if jump.abs() <= max(before.abs(), after.abs()) { return 0 }
  (jump - (before + after) / 2).abs()
}

// How far the pitch rises in a blur's length, if it doesn't break off.
fn rise(pitches: [Pitch?], from: Int) -> Int? {
  to = from + max_blur_frames
  if from < 0 or to >= pitches.size or pitches[from..to].has(none) { return none }
  (try pitches[to]) - (try pitches[from])
}

// The size of the largest jump that could have parted the frames at `edge`.
pub fn size_near(pitches: [Pitch?], edge: Int) -> Int {
  var largest = 0
  for at in edge - reach..=edge + reach { largest = max(largest, size_at(pitches, at)) }
  largest
}
