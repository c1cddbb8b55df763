// Lays out made-up frames with their pitches, for tests that begin after the search.
import ./frames { Frame }
import ./pitch { Pitch }

// That many copies of a frame in a row, and the pitch that the path gave them.
pub data Run { frame: Frame, pitch: Pitch?, count: Size }

pub fn frames_in(runs: [Run]) -> List<Frame> {
  runs.flat_map(run => List.filled(run.count, run.frame))
}

pub fn pitches_in(runs: [Run]) -> List<Pitch?> {
  runs.flat_map(run => List.filled(run.count, run.pitch))
}
