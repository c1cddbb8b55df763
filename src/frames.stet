// Divides a recording into frames, and finds the pitches at which each one repeats.
import parallel
import ./pitch { Pitch }
import ./samples { Recording }
import ./yin { Dip }

// Short enough that the quickest cut lasts for several frames.
pub const frame_ms = 5

const frames_per_second = 1000 / frame_ms

pub data Frame { dips: List<Dip> }

// The wave is within 20% of repeating at that pitch.
pub spec fn Frame.repeats_clearly_at(self, pitch: Pitch) -> Bool {
  any dip in @dips { dip.pitch == pitch and dip.aperiodicity <= 200 }
}

// Frame n begins at n * frame_ms. The last one may end a little after the recording does.
pub fn analyze(recording: Recording) -> List<Frame> {
  count = (recording.samples.size * frames_per_second).ceil_div(recording.rate)
  parallel.filled_by(count, index => analyze_frame(recording, index))
}

fn analyze_frame(recording: Recording, index: Int) -> Frame {
  middle = (2 * index + 1) * recording.rate / (2 * frames_per_second)
  wave = excerpt(recording.samples, middle, yin.reach(recording.rate))
  Frame { dips: yin.dips(wave, recording.rate) }
}

// Returns the samples within `reach` of `middle`. Past either end of the recording the wave holds
// still, which is silence even if the samples aren't centered on zero.
fn excerpt(samples: [F32], middle: Int, reach: Int) -> List<F64> {
  List.filled_by(
    2 * reach + 1,
    at => F64(samples[(middle - reach + at).clamp(0, samples.size - 1)]),
  )
}
