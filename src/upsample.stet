// Fills in a coarse recording. With only a few samples in a period, a dip's bottom can't be placed
// to a few cents, and the dip may be missed altogether.
import math { pi }
import ./samples { Rate, Recording }

const fine_rate = 22_050

// Each new sample is made from this many old ones on each side.
const reach = 12

// Returns the recording at a whole multiple of its rate, or none if it's fine enough as it is.
pub fn if_coarse(recording: Recording) -> Recording? {
  if recording.rate >= fine_rate { return none }

  factor = fine_rate.ceil_div(recording.rate)
  kernels = List.filled_by(factor, phase => kernel(F64(phase) / F64(factor)))
  samples = List.filled_by(recording.samples.size * factor, at => {
    // Dividing leaves room for the overshoot between the largest samples. The scale doesn't matter.
    F32(math.dot(recording.around(at / factor, reach), kernels[at % factor]) / 4.0)
  })

  Recording { samples, rate: Rate(recording.rate * factor) }
}

// The weights of a Lanczos filter, for a point that's `fraction` past the middle sample.
fn kernel(fraction: F64) -> List<F64> {
  weights = List.filled_by(2 * reach + 1, at => {
    distance = F64(at - reach) - fraction
    if distance.abs() < F64(reach) { sinc(distance) * sinc(distance / F64(reach)) } else { 0.0 }
  })

  // They have to add up to 1, or a steady offset would gain a ripple.
  total = math.sum(weights)
  weights.map(weight => weight / total)
}

fn sinc(x: F64) -> F64 {
  if x == 0.0 { 1.0 } else { (pi * x).sin() / (pi * x) }
}

test "the largest samples don't overflow" {
  samples = List.filled_by(60, at => if (at % 2 == 0) == (at < 30) {
    F32.max_value()
  } else {
    F32.min_value()
  })

  fine = if_coarse(Recording { samples, rate: 11_025 }) else panic("that's coarse")
  expect fine.samples.all(sample => sample.is_finite())
}
