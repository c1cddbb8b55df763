// The YIN method (de Cheveigné and Kawahara, 2002), which looks for the delays at which a wave
// repeats. YIN would go on to take the first good one. Here they're all kept, so that the choice
// can take the frames on either side into account.
import math
import ./pitch { Pitch }

// A little under E3, which leaves room for a G string that's tuned down.
const lowest_hz = 160

// The wave is compared with its delayed self for this long. More would blur the ornaments.
const window_ms = 10

// How far a wave is from repeating, in thousandths. It's 0 for an exact repeat, and about 1000 for
// noise.
pub type Aperiodicity = Int where 0 <= it <= 500

// A delay at which the wave repeats better than at those beside it, given as its pitch.
pub data Dip { pitch: Pitch, aperiodicity: Aperiodicity }

pub const clear_limit = 200

pub fn Dip.is_clear(self) -> Bool { @aperiodicity <= clear_limit }

fn window_size(rate: Int) -> Int { rate * window_ms / 1000 }

// One more than the lowest pitch's period, since a dip needs a neighbor on each side.
fn longest_delay(rate: Int) -> Int { rate.ceil_div(lowest_hz) + 1 }

// How many samples `dips` needs on each side of the moment that it measures.
pub fn reach(rate: Int) -> Int { (window_size(rate) + longest_delay(rate)).ceil_div(2) }

// Returns the dips at the middle of the wave, from the highest pitch to the lowest.
pub fn dips(wave: [F64], rate: Int) -> List<Dip> {
  require wave.size == 2 * reach(rate) + 1

  raw = differences(wave, window_size(rate), longest_delay(rate))
  means = running_means(raw)
  var found = List<Dip>()
  for delay in 2..raw.size - 1 {
    if raw[delay - 1] <= raw[delay] or raw[delay + 1] < raw[delay] { continue }

    (offset, depth) = bottom(raw, delay)
    if dip_at(F64(rate) / (F64(delay) + offset), depth / means[delay]) is some(dip) {
      found.push(dip)
    }
  }

  found
}

// A parabola through three points finds the dip's bottom between samples. Returns its offset from
// `delay`, and the difference there.
fn bottom(raw: [F64], delay: Int) -> (F64, F64) {
  curvature = (raw[delay - 1] + raw[delay + 1]) / 2.0 - raw[delay]
  offset = (raw[delay - 1] - raw[delay + 1]) / (4.0 * curvature)

  // A true repeat's dip is no sharper than the one at delay 0. Without that limit, a click at the
  // window's edge would bend the parabola down to a perfect repeat.
  gain = min(curvature, raw[1]) * offset * offset
  (offset, max(raw[delay] - gain, 0.0))
}

// Returns none if the dip is too shallow to be worth following.
fn dip_at(hertz: F64, normalized_difference: F64) -> Dip? {
  thousandths = try (1000.0 * normalized_difference).ceil().to_int()
  Dip { pitch: try pitch.of_hertz(hertz), aperiodicity: try Aperiodicity.of(thousandths) }
}

// YIN's difference function, for each delay from 0 to `longest`. Every comparison is centered on
// the middle of the wave, so that high and low notes are timed alike.
simd fn differences(wave: [F64], window: Int, longest: Int) -> List<F64> {
  List.filled_by(longest + 1, delay => {
    start = (wave.size - window - delay) / 2
    early = wave[start..start + window]
    late = wave[start + delay..start + delay + window]
    math.sum_of_pairs(early, late, (a, b) => (a - b) * (a - b))
  })
}

// The mean difference up to each delay. Dividing by it makes a dip's depth independent of loudness.
fn running_means(raw: [F64]) -> List<F64> {
  var means: List<F64> = [0.0], total = 0.0
  for delay in 1..raw.size {
    total += raw[delay]
    means.push(total / F64(delay))
  }

  means
}
