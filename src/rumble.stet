// Takes out what's below the fiddle: a tapping foot, mains hum and any steady offset.
//
// Subtracting a moving average does that without the ringing of a sharper filter, which could
// itself look like a pitch. Done twice, it leaves 1% at 50 Hz and 96% at the open G.
import math

// The average is over 5 ms, which is about one period of the open G.
fn half_width(rate: Int) -> Int { rate / 400 }

// How many samples `remove` uses up at each end.
pub fn margin(rate: Int) -> Int { 2 * half_width(rate) }

pub fn remove(wave: [F64], rate: Int) -> List<F64> {
  require wave.size > 2 * margin(rate)

  without_average(without_average(wave, half_width(rate)), half_width(rate))
}

fn without_average(wave: [F64], half: Int) -> List<F64> {
  width = 2 * half + 1
  var out = List.filled(wave.size - 2 * half, 0.0), total = math.sum(wave[..width - 1])
  for start in 0..out.size {
    total += wave[start + width - 1]
    out[start] = wave[start + half] - total / F64(width)
    total -= wave[start]
  }

  out
}

test "it keeps the fiddle's range and removes the mains" {
  (hertz, low, high) = each((50.0, 0.0, 0.02), (196.0, 0.95, 1.0), (2000.0, 0.95, 1.05))
  wave = List.filled_by(2000, at => (math.tau * hertz * F64(at) / 44_100.0).sin())
  peak = remove(wave, 44_100).max() else panic("there are samples left")
  expect low <= peak <= high
}
