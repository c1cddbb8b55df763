// Narrows a wave to the band where a fiddle's pitch is clearest.
//
// It uses moving averages, which don't ring. A sharper filter's ringing could look like a pitch.
import math

// Subtracting an average over 5 ms takes out a tapping foot, mains hum and any steady offset. Done
// twice, it leaves 1% at 50 Hz and 96% at the open G.
fn rumble_reach(rate: Int) -> Int { rate / 400 }

// A fiddle's body rings at about 2.5 kHz, which on a bright one can pass for the pitch. Averaging
// over a quarter of a millisecond halves that.
fn shrill_reach(rate: Int) -> Int { rate / 8000 }

// How many samples `band_pass` uses up at each end.
pub fn margin(rate: Int) -> Int { 2 * rumble_reach(rate) + shrill_reach(rate) }

pub fn band_pass(wave: [F64], rate: Int) -> List<F64> {
  require wave.size > 2 * margin(rate)

  once = without_average(wave, rumble_reach(rate))
  twice = without_average(once, rumble_reach(rate))
  moving_average(twice, shrill_reach(rate))
}

fn without_average(wave: [F64], reach: Int) -> List<F64> {
  var out = moving_average(wave, reach)
  for at in 0..out.size { out[at] = wave[at + reach] - out[at] }
  out
}

// Averages each sample with `reach` on each side of it, for the samples that have that many.
fn moving_average(wave: [F64], reach: Int) -> List<F64> {
  width = 2 * reach + 1
  var out = List.filled(wave.size - 2 * reach, 0.0), total = math.sum(wave[..width - 1])
  for start in 0..out.size {
    total += wave[start + width - 1]
    out[start] = total / F64(width)
    total -= wave[start]
  }

  out
}

test "it keeps the fiddle's range, removes the mains and softens the body's ring" {
  (hertz, low, high) =
    each((50.0, 0.0, 0.02), (196.0, 0.95, 1.0), (880.0, 0.75, 1.0), (2500.0, 0.4, 0.6))
  wave = List.filled_by(2000, at => (math.tau * hertz * F64(at) / 44_100.0).sin())
  peak = band_pass(wave, 44_100).max() else panic("there are samples left")
  expect low <= peak <= high
}
