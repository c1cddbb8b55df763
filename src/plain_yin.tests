// YIN as the paper gives it, to compare the measured dips with. It's slow, and shares no code or
// constant with the program. Keep it that way.

// Equation 6: the squared difference between 10 ms of the wave and the same `delay` samples later.
// The two lie evenly around sample 0. `wave` gives the wave at any time, in samples.
pub fn difference(wave: fn(F64) -> F64, rate: Int, delay: F64) -> F64 {
  window = rate / 100
  start = (0.5 - (F64(window) + delay.round()) / 2.0).floor()
  var total = 0.0
  for at in 0..window {
    time = start + F64(at)
    total += (wave(time) - wave(time + delay)).powi(2)
  }

  total
}

// The difference at each whole delay, from 0 to just past the period of 160 Hz.
pub fn differences(wave: fn(F64) -> F64, rate: Int) -> List<F64> {
  List.filled_by(rate.ceil_div(160) + 2, delay => difference(wave, rate, F64(delay)))
}

// Equation 8, in thousandths: a difference over the mean of those up to its delay.
pub fn normalized(value: F64, all: [F64], delay: Int) -> F64 {
  1000.0 * value / (all[1..delay + 1].sum() / F64(delay))
}

// The delays at which the difference is less than on either side.
pub fn minima(all: [F64]) -> List<Int> {
  List
    .filled_by(all.size - 3, at => at + 2)
    .filter(delay => all[delay] < all[delay - 1] and all[delay] <= all[delay + 1])
}

pub fn period(cents: Int, rate: Int) -> F64 {
  F64(rate) / (440.0 * (F64(cents - 6900) / 1200.0).exp2())
}
