import math { tau }
import ./plain_yin
import ./sounds
import ./tunes { Tone }

type Cents = Int where 5300 <= it <= 8800
type Percent = Int where 0 <= it <= 100

// One string, with another sounding beside it, which blurs the repeat by any amount.
data Strings { first: Cents, second: Cents, tone: Tone, second_volume: Percent, start_ms: Percent }

fn Strings.at(self, harmonics: [F64], seconds: F64) -> F64 {
  (first, second) = (sounds.hertz_of(F64(@first) / 100.0), sounds.hertz_of(F64(@second) / 100.0))
  angle = tau * (seconds + F64(@start_ms) / 1000.0)
  var total = F64(@second_volume) / 100.0 * (second * angle).sin()
  for index, strength in harmonics { total += strength * (F64(index + 1) * first * angle).sin() }
  total
}

// The wave is known between its samples, so this needs no parabola. The parabola may be out by up
// to 10 thousandths on the highest notes.
test "a dip is as deep as the wave's true difference at its pitch" (strings: Strings) {
  (rate, harmonics) = (44_100, strings.tone.harmonics())
  wave = List.filled_by(2 * reach(rate) + 1, at => {
    strings.at(harmonics, F64(at - reach(rate)) / F64(rate))
  })

  all = plain_yin.differences(time => wave[reach(rate) + time.to_int_clamped(-999, 999)], rate)
  for dip in dips(wave, rate) {
    delay = plain_yin.period(dip.pitch, rate)
    exact = plain_yin.difference(time => strings.at(harmonics, time / F64(rate)), rate, delay)
    expected = plain_yin.normalized(exact, all, delay.round().to_int_clamped(1, 999))
    expect (F64(dip.aperiodicity) - expected).abs() <= 10.0
  }
}
