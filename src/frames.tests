import ./plain_yin
import ./sounds { Player }
import ./tunes { Tone }

fn middle_frame(recording: Recording) -> Frame {
  frames = analyze(recording)
  frames[frames.size / 2]
}

fn clear_pitches(frame: Frame) -> List<Int> {
  frame.dips.filter(dip => dip.is_clear()).map(dip => Int(dip.pitch))
}

fn tone(note: F64, rate: samples.Rate = 44_100) -> Recording {
  var player = Player(rate)
  player.play(note, 45)
  player.recording()
}

test "there's a frame for each 5 ms that has begun" {
  (size, count) = each((0, 0), (1, 1), (220, 1), (221, 2), (441, 2), (442, 3))
  expect analyze(Recording { samples: List.filled(size, F32(0)), rate: 44_100 }).size == count
}

test "the first clear dip is within two cents, from a tuned-down G to a high A, at any rate" {
  cents = each(5200, 5500, 6213, 6900, 7250, 7600, 8287, 8600, 9300)
  rate = each(8000, 11_025, 16_000, 22_050, 44_100, 96_000)
  found = clear_pitches(middle_frame(tone(F64(cents) / 100.0, rate)))[0]
  expect (found - cents).abs() <= 2
}

test "a wave also repeats at each multiple of its period" {
  expect clear_pitches(middle_frame(tone(76.0))) == [7600, 6400, 5698, 5200]
}

test "a missing fundamental is still heard" {
  var player = Player(44_100)
  player.play_shaped(45, [0.0, 1.0, 0.8, 0.5], _ => (55.0, 1.0))
  expect clear_pitches(middle_frame(player.recording())) == [5500]
}

test "the samples' scale and center don't matter" {
  (scale, center) = each((1e-30, 0.0), (32_767.0, 0.0), (1e37, 0.0), (40.0, 128.0))
  moved = tone(69.0).samples.map(sample => F32(F64(sample) * scale + center))
  expect clear_pitches(middle_frame(Recording { samples: moved, rate: 44_100 })) == [6900, 5700]
}

test "a hum or a foot that's louder than the fiddle doesn't hide it" {
  var player = Player(44_100)
  player.play(62.0, 45)
  player.add_hum(each(30.0, 50.0, 60.0, 70.0), 5.0)
  expect (clear_pitches(middle_frame(player.recording()))[0] - 6200).abs() <= 3
}

test "a hum alone has no clear dip" {
  var player = Player(8000)
  player.rest(100)
  player.add_hum(each(50.0, 60.0, 100.0, 120.0), 1.0)
  expect analyze(player.recording()).all(frame => clear_pitches(frame).is_empty())
}

test "noise has no clear dip" (seed: u16) {
  var player = Player(each(8000, 22_050))
  player.hiss(30, seed)
  expect analyze(player.recording()).all(frame => clear_pitches(frame).is_empty())
}

fn has_clear_dip(samples: List<F32>) -> Bool {
  analyze(Recording { samples, rate: 8000 }).any(frame => not clear_pitches(frame).is_empty())
}

test "silence, a steady offset and a ramp have no clear dip" {
  (start, slope) = each((0.0, 0.0), (0.1, 0.0), (0.0, 0.001))
  expect not has_clear_dip(List.filled_by(800, at => F32(start + slope * F64(at))))
}

test "a click or a sudden offset has no clear dip, wherever it falls in a frame" {
  position = each(400..440)
  expect not has_clear_dip(List.filled_by(800, at => if at == position { 1.0 } else { 0.0 }))
  expect not has_clear_dip(List.filled_by(800, at => if at >= position { 1.0 } else { 0.0 }))
}

// The mean of the samples within `reach` of each one. It's 0 too near either end.
fn plain_average(wave: [F64], reach: Int) -> List<F64> {
  List.filled_by(wave.size, at => if reach <= at < wave.size - reach {
    wave[at - reach..at + reach + 1].sum() / F64(2 * reach + 1)
  } else {
    0.0
  })
}

// Takes away the average over 5 ms, twice, and then averages over a quarter of a millisecond.
fn plain_band_pass(recording: Recording) -> List<F64> {
  var wave = recording.samples.map(sample => F64(sample))
  for _ in 0..2 {
    rumble = plain_average(wave, recording.rate / 400)
    for at, level in rumble { wave[at] -= level }
  }

  plain_average(wave, recording.rate / 8000)
}

type FineRate = Int where 22_050 <= it <= 48_000
type AnyNote = Int where 53 <= it <= 93
type ChangeMs = Int where 5 <= it <= 30
type Percent = Int where 0 <= it <= 100

// 35 ms in which one note gives way to another.
data Change { rate: FineRate, tone: Tone, from: AnyNote, to: AnyNote, ms: ChangeMs, hiss: Percent }

fn Change.recording(self, seed: Int) -> Recording {
  var player = Player(@rate)
  player.play_shaped(
    35,
    @tone.harmonics(),
    at => (F64(if at < F64(@ms) { @from } else { @to }), 1.0),
  )
  player.add_hiss(F64(@hiss) / 50.0, seed)
  player.recording()
}

test "a frame's dips are those that a plain YIN finds at its middle" (change: Change, seed: u16) {
  (recording, rate) = (change.recording(seed), change.rate)
  wave = plain_band_pass(recording)
  middle = rate * 175 / 10_000  // The fourth frame is from 15 to 20 ms.
  all = plain_yin.differences(time => wave[middle + time.to_int_clamped(-999, 999)], rate)

  var dips = copy analyze(recording)[3].dips
  for delay in plain_yin.minima(all) {
    // Between two samples a dip can be deeper, but by no more than the wave differs from itself
    // half a sample later.
    at_sample = plain_yin.normalized(all[delay], all, delay)
    deepest = plain_yin.normalized(all[delay] - all[1] / 4.0, all, delay)
    if dips.first() is some(dip) and (plain_yin.period(dip.pitch, rate) - F64(delay)).abs() < 0.6 {
      expect deepest - 0.001 <= F64(dip.aperiodicity) <= at_sample + 1.001
      dips.remove(0)
    } else {
      // It's too shallow to follow, or above MIDI's highest note.
      expect at_sample > 500.0 or F64(delay) < plain_yin.period(12_700, rate) + 0.5
    }
  }

  expect dips == []
}
