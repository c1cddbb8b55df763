// Divides a recording into frames, and finds the pitches at which each one repeats.
import math
import parallel
import ./filter
import ./pitch { Pitch }
import ./samples { Recording }
import ./upsample
import ./yin { Dip }

// Short enough that the quickest cut lasts for several frames.
pub const frame_ms = 5

pub const frames_per_second = 1000 / frame_ms

// The change from one pitch to the next can blur this many frames.
pub const max_blur_frames = 3

// 15 dB. A short rest leaves no more frames unpitched than a blur does, but it's this much quieter.
pub const rest_share = 0.03

// 90 dB. What the filter leaves under this share of the power is only rounding and interpolation.
const rounding_share = 1e-9

// 40 dB. What's this much quieter than the playing is the room or the recorder.
const background_share = 1e-4

// 43 dB. A steady hum that's near that limit wavers across it, but by less than this.
const lost_share = 5e-5

// 20 dB. What's this much quieter than the playing may be hum.
const faint_share = 0.01

// The powers are mean squares, on the samples' own scale.
pub data Frame {
  dips: List<Dip>,
  power: F64,       // After the filter, which can favor a low note over a high one by 8 dB.
  full_power: F64,  // Before the filter, so it has any rumble too.
  is_faint: Bool = false,
  lost_pitch: Pitch? = none,  // Its highest clear pitch, if it's only just in the background.
}

pub fn Frame.has_clear_dip(self) -> Bool { @dips.any(dip => dip.is_clear()) }

// The wave is within 20% of repeating. Claims use these, and not the code's own limit.
pub spec fn Frame.repeats_clearly(self) -> Bool {
  any dip in @dips { dip.aperiodicity <= 200 }
}

pub spec fn Frame.repeats_clearly_at(self, pitch: Pitch) -> Bool {
  any dip in @dips { dip.pitch == pitch and dip.aperiodicity <= 200 }
}

// Frame n begins at n * frame_ms. The last one may end a little after the recording does.
pub fn analyze(recording: Recording) -> List<Frame> {
  if upsample.if_coarse(recording) is some(finer) { return analyze(finer) }

  count = (recording.samples.size * frames_per_second).ceil_div(recording.rate)
  var all = parallel.filled_by(count, index => analyze_frame(recording, index))
  compare_with_playing(edit all)
  all
}

// YIN ignores loudness, so in a pause it would follow a faint buzz or a string's last ringing.
// This forgets the dips of such frames, and marks those that are faint enough to be hum.
fn compare_with_playing(edit all: [Frame]) {
  powers = all.filter_map(frame => if frame.has_clear_dip() { frame.power } else { none }).sorted()
  if powers.is_empty() { return }

  // This is near the loudest, but isn't set by one bump of the microphone.
  playing = powers[powers.size * 95 / 100]
  for edit frame in all {
    frame.is_faint = frame.power <= faint_share * playing
    if frame.power < background_share * playing {
      if frame.power >= lost_share * playing {
        frame.lost_pitch = frame.dips.first_where(dip => dip.is_clear())?.pitch
      }

      frame.dips.clear()
    }
  }
}

fn analyze_frame(recording: Recording, index: Int) -> Frame {
  middle = (2 * index + 1) * recording.rate / (2 * frames_per_second)
  reach = yin.reach(recording.rate) + filter.margin(recording.rate)
  raw = recording.around(middle, reach)
  wave = filter.band_pass(raw, recording.rate)
  power = mean_square(middle_of(wave, recording.rate))
  full_power = variance(middle_of(raw, recording.rate))

  // The errors around a click or along a smooth slope can repeat, but they aren't a sound.
  if power <= rounding_share * mean_square(raw) { return Frame { dips: [], power, full_power } }

  Frame { dips: yin.dips(wave, recording.rate), power, full_power }
}

// A frame's length on each side of the wave's middle.
fn middle_of(wave: [F64], rate: Int) -> [F64] {
  half = rate / frames_per_second
  wave[wave.size / 2 - half..wave.size / 2 + half]
}

fn mean_square(wave: [F64]) -> F64 { math.dot(wave, wave) / F64(wave.size) }

// The mean square about the wave's own center.
fn variance(wave: [F64]) -> F64 {
  mean_square(wave) - (math.sum(wave) / F64(wave.size)).powi(2)
}
