// Makes recordings whose notes are known. It uses none of the program's arithmetic.
import math { tau }
import random
import ./samples { Rate, Recording }

// The strength of each harmonic of a bowed string, beginning with the fundamental.
pub const bowed: List<F64> = [1.0, 0.7, 0.5, 0.3, 0.25, 0.15]

// `note` is a MIDI number, so 69.0 is 440 Hz and 69.1 is ten cents above it.
pub fn hertz_of(note: F64) -> F64 { 440.0 * ((note - 69.0) / 12.0).exp2() }

pub type Player { rate: Rate, samples: List<F32> = [], phase: F64 = 0.0 }

// `phase` is the share of a cycle at which the first note's wave begins.
pub fn Player.new(rate: Rate = 22_050, phase: F64 = 0.0) -> Player { Player { rate, phase } }

fn Player.sample_count(self, ms: Int) -> Int { ms * @rate / 1000 }

// Plays on without a break. `shape` gives the note and the volume at each millisecond.
pub fn Player.play_shaped(edit self, ms: Int, harmonics: [F64], shape: fn(F64) -> (F64, F64)) {
  for at in 0..@sample_count(ms) {
    (note, volume) = shape(1000.0 * F64(at) / F64(@rate))
    step = hertz_of(note) / F64(@rate)
    var sample = 0.0
    for index, strength in harmonics {
      multiple = F64(index + 1)
      if multiple * step < 0.45 { sample += strength * (tau * multiple * @phase).sin() }
    }

    @samples.push(F32(volume * sample))
    @phase = (@phase + step).floor_mod(1.0)
  }
}

pub fn Player.play(edit self, note: F64, ms: Int) { @play_shaped(ms, bowed, _ => (note, 1.0)) }

// Plays that many decibels below `play`.
pub fn Player.play_softly(edit self, note: F64, ms: Int, decibels: Int, harmonics: [F64] = bowed) {
  @play_shaped(ms, harmonics, _ => (note, 10.0.pow(F64(-decibels) / 20.0)))
}

// Plays one bow stroke. It swells from `edge` of its volume, at a pace that would take `ramp_ms`
// from silence, and fades back to that at its end.
pub fn Player.play_stroke(
  edit self,
  note: F64,
  ms: Int,
  volume: F64 = 1.0,
  edge: F64 = 0.3,
  ramp_ms: Int = 40,
) {
  @play_shaped(ms, bowed, at => {
    (note, volume * min(edge + min(at, F64(ms) - at) / F64(ramp_ms), 1.0))
  })
}

// Each is a note and its length.
pub fn played(notes: [(F64, Int)], rate: Rate = 22_050) -> Player {
  played_softly(notes.map(((note, ms)) => (note, ms, 0)), rate)
}

// Each is a note, its length and how many decibels softer it is.
pub fn played_softly(notes: [(F64, Int, Int)], rate: Rate = 22_050) -> Player {
  var player = Player(rate)
  for (note, ms, decibels) in notes { player.play_softly(note, ms, decibels) }
  player
}

pub fn Player.rest(edit self, ms: Int) { @samples.grow_by(@sample_count(ms), 0.0) }

pub fn Player.hiss(edit self, ms: Int, seed: Int = 1, volume: F64 = 1.0) {
  var rng = random.new(seed)
  for _ in 0..@sample_count(ms) { @samples.push(F32(volume * rng.normal())) }
}

// A hum of this volume is 30 dB quieter than `play`.
pub const hum_volume = 0.044

// Adds a sine wave to all that has been played.
pub fn Player.add_hum(edit self, hertz: F64, volume: F64, only_in_rests: Bool = false) {
  for at in 0..@samples.size {
    if only_in_rests and @samples[at] != 0.0 { continue }
    @samples[at] += F32(volume * (tau * hertz * F64(at) / F64(@rate)).sin())
  }
}

pub fn Player.append(edit self, other: Player) { @samples.extend(other.samples) }

pub fn Player.mix(edit self, other: Player) {
  for at, sample in other.samples { @samples[at] += sample }
}

pub fn Player.recording(self) -> Recording { Recording { samples: @samples, rate: @rate } }

pub fn Player.text(self) -> Text { @samples.map(sample => "{sample}\n").join("") }

// Adds white noise to all that has been played.
pub fn Player.add_hiss(edit self, volume: F64, seed: Int) {
  var rng = random.new(seed)
  for edit sample in @samples { sample += F32(volume * rng.normal()) }
}

// Adds a room's echo to all that has been played: eight reflections that come 5 to 80 ms late, the
// later ones fainter. Together they're `volume` times as loud as the fiddle.
pub fn Player.add_echo(edit self, volume: F64, seed: Int) {
  var rng = random.new(seed)
  delays_ms = List.filled_by(8, _ => 5 + rng.below(76))
  gains = delays_ms.map(ms => (F64(-ms) / 40.0).exp())
  scale = volume / math.dot(gains, gains).sqrt()
  direct = copy @samples
  for index, ms in delays_ms {
    (delay, gain) = (@sample_count(ms) + index, F32(scale * gains[index]))
    for at in delay..direct.size { @samples[at] += gain * direct[at - delay] }
  }
}
