import random
import ./frame_runs { Run, frames_in, pitches_in }
import ./hearing { heard, name_of }
import ./sounds { Player }
import ./tunes { Recorder, Tone }
import ./yin { Dip }

fn run_of(pitch: Pitch?, count: Size, dips: [Dip]) -> Run {
  Run { frame: Frame { dips, power: 1.0, full_power: 1.0 }, pitch, count }
}

fn gap(count: Size) -> Run { run_of(none, count, []) }

fn clean(pitch: Pitch, count: Size) -> Run {
  run_of(pitch, count, [Dip { pitch, aperiodicity: 10 }])
}

// It also repeats an octave up.
fn rough(pitch: Pitch, count: Size) -> Run {
  above = Dip { pitch: pitch + 1200, aperiodicity: 190 }
  run_of(pitch, count, [above, Dip { pitch, aperiodicity: 10 }])
}

// The number of frames in each note that's left.
fn sizes_left(runs: [Run]) -> List<Int> {
  spans.notes_in(drop_patches(pitches_in(runs), frames_in(runs))).map(span => span.size())
}

test "a rough patch is dropped, in a note's middle or at either end" {
  patch = rough(5700, each(3, 13))
  expect sizes_left([clean(5700, 20), gap(1), patch, gap(1), clean(5700, 30)]) == [20, 30]
  expect sizes_left([patch, gap(3), clean(5700, 30)]) == [30]
  expect sizes_left([clean(5700, 20), gap(3), patch]) == [20]
}

test "a rough note is kept if it's long, stands apart or has another pitch" {
  expect sizes_left([clean(5700, 20), gap(1), rough(5700, 14)]) == [20, 14]
  expect sizes_left([clean(5700, 20), gap(4), rough(5700, 6)]) == [20, 6]
  expect sizes_left([clean(5700, 20), gap(1), rough(5640, 6), gap(1), clean(5700, 20)])
    == [20, 6, 20]
}

test "a treble is kept, even on a fiddle whose low notes always repeat at the octave" {
  expect sizes_left([clean(5700, 20), gap(1), clean(5700, 9), gap(1), clean(5700, 9)]) == [20, 9, 9]
  expect sizes_left([rough(5700, 20), gap(1), rough(5700, 9), gap(1), rough(5700, 9)]) == [20, 9, 9]
}

// The rest of these tests go all the way from sound to notes.

test "a note whose odd harmonics drop out for a moment stays in its octave" {
  var player = Player()
  player.play(57.0, 120)
  player.play_shaped(40, [0.0, 0.7, 0.0, 0.3, 0.0, 0.15], _ => (57.0, 1.0))
  player.play(57.0, 120)

  // The wave doesn't repeat across either sudden change, so this parts the note as a scratch would.
  expect heard(player).outline() == "A3 A3"
}

type Roughness = odd_harmonics_vanish | octave_below_sounds
type AnyNote = Int where 55 <= it <= 88
type FadeMs = Int where 0 <= it <= 10

// A note of 300 ms with a moment's roughness, which comes and goes over `fade_ms`.
data RoughNote { note: AnyNote, tone: Tone, recorder: Recorder, kind: Roughness, fade_ms: FadeMs }

fn RoughNote.played(self, from_ms: Int, to_ms: Int) -> Player {
  harmonics = @tone.harmonics()
  odd = List.filled_by(harmonics.size, at => if at % 2 == 0 { harmonics[at] } else { 0.0 })
  (added_note, volume) = match @kind {
    :odd_harmonics_vanish => (@note, -1.0)
    // Much louder, and the wave would stop repeating at the note, as it does in a real leap.
    :octave_below_sounds => (@note - 12, 0.2)
  }

  var player = Player(@recorder.rate), added = Player(@recorder.rate)
  player.play_shaped(300, harmonics, _ => (F64(@note), 1.0))
  added.play_shaped(300, odd, at => {
    outside_ms = max(F64(from_ms) - at, at - F64(to_ms))
    (F64(added_note), volume * (1.0 - outside_ms / (F64(@fade_ms) + 0.01)).clamp(0.0, 1.0))
  })

  player.mix(added)
  player
}

// Roughness may part a note in two, so this leaves out repeats. An ornament is in parentheses.
fn names_in(player: Player) -> List<Text> {
  var names = heard(player).outline().words().map(name => "{name}")
  names.dedup()
  names
}

// The note in each tone, with each kind of roughness. The note picks the recorders and the fades.
fn rough_versions(note: AnyNote) -> List<RoughNote> {
  var rng = random.new(note), all = List<RoughNote>()
  for tone in Tone.all {
    for kind in Roughness.all {
      recorder = Recorder.all[rng.below(Recorder.all.size)]
      all.push(RoughNote { note, tone, recorder, kind, fade_ms: rng.below(11) })
    }
  }

  all
}

test "up to 40 ms of roughness in a note's middle adds no other note, from G3 to E6" {
  set_time_limit(120s)
  note = each(55..=88)
  for at, rough in rough_versions(note) {
    (start_ms, ms) = (100 + at, 40 - 10 * ((note + at) % 3))
    expect names_in(rough.played(start_ms, start_ms + ms)) == [name_of(note)]
  }
}

test "20 ms of roughness at either end of a note adds no other note, from G3 to E6" {
  set_time_limit(120s)
  note = each(55..=88)
  for rough in rough_versions(note) {
    expect names_in(rough.played(0, 20)) == [name_of(note)]
    expect names_in(rough.played(280, 300)) == [name_of(note)]
  }
}

test "a high note whose odd harmonics fade out for 40 ms stays whole" {
  (note, expected) = each((68, "G#4"), (69, "A4"), (76, "E5"), (88, "E6"))
  rough = RoughNote {
    note,
    tone: :bowed,
    recorder: :disk,
    kind: :odd_harmonics_vanish,
    fade_ms: 10,
  }

  expect heard(rough.played(120, 160)).outline() == expected
}

test "a low note stays in its octave, though its roughness puts the frames around it out of tune" {
  rough = RoughNote {
    note: 55,
    tone: :mellow,
    recorder: :dictation,
    kind: :odd_harmonics_vanish,
    fade_ms: 5,
  }

  expect names_in(rough.played(108, 141)) == ["G3"]
}
