import math
import ./frame_runs { Run, frames_in, pitches_in }
import ./frames { analyze }
import ./hearing { expect_tune, heard, name_of, outline_of }
import ./sounds { Player, hum_volume, played, played_softly }
import ./track
import ./tunes { CutRise, Tune }

fn run_of(pitch: Pitch?, count: Size, is_faint: Bool, power: F64 = 1.0) -> Run {
  Run { frame: Frame { dips: [], power, full_power: power, is_faint }, pitch, count }
}

fn faint(pitch: Pitch, count: Size) -> Run { run_of(pitch, count, is_faint: true) }
fn loud(pitch: Pitch, count: Size) -> Run { run_of(pitch, count, is_faint: false) }
fn gap(count: Size) -> Run { run_of(none, count, is_faint: true) }
fn rest(count: Size) -> Run { run_of(none, count, is_faint: true, power: 0.1) }

// The pitch and the number of frames of each note that's left.
fn left(runs: [Run]) -> List<(Int, Int)> {
  pitches = pitches_in(runs)
  spans.divide(drop(pitches, find(pitches, frames_in(runs))))
    .filter_map(span => span.pitch.map(found => (Int(found), span.size())))
}

// That many swings of 100 ms, 40 cents to each side of the pitch.
fn wavering(pitch: Pitch, count: Size) -> List<Run> {
  List.filled(count, [0, 20, 40, 20, 0, 0, -20, -40, -20, 0])
    .flat_map(swing => swing.map(cents => faint(pitch + cents, 2)))
}

test "a hum is a second of one note below C4, and is faint all that time" {
  expect left([faint(5949, 200)]) == []
  expect left([faint(5950, 200)]) == [(5950, 200)]
  expect left([faint(5535, 199)]) == [(5535, 199)]
  expect left([faint(5535, 150), loud(5535, 1), faint(5535, 150)]) == [(5535, 301)]
  expect left([faint(5535, 150), rest(1), faint(5535, 150)]) == [(5535, 150), (5535, 150)]
  expect left([faint(5535, 150), faint(5600, 150)]) == [(5535, 150), (5600, 150)]
  expect left(wavering(5535, 10)) == []
}

// That many sounds of one pitch, with that between each and the next.
fn repeated(sound: Run, between: Run, count: Size) -> List<Run> {
  List.filled_by(2 * count - 1, at => if at % 2 == 0 { sound } else { between })
}

test "a second at an even level is a hum if its pitch breaks off three times, or once below C4" {
  expect left(repeated(faint(6400, 47), gap(4), 4)) == []
  expect left(repeated(faint(6400, 46), gap(5), 4)).size == 4
  expect left(repeated(faint(6400, 100), gap(4), 3)).size == 3
  expect left(repeated(faint(5949, 150), gap(1), 2)) == []
  expect left(repeated(faint(5950, 150), gap(1), 2)).size == 2
}

test "flickers at one scratch are one break" {
  scratch: List<Run> = [gap(2), faint(6400, 1), gap(2), faint(6400, 1), gap(2)]
  note: List<Run> = [faint(6400, 100)]
  expect left(note + scratch + note + scratch + note).size == 3
}

test "a pitch that comes and goes isn't a hum if it's loud, dips or has other notes between" {
  expect left(repeated(loud(6400, 30), gap(4), 9)).size == 9
  expect left(repeated(faint(6400, 30), rest(4), 9)).size == 9
  expect left(repeated(faint(6400, 30), faint(each(6200, 6700), 4), 9)).size == 17
}

test "a broken hum's pitch gives it away in the rest of the recording" {
  hum = repeated(faint(6400, 30), gap(4), 9)
  expect left(hum + [loud(6400, 40), faint(6500, 5), rest(1), faint(6501, 5)])
    == [(6400, 40), (6501, 5)]
}

test "a faint sound within a semitone of any hum is dropped, before it or after it" {
  hums: List<Run> = [gap(1), faint(5350, 200), gap(1), faint(5850, 200), gap(1)]
  (near, far) = each((5250, 5249), (5450, 5451), (5750, 5749), (5950, 5951))
  expect left([faint(near, 3)] + hums + [faint(near, 40)]) == []
  expect left([faint(far, 3)] + hums + [loud(near, 40)]) == [(far, 3), (near, 40)]
}

test "a soft note whose vibrato crosses that semitone is kept or dropped whole" {
  expect left([faint(5535, 200), gap(1)] + wavering(5645, 3)) == [(5645, 60)]
  expect left([faint(5535, 200), gap(1)] + wavering(5625, 3)) == []
}

test "a loud note is parted from a hum that it runs into, and keeps its own pitch" {
  expect left([faint(5535, 2), loud(5500, 30), faint(5535, 200), loud(5500, 20)])
    == [(5500, 30), (5500, 20)]
}

// The rest of these tests go all the way from sound to notes. First come unbroken hums.

test "a faint buzz in a pause isn't a note, but soft playing is" {
  var player = Player()
  player.play(69.0, 150)
  player.rest(300)
  player.play_shaped(150, sounds.bowed, _ => (71.0, 0.03))
  player.add_hum(200.0, 0.003)
  expect heard(player).outline() == "A4 B4"
}

test "hum in the pauses isn't a note, and doesn't make a true player flat" {
  var player = Player(8000)
  player.rest(1300)
  player.play(74.0, 200)
  player.play(78.0, 200)
  player.rest(250)
  player.play(79.0, 200)
  player.add_hum(100.0, 0.8 * hum_volume)
  player.add_hum(200.0, 0.6 * hum_volume)
  result = heard(player)
  expect result.timed() == ["D5 1300-1495 0", "F#5 1505-1700 0", "G5 1950-2145 0"]
  expect result.reference == 0
}

test "a real note at the hum's pitch is kept, though the hum follows straight on" {
  var player = played([(71.0, 200), (62.0, 200), (55.0, 250)], 8000)
  player.rest(1300)
  player.add_hum(200.0, hum_volume)
  result = heard(player)
  expect result.timed() == ["B4 0-195 0", "D4 205-395 0", "G3 405-645 0"]
  expect result.reference == 0
}

test "a soft note isn't hum if it's too loud, too brief or too high" {
  (soft, expected): (List<(F64, Int, Int)>, Str) =
    each(([(57.0, 1200, 14)], "D5 A3"), ([(55.0, 400, 26), (64.0, 1200, 26)], "D5 G3 E4"))
  var player = played([(74.0, 300)], 8000)
  player.rest(100)
  player.append(played_softly(soft, 8000))
  expect heard(player).outline() == expected
}

test "a long, low note is taken for hum once it's 20 dB quieter than the loud playing" {
  (decibels, expected) = each((19, "A3 A3"), (21, "A3"))
  var player = played([(57.0, 300)], 8000)
  player.rest(100)
  player.play_softly(57.0, 1100, decibels)
  expect heard(player).outline() == expected
}

test "soft strokes of one low note don't add up to a hum" {
  var player = played([(74.0, 300)], 8000)
  for _ in 0..4 { player.play_stroke(57.0, 300, volume: 0.06) }
  expect heard(player).outline() == "D5 A3 A3 A3 A3"
}

test "a hum that wavers across the 40 dB limit isn't listed in scraps" {
  var player = played([(74.0, 300)], 8000)
  player.play_shaped(1100, [1.0], at => (55.35, 0.014 + 0.002 * (math.tau * at / 200.0).sin()))
  expect heard(player).outline() == "D5"
}

test "a soft note is kept if the only hum is far under the 40 dB limit" {
  var player = played([(74.0, 300)], 8000)
  player.play_softly(55.0, 400, 26)
  player.rest(1100)
  player.add_hum(200.0, 0.003)
  expect heard(player).outline() == "D5 G3"
}

// The outline of a phrase that has a long pause before it and a short one after, over a hum.
fn outline_over_hum(phrase: [(F64, Int)], hertz: F64) -> Text {
  var player = Player(8000)
  player.rest(1100)
  player.append(played(phrase, 8000))
  player.rest(100)
  player.add_hum(hertz, hum_volume)
  heard(player).outline()
}

test "a brief note beside a pause isn't put in the hum's octave" {
  (brief, main, expected) = each((67.0, 72.0, "(G4) C5 (G4)"), (74.0, 81.0, "(D5) A5 (D5)"))
  expect outline_over_hum([(brief, 30), (main, 200), (brief, 30)], 200.0) == expected
}

type HumNote = Int where 53 <= it <= 59
type Step = Int where 1 <= it <= 7

test "a brief note at any harmonic of a hum is listed, at either end of a phrase" (
  hum_note: HumNote,
  rise: Step,
  ms: tunes.OrnamentMs,
) {
  for brief in [hum_note + 12, hum_note + 19, hum_note + 24] {
    phrase = [(F64(brief), ms), (F64(brief + rise), 150), (F64(brief), ms)]
    expect outline_over_hum(phrase, sounds.hertz_of(F64(hum_note)))
      == "({name_of(brief)}) {name_of(brief + rise)} ({name_of(brief)})"
  }
}

type HumHertz = Int where 165 <= it <= 250
type HumVolume = Int where 10 <= it <= 35  // In thousandths, so it's 30 to 43 dB down.
type PauseMs = Int where 1050 <= it <= 1300

test "any tune is written down as it was played, over a hum that's heard in a pause" (
  tune: Tune,
  hertz: HumHertz,
  volume: HumVolume,
  before_ms: PauseMs?,
) {
  var player = Player(tune.recorder.rate)
  player.rest(before_ms else 0)
  player.append(tune.played())
  player.rest(if before_ms is none { 1100 } else { 0 })

  var in_rests = copy player
  in_rests.add_hum(F64(hertz), F64(volume) / 1000.0, only_in_rests: true)
  expect_tune(heard(in_rests), tune)

  // Under a low note, a hum beats with it and really does bend its pitch, by up to about 7 cents.
  player.add_hum(F64(hertz), F64(volume) / 1000.0)
  expect heard(player).outline() == outline_of(tune)
}

// These hums are broken.

type MainsHertz = Int where 50 <= it <= 60
type Strength = Int where 0 <= it <= 9
type HumHiss = Int where 0 <= it <= 25  // In thousandths.

// The first seven harmonics of the mains, which together are 27 dB down, and a tape's hiss.
data Mains { hertz: MainsHertz, strengths: [Strength; 7], hiss: HumHiss, seed: u16 }

fn Player.add_mains(edit self, mains: Mains) {
  total = F64(mains.strengths.sum(strength => strength * strength)).sqrt()
  for at, strength in mains.strengths {
    if strength > 0 {
      @add_hum(F64((at + 1) * mains.hertz), 0.06 * F64(strength) / total)
    }
  }

  @add_hiss(F64(mains.hiss) / 1000.0, mains.seed)
}

// Whether `--frames` would show a pitch that breaks off in most tenths of the first second, and no
// frame there is 8 dB louder than another.
fn comes_and_goes_evenly(player: Player) -> Bool {
  analyzed = analyze(player.recording())
  powers = analyzed[10..210].map(frame => frame.power).sorted()
  pitches = track.follow(analyzed)
  tenths = pitches[10..210].chunks(20).list()
  tenths.count(tenth => tenth.has(none) and tenth.any(found => found is not none)) >= 7
    and powers[powers.size - 1] < 6.3 * powers[0]
}

test "no hum whose pitch keeps coming and going is a note, or moves the reference" (mains: Mains) {
  set_time_limit(120s)
  var player = Player(8000)
  player.rest(1300)
  player.append(played([(74.0, 200), (78.0, 200)], 8000))
  player.add_mains(mains)
  if not comes_and_goes_evenly(player) { return }

  result = heard(player)
  expect result.outline() == "D5 F#5" and result.reference == 0
}

test "a hum with any amount of hiss isn't a note, even in a short rest" {
  set_time_limit(120s)
  var player = Player(8000)
  player.rest(1300)
  player.play(74.0, 200)
  player.rest(300)
  player.play(78.0, 200)
  hertz = each(100.0, 120.0)
  player.add_hum(hertz, 0.03)
  player.add_hum(2.0 * hertz, 0.03)
  hiss = each(6..=24)
  player.add_hiss(F64(hiss) / 1000.0, hiss)
  result = heard(player)
  expect result.outline() == "D5 F#5" and result.reference == 0
}

test "a hum isn't a note where it's measured an octave low, or wavers across the 40 dB limit" {
  var player = Player(8000)
  player.rest(1300)
  player.append(played([(74.0, 200), (78.0, 200)], 8000))
  player.add_mains(
    each(
      Mains { hertz: 60, strengths: [0, 0, 0, 2, 0, 1, 9], hiss: 6, seed: 5 },
      Mains { hertz: 59, strengths: [0, 0, 0, 2, 0, 0, 9], hiss: 21, seed: 0 },
      Mains { hertz: 50, strengths: [0, 9, 7, 1, 0, 2, 9], hiss: 7, seed: 33_839 },
      Mains { hertz: 50, strengths: [7, 0, 0, 0, 0, 1, 0], hiss: 1, seed: 0 },
    )
  )
  expect heard(player).outline() == "D5 F#5"
}

// This soft playing could pass for a broken hum.

type FaintDecibels = Int where 22 <= it <= 34
type SoftMs = Int where 130 <= it <= 300
type StrokeDecibels = Int where 10 <= it <= 14
type RestMs = Int where 10 <= it <= 60
type ScratchMs = Int where 15 <= it <= 60

// Ways to play one pitch again and again.
type Repeat = strokes(StrokeDecibels) | rests(RestMs) | cuts(CutRise) | two_scratches(ScratchMs)

test "soft playing isn't a hum, however it comes back to one pitch" (
  note: tunes.FiddleNote,
  decibels: FaintDecibels,
  ms: SoftMs,
  repeat: Repeat,
) {
  set_time_limit(120s)
  volume = 10.0.pow(F64(-decibels) / 20.0)
  var player = played([(86.0, 200)], 8000)
  player.rest(300)

  // Below C4, a soft second with no dip in it is taken for hum.
  (pitch, count, length) = match repeat {
    :two_scratches(_) => (F64(max(note, 60)), 3, 400)
    else => (F64(note), 1200 / ms + 1, ms)
  }

  for stroke in 0..count {
    if stroke > 0 {
      match repeat {
        :strokes(_) => {}
        :rests(rest_ms) => player.rest(rest_ms)
        :cuts(rise) => player.play_softly(pitch + F64(rise), 30, decibels)
        :two_scratches(scratch_ms) => player.hiss(scratch_ms, stroke, volume)
      }
    }

    dip = if repeat is :strokes(depth) { 10.0.pow(F64(-depth) / 20.0) } else { 1.0 }
    player.play_stroke(pitch, length, volume, edge: dip, ramp_ms: 30)
  }

  expect heard(player).notes().count(found => found.role is :main) == 1 + count
}

test "soft strokes don't add up to a hum where the bow changes under the 40 dB limit" {
  var player = played([(86.0, 200)], 8000)
  player.rest(300)
  for _ in 0..10 {
    player.play_stroke(55.0, 130, volume: 0.02, edge: 0.224, ramp_ms: 30)
  }

  expect heard(player).outline() == "D6" + " G3".repeat(10)
}

test "a soft last note that slowly dies away into hiss isn't a hum" {
  decibels_a_second = each(4.0, 6.0, 9.0)
  var player = played([(74.0, 300)], 8000)
  player.rest(300)
  player.play_shaped(3500, sounds.bowed, at => {
    (67.0, 0.06 * 10.0.pow(-decibels_a_second * at / 20_000.0))
  })

  player.add_hiss(0.012, 1)
  expect heard(player).outline().starts_with("D5 G4")
}
