// These tests go all the way from sound to notes.
import math
import ./hearing { Heard, expect_tune, heard, name_of, outline_of }
import ./slurring { Move, hold, slur }
import ./sounds { Player, hum_volume, played, played_softly }
import ./tunes { CutRise, Tune }

test "a roll keeps its cut and its tap, on each string" {
  (main, cut, tap, expected) = each(
    (59.0, 62.0, 57.0, "B3 (D4) B3 (A3) B3"),
    (67.0, 69.0, 66.0, "G4 (A4) G4 (F#4) G4"),
    (71.0, 74.0, 69.0, "B4 (D5) B4 (A4) B4"),
    (79.0, 81.0, 78.0, "G5 (A5) G5 (F#5) G5"),
  )
  expect heard(played([(main, 120), (cut, 25), (main, 100), (tap, 25), (main, 100)])).outline()
    == expected
}

test "a reel's quavers are main notes, even across octave leaps" {
  reel = played([(62.0, 100), (74.0, 100), (62.0, 100), (69.0, 100), (81.0, 100), (57.0, 100)])
  expect heard(reel).outline() == "D4 D5 D4 A4 A5 A3"
}

test "the line between ornaments and main notes can be moved for a slow air" {
  air = played([(71.0, 100), (69.0, 300)])
  expect heard(air).outline() == "B4 A4"
  expect heard(air, ornament_ms: 150).outline() == "(B4) A4"
}

test "a note of exactly the limit is a main note" {
  pitches: List<Pitch?> = List.filled(17, 6900)
  expect role_of(Span { start: 3, end: 17, pitch: 6900 }, pitches, 70) == :main
  expect role_of(Span { start: 3, end: 16, pitch: 6900 }, pitches, 70) == :ornament
}

test "a high fiddle's player is measured against the fiddle" {
  result = heard(played([(69.32, 150), (72.72, 150), (76.32, 150), (78.12, 150)]))
  expect result.reference == 32
  expect result.outline() == "A4 C5 E5 F#5"
  for at, cents in [0, 40, 0, -20] { expect (result.notes()[at].tuning.cents - cents).abs() <= 1 }
}

test "a burst of noise and a rest are unpitched, and the notes around them are timed to 10 ms" {
  var player = Player()
  player.play(69.0, 100)
  player.hiss(100)
  player.rest(100)
  player.play(71.0, 100)
  [first, gap, second, ..] = heard(player).events
      .filter(event => event.end - event.start > 2) else {
    panic("there are three long events")
  }

  expect first.note?.tuning.name() == "A4" and second.note?.tuning.name() == "B4"
  expect gap.note is none and 18 <= gap.start <= 20 and 60 <= gap.end <= 62
}

test "a faint buzz in a pause isn't a note, but soft playing is" {
  var player = Player()
  player.play(69.0, 150)
  player.rest(300)
  player.play_shaped(150, sounds.bowed, _ => (71.0, 0.03))
  player.add_hum(200.0, 0.003)
  expect heard(player).outline() == "A4 B4"
}

test "hum in the pauses isn't a note, and doesn't make a true player flat" {
  var player = Player(8000)
  player.rest(1300)
  player.play(74.0, 200)
  player.play(78.0, 200)
  player.rest(250)
  player.play(79.0, 200)
  player.add_hum(100.0, 0.8 * hum_volume)
  player.add_hum(200.0, 0.6 * hum_volume)
  result = heard(player)
  expect result.timed() == ["D5 1300-1495 0", "F#5 1505-1700 0", "G5 1950-2145 0"]
  expect result.reference == 0
}

test "a real note at the hum's pitch is kept, though the hum follows straight on" {
  var player = played([(71.0, 200), (62.0, 200), (55.0, 250)], 8000)
  player.rest(1300)
  player.add_hum(200.0, hum_volume)
  result = heard(player)
  expect result.timed() == ["B4 0-195 0", "D4 205-395 0", "G3 405-645 0"]
  expect result.reference == 0
}

test "a soft note isn't hum if it's too loud, too brief or too high" {
  (soft, expected): (List<(F64, Int, Int)>, Str) =
    each(([(57.0, 1200, 14)], "D5 A3"), ([(55.0, 400, 26), (64.0, 1200, 26)], "D5 G3 E4"))
  var player = played([(74.0, 300)], 8000)
  player.rest(100)
  player.append(played_softly(soft, 8000))
  expect heard(player).outline() == expected
}

test "a long, low note is taken for hum once it's 20 dB quieter than the loud playing" {
  (decibels, expected) = each((19, "A3 A3"), (21, "A3"))
  var player = played([(57.0, 300)], 8000)
  player.rest(100)
  player.play_softly(57.0, 1100, decibels)
  expect heard(player).outline() == expected
}

test "soft strokes of one low note don't add up to a hum" {
  var player = played([(74.0, 300)], 8000)
  for _ in 0..4 { player.play_stroke(57.0, 300, volume: 0.06) }
  expect heard(player).outline() == "D5 A3 A3 A3 A3"
}

test "a hum that wavers across the 40 dB limit isn't listed in scraps" {
  var player = played([(74.0, 300)], 8000)
  player.play_shaped(1100, [1.0], at => (55.35, 0.014 + 0.002 * (math.tau * at / 200.0).sin()))
  expect heard(player).outline() == "D5"
}

test "a soft note is kept if the only hum is far under the 40 dB limit" {
  var player = played([(74.0, 300)], 8000)
  player.play_softly(55.0, 400, 26)
  player.rest(1100)
  player.add_hum(200.0, 0.003)
  expect heard(player).outline() == "D5 G3"
}

// The outline of a phrase that has a long pause before it and a short one after, over a hum.
fn outline_over_hum(phrase: [(F64, Int)], hertz: F64) -> Text {
  var player = Player(8000)
  player.rest(1100)
  player.append(played(phrase, 8000))
  player.rest(100)
  player.add_hum(hertz, hum_volume)
  heard(player).outline()
}

test "a brief note beside a pause isn't put in the hum's octave" {
  (brief, main, expected) = each((67.0, 72.0, "(G4) C5 (G4)"), (74.0, 81.0, "(D5) A5 (D5)"))
  expect outline_over_hum([(brief, 30), (main, 200), (brief, 30)], 200.0) == expected
}

type HumNote = Int where 53 <= it <= 59
type Step = Int where 1 <= it <= 7

test "a brief note at any harmonic of a hum is listed, at either end of a phrase" (
  hum_note: HumNote,
  rise: Step,
  ms: tunes.OrnamentMs,
) {
  for brief in [hum_note + 12, hum_note + 19, hum_note + 24] {
    phrase = [(F64(brief), ms), (F64(brief + rise), 150), (F64(brief), ms)]
    expect outline_over_hum(phrase, sounds.hertz_of(F64(hum_note)))
      == "({name_of(brief)}) {name_of(brief + rise)} ({name_of(brief)})"
  }
}

// In thousandths of the fiddle's volume, so they're at least 20 dB and 26 dB below it.
type Hiss = Int where 0 <= it <= 100
type Echo = Int where 0 <= it <= 50

test "any tune is written down as it was played, through hiss" (tune: Tune, hiss: Hiss, seed: u16) {
  var player = tune.played()
  player.add_hiss(F64(hiss) / 1000.0, seed)
  result = heard(player)
  expect_tune(result, tune)

  strokes = tune.strokes()
  for at, event in result.events.filter(event => event.note is not none) {
    expect (5 * event.start - strokes[at].start_ms).abs() <= 25
    expect (5 * event.end - strokes[at].end_ms).abs() <= 25
  }
}

test "any tune is written down as it was played, through a faint echo" (
  tune: Tune,
  hiss: Hiss,
  echo: Echo,
  seed: u16,
) {
  var player = tune.played()
  player.add_echo(F64(echo) / 1000.0, seed)
  player.add_hiss(F64(hiss) / 1000.0, seed)
  expect_tune(heard(player), tune)
}

type HumHertz = Int where 165 <= it <= 250
type HumVolume = Int where 10 <= it <= 35  // In thousandths, so it's 30 to 43 dB down.
type PauseMs = Int where 1050 <= it <= 1300

test "any tune is written down as it was played, over a hum that's heard in a pause" (
  tune: Tune,
  hertz: HumHertz,
  volume: HumVolume,
  before_ms: PauseMs?,
) {
  var player = Player(tune.recorder.rate)
  player.rest(before_ms else 0)
  player.append(tune.played())
  player.rest(if before_ms is none { 1100 } else { 0 })

  var in_rests = copy player
  in_rests.add_hum(F64(hertz), F64(volume) / 1000.0, only_in_rests: true)
  expect_tune(heard(in_rests), tune)

  // Under a low note, a hum beats with it and really does bend its pitch, by up to about 7 cents.
  player.add_hum(F64(hertz), F64(volume) / 1000.0)
  expect heard(player).outline() == outline_of(tune)
}

type MainsHertz = Int where 50 <= it <= 60
type Strength = Int where 0 <= it <= 9
type HumHiss = Int where 0 <= it <= 25  // In thousandths.

// The first seven harmonics of the mains, which together are 27 dB down, and a tape's hiss.
data Mains { hertz: MainsHertz, strengths: [Strength; 7], hiss: HumHiss, seed: u16 }

fn Player.add_mains(edit self, mains: Mains) {
  total = F64(mains.strengths.sum(strength => strength * strength)).sqrt()
  for at, strength in mains.strengths {
    if strength > 0 {
      @add_hum(F64((at + 1) * mains.hertz), 0.06 * F64(strength) / total)
    }
  }

  @add_hiss(F64(mains.hiss) / 1000.0, mains.seed)
}

// Whether `--frames` would show a pitch that breaks off in most tenths of the first second, and no
// frame there is 8 dB louder than another.
fn comes_and_goes_evenly(player: Player) -> Bool {
  analyzed = frames.analyze(player.recording())
  powers = analyzed[10..210].map(frame => frame.power).sorted()
  pitches = track.follow(analyzed)
  tenths = pitches[10..210].chunks(20).list()
  tenths.count(tenth => tenth.has(none) and tenth.any(found => found is not none)) >= 7
    and powers[powers.size - 1] < 6.3 * powers[0]
}

test "no hum whose pitch keeps coming and going is a note, or moves the reference" (mains: Mains) {
  set_time_limit(120s)
  var player = Player(8000)
  player.rest(1300)
  player.append(played([(74.0, 200), (78.0, 200)], 8000))
  player.add_mains(mains)
  if not comes_and_goes_evenly(player) { return }

  result = heard(player)
  expect result.outline() == "D5 F#5" and result.reference == 0
}

test "a hum with any amount of hiss isn't a note, even in a short rest" {
  set_time_limit(120s)
  var player = Player(8000)
  player.rest(1300)
  player.play(74.0, 200)
  player.rest(300)
  player.play(78.0, 200)
  hertz = each(100.0, 120.0)
  player.add_hum(hertz, 0.03)
  player.add_hum(2.0 * hertz, 0.03)
  hiss = each(6..=24)
  player.add_hiss(F64(hiss) / 1000.0, hiss)
  result = heard(player)
  expect result.outline() == "D5 F#5" and result.reference == 0
}

type FaintDecibels = Int where 22 <= it <= 34
type SoftMs = Int where 130 <= it <= 300
type StrokeDecibels = Int where 10 <= it <= 14
type RestMs = Int where 10 <= it <= 60
type ScratchMs = Int where 15 <= it <= 60

// Ways to play one pitch again and again.
type Repeat = strokes(StrokeDecibels) | rests(RestMs) | cuts(CutRise) | two_scratches(ScratchMs)

test "soft playing isn't a hum, however it comes back to one pitch" (
  note: tunes.FiddleNote,
  decibels: FaintDecibels,
  ms: SoftMs,
  repeat: Repeat,
) {
  set_time_limit(120s)
  volume = 10.0.pow(F64(-decibels) / 20.0)
  var player = played([(86.0, 200)], 8000)
  player.rest(300)

  // Below C4, a soft second with no dip in it is taken for hum.
  (pitch, count, length) = match repeat {
    :two_scratches(_) => (F64(max(note, 60)), 3, 400)
    else => (F64(note), 1200 / ms + 1, ms)
  }

  for stroke in 0..count {
    if stroke > 0 {
      match repeat {
        :strokes(_) => {}
        :rests(rest_ms) => player.rest(rest_ms)
        :cuts(rise) => player.play_softly(pitch + F64(rise), 30, decibels)
        :two_scratches(scratch_ms) => player.hiss(scratch_ms, stroke, volume)
      }
    }

    dip = if repeat is :strokes(depth) { 10.0.pow(F64(-depth) / 20.0) } else { 1.0 }
    player.play_stroke(pitch, length, volume, edge: dip, ramp_ms: 30)
  }

  expect heard(player).notes().count(found => found.role is :main) == 1 + count
}

test "soft strokes don't add up to a hum where the bow changes under the 40 dB limit" {
  var player = played([(86.0, 200)], 8000)
  player.rest(300)
  for _ in 0..10 {
    player.play_stroke(55.0, 130, volume: 0.02, edge: 0.224, ramp_ms: 30)
  }

  expect heard(player).outline() == "D6" + " G3".repeat(10)
}

test "a hum isn't a note where it's measured an octave low, or wavers across the 40 dB limit" {
  var player = Player(8000)
  player.rest(1300)
  player.append(played([(74.0, 200), (78.0, 200)], 8000))
  player.add_mains(
    each(
      Mains { hertz: 60, strengths: [0, 0, 0, 2, 0, 1, 9], hiss: 6, seed: 5 },
      Mains { hertz: 59, strengths: [0, 0, 0, 2, 0, 0, 9], hiss: 21, seed: 0 },
      Mains { hertz: 50, strengths: [0, 9, 7, 1, 0, 2, 9], hiss: 7, seed: 33_839 },
      Mains { hertz: 50, strengths: [7, 0, 0, 0, 0, 1, 0], hiss: 1, seed: 0 },
    )
  )
  expect heard(player).outline() == "D5 F#5"
}

test "a soft last note that slowly dies away into hiss isn't a hum" {
  decibels_a_second = each(4.0, 6.0, 9.0)
  var player = played([(74.0, 300)], 8000)
  player.rest(300)
  player.play_shaped(3500, sounds.bowed, at => {
    (67.0, 0.06 * 10.0.pow(-decibels_a_second * at / 20_000.0))
  })

  player.add_hiss(0.012, 1)
  expect heard(player).outline().starts_with("D5 G4")
}

// In a rest a strong echo is all that sounds, so it may be listed. This leaves that out.
fn heard_while_playing(player: Player, tune: Tune) -> Heard {
  var result = heard(player)
  strokes = tune.strokes()
  result.events.retain(event => {
    strokes.any(stroke => stroke.start_ms <= 5 * (event.start + event.end) / 2 < stroke.end_ms)
  })

  result
}

test "most tunes are written down as they were played, through an echo that's 10 dB down" {
  set_time_limit(120s)
  var right = 0, right_but_for_ornaments = 0
  for seed in 0..100 {
    tune = Tune.drawn(seed)
    var player = tune.played()
    player.add_echo(0.3, seed)
    (found, expected) = (heard_while_playing(player, tune).outline(), outline_of(tune))
    if found == expected { right += 1 }
    if main_names(found) == main_names(expected) { right_but_for_ornaments += 1 }
  }

  expect right >= 90 and right_but_for_ornaments >= 97
}

fn main_names(outline: Str) -> Text { outline.words().filter(name => not name.has('(')).join(" ") }

test "a note that crosses an edge of the part is listed as far as the edge, and keeps its kind" {
  phrase = played([(69.0, 200), (76.0, 30), (74.0, 200)], 8000)
  expect heard(phrase, 50, 55).timed() == ["A4 50-55 0"]
  expect heard(phrase, 180, 250).outline() == "A4 (E5) D5"
  expect heard(phrase, 210, 220).outline() == "(E5)"
}

test "a slide is still one if the part ends before the note that it reaches" {
  var player = Player(8000)
  slur(edit player, [Move { from: 72.0, to: 74.0, ms: 200 }, hold(74.0, 450)])
  expect heard(player, 0, 60).notes().map(note => note.role) == [:slide]
}

test "a cut keeps its own pitch if the part ends before the note that it leads into" {
  expect heard(played([(62.0, 130), (74.0, 30), (71.0, 200)], 8000), 0, 155).outline() == "D4 (D5)"
}

test "a hum that lasts a second only outside the part isn't a note inside it" {
  var player = Player(8000)
  player.rest(1300)
  player.play(74.0, 200)
  player.rest(250)
  player.add_hum(200.0, hum_volume)
  expect heard(player, 1200, 1750).outline() == "D5"

  pause = heard(player, 100, 400)
  expect pause.reference is none and pause.events == [Event { start: 20, end: 80, note: none }]
}

test "the end of another tune's long last note doesn't set the part's reference" {
  set = played([(69.0, 1000), (73.76, 150), (77.76, 150), (70.76, 150)], 8000)
  expect heard(set).reference == 0

  result = heard(set, 980, 1450)
  expect result.outline() == "A4 D5 F#5 B4" and result.reference == -24
}

test "a part with only an ornament takes its reference from that" {
  phrase = played([(69.0, 200), (76.2, 50), (74.0, 200)], 8000)
  expect heard(phrase, 215, 235).reference == 20
}

// Two tunes, with the fiddle tuned afresh for the second.
data Tape { first: Tune, second: Tune }

fn Tape.played(self) -> Player {
  var player = Tune { ..@first, recorder: :telephone }.played()
  player.rest(100)
  player.append(Tune { ..@second, recorder: :telephone }.played())
  player
}

test "either tune of a tape is written down as it was played, against its own tuning" (tape: Tape) {
  (first_ms, second_ms) = (tape.first.length_ms(), tape.second.length_ms())
  player = tape.played()
  expect_tune(heard(player, 0, first_ms + 50), tape.first)
  expect_tune(heard(player, first_ms + 50, first_ms + 100 + second_ms), tape.second)
}
