import ./hearing { heard }
import ./sounds { Player, played }
import ./yin { Aperiodicity }

fn frame_of(dips: [(Pitch, Aperiodicity)]) -> Frame {
  Frame {
    dips: dips.map(((pitch, aperiodicity)) => Dip { pitch, aperiodicity }),
    power: 1.0,
    full_power: 1.0,
  }
}

// A clean note, which repeats just as well an octave down.
fn clean(pitch: Pitch, count: Size) -> List<Frame> {
  List.filled(count, frame_of([(pitch, 10), (pitch - 1200, 10)]))
}

fn held(pitch: Pitch?, count: Size) -> List<Pitch?> { List.filled(count, pitch) }

test "a clean note gets its own octave" { expect follow(clean(7600, 5)) == held(7600, 5) }

test "50 ms of roughness doesn't move a note down or up an octave" {
  rough = each(
    frame_of([(6900, 190), (5700, 0)]),
    frame_of([(8100, 15), (6900, 10), (6198, 15), (5700, 10)]),
  )
  expect follow(clean(6900, 20) + List.filled(10, rough) + clean(6900, 20)) == held(6900, 50)
}

test "a frame that only repeats clearly in the wrong octave gets no pitch" {
  rough = each(frame_of([(6900, 350), (5700, 20)]), frame_of([(5700, 20)]))
  expect follow(clean(6900, 20) + List.filled(2, rough) + clean(6900, 20))
    == held(6900, 20) + held(none, 2) + held(6900, 20)
}

test "a slip isn't taken just because there's a gap on each side of it" {
  length = each(3, 11)
  gap = List.filled(length, frame_of([]))
  slip = List.filled(6, frame_of([(8100, 10), (6900, 10)]))
  expect follow(clean(6900, 20) + gap + slip + gap + clean(6900, 20))
    == held(6900, 20) + held(none, length) + held(6900, 6) + held(none, length) + held(6900, 20)
}

test "a quaver an octave away is followed" {
  expect follow(clean(6900, 20) + clean(8100, 16) + clean(6900, 20))
    == held(6900, 20) + held(8100, 16) + held(6900, 20)
}

test "a cut of three frames is followed" {
  cut = each(7000, 7100, 7400, 7600)
  expect follow(clean(6900, 20) + clean(cut, 3) + clean(6900, 20))
    == held(6900, 20) + held(cut, 3) + held(6900, 20)
}

test "a gap in a note isn't filled in" {
  gap = each(frame_of([]), frame_of([(6900, 201)]))
  expect follow(clean(6900, 9) + [gap] + clean(6900, 9))
    == held(6900, 9) + held(none, 1) + held(6900, 9)
}

expect follow([]) == []

// A perfect note, which repeats at every multiple of its period down to 160 Hz.
fn perfect(pitch: Pitch, count: Size) -> List<Frame> {
  below: List<Int> = [0, 1200, 1902, 2400, 2786, 3102]
  in_range = below.filter(cents => pitch - cents >= 5150)
  List.filled(count, frame_of(in_range.map(cents => (Pitch(pitch - cents), Aperiodicity(10)))))
}

fn noise(count: Size) -> List<Frame> { List.filled(count, frame_of([])) }

fn silence(count: Size) -> List<Frame> {
  List.filled(count, Frame { dips: [], power: 0.0, full_power: 0.0 })
}

type CutPitch = Int where 6100 <= it <= 9300
type Fall = Int where 60 <= it < 550
type CutFrames = Int where 2 <= it <= 13
type BlurFrames = Int where 0 <= it <= 3

test "a cut gets its own pitch after any note, with or without a rest" (
  cut: CutPitch,
  fall: Fall,
  length: CutFrames,
  blur: BlurFrames,
  rest: u8,
) {
  for semitones in -12..=24 {
    before = cut - 100 * semitones
    if before < 5500 { continue }

    lead_in = perfect(before, 14) + silence(rest)
    found = follow(lead_in + perfect(cut, length) + noise(blur) + perfect(cut - fall, 14))
    expect found[lead_in.size..] == held(cut, length) + held(none, blur) + held(cut - fall, 14)
  }
}

type NotePitch = Int where 5500 <= it <= 8800
type HeldFrames = Int where 1 <= it <= 14
type Phrase = List<(NotePitch, HeldFrames)> where 1 <= it.size <= 3
type SilentFrames = Int where 4 <= it <= 30
type NoisyFrames = Int where 12 <= it <= 30

fn frames_of(phrase: Phrase) -> List<Frame> {
  phrase.flat_map(((pitch, length)) => perfect(pitch, length))
}

test "the phrases on either side of a rest are each followed as they'd be alone" (
  first: Phrase,
  second: Phrase,
  silent: SilentFrames,
  noisy: NoisyFrames,
) {
  (before, after) = (frames_of(first), frames_of(second))
  for rest in [silence(silent), noise(noisy)] {
    expect follow(before + rest + after) == follow(before) + held(none, rest.size) + follow(after)
  }
}

type RoughFrames = Int where 1 <= it <= 10

test "50 ms at any note's octave, twelfth or double octave stays in that note" (
  note: NotePitch,
  length: RoughFrames,
) {
  for interval in [1200, 1902, 2400] {
    found = follow(perfect(note, 20) + perfect(note + interval, length) + perfect(note, 20))
    expect found == held(note, 40 + length)
  }
}

test "a leap of an octave, a twelfth or two octaves is followed from 60 ms" (note: NotePitch) {
  for interval in [1200, 1902, 2400] {
    expect follow(perfect(note, 20) + perfect(note + interval, 12) + perfect(note, 20))
      == held(note, 20) + held(note + interval, 12) + held(note, 20)
    expect follow(perfect(note + interval, 20) + perfect(note, 12) + perfect(note + interval, 20))
      == held(note + interval, 20) + held(note, 12) + held(note + interval, 20)
  }
}

// A3, whose last four frames repeat just as well at A4.
fn rough_end() -> List<Frame> { perfect(5700, 20) + perfect(6900, 4) }

test "a jump stays in its note unless the next note is one to five semitones below it" {
  next = each(5700, 6200, 6350, 7000, 7100)
  expect follow(rough_end() + perfect(next, 20))[..24] == held(5700, 24)
}

test "a jump stays in its note unless it leads straight into the next" {
  between = each(noise(4), silence(1), silence(60), perfect(5700, 3))
  expect follow(rough_end() + between + perfect(6600, 20))[..24] == held(5700, 24)
}

test "a jump at the very end stays in its note" { expect follow(rough_end()) == held(5700, 24) }

test "a cut's frame that only repeats clearly in the wrong octave doesn't get the cut's pitch" {
  unclear = frame_of([(6900, 201), (5700, 10)])
  found = follow(perfect(5700, 20) + [unclear] + perfect(6900, 4) + perfect(6600, 20))
  expect found[20..25] == held(5700, 1) + held(6900, 4)
}

type Near = Int where 0 <= it <= 24
type FewDips = List<(Near, Aperiodicity)> where 1 <= it.size <= 3
type FewFrames = List<(FewDips, Bool)> where 1 <= it.size <= 5

fn path_cost(trellis: [List<Choice>], path: [Int]) -> Int {
  var total = 0
  for at, position in path {
    choice = trellis[at][position]
    total += choice.cost()
    if at > 0 { total += move_cost(trellis[at - 1][path[at - 1]], choice) }
  }

  total
}

test "no path is cheaper than the one that's found" (drawn: FewFrames) {
  trellis = drawn.map(((dips, follows_rest)) => {
    frame = frame_of(dips.map(((step, aperiodicity)) => (Pitch(5700 + 100 * step), aperiodicity)))
    choices(frame, follows_rest)
  })

  var paths: List<List<Int>> = [[]]
  for options in trellis {
    paths = paths.flat_map(path => List.filled_by(options.size, position => path + [position]))
  }

  expect path_cost(trellis, cheapest_path(trellis))
    == paths.map(path => path_cost(trellis, path)).min()
}

// The rest of these tests go all the way from sound to notes.

test "the last note's echo doesn't drag the next one down to a pitch that they share" {
  var player = played([(73.0, 150), (78.0, 150)])
  var echo = Player()
  echo.rest(150)
  echo.play_shaped(150, sounds.bowed, at => (73.0, 0.45 * (-at / 70.0).exp()))
  player.mix(echo)
  expect heard(player).outline() == "C#5 F#5"
}

test "a leap down to a G string note with a weak fundamental is followed" {
  var player = Player()
  player.play(69.0, 130)
  player.play_shaped(130, [0.15, 1.0, 0.35, 0.4, 0.15], _ => (57.0, 1.0))
  player.play(69.0, 130)
  expect heard(player).outline() == "A4 A3 A4"
}

test "a bright fiddle's ringing body isn't taken for the note" {
  var player = Player()
  player.play_shaped(150, [1.0, 0.7, 0.5, 0.3, 0.2, 0.2, 0.3, 1.0, 6.0, 1.0], _ => (62.0, 1.0))
  expect heard(player).outline() == "D4"
}

test "a note that really is that high keeps its octave" {
  expect heard(played([(93.0, 100), (100.0, 100)])).outline() == "A6 E7"
}

test "a brief note after a rest isn't put in the octave of the note before the rest" {
  (before, brief, after, expected) = each(
    (59.0, 71.0, 76.0, "B3 (B4) E5"),
    (62.0, 81.0, 88.0, "D4 (A5) E6"),
    (62.0, 74.0, 67.0, "D4 (D5) G4"),
  )
  var player = played([(before, 150)])
  player.rest(each(40, 3000))
  player.play(brief, 30)
  player.play(after, 150)
  expect heard(player).outline() == expected
}
