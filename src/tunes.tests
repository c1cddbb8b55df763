// Makes up tunes for generated tests, and says what a listener would write down. It uses none of
// the program's arithmetic.
import random
import ./samples { Rate }
import ./sounds { Player }

pub table Recorder | rate: Rate {
  telephone        | 8000
  old_disk         | 11_025
  dictation        | 16_000
  half_disk        | 22_050
  disk             | 44_100
  studio           | 48_000
}

pub type Tone = bowed | reedy | thin | nasal | mellow

// The strength of each harmonic, beginning with the fundamental.
pub fn Tone.harmonics(self) -> List<F64> {
  match self {
    :bowed => sounds.bowed
    :reedy => [1.0, 0.5, 0.33, 0.25, 0.2, 0.17, 0.14, 0.12]
    :thin => [0.5, 1.0, 0.6, 0.5, 0.2, 0.3]
    :nasal => [0.6, 0.3, 1.0, 0.8, 0.3, 0.2]
    :mellow => [1.0, 0.3, 0.1]
  }
}

pub type FiddleNote = Int where 55 <= it <= 83  // A MIDI number in first position, G3 to B5.

// A slurred step that's under 80 cents may be lost, so a semitone's ornament needs this limit.
pub type FingerCents = Int where -20 <= it <= 20

pub type MainMs = Int where 100 <= it <= 160
pub type OrnamentMs = Int where 30 <= it <= 55
pub type CutRise = Int where 1 <= it <= 5
pub type TapDrop = Int where 1 <= it <= 2

pub type Decoration = plain | cut(CutRise) | tap(TapDrop) | roll(CutRise, TapDrop)

// One note of the tune, which a tap plays twice and a roll three times.
pub data Figure {
  note: FiddleNote,
  cents: FingerCents,
  ms: MainMs,
  decoration: Decoration,
  ornament_ms: OrnamentMs,
  follows_rest: Bool,
}

pub type Figures = List<Figure> where 1 <= it.size <= 4

// Nearer a quarter tone, it's in doubt which semitone the fiddle was tuned from.
pub type FiddleCents = Int where -48 <= it <= 48

pub table OpenString | note: Int {
  g                  | 55
  d                  | 62
  a                  | 69
  e                  | 76
}

pub data Tune {
  figures: Figures,
  last: OpenString,  // It ends on a long open string, without which nobody could tell the tuning.
  fiddle_cents: FiddleCents,
  tone: Tone,
  recorder: Recorder,
}

// The same tune for the same seed, for a test that counts how many come out right.
pub fn Tune.drawn(seed: Int) -> Tune {
  var rng = random.new(seed)
  figures = List.filled_by(3, _ => {
    (rise, drop) = (CutRise(1 + rng.below(5)), TapDrop(1 + rng.below(2)))
    decorations: List<Decoration> = [:plain, :cut(rise), :tap(drop), :roll(rise, drop)]
    Figure {
      note: 55 + rng.below(29),
      cents: rng.below(41) - 20,
      ms: 100 + rng.below(61),
      decoration: decorations[rng.below(decorations.size)],
      ornament_ms: 30 + rng.below(26),
      follows_rest: false,
    }
  })

  Tune {
    figures,
    last: OpenString.all[rng.below(OpenString.all.size)],
    fiddle_cents: rng.below(97) - 48,
    tone: Tone.all[rng.below(Tone.all.size)],
    recorder: :half_disk,
  }
}

// A note as it's played. Its cents are from the fiddle's own tuning.
pub data Stroke { start_ms: Int, end_ms: Int, note: Int, cents: Int, is_ornament: Bool }

const rest_ms = 100

// No finger places an open string. A note beside one stays over a quarter tone from it, or it could
// just as well be that string on a fiddle that's tuned the other way.
fn Figure.placed_cents(self, fiddle_cents: Int) -> Int {
  match OpenString.all.map(open => (open.note - @note).abs()).min() {
    0 => 0
    1 => Int(@cents).clamp(-45 - fiddle_cents, 45 - fiddle_cents)
    else => @cents
  }
}

pub fn Tune.strokes(self) -> List<Stroke> {
  var all = List<Stroke>()
  for figure in @figures {
    // The semitones from the figure's note to each that's played.
    steps: List<Int> = match figure.decoration {
      :plain => [0]
      :cut(rise) => [rise, 0]
      :tap(drop) => [0, -drop, 0]
      :roll(rise, drop) => [0, rise, 0, -drop, 0]
    }

    for at, step in steps {
      ms = if step == 0 { figure.ms } else { figure.ornament_ms }
      cents = if step == 0 { figure.placed_cents(@fiddle_cents) } else { 0 }
      add_stroke(edit all, figure.note + step, cents, ms, at == 0 and figure.follows_rest)
    }
  }

  add_stroke(edit all, @last.note, 0, 300, false)
  all
}

fn add_stroke(edit all: List<Stroke>, note: Int, cents: Int, ms: Int, follows_rest: Bool) {
  var start_ms = if follows_rest { rest_ms } else { 0 }
  if all.last() is some(last) {
    // Slurred, two pitches that are this close may be one note.
    is_repeat = (100 * (note - last.note) + cents - last.cents).abs() < 80
    start_ms = last.end_ms + if follows_rest or is_repeat { rest_ms } else { 0 }
  }

  all.push(Stroke { start_ms, end_ms: start_ms + ms, note, cents, is_ornament: ms <= 55 })
}

pub fn Tune.played(self) -> Player {
  var player = Player(@recorder.rate), now_ms = 0
  for stroke in @strokes() {
    note = F64(stroke.note) + F64(@fiddle_cents + stroke.cents) / 100.0
    player.rest(stroke.start_ms - now_ms)
    player.play_shaped(stroke.end_ms - stroke.start_ms, @tone.harmonics(), _ => (note, 1.0))
    now_ms = stroke.end_ms
  }

  player
}

pub fn Tune.length_ms(self) -> Int { @strokes().last()?.end_ms else panic("a tune has notes") }
