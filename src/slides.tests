// These tests go all the way from sound to notes.
import ./hearing { heard }
import ./repeating { BowChange, repeated }
import ./slurring { Move, SlideShape, VibratoCents, Wave, hold, slur, slurred }
import ./sounds { Player, played }
import ./tunes

test "a slow slide of a tone isn't a main note of its own" {
  (from, ms) = (each(76.0, 80.0), each(150, 300))
  var player = Player()
  slur(edit player, [Move { from, to: 78.0, ms }, hold(78.0, 700 - ms)])
  notes = heard(player).notes()
  expect notes.map(note => note.role) == [:slide, :main]
  expect notes[1].tuning.name() == "F#5" and notes[1].tuning.cents == 0
}

type SlideNote = Int where 59 <= it <= 83
type SlideCents = Int where 150 <= it <= 400
type SlideMs = Int where 80 <= it <= 400

test "the only main note in a slide of any shape is the one that it reaches" (
  note: SlideNote,
  cents: SlideCents,
  ms: SlideMs,
  shape: SlideShape,
  is_upward: Bool,
) {
  var player = Player()
  to = F64(note)
  from = to + F64(if is_upward { -cents } else { cents }) / 100.0
  slur(edit player, [Move { from, to, ms, shape }, hold(to, 450)])
  mains = heard(player).notes().filter(found => found.role is :main)
  expect mains.size == 1 and (mains[0].tuning.measured - 100 * note).abs() <= 2
}

test "a slide that starts gently isn't taken for an open string" {
  var player = played([(71.0, 300)])
  player.rest(100)
  slur(edit player, [Move { from: 76.0, to: 78.0, ms: 250, shape: :eased }, hold(78.0, 450)])
  result = heard(player)
  expect result.notes().map(note => note.role) == [:main, :slide, :main]
  expect result.reference == 0
}

test "a stroke with a vibrato isn't a slide because a sudden stop bends its last frames" {
  dip = BowChange { decibels: 14, fade_ms: 76, ring_ms: 19, swell_ms: 20 }
  expect heard(repeated(64, 2, dip, :mellow, 28)).notes().map(note => note.role) == [:main, :main]
}

test "a note that's held before it slides away is still a main note" {
  var player = Player()
  slur(edit player, [hold(76.0, 200), Move { from: 76.0, to: 78.0, ms: 100 }, hold(78.0, 200)])
  mains = heard(player).notes().filter(note => note.role is :main)
  expect mains.map(note => note.tuning.name()) == ["E5", "F#5"]
}

type SlightCents = Int where 0 <= it <= 15
type QuickSlideMs = Int where 30 <= it <= 300

// A slide of a tone.
data Glide { ms: QuickSlideMs, shape: SlideShape, is_upward: Bool }

// The glide, and 300 ms of the note that it arrives at.
fn Glide.moves_from(self, note: Int) -> List<Move> {
  to = F64(if @is_upward { note + 2 } else { note - 2 })
  [Move { from: F64(note), to, ms: @ms, shape: @shape }, hold(to, 300)]
}

test "with a slight vibrato, a slide of a tone gives no main note before the one it arrives at" (
  note: SlideNote,
  glide: Glide,
  vibrato: SlightCents,
  wave: Wave,
  follows_note: Bool,
) {
  for (ms, cents) in [(glide.ms, vibrato), (300, 15)] {
    var moves = Glide { ..glide, ms }.moves_from(note)
    arrival = moves[1].to
    if follows_note { moves.insert(0, hold(F64(note + 5), 200)) }
    mains = heard(slurred(moves, cents, wave)).main_pitches()
    expect mains.size == if follows_note { 2 } else { 1 }
    expect (F64(mains[mains.size - 1]) - 100.0 * arrival).abs() <= 17.0
  }
}

test "a slide that a slow vibrato all but stills for 110 ms isn't a held quaver" {
  glide = Glide { ms: 296, shape: :hastening, is_upward: false }
  player = slurred(glide.moves_from(75), 12, Wave { hertz: 5.0, phase: 232 })
  expect heard(player).notes().map(note => note.role) == [:slide, :main]
}

// Whether a note that's held for that long before the glide is a main note.
fn stays_main(note: Int, ms: Int, glide: Glide, vibrato: Int, wave: Wave) -> Bool {
  var moves = glide.moves_from(note)
  moves.insert(0, hold(F64(note), ms))
  heard(slurred(moves, vibrato, wave)).notes()[0].role is :main
}

test "a note is main if it's held for 250 ms before it glides on, or for 130 with no vibrato" (
  note: SlideNote,
  glide: Glide,
  vibrato: VibratoCents,
  wave: Wave,
) {
  expect stays_main(note, 250, glide, vibrato, wave)
  expect stays_main(note, 130, glide, 0, wave)
}

test "most quavers with a vibrato stay main notes, though they glide on" {
  var kept = 0
  for at in 0..100 {
    glide = Glide { ms: 50 + 50 * (at % 5), shape: SlideShape.all[at % 4], is_upward: at % 3 == 0 }
    if stays_main(74, 130, glide, 15, Wave { phase: 18 * (at / 5) }) { kept += 1 }
  }

  expect kept >= 70
}

type LeadInCents = Int where 50 <= it <= 200
type LeadInMs = Int where 50 <= it <= 300
type HoldMs = Int where 100 <= it <= 200

test "a note that's slid into is tuned as it's held, and so is the fiddle" (
  note: SlideNote,
  placed: tunes.FingerCents,
  cents: LeadInCents,
  is_upward: Bool,
  shape: SlideShape,
  slide_ms: LeadInMs,
  hold_ms: HoldMs,
) {
  pitch = 100 * note + placed
  to = F64(pitch) / 100.0
  from = to + F64(if is_upward { -cents } else { cents }) / 100.0
  result = heard(slurred([Move { from, to, ms: slide_ms, shape }, hold(to, hold_ms)]))
  mains = result.main_pitches()
  expect mains.size == 1 and (mains[0] - pitch).abs() <= 2
  expect result.reference == mains[0] - 100 * note
}

test "a slid note keeps its held tuning when it falls away, or a part has only its slide" {
  moves = [
    Move { from: 77.0, to: 78.0, ms: 250 },
    hold(78.0, 150),
    Move { from: 78.0, to: 77.3, ms: 150 },
  ]
  player = slurred(moves)
  expect heard(player).main_pitches() == [7800]
  expect heard(player, 60, 120).timed() == ["F#5 60-120 0"]
}

test "a slide counts toward the tuning if it's narrow, or the note isn't held after it" {
  (from, hold_ms, expected) = each((77.62, 150, 7793), (77.0, 50, 7761))
  player = slurred([Move { from, to: 78.0, ms: 250 }, hold(78.0, hold_ms)])
  expect heard(player).main_pitches() == [expected]
}

test "one swing of a slight vibrato isn't taken for the part that's held" (
  vibrato: SlightCents,
  wave: Wave,
) {
  player = slurred([Move { from: 77.0, to: 78.0, ms: 80 }, hold(78.0, 800)], vibrato, wave)
  [pitch] = heard(player).main_pitches() else panic("there's one main note")
  expect (pitch - 7800).abs() <= 5
}

test "a slide that a vibrato stalls part of the way isn't tuned by that" {
  slide = Move { from: 77.0, to: 78.0, ms: 300, shape: each(SlideShape.all) }
  player = slurred([slide, hold(78.0, 300)], 15, Wave { phase: 30 * each(0..12) })
  mains = heard(player).main_pitches()
  expect (mains[mains.size - 1] - 7800).abs() <= 20
}

test "a note that's held and then drifts isn't tuned by where it ends" {
  player = slurred([hold(72.0, 300), Move { from: 72.0, to: 72.5, ms: 50 }, hold(72.5, 120)])
  expect heard(player).main_pitches() == [7200]
}
