// These tests take whole phrases from sound to notes. Those on one subject, such as hum or slides,
// are beside the module that deals with it.
import ./hearing { Heard, expect_tune, heard, outline_of }
import ./sounds { Player, played }
import ./tunes { Tune }

test "a roll keeps its cut and its tap, on each string" {
  (main, cut, tap, expected) = each(
    (59.0, 62.0, 57.0, "B3 (D4) B3 (A3) B3"),
    (67.0, 69.0, 66.0, "G4 (A4) G4 (F#4) G4"),
    (71.0, 74.0, 69.0, "B4 (D5) B4 (A4) B4"),
    (79.0, 81.0, 78.0, "G5 (A5) G5 (F#5) G5"),
  )
  expect heard(played([(main, 120), (cut, 25), (main, 100), (tap, 25), (main, 100)])).outline()
    == expected
}

test "a reel's quavers are main notes, even across octave leaps" {
  reel = played([(62.0, 100), (74.0, 100), (62.0, 100), (69.0, 100), (81.0, 100), (57.0, 100)])
  expect heard(reel).outline() == "D4 D5 D4 A4 A5 A3"
}

test "a high fiddle's player is measured against the fiddle" {
  result = heard(played([(69.32, 150), (72.72, 150), (76.32, 150), (78.12, 150)]))
  expect result.reference == 32
  expect result.outline() == "A4 C5 E5 F#5"
  for at, cents in [0, 40, 0, -20] { expect (result.notes()[at].tuning.cents - cents).abs() <= 1 }
}

test "there's no reference if everything is unpitched" {
  expect reference_from([Event { start: 0, end: 9, note: none }]) is none
}

test "a burst of noise and a rest are unpitched, and the notes around them are timed to 10 ms" {
  var player = Player()
  player.play(69.0, 100)
  player.hiss(100)
  player.rest(100)
  player.play(71.0, 100)
  [first, gap, second, ..] = heard(player).events
      .filter(event => event.end - event.start > 2) else {
    panic("there are three long events")
  }

  expect first.note?.tuning.name() == "A4" and second.note?.tuning.name() == "B4"
  expect gap.note is none and 18 <= gap.start <= 20 and 60 <= gap.end <= 62
}

// In thousandths of the fiddle's volume, so they're at least 20 dB and 26 dB below it.
type Hiss = Int where 0 <= it <= 100
type Echo = Int where 0 <= it <= 50

test "any tune is written down as it was played, through hiss" (tune: Tune, hiss: Hiss, seed: u16) {
  var player = tune.played()
  player.add_hiss(F64(hiss) / 1000.0, seed)
  result = heard(player)
  expect_tune(result, tune)

  strokes = tune.strokes()
  for at, event in result.events.filter(event => event.note is not none) {
    expect (5 * event.start - strokes[at].start_ms).abs() <= 25
    expect (5 * event.end - strokes[at].end_ms).abs() <= 25
  }
}

test "any tune is written down as it was played, through a faint echo" (
  tune: Tune,
  hiss: Hiss,
  echo: Echo,
  seed: u16,
) {
  var player = tune.played()
  player.add_echo(F64(echo) / 1000.0, seed)
  player.add_hiss(F64(hiss) / 1000.0, seed)
  expect_tune(heard(player), tune)
}

// In a rest a strong echo is all that sounds, so it may be listed. This leaves that out.
fn heard_while_playing(player: Player, tune: Tune) -> Heard {
  var result = heard(player)
  strokes = tune.strokes()
  result.events.retain(event => {
    strokes.any(stroke => stroke.start_ms <= 5 * (event.start + event.end) / 2 < stroke.end_ms)
  })

  result
}

test "most tunes are written down as they were played, through an echo that's 10 dB down" {
  set_time_limit(120s)
  var right = 0, right_but_for_ornaments = 0
  for seed in 0..100 {
    tune = Tune.drawn(seed)
    var player = tune.played()
    player.add_echo(0.3, seed)
    (found, expected) = (heard_while_playing(player, tune).outline(), outline_of(tune))
    if found == expected { right += 1 }
    if main_names(found) == main_names(expected) { right_but_for_ornaments += 1 }
  }

  expect right >= 90 and right_but_for_ornaments >= 97
}

fn main_names(outline: Str) -> Text { outline.words().filter(name => not name.has('(')).join(" ") }
