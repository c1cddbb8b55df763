import ./hearing { expect_tune, heard }
import ./slurring { Move, hold, slur }
import ./sounds { Player, hum_volume, played }
import ./transcription { Event }
import ./tunes { Tune }

fn seconds(text: Str) -> Seconds { text.to_float() else panic("that isn't a number") }

expect between(0.0, none, 40) == Part { start: 0, end: 40 }
expect between(0.195, 1e300, 40) == Part { start: 39, end: 40 }
expect between(0.1975, none, 40) fails NoFrames {}

// Up to a day.
type FrameNumber = Int where 1 <= it <= 17_280_000

test "a written time goes to the nearest 5 ms, and a half goes up" (frame: FrameNumber) {
  micros = 5000 * frame + each(-2500, -1, 0, 1, 2499)
  time = seconds("{micros / 1_000_000}.{(micros % 1_000_000).zero_pad(6)}")
  expect between(time, none, 20_000_000).start == frame
  expect between(0.0, time, 20_000_000).end == frame
}

expect between(seconds("0.0725"), none, 40).start == 15

// The rest of these tests go all the way from sound to notes.

test "a note that crosses an edge of the part is listed as far as the edge, and keeps its kind" {
  phrase = played([(69.0, 200), (76.0, 30), (74.0, 200)], 8000)
  expect heard(phrase, 50, 55).timed() == ["A4 50-55 0"]
  expect heard(phrase, 180, 250).outline() == "A4 (E5) D5"
  expect heard(phrase, 210, 220).outline() == "(E5)"
}

test "a slide is still one if the part ends before the note that it reaches" {
  var player = Player(8000)
  slur(edit player, [Move { from: 72.0, to: 74.0, ms: 200 }, hold(74.0, 450)])
  expect heard(player, 0, 60).notes().map(note => note.role) == [:slide]
}

test "a cut keeps its own pitch if the part ends before the note that it leads into" {
  expect heard(played([(62.0, 130), (74.0, 30), (71.0, 200)], 8000), 0, 155).outline() == "D4 (D5)"
}

test "a hum that lasts a second only outside the part isn't a note inside it" {
  var player = Player(8000)
  player.rest(1300)
  player.play(74.0, 200)
  player.rest(250)
  player.add_hum(200.0, hum_volume)
  expect heard(player, 1200, 1750).outline() == "D5"

  pause = heard(player, 100, 400)
  expect pause.reference is none and pause.events == [Event { start: 20, end: 80, note: none }]
}

test "the end of another tune's long last note doesn't set the part's reference" {
  set = played([(69.0, 1000), (73.76, 150), (77.76, 150), (70.76, 150)], 8000)
  expect heard(set).reference == 0

  result = heard(set, 980, 1450)
  expect result.outline() == "A4 D5 F#5 B4" and result.reference == -24
}

test "a part with only an ornament takes its reference from that" {
  phrase = played([(69.0, 200), (76.2, 50), (74.0, 200)], 8000)
  expect heard(phrase, 215, 235).reference == 20
}

// Two tunes, with the fiddle tuned afresh for the second.
data Tape { first: Tune, second: Tune }

fn Tape.played(self) -> Player {
  var player = Tune { ..@first, recorder: :telephone }.played()
  player.rest(100)
  player.append(Tune { ..@second, recorder: :telephone }.played())
  player
}

test "either tune of a tape is written down as it was played, against its own tuning" (tape: Tape) {
  (first_ms, second_ms) = (tape.first.length_ms(), tape.second.length_ms())
  player = tape.played()
  expect_tune(heard(player, 0, first_ms + 50), tape.first)
  expect_tune(heard(player, first_ms + 50, first_ms + 100 + second_ms), tape.second)
}
