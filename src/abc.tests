import random
import ./abc_reader { Reach }
import ./listings
import ./notes { Note, Role }
import ./plain_abc
import ./transcription { Event }
import ./tune_shorthand
import ./tuning { Tuning }

fn written(shorthand: Str, style: Style) -> Text {
  write(Transcription { reference: 0, events: tune_shorthand.events(shorthand) }, style)
}

// What's under the header, for a jig in G at 100 ms a quaver.
fn jig(shorthand: Str, pickup: Size = 0) -> List<Text> {
  text = written(shorthand, Style { tune_type: :jig, pickup, quaver_ms: 100, key: :g })
  text.lines()[8..].map(line => Text(line))
}

test "a tune has a header, the music and a comment" {
  expect written("-:50 E5:30 C#5@-10:270 -:150 D5:150", Style { tune_type: :slip_jig }) == """
    X:1
    T:Untitled
    R:slip jig
    M:9/8
    L:1/8
    Q:3/8=133
    K:D
    % Reference: A4 = 440.0 Hz (0 cents from 440)
    \{e}c2z d |]
    % 0.050: E5 0, C#5 -10, D5 0

    """
}

test "there's no tune without a main note" {
  expect written(each("-:100", "D5:40", "/D5:90"), Style { tune_type: :reel }) fails NoMainNote {}
}

test "a main note that's 25 cents out is marked once, and so is a roll" {
  expect jig("A4@24:100 A4@-24:100 D5@40:30 A4@25:70 B4@-25:400")[0]
    == `AA{d}"^+25"A "^-25"B3- | B |]`
  expect jig("B4@30:300 D5:30 B4:70 A4:30 B4@-40:70")
    == [`"^+30"~B3- B2 |]`, "% 0.000: B4 +30, D5 0, B4 0, A4 0, B4 -40"]
}

test "grace notes and tied parts count toward accidentals, and a roll's ornaments don't" {
  expect jig("F4:30 F#5:70 F5:600 F#5:100")[0] == "\{=F}^f=f2- =f3- | =f^f |]"
  expect jig("F5:100 F#5:600 F#5:100")[0] == "=f^f2- ^f3- | ff |]"
  expect jig("E5:100 F5:30 E5:70 D5:30 E5:70 F#5:100 F5:30 F#5:30")[0] == "~e3 f\{=f^f} |]"
}

test "a line has four bars besides the pickup, and a comment only if a note is first written there" {
  expect jig("A4:2400") == ["A3- A3- | A3- A3- | A3- A3- | A3- A3 |]", "% 0.000: A4 0"]
  expect jig("A4:2600", pickup: 1)
    == ["A- | A3- A3- | A3- A3- | A3- A3- | A3- A3- |", "% 0.000: A4 0", "A |]"]
  expect jig("A4:2500 B4:30")[2..] == ["A\{B} |]", "% 2.500: B4 0"]
}

test "a stray grace note is listed on the line of its main note, with its own start" {
  expect jig("A4:100 -:400 D5:30 -:1870 B4:100")
    == ["Az2 z3 | z3 z3 | z3 z3 | z3 z3 |", "% 0.000: A4 0", "\{d}B |]", "% 0.500: D5 0, B4 0"]
}

// A report that's thick with rolls, near rolls, triplets and gaps on each side of 30 ms. Each has
// its own pace and range, from a few neighboring notes to all of MIDI's.
fn drawn_report(seed: u32, figure_count: Size) -> Transcription {
  var rng = random.new(seed), events = List<Event>()
  pace = [4, 12, 26, 26, 60, 500][rng.below(6)]
  (lowest, range) = [(69, 5), (55, 30), (2, 123)][rng.below(3)]
  for count in 0..figure_count {
    note = lowest + rng.below(range)
    steps: List<Int> = if rng.below(4) == 0 { [0, 1, 0, -1, 0] } else { [0] }
    for step in steps {
      is_odd = count > 0 and rng.below(6) == 0
      usual: Role = if step == 0 { :main } else { :ornament }
      role = if is_odd { Role.all[rng.below(3)] } else { usual }
      gap = if rng.below(6) == 0 { [6, 7, pace, 3 * pace][rng.below(4)] } else { 0 }
      length = if role is :main { pace * [2, 3, 3, 4, 4, 4, 5, 8, 30][rng.below(9)] / 4 } else { 6 }
      cents = [0, 0, 24, -24, 25, -25][rng.below(6)]
      measured = 100 * (note + if is_odd { rng.below(3) - 1 } else { step }) + cents

      end = events.last()?.end else 0
      if gap > 0 {
        events.push(Event { start: end, end: end + gap, note: none })
      }

      events.push(Event {
        start: end + gap,
        end: end + gap + length,
        note: Note { tuning: Tuning(measured, 0), role },
      })
    }
  }

  Transcription { reference: 0, events }
}

type FigureCount = Int where 1 <= it <= 60

fn with_fitting_pickup(style: Style) -> Style {
  Style { ..style, pickup: style.pickup % style.tune_type.bar() }
}

test "read by ABC's rules, any tune has just the report's notes, and full bars" (
  seed: u32,
  figure_count: FigureCount,
  drawn: Style,
  reach: Reach,
) {
  (found, style) = (drawn_report(seed, figure_count), with_fitting_pickup(drawn))
  sheet = abc_reader.read(write(found, style), reach)
  rows = listings.read(report.full(found)).rows.filter(row => row.note is not none)
  printed = rows.filter_map(row => row.note)

  var at = 0
  for note in sheet.notes {
    expect printed[at].number == note.pitch and note.is_grace == (rows[at].kind != "main")
    if note.is_rolled {
      turns = printed[at..at + 5].map(played => (played.number - note.pitch).sign())
      expect turns == [0, 1, 0, -1, 0]
    }

    at += if note.is_rolled { 5 } else { 1 }
  }

  expect at == printed.size
  expect sheet.listed.map(entry => {
    (name, cents) = entry.cut(' ')
    (listings.note_number(name), cents?.to_int() else panic("those aren't cents"))
  }) == printed.map(note => (note.number, note.cents))

  for index, thirds in sheet.bars {
    full = if index == 0 and style.pickup > 0 { 3 * style.pickup } else { sheet.full_bar }
    expect thirds == full or (index == sheet.bars.size - 1 and 0 < thirds < full)
  }
}

test "any tune is written just as the plain model writes it" (
  seed: u32,
  figure_count: FigureCount,
  drawn: Style,
) {
  found = drawn_report(seed, figure_count)
  style = with_fitting_pickup(Style { ..drawn, quaver_ms: each(drawn.quaver_ms, none, 130) })
  text = write(found, style)
  lines = text.lines().map(line => Text(line))
  expect lines[5..7] + lines[8..] == plain_abc.write(
    report.full(found),
    style.tune_type.name,
    style.pickup,
    style.quaver_ms,
    style.key?.title,
  )
}
