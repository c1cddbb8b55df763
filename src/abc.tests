import ./takes

fn written(shorthand: Str, style: Style) -> Text {
  write(Transcription { reference: 0, events: takes.events(shorthand) }, style)
}

// What's under the header, for a jig in G at 100 ms a quaver.
fn jig(shorthand: Str, pickup: Size = 0) -> List<Text> {
  text = written(shorthand, Style { tune_type: :jig, pickup, quaver_ms: 100, key: :g })
  text.lines()[8..].map(line => Text(line))
}

test "a tune has a header, the music and a comment" {
  expect written("-:50 E5:30 C#5@-10:270 -:150 D5:150", Style { tune_type: :slip_jig }) == """
    X:1
    T:Untitled
    R:slip jig
    M:9/8
    L:1/8
    Q:3/8=133
    K:D
    % Reference: A4 = 440.0 Hz (0 cents from 440)
    \{e}c2z d |]
    % 0.050: E5 0, C#5 -10, D5 0

    """
}

test "there's no tune without a main note" {
  expect written(each("-:100", "D5:40", "/D5:90"), Style { tune_type: :reel }) fails NoMainNote {}
}

test "a main note that's 25 cents out is marked once, and so is a roll" {
  expect jig("A4@24:100 A4@-24:100 D5@40:30 A4@25:70 B4@-25:400")[0]
    == `AA{d}"^+25"A "^-25"B3- | B |]`
  expect jig("B4@30:300 D5:30 B4:70 A4:30 B4@-40:70")
    == [`"^+30"~B3- B2 |]`, "% 0.000: B4 +30, D5 0, B4 0, A4 0, B4 -40"]
}

test "grace notes and tied parts count toward accidentals, and a roll's ornaments don't" {
  expect jig("F4:30 F#5:70 F5:600 F#5:100")[0] == "\{=F}^f=f2- =f3- | =f^f |]"
  expect jig("F5:100 F#5:600 F#5:100")[0] == "=f^f2- ^f3- | ff |]"
  expect jig("E5:100 F5:30 E5:70 D5:30 E5:70 F#5:100 F5:30 F#5:30")[0] == "~e3 f\{=f^f} |]"
}

test "a line has four bars besides the pickup, and a comment only if a note is first written there" {
  expect jig("A4:2400") == ["A3- A3- | A3- A3- | A3- A3- | A3- A3 |]", "% 0.000: A4 0"]
  expect jig("A4:2600", pickup: 1)
    == ["A- | A3- A3- | A3- A3- | A3- A3- | A3- A3- |", "% 0.000: A4 0", "A |]"]
  expect jig("A4:2500 B4:30")[2..] == ["A\{B} |]", "% 2.500: B4 0"]
}

test "a stray grace note is listed on the line of its main note, with its own start" {
  expect jig("A4:100 -:400 D5:30 -:1870 B4:100")
    == ["Az2 z3 | z3 z3 | z3 z3 | z3 z3 |", "% 0.000: A4 0", "\{d}B |]", "% 0.500: D5 0, B4 0"]
}
