import ./tune_shorthand

// Grace notes are shown in brackets, and a roll by a tilde.
fn grouped(shorthand: Str) -> Text {
  melody = of(tune_shorthand.events(shorthand))
  figures = melody.figures.map(figure => {
    "{names(figure.graces)}{if figure.roll.is_empty() { "" } else { "~" }}{figure.main.tuning.name()}"
  })

  figures.join(" ") + names(melody.last_graces)
}

fn names(graces: [Heard]) -> Text { graces.map(grace => "({grace.tuning.name()})").join("") }

test "a roll counts as one main note, however brief the note is when it comes again" {
  again = each("B4:100", "B4:40", "B4@-20:100", "/B4:100")
  expect grouped("E5:30 B4:160 D5:30 {again} A4:30 {again} C5:130") == "(E5)~B4 C5"
}

test "a roll has no gap over 30 ms" {
  notes: List<Text> = ["B4:160", "D5:30", "B4:70", "A4:30", "B4:100"]
  at = each(1..5)
  (before, after) = (notes[..at].join(" "), notes[at..].join(" "))
  expect grouped("{before} -:30 {after}") == "~B4"
  expect grouped("{before} -:35 {after}") == "B4 (D5)B4 (A4)B4"
}

// Each of these just fails to be a roll.
test grouped {
  "B4:60 D5:30 B4:70 A4:30 B4:100"     => "(B4)(D5)B4 (A4)B4"
  "B4:160 A4:30 B4:70 D5:30 B4:100"    => "B4 (A4)B4 (D5)B4"
  "B4:160 B4@40:30 B4:70 A4:30 B4:100" => "B4 (B4)B4 (A4)B4"
  "B4:160 D5:30 B4:70 B4@-40:30 B4:70" => "B4 (D5)B4 (B4)B4"
  "B4:160 D5:70 B4:70 A4:30 B4:100"    => "B4 D5 B4 (A4)B4"
  "B4:160 D5:30 B4:70 /A4:80 B4:100"   => "B4 (D5)B4 (A4)B4"
  "B4:160 D5:30 C5:70 A4:30 B4:100"    => "B4 (D5)C5 (A4)B4"
  "B4:160 D5:30 B4:70 A4:30 B5:100"    => "B4 (D5)B4 (A4)B5"
  "B4:160 D5:30 B4:70 A4:30"           => "B4 (D5)B4(A4)"
}

test "of two rolls that share a note, the earlier is taken" {
  turn = "D5:30 B4:70 A4:30 B4:100"
  expect grouped("B4:160 {turn} {turn}") == "~B4 (D5)B4 (A4)B4"
}

test "other ornaments and slides go before the next main note, or else after the last" {
  expect grouped("A4:30 -:900 /B4:90 C5:130 D5:30 -:900 E5:130 F5:30 /G5:90")
    == "(A4)(B4)C5 (D5)E5(F5)(G5)"
  expect grouped("-:100 D5:40") == "(D5)"
  expect grouped("-:100") == ""
}

fn extent(shorthand: Str) -> (Int, Int) {
  [figure] = of(tune_shorthand.events(shorthand)).figures else panic("there's one main note")
  (figure.start_ms(), figure.end_ms())
}

test extent {
  "-:100 B4:200 A4:30"                     => (100, 300)
  "A4:30 -:30 D5:30 -:30 B4:200"           => (0, 320)
  "A4:30 -:35 D5:30 -:30 B4:200"           => (65, 325)
  "A4:30 D5:30 -:35 B4:200"                => (95, 295)
  "B4:160 D5:30 B4:70 A4:30 B4:100 -:1000" => (0, 390)
}
