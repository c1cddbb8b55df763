import ./tune_shorthand

// Shows just the lengths, at 150 ms a quaver. A triplet is T, and a last grace note is a dot.
fn laid_out(tune_type: TuneType, pickup: Size, shorthand: Str) -> Text {
  all = lay_out(melody.of(tune_shorthand.events(shorthand)), tune_type, 150, pickup)
  all.map(bar => bar.map(symbol => sketch(symbol)).join("")).join("|")
}

fn sketch(symbol: Symbol) -> Text {
  match symbol {
    :note(_, quavers) | :held(_, quavers) => "{quavers}"
    :tie => "-"
    :rest(quavers) => "z".repeat(quavers)
    :triplet(_, _, _) => "T"
    :space => " "
    :last_graces(graces) => ".".repeat(graces.size)
  }
}

test "notes and rests are split at each beat, and the notes tied" {
  expect laid_out(:reel, 0, "A4:450 B4:1500") == "31- 4-|4- 1"
  expect laid_out(:slip_jig, 0, "A4:600 -:1050 B4:150") == "3- 1zz zzz|zz1"
}

test "a pickup's beats are counted back from its bar line" {
  expect laid_out(:reel, 5, "A4:300 B4:600") == "1- 13-|1"
  expect laid_out(:jig, 3, "A4:450 B4:150") == "3|1"
  expect laid_out(:slip_jig, 8, "A4:150") == "1"
  expect laid_out(:reel, 2, "A4:100 B4:100 C5:100 D5:150") == "T|1"
  expect laid_out(:jig, 1, "A4:100 B4:100 C5:100 D5:100") == "1|T"
}

test "a full last bar takes the last grace notes, and no empty one follows it" {
  expect laid_out(:jig, 0, "A4:900 -:900 D5:30 C5:30") == "3- 3.."
}

test "a gap inside a triplet isn't a rest" {
  tune = melody.of(tune_shorthand.events("A4:70 -:400 B4:70 C5:70 D5:300"))
  expect lay_out(tune, :reel, 300, 0)[0].map(symbol => sketch(symbol)).join("") == "T1"
}
