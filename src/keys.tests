import ./tune_shorthand

fn figures_of(shorthand: Str) -> List<Figure> {
  melody.of(tune_shorthand.events(shorthand)).figures
}

fn quavers(names: Str) -> List<Figure> {
  figures_of(names.words().map(name => "{name}:130").join(" "))
}

fn key_for(names: Str) -> Key { best_for(quavers(names)) }

test key_for {
  "D4 E4 A4"       => :g
  "C#5 D5"         => :d
  "G#4 A4"         => :a
  "F4 G4"          => :c
  "Bb4 F4"         => :f
  "Eb4"            => :b_flat
  "C5 C#5"         => :g
  "C5 C#5 C#6"     => :d
  "F4 F4 F#4 B4"   => :c
  "G#4 G4 C#5 F#4" => :d
}

test "grace notes have no say in the key, and a roll has one" {
  expect best_for(figures_of("C#5:30 B4:130")) == :g
  expect best_for(figures_of("C#5:130 E5:30 C#5:80 B4:30 C#5:80 C5:130")) == :g
}

test "each key has just the notes of its major scale" {
  (key, tonic) = each((Key.g, 7), (Key.d, 2), (Key.a, 9), (Key.c, 0), (Key.f, 5), (Key.b_flat, 10))
  for note in 0..=127 {
    expect key.has(Tuning(100 * note, 0))
      == [0, 2, 4, 5, 7, 9, 11].has((note - tonic).floor_mod(12))
  }
}

fn spelled(key: Key, names: Str) -> Text {
  var speller = Speller(key)
  quavers(names).map(figure => speller.spell(figure.main.tuning)).join(" ")
}

test spelled {
  :c, "B2 G3 C4 B4 C5 B5 C6 C7" => "B,, G, C B c b c' c''"
  :c, "C#4 Eb4 F#4 G#4 Bb4"     => "^C _E ^F ^G _B"
  :a, "C#5 F#5 G#5 Eb5"         => "c f g _e"
  :b_flat, "Bb4 Eb5 G#4"        => "B e ^G"
  :d, "C#5 C5 C5 C#5 C#4 D5"    => "c =c =c ^c ^C d"
  :f, "Bb4 B3 Bb4"              => "B =B, _B"
  :g, "G#4 G5 F#4"              => "^G =g F"
}
