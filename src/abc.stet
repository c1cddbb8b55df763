// Writes the report's notes down in ABC notation.
import ./bars { Bar, Symbol }
import ./keys { Key, Speller }
import ./melody { Figure, Heard }
import ./report
import ./rhythm { QuaverMs, TuneType }
import ./transcription { Transcription }

pub data Style {
  tune_type: TuneType,
  pickup: Size = 0,
  quaver_ms: QuaverMs? = none,  // If it's none, it's found from the notes, and so is the key.
  key: Key? = none,
}

pub type NoMainNote {}

const bars_a_line = 4

// A main note that's this far out is marked with its cents.
const marked_cents = 25

pub fn write(found: Transcription, style: Style) -> Text {
  tune = melody.of(found.events)
  if tune.figures.is_empty() { fail NoMainNote {} }

  tune_type = style.tune_type
  quaver_ms = style.quaver_ms else rhythm.find_quaver(rhythm.timings_of(tune.figures), tune_type)
  key = style.key else keys.best_for(tune.figures)
  all = bars.lay_out(tune, tune_type, quaver_ms, style.pickup)

  var out = header(tune_type, quaver_ms, key) + "% " + report.reference_line(found.reference)
  var start = 0
  while start < all.size {
    has_pickup = start == 0 and style.pickup > 0
    line = all[start..].first_items(if has_pickup { bars_a_line + 1 } else { bars_a_line })
    start += line.size
    out.add(line.map(bar => bar_text(bar, key)).join(" | "))
    out.add(if start == all.size { " |]\n" } else { " |\n" })
    out.add(comment_under(line))
  }

  out
}

fn header(tune_type: TuneType, quaver_ms: QuaverMs, key: Key) -> Text {
  (meter, beat) = match tune_type {
    :reel | :hornpipe => ("4/4", "1/2")
    :jig => ("6/8", "3/8")
    :slip_jig => ("9/8", "3/8")
  }

  """
    X:1
    T:Untitled
    R:{tune_type.title}
    M:{meter}
    L:1/8
    Q:{beat}={rhythm.beats_a_minute(tune_type, quaver_ms)}
    K:{key.title}

    """
}

fn bar_text(bar: Bar, key: Key) -> Text {
  var speller = Speller(key), out = ""
  for symbol in bar { out.add(symbol_text(symbol, edit speller)) }
  out
}

fn symbol_text(symbol: Symbol, edit speller: Speller) -> Text {
  match symbol {
    :note(figure, quavers) => figure_text(figure, edit speller) + length_text(quavers)
    :tie => "-"
    :held(tuning, quavers) => speller.spell(tuning) + length_text(quavers)
    :rest(quavers) => "z" + length_text(quavers)
    :triplet(first, second, third) =>
      "(3" + [first, second, third].map(figure => figure_text(figure, edit speller)).join("")
    :space => " "
    :last_graces(graces) => graces_text(graces, edit speller)
  }
}

fn figure_text(figure: Figure, edit speller: Speller) -> Text {
  tuning = figure.main.tuning
  var out = graces_text(figure.graces, edit speller)
  if tuning.cents.abs() >= marked_cents { out.add("\"^{report.signed(tuning.cents)}\"") }
  if not figure.roll.is_empty() { out.add("~") }
  out + speller.spell(tuning)
}

fn graces_text(graces: [Heard], edit speller: Speller) -> Text {
  if graces.is_empty() { return "" }
  "\{" + graces.map(grace => speller.spell(grace.tuning)).join("") + "}"
}

fn length_text(quavers: Int) -> Text {
  if quavers == 1 { "" } else { "{quavers}" }
}

// It keeps each note's tuning beside its name, which the music alone doesn't.
fn comment_under(line: [Bar]) -> Text {
  notes = line.flat_map(bar => bar.flat_map(symbol => symbol.notes()))
  first = notes.first() else return ""
  listed = notes.map(note => "{note.tuning.name()} {report.signed(note.tuning.cents)}")
  "% {report.seconds_text(first.start)}: {listed.join(", ")}\n"
}
