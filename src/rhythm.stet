// Guesses the quaver, and how many of them each main note lasts.
import ./melody { Figure }

// `beat` is in quavers. `late_triplet` is how far into a beat a triplet may start, besides at 0.
pub table TuneType | title: Str | beat: Int | beats: Int | late_triplet: Int | is_swung: Bool {
  reel             | "reel"     | 4         | 2          | 2                 | true
  hornpipe         | "hornpipe" | 4         | 2          | 2                 | true
  jig              | "jig"      | 3         | 2          | 1                 | false
  slip_jig         | "slip jig" | 3         | 3          | 1                 | false
}

pub TuneType is Shown {
  fn text(self) -> Text { @title.replace(" ", "-") }
}

pub TuneType is FromText {
  misfit = "must be reel, hornpipe, jig or slip-jig"
  fn read(text: Str) -> TuneType? { TuneType.all.first_where(known => "{known}" == text) }
}

pub fn TuneType.bar(self) -> Int { @beats * @beat }

const min_quaver_ms = 50
const max_quaver_ms = 2000

pub type QuaverMs = Int where min_quaver_ms <= it <= max_quaver_ms

// A main note's time, which runs to the next one's start, and the gap at the end of that time.
pub data Timing { ms: Size, gap_ms: Size }

pub fn timings_of(figures: [Figure]) -> List<Timing> {
  List.filled_by(figures.size, at => {
    figure = figures[at]
    until_ms = figures.get(at + 1)?.start_ms() else figure.end_ms()
    Timing { ms: until_ms - figure.start_ms(), gap_ms: until_ms - figure.end_ms() }
  })
}

pub fn find_quaver(timings: [Timing], tune_type: TuneType) -> QuaverMs {
  require not timings.is_empty()

  // Swing lengthens one quaver of a pair at the other's cost.
  ms = if tune_type.is_swung and timings.size > 1 {
    pairs = List.filled_by(timings.size - 1, at => timings[at].ms + timings[at + 1].ms)
    divide_rounding(lower_median(pairs), 2)
  } else {
    lower_median(timings.map(timing => timing.ms))
  }

  ms.clamp(min_quaver_ms, max_quaver_ms)
}

fn lower_median(values: [Int]) -> Int { values.sorted()[(values.size - 1) / 2] }

// To the nearest whole, halves up.
fn divide_rounding(amount: Int, divisor: Int) -> Int { (2 * amount + divisor) / (2 * divisor) }

pub fn beats_a_minute(tune_type: TuneType, quaver_ms: QuaverMs) -> Int {
  divide_rounding(60_000, tune_type.beat * quaver_ms)
}

// The quavers for which a note sounds, and those of the rest after it.
pub data Length { sounding: Size, resting: Size }

pub fn Timing.length(self, quaver_ms: QuaverMs) -> Length {
  quavers = max(divide_rounding(@ms, quaver_ms), 1)
  resting = min(@gap_ms / quaver_ms, quavers - 1)
  Length { sounding: quavers - resting, resting }
}

// Whether the first three notes of `ahead` are a triplet, if they start `place` quavers into a
// beat.
pub fn is_triplet(ahead: [Timing], place: Int, tune_type: TuneType, quaver_ms: QuaverMs) -> Bool {
  if place != 0 and place != tune_type.late_triplet { return false }
  ms = triplet_ms(ahead, quaver_ms) else return false

  // A jig's beat has room for a triplet and a quaver, in either order.
  yields_to_next = place + 1 == tune_type.late_triplet
    and ahead[0].length(quaver_ms) == Length { sounding: 1, resting: 0 }
    and triplet_ms(ahead[1..], quaver_ms) is some(next_ms)
    and next_ms < ms
  not yields_to_next
}

// The time that the first three take, if that's under 2⅓ quavers.
fn triplet_ms(ahead: [Timing], quaver_ms: QuaverMs) -> Int? {
  [first, second, third, ..] = ahead else return none
  ms = first.ms + second.ms + third.ms
  if 3 * ms < 7 * quaver_ms { ms } else { none }
}
