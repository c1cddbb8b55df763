// Lays a melody out in beats and bars.
import ./melody { Figure, Heard, Melody }
import ./rhythm { Length, QuaverMs, TuneType }
import ./tuning { Tuning }

pub type Symbol =
  | note(Figure, quavers: Size)  // A main note, as far as the end of its beat.
  | tie
  | held(Tuning, quavers: Size)  // The part of it that's in a later beat.
  | rest(quavers: Size)
  | triplet(Figure, Figure, Figure)
  | space  // It parts two beats.
  | last_graces(List<Heard>)

pub type Bar = List<Symbol>

pub fn Symbol.quavers(self) -> Int {
  match self {
    :note(_, quavers) | :held(_, quavers) | :rest(quavers) => quavers
    :triplet(_, _, _) => 2
    :tie | :space | :last_graces(_) => 0
  }
}

// The report's notes that are first written here.
pub fn Symbol.notes(self) -> List<Heard> {
  match self {
    :note(figure, _) => figure.notes()
    :triplet(first, second, third) => first.notes() + second.notes() + third.notes()
    :last_graces(graces) => graces
    :tie | :held(_, _) | :rest(_) | :space => []
  }
}

// If there's a pickup, it's the first bar.
pub fn lay_out(tune: Melody, tune_type: TuneType, quaver_ms: QuaverMs, pickup: Size) -> List<Bar> {
  require pickup < tune_type.bar()

  figures = tune.figures
  timings = rhythm.timings_of(figures)
  var staff = Staff { tune_type, room: if pickup > 0 { pickup } else { tune_type.bar() } }, at = 0
  while at < figures.size {
    place = tune_type.beat - staff.room_in_beat()
    if rhythm.is_triplet(timings[at..], place, tune_type, quaver_ms) {
      staff.add(:triplet(figures[at], figures[at + 1], figures[at + 2]))
      at += 3
    } else {
      length = timings[at].length(quaver_ms)
      staff.add_note(figures[at], length.sounding)
      staff.add_rest(length.resting)
      at += 1
    }
  }

  staff.bar.push(:last_graces(tune.last_graces))
  staff.closed + [staff.bar]
}

// The last bar stays open when it's full, since a tie or the last grace notes may still go in it.
type Staff {
  tune_type: TuneType,
  closed: List<Bar> = [],
  bar: Bar = [],
  room: Size,  // The quavers that are left in `bar`.
}

// The most quavers that the next symbol can have.
fn Staff.room_in_beat(self) -> Int { (@room - 1).floor_mod(@tune_type.beat) + 1 }

fn Staff.add(edit self, take symbol: Symbol) {
  require symbol.quavers() <= @room_in_beat()

  if @room == 0 {
    @closed.push(replace(edit @bar, []))
    @room = @tune_type.bar()
  } else if @room_in_beat() == @tune_type.beat and not @bar.is_empty() {
    @bar.push(:space)
  }

  @room -= symbol.quavers()
  @bar.push(symbol)
}

fn Staff.add_note(edit self, figure: Figure, quavers: Size) {
  first = min(quavers, @room_in_beat())
  @add(:note(figure, first))
  var left = quavers - first
  while left > 0 {
    part = min(left, @room_in_beat())
    @bar.push(:tie)
    @add(:held(figure.main.tuning, part))
    left -= part
  }
}

fn Staff.add_rest(edit self, quavers: Size) {
  var left = quavers
  while left > 0 {
    part = min(left, @room_in_beat())
    @add(:rest(part))
    left -= part
  }
}
