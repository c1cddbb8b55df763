// Lays a melody out in beats and bars.
import ./melody { Figure, Heard, Melody }
import ./rhythm { QuaverMs, TuneType }
import ./tuning { Tuning }

pub type Symbol =
  | note(Figure, quavers: Size)  // A main note, as far as the end of its beat.
  | tie
  | held(Tuning, quavers: Size)  // The part of it that's in a later beat.
  | rest(quavers: Size)
  | triplet(Figure, Figure, Figure)
  | space  // It parts two beats.
  | last_graces(List<Heard>)

pub type Bar = List<Symbol>

pub fn Symbol.quavers(self) -> Int {
  match self {
    :note(_, quavers) | :held(_, quavers) | :rest(quavers) => quavers
    :triplet(_, _, _) => 2
    :tie | :space | :last_graces(_) => 0
  }
}

// The report's notes that are first written here.
spec fn Symbol.stands_for(self) -> [Heard] {
  match self {
    :note(figure, _) => figure.stands_for()
    :triplet(first, second, third) => first.stands_for() + second.stands_for() + third.stands_for()
    :last_graces(graces) => graces
    :tie | :held(_, _) | :rest(_) | :space => []
  }
}

spec fn notes_in(all: [Bar]) -> [Heard] {
  all.flat_map(bar => bar.flat_map(symbol => symbol.stands_for()))
}

spec fn length_of(bar: [Symbol]) -> Int { bar.sum(symbol => symbol.quavers()) }

// The quavers that fill the bar at that position.
spec fn full_length(at: Int, tune_type: TuneType, pickup: Int) -> Int {
  if at == 0 and pickup > 0 { return pickup }
  match tune_type {
    :reel | :hornpipe => 8
    :jig => 6
    :slip_jig => 9
  }
}

pub fn Symbol.notes(self) -> List<Heard> {
  claim result == @stands_for()

  match self {
    :note(figure, _) => figure.notes()
    :triplet(first, second, third) => first.notes() + second.notes() + third.notes()
    :last_graces(graces) => graces
    :tie | :held(_, _) | :rest(_) | :space => []
  }
}

// If there's a pickup, it's the first bar.
pub fn lay_out(tune: Melody, tune_type: TuneType, quaver_ms: QuaverMs, pickup: Size) -> List<Bar> {
  require pickup < tune_type.bar()

  // Each of the melody's notes is written once, in order.
  claim notes_in(result) == tune.stands_for()

  // Every bar but the last is exactly full, and that one isn't overfull.
  claim every at, bar in result {
    full = full_length(at, tune_type, pickup)
    if at < result.size - 1 { length_of(bar) == full } else { length_of(bar) <= full }
  }

  figures = tune.figures
  timings = rhythm.timings_of(figures)
  room = if pickup > 0 { pickup } else { tune_type.bar() }
  var staff = Staff { tune_type, pickup: proof_only(pickup), room }, at = 0
  while at < figures.size {
    invariant staff.notes() == figures[..at].flat_map(figure => figure.stands_for())

    place = tune_type.beat - staff.room_in_beat()
    if rhythm.is_triplet(timings[at..], place, tune_type, quaver_ms) {
      staff.add(:triplet(figures[at], figures[at + 1], figures[at + 2]))
      at += 3
    } else {
      length = timings[at].length(quaver_ms)
      staff.add_note(figures[at], length.sounding)
      staff.add_rest(length.resting)
      at += 1
    }
  }

  staff.bar.push(:last_graces(tune.last_graces))
  staff.closed + [staff.bar]
}

// The last bar stays open when it's full, since a tie or the last grace notes may still go in it.
type Staff {
  tune_type: TuneType,
  pickup: ProofOnly<Size>,
  closed: List<Bar> = [],
  bar: Bar = [],
  room: Size,  // The quavers that are left in `bar`.
}
  claim every at, bar in @closed { length_of(bar) == full_length(at, @tune_type, @pickup) }
  claim length_of(@bar) + @room == full_length(@closed.size, @tune_type, @pickup)

spec fn Staff.notes(self) -> [Heard] {
  notes_in(@closed) + @bar.flat_map(symbol => symbol.stands_for())
}

// The most quavers that the next symbol can have.
fn Staff.room_in_beat(self) -> Int { (@room - 1).floor_mod(@tune_type.beat) + 1 }

fn Staff.add(edit self, take symbol: Symbol) {
  require symbol.quavers() <= @room_in_beat()
  claim @notes() == (old self).notes() + symbol.stands_for()

  if @room == 0 {
    @closed.push(replace(edit @bar, []))
    @room = @tune_type.bar()
  } else if @room_in_beat() == @tune_type.beat and not @bar.is_empty() {
    @bar.push(:space)
  }

  @room -= symbol.quavers()
  @bar.push(symbol)
}

fn Staff.add_note(edit self, figure: Figure, quavers: Size) {
  claim @notes() == (old self).notes() + figure.stands_for()

  first = min(quavers, @room_in_beat())
  @add(:note(figure, first))
  var left = quavers - first
  while left > 0 {
    part = min(left, @room_in_beat())
    @bar.push(:tie)
    @add(:held(figure.main.tuning, part))
    left -= part
  }
}

fn Staff.add_rest(edit self, quavers: Size) {
  claim @notes() == (old self).notes()

  var left = quavers
  while left > 0 {
    part = min(left, @room_in_beat())
    @add(:rest(part))
    left -= part
  }
}
