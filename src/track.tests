import ./yin { Aperiodicity }

fn frame_of(dips: [(Pitch, Aperiodicity)]) -> Frame {
  Frame { dips: dips.map(((pitch, aperiodicity)) => Dip { pitch, aperiodicity }), power: 1.0 }
}

// A clean note, which repeats just as well an octave down.
fn clean(pitch: Pitch, count: Size) -> List<Frame> {
  List.filled(count, frame_of([(pitch, 10), (pitch - 1200, 10)]))
}

fn held(pitch: Pitch?, count: Size) -> List<Pitch?> { List.filled(count, pitch) }

test "a clean note gets its own octave" { expect follow(clean(7600, 5)) == held(7600, 5) }

test "50 ms of roughness doesn't move a note down or up an octave" {
  rough = each(
    frame_of([(6900, 190), (5700, 0)]),
    frame_of([(8100, 15), (6900, 10), (6198, 15), (5700, 10)]),
  )
  expect follow(clean(6900, 20) + List.filled(10, rough) + clean(6900, 20)) == held(6900, 50)
}

test "a frame that only repeats clearly in the wrong octave gets no pitch" {
  rough = each(frame_of([(6900, 350), (5700, 20)]), frame_of([(5700, 20)]))
  expect follow(clean(6900, 20) + List.filled(2, rough) + clean(6900, 20))
    == held(6900, 20) + held(none, 2) + held(6900, 20)
}

test "a slip isn't taken just because there's a gap on each side of it" {
  gap = List.filled(3, frame_of([]))
  slip = List.filled(6, frame_of([(8100, 10), (6900, 10)]))
  expect follow(clean(6900, 20) + gap + slip + gap + clean(6900, 20))
    == held(6900, 20) + held(none, 3) + held(6900, 6) + held(none, 3) + held(6900, 20)
}

test "a quaver an octave away is followed" {
  expect follow(clean(6900, 20) + clean(8100, 16) + clean(6900, 20))
    == held(6900, 20) + held(8100, 16) + held(6900, 20)
}

test "a cut of three frames is followed" {
  cut = each(7000, 7100, 7400, 7600)
  expect follow(clean(6900, 20) + clean(cut, 3) + clean(6900, 20))
    == held(6900, 20) + held(cut, 3) + held(6900, 20)
}

test "a gap in a note isn't filled in" {
  gap = each(frame_of([]), frame_of([(6900, 201)]))
  expect follow(clean(6900, 9) + [gap] + clean(6900, 9))
    == held(6900, 9) + held(none, 1) + held(6900, 9)
}

expect follow([]) == []

type Near = Int where 0 <= it <= 24
type FewDips = List<(Near, Aperiodicity)> where 1 <= it.size <= 3
type FewFrames = List<FewDips> where 1 <= it.size <= 5

fn path_cost(trellis: [List<Choice>], path: [Int]) -> Int {
  var total = 0
  for at, position in path {
    choice = trellis[at][position]
    total += choice.cost
    if at > 0 {
      total += move_cost(trellis[at - 1][path[at - 1]].dip, choice.dip)
    }
  }

  total
}

test "no path is cheaper than the one that's found" (drawn: FewFrames) {
  trellis = drawn.map(dips => {
    choices(frame_of(dips.map(((step, aperiodicity)) => (Pitch(5700 + 100 * step), aperiodicity))))
  })

  var paths: List<List<Int>> = [[]]
  for options in trellis {
    paths = paths.flat_map(path => List.filled_by(options.size, position => path + [position]))
  }

  expect path_cost(trellis, cheapest_path(trellis))
    == paths.map(path => path_cost(trellis, path)).min()
}
