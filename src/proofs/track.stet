// Why the search finds the cheapest path.
part of track

spec fn total_via(from: Int, previous: [Choice], reached: [Arrival], choice: Choice) -> Int {
  if not (0 <= from < previous.size and from < reached.size) { return 0 }
  reached[from].total + move_cost(previous[from], choice) + choice.cost()
}

spec fn is_best(arrival: Arrival, previous: [Choice], reached: [Arrival], choice: Choice) -> Bool {
  0 <= arrival.from < previous.size
    and arrival.total == total_via(arrival.from, previous, reached, choice)
    and every from in 0..previous.size {
      arrival.total <= total_via(from, previous, reached, choice)
    }
}

spec fn are_best(trellis: [List<Choice>], arrivals: [List<Arrival>]) -> Bool {
  arrivals.size <= trellis.size and every at, reached in arrivals {
    reached.size == trellis[at].size and every position, arrival in reached {
      if at == 0 {
        arrival.total == trellis[0][position].cost()
      } else {
        is_best(arrival, trellis[at - 1], arrivals[at - 1], trellis[at][position])
      }
    }
  }
}

proof fn no_path_beats_its_arrival(
  trellis: [List<Choice>],
  arrivals: [List<Arrival>],
  path: [Int],
  count: Int,
) {
  require are_best(trellis, arrivals), is_path(trellis, path), 1 <= count <= arrivals.size

  claim arrivals[count - 1][path[count - 1]].total <= cost_up_to(trellis, path, count)

  if count > 1 {
    no_path_beats_its_arrival(trellis, arrivals, path, count - 1)
  }
}

proof fn traced_path_costs_its_total(
  trellis: [List<Choice>],
  arrivals: [List<Arrival>],
  path: [Int],
  count: Int,
) {
  require are_best(trellis, arrivals), is_path(trellis, path), 1 <= count <= arrivals.size
  require every at in 1..count { path[at - 1] == arrivals[at][path[at]].from }

  claim arrivals[count - 1][path[count - 1]].total == cost_up_to(trellis, path, count)

  if count > 1 {
    traced_path_costs_its_total(trellis, arrivals, path, count - 1)
  }
}
