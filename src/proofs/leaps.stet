// Why the cheapest path follows a pitch that's held. If it left the favorite there, the path that's
// the same but for staying on it would be cheaper.
part of track

spec fn are_choices_in(frame: Frame, options: [Choice]) -> Bool {
  not frame.dips.is_empty()
    and options.size == frame.dips.size + 1
    and every position, choice in options {
      choice.favorite == favorite_of(frame.dips) and choice.dip == frame.dips.get(position)
    }
}

// The frame's place in the trellis, which has only the frames that repeat.
spec fn step_of(frames: [Frame], at: Int) -> Int {
  claim result >= 0

  if at <= 0 or at > frames.size { return 0 }
  step_of(frames, at - 1) + if frames[at - 1].repeats_clearly() { 1 } else { 0 }
}

spec fn lists_repeating(frames: [Frame], count: Int, repeating: [Int]) -> Bool {
  0 <= count <= frames.size
    and repeating.size == step_of(frames, count)
    and (every step, at in repeating { 0 <= at < count and step_of(frames, at) == step })
    and every at in 0..count {
      if frames[at].repeats_clearly() { repeating.get(step_of(frames, at)) == at }
    }
}

proof fn repeating_frames_are_in_order(frames: [Frame], count: Int, repeating: [Int]) {
  require 0 <= count <= frames.size
  require repeating == range_list(0, count).filter(at => frames[at].has_clear_dip())

  claim lists_repeating(frames, count, repeating)

  if count > 0 {
    earlier = range_list(0, count - 1).filter(at => frames[at].has_clear_dip())
    repeating_frames_are_in_order(frames, count - 1, earlier)
  }
}

proof fn plain_frame_is_on_the_path(
  frames: [Frame],
  repeating: [Int],
  trellis: [List<Choice>],
  path: [Int],
  at: Int,
) {
  require lists_repeating(frames, frames.size, repeating), trellis.size == repeating.size
  require every step, frame in repeating { are_choices_in(frames[frame], trellis[step]) }
  require is_cheapest(trellis, path), is_amid_plain(frames, at)

  claim repeating.get(step_of(frames, at)) == at
  claim clear_pitch(frames[at], path[step_of(frames, at)]) == plain_pitch(frames[at])

  start = if hold_plainly(frames, at - 5, at + 7) { at - 5 } else { at - 6 }
  first = step_of(frames, start)
  plain_frames_are_level(frames, repeating, trellis, start, start + 12)
  step = first + at - start
  if not is_on_favorite(trellis, path, step) {
    only_the_edges_stray(trellis, path, first, first + 12, step, step + 1)
  }
}

proof fn plain_frames_are_level(
  frames: [Frame],
  repeating: [Int],
  trellis: [List<Choice>],
  start: Int,
  end: Int,
) {
  require lists_repeating(frames, frames.size, repeating), trellis.size == repeating.size
  require every step, frame in repeating { are_choices_in(frames[frame], trellis[step]) }
  require hold_plainly(frames, start, end), start + 2 <= end

  claim every at in start..end { repeating.get(step_of(frames, start) + at - start) == at }
  claim is_level(trellis, step_of(frames, start), step_of(frames, start) + end - start)

  first = step_of(frames, start)
  prove every at in start..end { plain_pitch(frames[at]) is not none }
  steps_follow(frames, start, end)
  prove every step in first..first + end - start {
    step < repeating.size and repeating[step] == start + step - first
  }
}

proof fn steps_follow(frames: [Frame], start: Int, end: Int) {
  require 0 <= start <= end <= frames.size, every at in start..end { frames[at].repeats_clearly() }
  decreases end - start

  claim every at in start..=end { step_of(frames, at) == step_of(frames, start) + at - start }

  if start < end { steps_follow(frames, start, end - 1) }
}

spec fn favorite_position(options: [Choice]) -> Int {
  options.find_where(choice => choice.dip == choice.favorite) else 0
}

spec fn is_on_favorite(trellis: [List<Choice>], path: [Int], at: Int) -> Bool {
  0 <= at < path.size
    and is_path(trellis, path)
    and trellis[at][path[at]].dip == trellis[at][path[at]].favorite
}

// From `start` up to `end`, a path can go from favorite to favorite for nothing.
spec fn is_level(trellis: [List<Choice>], start: Int, end: Int) -> Bool {
  0 <= start
    and end <= trellis.size
    and (every at in start..end {
      any choice in trellis[at] { choice.dip == choice.favorite }
    })
    and every at in start + 1..end {
      every from in trellis[at - 1] {
        every to in trellis[at] { (to.favorite.pitch - from.favorite.pitch).abs() < 10 }
      }
    }
}

// The path is off the favorite from `low` up to `high`. That saves at most a slip for each end of
// the level stretch that it reaches, which is worth five frames and a half.
proof fn only_the_edges_stray(
  trellis: [List<Choice>],
  path: [Int],
  start: Int,
  end: Int,
  low: Int,
  high: Int,
) {
  require is_cheapest(trellis, path), is_level(trellis, start, end), start + 12 <= end
  require start <= low < high <= end,
    every at in low..high { not is_on_favorite(trellis, path, at) }
  decreases low - start + end - high

  claim high <= start + 5 or low >= end - 5

  if low > start and not is_on_favorite(trellis, path, low - 1) {
    only_the_edges_stray(trellis, path, start, end, low - 1, high)
  } else if high < end and not is_on_favorite(trellis, path, high) {
    only_the_edges_stray(trellis, path, start, end, low, high + 1)
  } else {
    other = range_list(0, path.size)
      .map(at => if low <= at < high { favorite_position(trellis[at]) } else { path[at] })
    staying_saves(trellis, path, other, start, end, low, high, path.size)
  }
}

proof fn staying_saves(
  trellis: [List<Choice>],
  path: [Int],
  other: [Int],
  start: Int,
  end: Int,
  low: Int,
  high: Int,
  count: Int,
) {
  require is_path(trellis, path), is_path(trellis, other), is_level(trellis, start, end)
  require start <= low < high <= end, 0 <= count <= path.size
  require low == start or is_on_favorite(trellis, path, low - 1)
  require high == end or is_on_favorite(trellis, path, high)
  require every at in 0..path.size {
    if low <= at < high {
      is_on_favorite(trellis, other, at) and not is_on_favorite(trellis, path, at)
    } else {
      other[at] == path[at]
    }
  }

  decreases count

  spec entering = if low == start and count > low { slip_cost } else { 0 }
  spec leaving = if high == end and count > high { slip_cost } else { 0 }
  claim cost_up_to(trellis, other, count) + other_dip_cost * max(min(count, high) - low, 0)
    <= cost_up_to(trellis, path, count) + entering + leaving

  if count > 0 {
    staying_saves(trellis, path, other, start, end, low, high, count - 1)
  }
}
