// Chooses one pitch for each frame, or none, by a best-path (Viterbi) search through the dips.
//
// A wave that repeats at its period also repeats at twice that, and a rough one may briefly seem to
// repeat at half. So no frame can settle its own octave. The path pays in each frame where it isn't
// on the favorite dip, and pays for each move. A slip isn't worth two octave moves, but a note is.
// A cut can be as brief as a slip, so those are put back afterwards.
part proofs/track, proofs/leaps

import ./cuts
import ./frames { Frame, rest_share }
import ./pitch { Pitch, semitone }
import ./spans { Span }
import ./yin { Dip }

// The favorite is the deepest dip, or a harmonic of it that's within this much. While the last note
// still echoes, the two together repeat best at a pitch below both. But a wider margin would favor
// the second harmonic of a note on the G string, where the fundamental is weak.
const favorite_margin = 150

// Above F#6 a dip is likelier to be the fiddle's body ringing than a note, so it gets less margin.
const shrill_pitch = 9000
const shrill_margin = 40

// It's the same for any dip but the favorite, so a few very odd frames can't outvote the rest.
const other_dip_cost = 60

// For leaving a frame without a pitch when it has a clear dip.
const skip_cost = 100

// Steps and small leaps are cheap, so that an ornament of three frames is worth going to and back.
const cost_per_semitone = 10
const max_step_cost = 40

// Going there and back costs as much as 11 frames, or 55 ms, off the favorite.
const slip_cost = 330

// Half a slip, so that a slip can't be had more cheaply by passing through a gap.
const gap_cost = slip_cost / 2

// The intervals that come from taking 2, 3 or 4 periods for one.
const slip_intervals = [1200, 1902, 2400]

// On a low note, the frames on either side of a sudden change can each be out by 45 cents.
const slip_tolerance = 90

// 55 ms. A longer gap is more than a moment's roughness.
const max_scratch_frames = 11

// One place where the path may be in a frame, and that frame's favorite.
data Choice { dip: Dip?, favorite: Dip, follows_rest: Bool }

fn Choice.cost(self) -> Int {
  if @dip is none { skip_cost } else if @dip == @favorite { 0 } else { other_dip_cost }
}

// A frame's pitch is plain if its favorite dip is clear, and is also its own pitch.
pub spec fn plain_pitch(frame: Frame) -> Pitch? {
  if frame.dips.is_empty() { return none }
  favorite = favorite_of(frame.dips)
  if favorite.aperiodicity <= 200 and own_pitch(frame) == favorite.pitch {
    favorite.pitch
  } else {
    none
  }
}

// The frames all have plain pitches, each under 10 cents from the one before.
pub spec fn hold_plainly(frames: [Frame], start: Int, end: Int) -> Bool {
  0 <= start and end <= frames.size and every at in start + 1..end {
    plain_pitch(frames[at - 1]) is some(before)
      and plain_pitch(frames[at]) is some(after)
      and (after - before).abs() < 10
  }
}

// The frame is in 60 ms of such frames, and not in the first or the last 25 ms of those.
pub spec fn is_amid_plain(frames: [Frame], at: Int) -> Bool {
  hold_plainly(frames, at - 5, at + 7) or hold_plainly(frames, at - 6, at + 6)
}

// `hum` has the stretches that are known to be hum, ordered by their ends. They count as rests.
pub fn follow(frames: [Frame], hum: [Span] = []) -> List<Pitch?> {
  claim result.size == frames.size

  // A frame only gets a pitch at which that very frame repeats clearly.
  claim every at, chosen in result {
    if chosen is some(found) { frames[at].repeats_clearly_at(found) }
  }

  // A real leap is followed: a pitch that's plain for 60 ms is kept, whatever is on either side.
  claim every at, found in result {
    if is_amid_plain(frames, at) { found == plain_pitch(frames[at]) }
  }

  // Each frame of a cut has its own pitch, whatever the path made of it. The rest are on the path.
  spec own_spans = spans.divide(frames.map(own_pitch), 2)
  spec path = path_pitches(frames, hum)
  claim every at, found in result {
    found
      == if cuts.is_in_cut(at, own_spans, spans.divide(path), frames) {
        own_pitch(frames[at])
      } else {
        path[at]
      }
  }

  cuts.restore(path_pitches(frames, hum), frames.map(own_pitch), frames)
}

fn path_pitches(frames: [Frame], hum: [Span]) -> List<Pitch?> {
  claim result.size == frames.size
  claim every at, chosen in result {
    if chosen is some(found) { frames[at].repeats_clearly_at(found) }
  }

  claim every at, found in result {
    if is_amid_plain(frames, at) { found == plain_pitch(frames[at]) }
  }

  // The path steps straight over the other frames, so it remembers its octave across a scratch.
  repeating = List.filled_by(frames.size, at => at).filter(at => frames[at].has_clear_dip())
  proof repeating_frames_are_in_order(frames, frames.size, repeating)
  trellis = repeating.map(at => choices(frames[at], is_after_rest(frames, at, hum)))
  path = cheapest_path(trellis)
  var pitches: List<Pitch?> = List.filled(frames.size, none)
  for step, at in repeating {
    invariant every done in 0..step {
      pitches[repeating[done]] == clear_pitch(frames[repeating[done]], path[done])
    }

    pitches[at] = clear_pitch(frames[at], path[step])
  }

  prove every at in 0..frames.size {
    if is_amid_plain(frames, at) { pitches[at] == plain_pitch(frames[at]) }
  } by {
    plain_frame_is_on_the_path(frames, repeating, trellis, path, at)
  }

  pitches
}

// The highest pitch at which the frame repeats clearly, unless that's the body ringing. It needn't
// be the favorite, since the note before a cut may still be sounding under it.
pub fn own_pitch(frame: Frame) -> Pitch? {
  claim never panics
  claim if result is some(found) { frame.repeats_clearly_at(found) }
  claim every dip in frame.dips {
    if dip.aperiodicity <= 200 and dip.pitch <= 9000 {
      result is some(found) and found >= dip.pitch
    }
  }

  likely = frame.dips.filter(dip => {
    dip.is_clear() and (dip.pitch <= shrill_pitch or dip == favorite_of(frame.dips))
  })

  likely.max_by(dip => dip.pitch)?.pitch
}

// The path may run through an unclear dip, to hold its octave, but that frame gets no pitch.
fn clear_pitch(frame: Frame, choice: Int) -> Pitch? {
  dip = try frame.dips.get(choice)
  if dip.is_clear() { dip.pitch } else { none }
}

// Whether the gap since the last frame that repeated is too long or too quiet for a scratch, or
// there's hum anywhere from that frame to this one.
fn is_after_rest(frames: [Frame], at: Int, hum: [Span]) -> Bool {
  first = max(at - max_scratch_frames - 1, 0)
  recent = frames[first..at]
  last = recent.find_last_where(frame => frame.has_clear_dip()) else return true
  next_hum = hum.get(hum.partition_point(stretch => stretch.end <= first + last))
  if next_hum is some(stretch) and stretch.start <= at { return true }

  playing = min(recent[last].power, frames[at].power)
  recent[last + 1..].any(frame => frame.power < rest_share * playing)
}

// There's a choice for each dip, in order, and then one for having no pitch.
fn choices(frame: Frame, follows_rest: Bool) -> List<Choice> {
  require not frame.dips.is_empty()

  claim are_choices_in(frame, result)

  favorite = favorite_of(frame.dips)
  var all = frame.dips.map(dip => Choice { dip, favorite, follows_rest })
  all.push(Choice { dip: none, favorite, follows_rest })
  all
}

fn favorite_of(dips: [Dip]) -> Dip {
  require not dips.is_empty()

  claim never panics
  claim dips.has(result) and every dip in dips { result.aperiodicity <= dip.aperiodicity + 150 }

  deepest = dips.min_by(dip => dip.aperiodicity) else panic("the frame has a dip")
  dips.filter(dip => dip == deepest or can_replace(dip, deepest)).max_by(dip => dip.pitch)
    else panic("the deepest is among them")
}

// Whether the deepest dip is likely to be just a whole number of this one's periods.
fn can_replace(dip: Dip, deepest: Dip) -> Bool {
  periods = pitch.hertz(dip.pitch) / pitch.hertz(deepest.pitch)
  margin = if dip.pitch > shrill_pitch { shrill_margin } else { favorite_margin }
  (periods - periods.round()).abs() <= 0.025 * periods
    and dip.aperiodicity <= deepest.aperiodicity + margin
}

fn move_cost(from: Choice, to: Choice) -> Int {
  claim never panics
  claim 0 <= result <= slip_cost

  // A new phrase may begin anywhere.
  if to.follows_rest or (from.dip is none and to.dip is none) { return 0 }
  (some(before), some(after)) = (from.dip, to.dip) else return gap_cost
  interval = (after.pitch - before.pitch).abs()
  if slip_intervals.any(slip => is_near(interval, slip))
      or is_same_sound(before, after, from.favorite)
      or is_same_sound(after, before, to.favorite) {
    return slip_cost
  }

  min(cost_per_semitone * interval / semitone, max_step_cost)
}

// A move between a frame's favorite and another of its dips isn't a change of note, so it's a slip
// at any interval. Or else a slip could be had for two cheap leaps, by way of such a dip.
fn is_same_sound(dip: Dip, neighbor: Dip, favorite: Dip) -> Bool {
  dip != favorite and is_near(neighbor.pitch, favorite.pitch)
}

fn is_near(a: Int, b: Int) -> Bool { (a - b).abs() <= slip_tolerance }

// The path has the position of one choice in each frame.
spec fn is_path(trellis: [List<Choice>], path: [Int]) -> Bool {
  path.size == trellis.size and every at, position in path { 0 <= position < trellis[at].size }
}

spec fn is_cheapest(trellis: [List<Choice>], path: [Int]) -> Bool {
  is_path(trellis, path) and every other: List<Int> {
    if is_path(trellis, other) {
      cost_up_to(trellis, path, trellis.size) <= cost_up_to(trellis, other, trellis.size)
    }
  }
}

// What the path pays in its first `count` frames.
spec fn cost_up_to(trellis: [List<Choice>], path: [Int], count: Int) -> Int {
  if count <= 0 or count > path.size or not is_path(trellis, path) { return 0 }
  choice = trellis[count - 1][path[count - 1]]
  moving = if count == 1 { 0 } else { move_cost(trellis[count - 2][path[count - 2]], choice) }
  cost_up_to(trellis, path, count - 1) + moving + choice.cost()
}

// The cheapest way to reach a choice: its total cost, and the choice before it.
data Arrival { total: Int, from: Int }

// Returns the position of the choice to make in each frame.
fn cheapest_path(trellis: [List<Choice>]) -> List<Int> {
  proved require every options in trellis { not options.is_empty() }

  claim is_cheapest(trellis, result)

  first = trellis.first() else return []
  var arrivals: List<List<Arrival>> = [
    first.map(choice => Arrival { total: choice.cost(), from: 0 }),
  ]
  for at in 1..trellis.size {
    invariant arrivals.size == at and are_best(trellis, arrivals)

    next = trellis[at].map(choice => best_arrival(trellis[at - 1], arrivals[at - 1], choice))
    arrivals.push(next)
  }

  var path = List.filled(trellis.size, 0)
  var position = arrivals[trellis.size - 1].find_min_by(arrival => arrival.total)
    else panic("every frame has a choice")
  spec best = position
  for at in reverse 0..trellis.size {
    invariant position == if at == trellis.size { best } else { arrivals[at][path[at]].from }
    invariant if at < trellis.size { path[trellis.size - 1] == best }
    invariant every done in at + 1..trellis.size {
      path[done - 1] == arrivals[done][path[done]].from
    }

    path[at] = position
    position = arrivals[at][position].from
  }

  proof traced_path_costs_its_total(trellis, arrivals, path, trellis.size)
  prove every other: List<Int> {
    if is_path(trellis, other) {
      cost_up_to(trellis, path, trellis.size) <= cost_up_to(trellis, other, trellis.size)
    }
  } by {
    no_path_beats_its_arrival(trellis, arrivals, other, trellis.size)
  }

  path
}

fn best_arrival(previous: [Choice], reached: [Arrival], choice: Choice) -> Arrival {
  proved require not previous.is_empty() and reached.size == previous.size

  claim is_best(result, previous, reached, choice)

  var best = Arrival { total: Int.max_value(), from: 0 }
  for from, earlier in previous {
    invariant if from == 0 {
      best.from == 0 and best.total == Int.max_value()
    } else {
      best.total == total_via(best.from, previous, reached, choice)
    }

    total = reached[from].total + move_cost(earlier, choice) + choice.cost()
    if total < best.total { best = Arrival { total, from } }
  }

  best
}
