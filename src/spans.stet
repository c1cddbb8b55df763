// Divides the frames into notes and unpitched stretches.
//
// This compares measured pitches with each other, and knows nothing of note names. So a note that's
// halfway between C and C sharp stays one note.
part proofs/spans

import ./pitch { Pitch }
import ./steps { min_step_cents, min_wavering_step_cents }

// A pitch that's held for fewer frames is only the blur between two notes.
pub const min_note_frames = 3

// Under 70 ms, which is as long as an ornament lasts. `--ornament-ms` doesn't move this.
const max_brief_frames = 13

// The frames from `start` up to but not including `end`. It's a note if it has a pitch.
pub data Span { start: Size, end: Size, pitch: Pitch? }

pub fn Span.size(self) -> Int { @end - @start }
pub fn Span.middle(self) -> Int { (@start + @end) / 2 }
pub fn Span.is_brief(self) -> Bool { @size() <= max_brief_frames }

// The spans follow each other from frame 0 to `frame_count`, with no gap and no overlap.
pub spec fn tile(spans: [Span], frame_count: Int) -> Bool {
  (spans.last()?.end else 0) == frame_count and every at, span in spans {
    span.start < span.end and span.start == if at == 0 { 0 } else { spans[at - 1].end }
  }
}

// If the span is a note, each of its frames has a pitch, and its own was measured in one of them.
pub spec fn Span.is_measured(self, pitches: [Pitch?]) -> Bool {
  @end <= pitches.size
    and if @pitch is not none {
      (every frame in @start..@end { pitches[frame] is not none })
        and any frame in @start..@end { pitches[frame] == @pitch }
    }
}

// At most half of the frames are lower than `middle`, and fewer than half are higher.
pub spec fn is_median(middle: Int, pitches: [Pitch?]) -> Bool {
  2 * pitches.count(found => found is some(other) and other < middle) <= pitches.size
    and 2 * pitches.count(found => found is some(other) and other > middle) < pitches.size
}

// The frames from `start` up to `end` all have pitches, and no two are that many cents apart.
pub spec fn are_nearer_than(cents: Int, pitches: [Pitch?], start: Int, end: Int) -> Bool {
  0 <= start < end <= pitches.size and every one in start..end {
    every other in start..end {
      pitches[one] is some(a) and pitches[other] is some(b) and a - b < cents
    }
  }
}

pub spec fn is_steady(pitches: [Pitch?], start: Int, end: Int) -> Bool {
  are_nearer_than(60, pitches, start, end)
}

pub spec fn stands_alone(pitches: [Pitch?], start: Int, end: Int) -> Bool {
  is_steady(pitches, start, end)
    and (start == 0 or pitches[start - 1] is none)
    and (end == pitches.size or pitches[end] is none)
}

// A pitch that's held for fewer than `min_frames` is left unpitched.
pub fn divide(pitches: [Pitch?], min_frames: Int = min_note_frames) -> List<Span> {
  claim tile(result, pitches.size)
  claim every span in result { span.is_measured(pitches) }
  claim every span in result {
    if span.pitch is some(middle) {
      span.end - span.start >= min_frames and is_median(middle, pitches[span.start..span.end])
    }
  }

  // A steady pitch with none on either side is one whole note, if it's held for long enough.
  claim every start in 0..pitches.size {
    every end in start + min_frames..=pitches.size {
      if stands_alone(pitches, start, end) {
        any span in result {
          span.pitch is not none and span.start == start and span.end == end
        }
      }
    }
  }

  // A pitch that's steady for 25 ms is never left wholly unpitched.
  claim every start in 0..pitches.size {
    if min_frames <= 3 and is_steady(pitches, start, start + 5) {
      any span in result {
        span.pitch is not none and span.start < start + 5 and start < span.end
      }
    }
  }

  var spans = List<Span>()
  pieces = steady_pieces(pitches)
  for at, piece in pieces {
    invariant tile(spans, if at == 0 { 0 } else { pieces[at - 1].end })

    invariant every done in 0..at {
      if pieces[done].total is not none and pieces[done].size() >= min_frames {
        any span in spans {
          span.pitch is not none
            and span.start == pieces[done].start
            and span.end == pieces[done].end
        }
      }
    }

    if piece.total is not none and piece.size() >= min_frames {
      pitch = median(pitches, piece.start, piece.end)
      spans.push(Span { start: piece.start, end: piece.end, pitch })
    } else if edit spans.last() is some(last) and last.pitch is none {
      last.end = piece.end
    } else {
      spans.push(Span { start: piece.start, end: piece.end, pitch: none })
    }
  }

  prove every start in 0..pitches.size {
    every end in start + min_frames..=pitches.size {
      if stands_alone(pitches, start, end) {
        any span in spans {
          span.pitch is not none and span.start == start and span.end == end
        }
      }
    }
  } by {
    alone_is_one_piece(pieces, pitches, start, end)
  }

  prove every start in 0..pitches.size {
    if min_frames <= 3 and is_steady(pitches, start, start + 5) {
      any span in spans {
        span.pitch is not none and span.start < start + 5 and start < span.end
      }
    }
  } by {
    steady_has_long_piece(pieces, pitches, start)
  }

  spans
}

// Just the notes, without the unpitched stretches between them.
pub fn notes_in(pitches: [Pitch?]) -> List<Span> {
  divide(pitches).filter(span => span.pitch is not none)
}

// Unlike a mean, it's a pitch that was measured, and the blur at a note's ends hardly moves it. Of
// two middle pitches, it's the higher.
pub fn median(pitches: [Pitch?], start: Int, end: Int) -> Pitch {
  claim any frame in start..end { pitches[frame] == result }
  claim is_median(result, pitches[start..end])

  measured = measured_in(pitches, start, end)
  ordered = measured.sorted()
  middle = ordered[measured.size / 2]
  proof middle_of_sorted(ordered)
  prove ordered.count(other => other < middle) == measured.count(other => other < middle)
  prove ordered.count(other => other > middle) == measured.count(other => other > middle)
  middle
}

// Frames in a row that all have a pitch, with the sum of those, or that all have none.
data Piece { start: Size, end: Size, total: Int? }

fn Piece.size(self) -> Int { @end - @start }

// The pieces tile the frames from `start` up to `end`, and one with a total has a pitch in each.
spec fn are_pieces_of(pieces: [Piece], pitches: [Pitch?], start: Int, end: Int) -> Bool {
  (pieces.last()?.end else start) == end and every at, piece in pieces {
    piece.start == (if at == 0 { start } else { pieces[at - 1].end }) and piece.is_valid(pitches)
  }
}

spec fn Piece.is_valid(self, pitches: [Pitch?]) -> Bool {
  @start < @end <= pitches.size
    and if @total is some(total) {
      (every frame in @start..@end { pitches[frame] is not none })
        and total == pitches[@start..@end].sum(found => found else 0)
    } else {
      @end == @start + 1 and pitches[@start] is none
    }
}

// They aren't one note, since one has no pitch, or their means or their frames are too far apart.
spec fn are_apart(first: Piece, second: Piece, pitches: [Pitch?]) -> Bool {
  (some(first_total), some(second_total)) = (first.total, second.total) else return true
  first.start >= first.end
    or second.start >= second.end
    or not is_steady(pitches, first.start, second.end)
    or (first_total / (first.end - first.start) - second_total / (second.end - second.start)).abs()
      >= 60
}

// Joins the frames up into pieces, each of which is one note or one unpitched frame.
fn steady_pieces(pitches: [Pitch?]) -> List<Piece> {
  claim are_pieces_of(result, pitches, 0, pitches.size)
  claim every at in 1..result.size { are_apart(result[at - 1], result[at], pitches) }

  singles = List.filled_by(pitches.size, at => Piece { start: at, end: at + 1, total: pitches[at] })

  // Joining by pitch alone is only a trial, since a vibrato can draw the start of one note into the
  // note before. It's used to place the edges at the jumps.
  trial = join_up(singles, pitches)
  edges = steps.find_jumps(pitches).map(jump => edge_at(jump, trial))

  // So each run of frames between two edges is joined up by itself, and gets a mean of its own.
  runs = join_between(edges, singles, pitches)

  // A jump doesn't always begin a new note, so the runs are then joined where their means agree.
  join_up(runs, pitches)
}

// A jump is blurred, so it's only found to within a frame. If one of the trial's pieces ends that
// near it, that end is the better edge, since it's where the pitch left the note.
fn edge_at(jump: Int, trial: [Piece]) -> Int {
  end = trial[trial.partition_point(piece => piece.end < jump - 1)].end
  if end <= jump + 1 { end } else { jump }
}

// Joins up the frames, which are a piece each, but never across an edge.
fn join_between(edges: [Int], singles: [Piece], pitches: [Pitch?]) -> List<Piece> {
  proved require singles.size == pitches.size,
    every at, single in singles {
      single == Piece { start: at, end: at + 1, total: pitches[at] }
    }

  claim are_pieces_of(result, pitches, 0, pitches.size)

  var pieces = List<Piece>(), start = 0
  for end in edges {
    invariant are_pieces_of(pieces, pitches, 0, start)

    pieces.append(join_up(singles[start..end], pitches))
    start = end
  }

  pieces.append(join_up(singles[start..], pitches))
  pieces
}

// Each part joins the piece before it if it's near that piece's mean, and the result may then join
// the one before that. So a wide vibrato that strays from its note is taken back when it returns.
fn join_up(parts: [Piece], pitches: [Pitch?]) -> List<Piece> {
  spec start = parts.first()?.start else 0
  spec end = parts.last()?.end else 0
  proved require are_pieces_of(parts, pitches, start, end)

  claim are_pieces_of(result, pitches, start, end)
  claim every at in 1..result.size { are_apart(result[at - 1], result[at], pitches) }

  var pieces = List<Piece>()
  for part in parts {
    var piece = part
    while pieces.last() is some(last) and joined(last, piece, pitches) is some(longer) {
      invariant are_pieces_of(pieces, pitches, start, piece.start)
      invariant piece.end == part.end and piece.is_valid(pitches)
      invariant every i in 1..pieces.size { are_apart(pieces[i - 1], pieces[i], pitches) }

      piece = longer
      _ = pieces.pop()
    }

    pieces.push(piece)
  }

  pieces
}

// Returns the two pieces as one, if they're the same note.
fn joined(first: Piece, second: Piece, pitches: [Pitch?]) -> Piece? {
  (some(first_total), some(second_total)) = (first.total, second.total) else return none
  step = (first_total / first.size() - second_total / second.size()).abs()
  if step >= min_step_cents { return none }
  if step >= min_wavering_step_cents and are_parted_by_jump(first, second, pitches) { return none }
  Piece { start: first.start, end: second.end, total: first_total + second_total }
}

// 100 ms. Beside anything briefer, a jump may be only a bend where the bow changes.
const min_wavering_frames = 20

fn are_parted_by_jump(first: Piece, second: Piece, pitches: [Pitch?]) -> Bool {
  claim if result { not is_steady(pitches, first.start, second.end) }

  min(first.size(), second.size()) >= min_wavering_frames
    and steps.jump_near(pitches, second.start) >= min_step_cents
    and spread(measured_in(pitches, first.start, second.end)) >= min_step_cents
}

pub fn measured_in(pitches: [Pitch?], start: Int, end: Int) -> List<Pitch> {
  pitches[start..end].map(found => found else panic("a note's frames have pitches"))
}

pub fn spread(cents: [Pitch]) -> Int {
  (some(lowest), some(highest)) = (cents.min(), cents.max()) else panic("there are frames")
  highest - lowest
}
