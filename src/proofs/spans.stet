// Lemmas about medians, and about the pieces that a steady pitch falls into.
part of spans

proof fn middle_of_sorted(ordered: [Pitch]) {
  require ordered.is_sorted()

  claim if ordered.size > 0 {
    middle = ordered[ordered.size / 2]
    2 * ordered.count(other => other < middle) <= ordered.size
      and 2 * ordered.count(other => other > middle) < ordered.size
  }
}

// The position of the piece that holds the frame.
spec fn piece_at(pieces: [Piece], frame: Int) -> Int {
  pieces.find_where(piece => frame < piece.end) else 0
}

// Five frames hold two whole pieces of under three frames, and those would have been joined.
proof fn steady_has_long_piece(pieces: [Piece], pitches: [Pitch?], start: Int) {
  require are_pieces_of(pieces, pitches, 0, pitches.size)
  require every at in 1..pieces.size { are_apart(pieces[at - 1], pieces[at], pitches) }
  require is_steady(pitches, start, start + 5)

  claim any piece in pieces {
    piece.total is not none
      and piece.end - piece.start >= 3
      and piece.start < start + 5
      and start < piece.end
  }

  holder = piece_at(pieces, start)
  if pieces[holder].end - pieces[holder].start < 3 {
    at = if pieces[holder].start == start { holder } else { holder + 1 }
    if pieces[at].end - pieces[at].start < 3 {
      if pieces[at + 1].end - pieces[at + 1].start < 3 {
        steady_pieces_join(pieces[at], pieces[at + 1], pitches, start, start + 5)
      }
    }
  }
}

proof fn alone_is_one_piece(pieces: [Piece], pitches: [Pitch?], start: Int, end: Int) {
  require are_pieces_of(pieces, pitches, 0, pitches.size)
  require every at in 1..pieces.size { are_apart(pieces[at - 1], pieces[at], pitches) }
  require stands_alone(pitches, start, end)

  claim any piece in pieces {
    piece.total is not none and piece.start == start and piece.end == end
  }

  at = piece_at(pieces, start)
  if pieces[at].end < end {
    steady_pieces_join(pieces[at], pieces[at + 1], pitches, start, end)
  }
}

proof fn steady_pieces_join(first: Piece, second: Piece, pitches: [Pitch?], start: Int, end: Int) {
  require is_steady(pitches, start, end), first.is_valid(pitches), second.is_valid(pitches)
  require start <= first.start, first.end == second.start, second.end <= end

  claim not are_apart(first, second, pitches)

  low = pitches[lowest_at(pitches, start, end)] else 0
  mean_is_within(first, pitches, low)
  mean_is_within(second, pitches, low)
}

spec fn lowest_at(pitches: [Pitch?], start: Int, end: Int) -> Int {
  decreases end - start
  claim if 0 <= start < end <= pitches.size {
    start <= result < end
      and every at in start..end { (pitches[result] else 0) <= (pitches[at] else 0) }
  }

  if start < 0 or end > pitches.size or end <= start + 1 { return start }
  earlier = lowest_at(pitches, start, end - 1)
  if (pitches[earlier] else 0) <= (pitches[end - 1] else 0) { earlier } else { end - 1 }
}

proof fn mean_is_within(piece: Piece, pitches: [Pitch?], low: Int) {
  require piece.is_valid(pitches), low >= 0
  require every at in piece.start..piece.end { low <= (pitches[at] else 0) <= low + 59 }

  claim if piece.total is some(total) { low <= total / (piece.end - piece.start) <= low + 59 }

  sum_bounds(pitches[piece.start..piece.end], found => found else 0, low, low + 59)
}
