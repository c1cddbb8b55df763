// Divides the frames into notes and unpitched stretches.
//
// This compares measured pitches with each other, and knows nothing of note names. So a note that's
// halfway between C and C sharp stays one note.
import ./pitch { Pitch }

// Frames whose pitches are nearer than this belong to one note. That's wider than a vibrato's swing
// from its center, and narrower than a tight semitone.
pub const min_step_cents = 60

// A pitch that's held for fewer frames is only the blur between two notes.
pub const min_note_frames = 3

// The frames from `start` up to but not including `end`. It's a note if it has a pitch.
pub data Span { start: Size, end: Size, pitch: Pitch? }

pub fn Span.size(self) -> Int { @end - @start }
pub fn Span.middle(self) -> Int { (@start + @end) / 2 }

// The spans follow each other from frame 0 to `frame_count`, with no gap and no overlap.
pub spec fn tile(spans: [Span], frame_count: Int) -> Bool {
  (spans.last()?.end else 0) == frame_count and every at, span in spans {
    span.start < span.end and span.start == if at == 0 { 0 } else { spans[at - 1].end }
  }
}

// If the span is a note, each of its frames has a pitch, and its own was measured in one of them.
pub spec fn Span.is_measured(self, pitches: [Pitch?]) -> Bool {
  @end <= pitches.size
    and if @pitch is not none {
      (every frame in @start..@end { pitches[frame] is not none })
        and any frame in @start..@end { pitches[frame] == @pitch }
    }
}

// A pitch that's held for fewer than `min_frames` is left unpitched.
pub fn divide(pitches: [Pitch?], min_frames: Int = min_note_frames) -> List<Span> {
  claim tile(result, pitches.size)
  claim every span in result { span.is_measured(pitches) }

  var spans = List<Span>()
  pieces = steady_pieces(pitches)
  for at, piece in pieces {
    invariant tile(spans, if at == 0 { 0 } else { pieces[at - 1].end })

    if piece.total is not none and piece.size() >= min_frames {
      pitch = median(pitches, piece.start, piece.end)
      spans.push(Span { start: piece.start, end: piece.end, pitch })
    } else if edit spans.last() is some(last) and last.pitch is none {
      last.end = piece.end
    } else {
      spans.push(Span { start: piece.start, end: piece.end, pitch: none })
    }
  }

  spans
}

// The median ignores a slide into the note, and the blur at its ends.
pub fn median(pitches: [Pitch?], start: Int, end: Int) -> Pitch {
  claim any frame in start..end { pitches[frame] == result }

  measured = pitches[start..end].map(found => found else panic("a note's frames have pitches"))
  measured.sorted()[measured.size / 2]
}

// Frames in a row that all have a pitch, with the sum of those, or that all have none.
data Piece { start: Size, end: Size, total: Int? }

fn Piece.size(self) -> Int { @end - @start }

// The pieces tile the frames before `end`, and a piece with a total has a pitch in every frame.
spec fn are_pieces_of(pieces: [Piece], pitches: [Pitch?], end: Int) -> Bool {
  (pieces.last()?.end else 0) == end and every at, piece in pieces {
    piece.start == (if at == 0 { 0 } else { pieces[at - 1].end }) and piece.is_sound(pitches)
  }
}

spec fn Piece.is_sound(self, pitches: [Pitch?]) -> Bool {
  @start < @end <= pitches.size
    and if @total is not none {
      every frame in @start..@end { pitches[frame] is not none }
    }
}

// Each frame joins the piece before it if it's near that piece's mean, and the result may then join
// the one before that. So a wide vibrato that strays from its note is taken back when it returns.
fn steady_pieces(pitches: [Pitch?]) -> List<Piece> {
  claim are_pieces_of(result, pitches, pitches.size)

  var pieces = List<Piece>()
  for at, found in pitches {
    var piece = Piece { start: at, end: at + 1, total: found }
    while pieces.last() is some(last) and joined(last, piece) is some(longer) {
      piece = longer
      _ = pieces.pop()
    }

    pieces.push(piece)
  }

  pieces
}

// Returns the two pieces as one, if they're the same note.
fn joined(first: Piece, second: Piece) -> Piece? {
  (some(first_total), some(second_total)) = (first.total, second.total) else return none
  step = (first_total / first.size() - second_total / second.size()).abs()
  if step >= min_step_cents { return none }
  Piece { start: first.start, end: second.end, total: first_total + second_total }
}
