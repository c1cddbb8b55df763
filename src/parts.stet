// The part of a recording that's to be transcribed.
import ./frames { frames_per_second }
import ./spans { Span }

// The frames from `start` up to but not including `end`, counted from the recording's start.
pub data Part { start: Size, end: Size } where start < end

// A time from the recording's start.
pub type Seconds = F64 where it >= 0.0, "can't be negative"

// The part's times, once rounded, have no frame of the recording between them.
pub type NoFrames {}

// With no `to`, or one that's past the end, it runs to the end.
pub fn between(from: Seconds, to: Seconds?, frame_count: Size) -> Part {
  start = nearest_edge(from, frame_count)
  end = if to is some(seconds) { nearest_edge(seconds, frame_count) } else { frame_count }
  if start >= end { fail NoFrames {} }
  Part { start, end }
}

// The nearest start of a frame, or the end of the last. Halves go up. A product would lose that
// for a half such as 0.0725, which no float holds, but the quotient is the very float that's read.
fn nearest_edge(seconds: Seconds, frame_count: Size) -> Size {
  before = (seconds * F64(frames_per_second)).to_int_clamped(0, frame_count)
  halfway = (F64(before) + 0.5) / F64(frames_per_second)
  if before < frame_count and seconds >= halfway { before + 1 } else { before }
}

pub spec fn Part.overlaps(self, span: Span) -> Bool {
  max(span.start, @start) < min(span.end, @end)
}

// The spans that have a frame in the part. The first and the last may reach outside it.
pub fn Part.spans_among(self, all: [Span]) -> [Span] {
  proved require spans.tile(all, all.last()?.end else 0), @end <= (all.last()?.end else 0)

  claim every span in result { @overlaps(span) and all.has(span) }
  claim every span in all {
    if @overlaps(span) { result.has(span) }
  }

  claim result.size > 0 and result[0].start <= @start and result[result.size - 1].end >= @end
  claim every at in 1..result.size { result[at - 1].end == result[at].start }

  first = all.partition_point(span => span.end <= @start)
  all[first..all.partition_point(span => span.start < @end)]
}

pub fn Part.trim(self, span: Span) -> Span {
  Span { ..span, start: max(span.start, @start), end: min(span.end, @end) }
}
