// The part of a recording that's to be transcribed.
import ./spans { Span }

// The frames from `start` up to but not including `end`, counted from the recording's start.
pub data Part { start: Size, end: Size } where start < end

// The spans that have a frame in the part. The first and the last may reach outside it.
pub fn Part.spans_among(self, all: [Span]) -> [Span] {
  first = all.partition_point(span => span.end <= @start)
  all[first..all.partition_point(span => span.start < @end)]
}

pub fn Part.trim(self, span: Span) -> Span {
  Span { ..span, start: max(span.start, @start), end: min(span.end, @end) }
}
