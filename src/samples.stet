// Reads a recording from a text list of samples.

// Samples a second. Below this range a fiddle's top notes are lost, and no recorder goes above it.
pub type Rate = Int where 8000 <= it <= 768_000

// The samples may be on any scale, and needn't be centered on zero.
pub data Recording { samples: List<F32>, rate: Rate }

// Returns the samples within `reach` of `middle`. Past either end of the recording the wave holds
// still, which is silence even if the samples aren't centered on zero.
pub fn Recording.around(self, middle: Int, reach: Int) -> List<F64> {
  last = @samples.size - 1
  List.filled_by(2 * reach + 1, at => F64(@samples[(middle - reach + at).clamp(0, last)]))
}

pub type Problem = not_a_sample(line: Int) | two_columns | unmatched_bracket | no_samples

pub fn Problem.message(self) -> Text {
  match self {
    :not_a_sample(line) => "line {line}: expected samples, which are numbers such as -0.25 or 1200"
    :two_columns => "every line has two numbers, like stereo or times and samples: keep one column"
    :unmatched_bracket => "the list opens with [ and is never closed"
    :no_samples => "there are no samples"
  }
}

const separators = ascii_set(" \t\r,")

type Brackets = absent | open | closed

// Collects the samples a line at a time, so that a long file's text is never held whole.
pub type Reader {
  samples: List<F32> = [],
  line_number: Int = 0,
  brackets: Brackets = :absent,
  lines_with_samples: Int = 0,
  lines_with_two: Int = 0,
}

pub fn Reader.new() -> Reader { Reader {} }

pub fn Reader.add_line(edit self, line: [u8]) {
  @line_number += 1
  var rest = line[..line.find_or_end('#')].trim()
  if rest.is_empty() { return }
  if @brackets is :closed { fail Problem.not_a_sample(@line_number) }

  if @brackets is :absent and @samples.is_empty() and rest.strip_prefix("[") is some(inside) {
    @brackets = :open
    rest = inside
  }

  if @brackets is :open and rest.strip_suffix("]") is some(inside) {
    @brackets = :closed
    rest = inside
  }

  size_before = @samples.size
  @add_numbers(rest)
  added = @samples.size - size_before
  if added > 0 { @lines_with_samples += 1 }
  if added == 2 { @lines_with_two += 1 }
}

fn Reader.add_numbers(edit self, text: [u8]) {
  var rest = text[text.skip(0, separators)..]
  while not rest.is_empty() {
    end = rest.find_in(separators) else rest.size
    @samples.push(rest[..end].to_f32() else fail Problem.not_a_sample(@line_number))
    rest = rest[rest.skip(end, separators)..]
  }
}

pub fn Reader.finish(take self, rate: Rate) -> Recording {
  if @brackets is :open { fail Problem.unmatched_bracket }
  if @samples.is_empty() { fail Problem.no_samples }

  // Read as one channel, two columns would give a tune at half speed and an octave down.
  if @lines_with_two > 1 and @lines_with_two == @lines_with_samples { fail Problem.two_columns }

  Recording { samples: take @samples, rate }
}
