// Reads a recording from a text list of samples.

// Samples a second. Below this range a fiddle's top notes are lost, and no recorder goes above it.
pub type Rate = Int where 8000 <= it <= 768_000

// The samples may be on any scale, and needn't be centered on zero.
pub data Recording { samples: List<F32>, rate: Rate }

// Returns the samples within `reach` of `middle`. Past either end of the recording the wave holds
// still, which is silence even if the samples aren't centered on zero.
pub fn Recording.around(self, middle: Int, reach: Int) -> List<F64> {
  last = @samples.size - 1
  List.filled_by(2 * reach + 1, at => F64(@samples[(middle - reach + at).clamp(0, last)]))
}

pub type Problem =
  | not_a_sample(line: Int)
  | comma_in_number(line: Int)
  | columns(count: Int)
  | unmatched_bracket
  | no_samples

pub fn Problem.message(self) -> Text {
  match self {
    :not_a_sample(line) => "line {line}: expected samples, which are numbers such as -0.25 or 1200"
    :comma_in_number(line) => "line {line}: a number has a comma in it: write 0.5 or 1200"
    :columns(count) =>
      "lines have {count} numbers, like stereo, times or commas in numbers: keep one column"
    :unmatched_bracket => "the list opens with [ and is never closed"
    :no_samples => "there are no samples"
  }
}

const separators = ascii_set(" \t,")

// A line with more numbers than this is from a list that's wrapped, and not from a table.
const max_columns = 3

type Brackets = absent | open | closed

// Collects the samples a line at a time, so that a long file's text is never held whole.
pub type Reader {
  samples: List<F32> = [],
  line_number: Int = 0,
  brackets: Brackets = :absent,
  narrow_lines: [Int; max_columns + 1] = [0; max_columns + 1],  // By how many numbers they have.
  wide_lines: Int = 0,
}

pub fn Reader.new() -> Reader { Reader {} }

// Takes the text up to a line feed. In an old Mac's file, that's many lines that end in CR.
pub fn Reader.add_text(edit self, text: [u8]) {
  for line in text.split('\r') { @add_line(line) }
}

fn Reader.add_line(edit self, line: [u8]) {
  @line_number += 1
  var rest = line[..line.find_or_end('#')].trim()
  if rest.is_empty() { return }
  if @brackets is :closed { fail Problem.not_a_sample(@line_number) }

  if @brackets is :absent and @samples.is_empty() and rest.strip_prefix("[") is some(inside) {
    @brackets = :open
    rest = inside
  }

  if @brackets is :open and rest.strip_suffix("]") is some(inside) {
    @brackets = :closed
    rest = inside
  }

  size_before = @samples.size
  @add_numbers(rest)
  added = @samples.size - size_before
  if added <= max_columns { @narrow_lines[added] += 1 } else { @wide_lines += 1 }
}

fn Reader.add_numbers(edit self, text: [u8]) {
  var rest = text[text.skip(0, separators)..], has_bare_comma = false, has_space = false
  while not rest.is_empty() {
    end = rest.find_in(separators) else rest.size
    @samples.push(rest[..end].to_f32() else fail Problem.not_a_sample(@line_number))
    next = rest.skip(end, separators)
    if next < rest.size {
      between = rest[end..next]
      if between == "," { has_bare_comma = true }
      if between.any(byte => byte != ',') { has_space = true }
    }

    rest = rest[next..]
  }

  // In "0,5 0,25" or "0,5, 0,25", it's the space that parts the numbers.
  if has_bare_comma and has_space { fail Problem.comma_in_number(@line_number) }
}

pub fn Reader.finish(take self, rate: Rate) -> Recording {
  if @brackets is :open { fail Problem.unmatched_bracket }
  if @samples.is_empty() { fail Problem.no_samples }

  // Read as one channel, two columns would give a tune at half speed and an octave down.
  // Lines with one number don't count against that, since among decimal commas they may be zeros.
  for count in 2..=max_columns {
    if @narrow_lines[count] > max(@wide_lines, 1) { fail Problem.columns(count) }
  }

  Recording { samples: take @samples, rate }
}
