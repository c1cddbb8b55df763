fn read(text: Str) -> List<F32> {
  var reader = Reader.new()
  for line in text.lines() { reader.add_text(line) }
  reader.finish(8000).samples
}

test "samples are separated by lines, spaces or commas, and may be in brackets" {
  text = each(
    "1\n-0.5\n2e3\n",
    "1 -0.5\t2000",
    "1, -0.5,\r\n+2000",
    "[1, -0.5, 2000]",
    "# take 2\n[\n  1,\n  -.5,  # a click\n\n  2000\n]\n",
  )
  expect read(text) == [1.0, -0.5, 2000.0]
}

test "what isn't a finite number is refused, with its line" {
  word = each("left", "nan", "inf", "1e99", "1.2.3", "0x10", "[2", "2]")
  expect read("1\n\n{word}\n") fails Problem.not_a_sample(3)
}

test "a list of lists, or one that's cut short, is refused" {
  expect read("[[1, 2], [3, 4]]") fails Problem.not_a_sample(1)
  expect read("[1]\n[2]") fails Problem.not_a_sample(2)
  expect read("[1, 2, 3") fails Problem.unmatched_bracket
}

test "two columns are refused" {
  expect read("# left right\n1 2\n3 4\n") fails Problem.columns(2)
  expect read("0,5\n0,25\n") fails Problem.columns(2)
  expect read("1 2").size == 2
  expect read("1 2 3\n4 5").size == 5
}

test "columns and decimal commas are refused, though the lines aren't all alike" {
  expect read("1 2\n3 4\n5") fails Problem.columns(2)  // Stereo that's cut short.
  expect read("44100\n1 2\n3 4\n") fails Problem.columns(2)  // Stereo under its rate.
  expect read("0.000 1 2\n0.001 3 4\n") fails Problem.columns(3)  // Times and stereo.
  expect read("0\n0,5\n-0,25\n") fails Problem.columns(2)  // Decimal commas, and a whole number.
  expect read("950\n1,200\n1,400\n") fails Problem.columns(2)  // Thousands.
  expect read("0,5\t0,25\n-0,125\t0,75\n") fails Problem.comma_in_number(1)
}

test "a comma in a number is refused, though a comma and a space part the numbers" {
  expect read(
    each("0,4512, 0,3307", "950, 1,200, 1,400", "0,5, 0,25\n0,5, 0,25\n")
  ) fails Problem.comma_in_number(1)
}

test "a comment ends at a bare carriage return" { expect read("1\r# take 2\r3\r") == [1.0, 3.0] }

test "an empty list is refused" {
  expect read(each("", "\n", "[]", "# no")) fails Problem.no_samples
}

test "what's written reads back" (first: i16, others: List<i16>, on_one_line: Bool) {
  var numbers = others
  numbers.insert(0, first)
  text = numbers.map(number => "{number}").join(if on_one_line { ", " } else { "\n" })
  expect read(text) == numbers.map(number => F32(number))
}

type Columns = Int where 2 <= it <= 3
type PerLine = Int where 4 <= it <= 12
type Numbers = List<i16> where it.size >= 6

fn in_lines(numbers: [i16], per_line: Int, separator: Str) -> Text {
  numbers.chunks(per_line).map(line => line.map(number => "{number}").join(separator)).join("\n")
}

test "a table is never read as one channel, whatever heads it and wherever it's cut short" (
  heading: List<i16>,
  numbers: Numbers,
  columns: Columns,
) {
  table_text = in_lines(numbers, columns, each(" ", "\t", ",", ", "))
  expect read(in_lines(heading.first_items(5), 5, " ") + "\n" + table_text) fails Problem.columns(_)
}

test "a number with a comma in it is never read as two" (
  numbers: Numbers,
  whole: List<i16>,
  per_line: u8,
) {
  written = whole.map(number => "{number}") + numbers.map(number => "{number},125")
  expect read(written.chunks(Int(per_line) + 1).map(line => line.join(" ")).join("\n")) fails _
}

test "a list that's wrapped over lines reads back" (numbers: Numbers, per_line: PerLine) {
  expect read(in_lines(numbers, per_line, each(" ", ",", ", ")))
    == numbers.map(number => F32(number))
}

type Separator = comma | space | tab | comma_space | space_comma | comma_tab

table Separator.text(self) -> Str {
  :comma       => ","
  :space       => " "
  :tab         => "\t"
  :comma_space => ", "
  :space_comma => " ,"
  :comma_tab   => ",\t"
}

test "a line is refused just if a comma alone parts some of its numbers, and not all" (
  gaps: List<Separator>,
) {
  line = "7" + gaps.map(gap => "{gap.text()}7").join("") + each("", ",", ", ", " # a, b,c")
  if gaps.has(:comma) and gaps.any(gap => gap is not :comma) {
    expect read(line) fails Problem.comma_in_number(1)
  } else {
    expect read(line) == List.filled(gaps.size + 1, F32(7))
  }
}

type Line = one | two | many | comment | blank | word

table Line.text(self) -> Str {
  :one     => "1"
  :two     => "2 3"
  :many    => "4,5,6,7"
  :comment => "8 # 9"
  :blank   => ""
  :word    => "left"
}

fn outcome(lines: [Line], ending: Str) -> Text {
  "{read(lines.map(line => "{line.text()}{ending}").join(""))}" catch problem { problem.message() }
}

test "a file reads the same whatever ends its lines" (lines: List<Line>) {
  expect outcome(lines, each("\r", "\r\n")) == outcome(lines, "\n")
}
