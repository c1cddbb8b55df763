// A slow, plain model of the rules in NOTES.md. It works from the printed report, one quaver at a
// time, and uses none of the program's code.
import ./listings

data Played { start: Int, end: Int, kind: Text, number: Int, cents: Int }

// `notes` is one note or a roll's five.
data Main { graces: List<Played>, notes: List<Played>, start: Int }

// What each quaver holds. A triplet's second quaver is `taken`.
type Slot = struck(Int) | held(Int) | rest | triplet(Int) | taken

// Returns the lines from `Q:` on, less the reference's.
pub fn write(report: Str, tune: Str, pickup: Int, quaver_ms: Int?, key: Str?) -> List<Text> {
  (mains, last_graces) = mains_in(report)
  (beat, bar) = if tune == "jig" { (3, 6) } else if tune == "slip_jig" { (3, 9) } else { (4, 8) }
  times = List.filled_by(mains.size, at => next_start(mains, at) - mains[at].start)
  quaver = quaver_ms else usual_quaver(times, beat == 4)
  (key_name, tonic) = keys
    .filter(((name, _)) => key is none or key == name)
    .sorted_by(((_, root)) => mains.count(main => is_outside(main.notes[0].number, root)))[0]

  skipped = if pickup == 0 { 0 } else { bar - pickup }
  slots = slots_of(mains, times, quaver, beat, skipped)
  tempo = nearest(60_000.0 / F64(beat * quaver))
  var lines: List<Text> = ["Q:{if beat == 4 { "1/2" } else { "3/8" }}={tempo}", "K:{key_name}"]
  var pen = Pen { tonic }, bar_count = if pickup == 0 { 0 } else { -1 }
  for at, slot in slots {
    ahead = slots[at + 1..].first_items(beat - 1 - (skipped + at) % beat)
    is_new = at == 0 or (skipped + at) % beat == 0 or (slot is :rest and slots[at - 1] is not :rest)
    match slot {
      :struck(index) | :held(index) if is_new or slot is :struck(_) => {
        if slot is :struck(_) { pen.main(mains[index]) } else { pen.note(mains[index].notes[0]) }
        length = 1 + ahead.count(later => later == :held(index))
        if length > 1 { pen.line.add_int(length) }
        if slots.get(at + length) == :held(index) { pen.line.add("-") }
      }
      :rest if is_new => {
        length = 1 + (ahead.find_where(later => later is not :rest) else ahead.size)
        pen.line.add(if length > 1 { "z{length}" } else { "z" })
      }
      :triplet(index) => {
        pen.line.add("(3")
        for main in mains[index..index + 3] { pen.main(main) }
      }
      else => {}
    }

    if at == slots.size - 1 {
      pen.graces(last_graces)
      lines.append(pen.end_line(" |]"))
    } else if (skipped + at + 1) % bar == 0 {
      bar_count += 1
      pen.marked.clear()
      is_line_end = bar_count > 0 and bar_count % 4 == 0
      if is_line_end { lines.append(pen.end_line(" |")) } else { pen.line.add(" | ") }
    } else if (skipped + at + 1) % beat == 0 {
      pen.line.add(" ")
    }
  }

  lines
}

fn mains_in(report: Str) -> (List<Main>, List<Played>) {
  var left = listings.read(report).rows.filter_map(row => {
    note = try row.note
    Played {
      start: row.start_ms,
      end: row.end_ms,
      kind: row.kind,
      number: note.number,
      cents: note.cents,
    }
  })

  var mains = List<Main>()
  while left.find_where(note => note.kind == "main") is some(at) {
    five = left[at..].first_items(5)
    is_roll = five.map(note => (note.number - five[0].number).sign()) == [0, 1, 0, -1, 0]
      and [1, 3].all(index => five[index].kind == "ornament")
      and [1, 2, 3, 4].all(index => five[index].start - five[index - 1].end <= 30)
    end = at + if is_roll { 5 } else { 1 }
    var first = at
    while first > 0 and left[first].start - left[first - 1].end <= 30 { first -= 1 }
    mains.push(Main { graces: left[..at], notes: left[at..end], start: left[first].start })
    left.remove_range(0, end)
  }

  (mains, left)
}

fn Main.end(self) -> Int { @notes[@notes.size - 1].end }

fn next_start(mains: [Main], at: Int) -> Int { mains.get(at + 1)?.start else mains[at].end() }

fn nearest(amount: F64) -> Int {
  (amount + 0.5).floor().to_int() else panic("that isn't finite")
}

fn usual_quaver(times: [Int], is_swung: Bool) -> Int {
  span = if is_swung and times.size > 1 { 2 } else { 1 }
  sums = List.filled_by(times.size + 1 - span, at => times[at..at + span].sum())
  median = sums.filter(sum => 2 * sums.count(other => other <= sum) >= sums.size).min()
    else panic("there's a time")
  nearest((F64(median) / F64(span)).clamp(50.0, 2000.0))
}

fn slots_of(mains: [Main], times: [Int], quaver: Int, beat: Int, skipped: Int) -> List<Slot> {
  var slots = List<Slot>(), at = 0
  while at < mains.size {
    place = (skipped + slots.size) % beat
    length = max(1, nearest(F64(times[at]) / F64(quaver)))
    is_later_quicker = beat == 3
      and place == 0
      and length == 1
      and at + 4 <= times.size
      and times[at + 3] < times[at]
    is_quick = at + 3 <= times.size and 3 * times[at..at + 3].sum() < 7 * quaver
    if is_quick and (place == 0 or place + 2 == beat) and not is_later_quicker {
      slots.append([:triplet(at), :taken])
      at += 3
      continue
    }

    slots.push(:struck(at))
    for index in 1..length {
      is_rest = (length - index) * quaver <= next_start(mains, at) - mains[at].end()
      slots.push(if is_rest { :rest } else { :held(at) })
    }

    at += 1
  }

  slots
}

const keys: List<(Text, Int)> = [("G", 7), ("D", 2), ("A", 9), ("C", 0), ("F", 5), ("Bb", 10)]

fn is_outside(number: Int, tonic: Int) -> Bool {
  [1, 3, 6, 8, 10].has((number - tonic).floor_mod(12))
}

type Pen { tonic: Int, line: Text = "", listed: List<Played> = [], marked: List<u8> = [] }

fn Pen.note(edit self, note: Played) {
  (letter, sign) = ("CCDEEFFGGABB"[note.number % 12], "=^=_==^=^=_="[note.number % 12])
  if is_outside(note.number, @tonic) or @marked.has(letter) {
    @line.push(sign)
    @marked.push(letter)
  }

  @line.push(if note.number >= 72 { letter.lower_ascii() } else { letter })
  for _ in note.number..60 by 12 { @line.push(',') }
  for _ in 84..=note.number by 12 { @line.push('\'') }
}

fn Pen.graces(edit self, graces: [Played]) {
  if graces.is_empty() { return }
  @line.push('{')
  for grace in graces { @note(grace) }
  @line.push('}')
  @listed.extend(graces)
}

fn Pen.main(edit self, main: Main) {
  @graces(main.graces)
  cents = main.notes[0].cents
  if cents >= 25 or cents <= -25 { @line.add("\"^{with_sign(cents)}\"") }
  if main.notes.size == 5 { @line.push('~') }
  @note(main.notes[0])
  @listed.extend(main.notes)
}

fn with_sign(cents: Int) -> Text { "{if cents > 0 { "+" } else { "" }}{cents}" }

fn Pen.end_line(edit self, bar_line: Str) -> List<Text> {
  (music, listed) = (replace(edit @line, "") + bar_line, replace(edit @listed, []))
  if listed.is_empty() { return [music] }
  entries = listed.map(note => {
    "{listings.names[note.number % 12]}{note.number / 12 - 1} {with_sign(note.cents)}"
  })

  [music, "% {(F64(listed[0].start) / 1000.0).to_fixed(3)}: {entries.join(", ")}"]
}
