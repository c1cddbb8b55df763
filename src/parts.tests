fn seconds(text: Str) -> Seconds { text.to_float() else panic("that isn't a number") }

expect between(0.0, none, 40) == Part { start: 0, end: 40 }
expect between(0.195, 1e300, 40) == Part { start: 39, end: 40 }
expect between(0.1975, none, 40) fails NoFrames {}

// Up to a day.
type FrameNumber = Int where 1 <= it <= 17_280_000

test "a written time goes to the nearest 5 ms, and a half goes up" (frame: FrameNumber) {
  micros = 5000 * frame + each(-2500, -1, 0, 1, 2499)
  time = seconds("{micros / 1_000_000}.{(micros % 1_000_000).zero_pad(6)}")
  expect between(time, none, 20_000_000).start == frame
  expect between(0.0, time, 20_000_000).end == frame
}

expect between(seconds("0.0725"), none, 40).start == 15
