// These tests run the real main on a simulated machine.
import server/scenarios { CommandResult, run_command, start_command }
import ./slurring { Move, Wave, hold, slurred }
import ./listings { Listing }
import ./sounds { Player }
import ./tune_shorthand
import ./tunes { Tune }

fn with_tool(scene: fn()) {
  scenarios.run(main, autostart: false, files: [("silence", "# take 1\n[0, 0.0,\n-0e1]\n")], scene)
}

test "the samples come from a file or from standard input" with scenarios {
  with_tool(() => {
    expected = CommandResult {
      stdout: """
        Reference: none, since no notes were found

        Notes
        start    end  kind       note  cents  hertz
        0.000  0.005  unpitched

        """,
    }

    expect run_command("--rate 8000 silence") == expected
    expect run_command("--rate 8000", input: "0 0 0") == expected
    expect run_command("-r 8000 -", input: "0 0 0") == expected
  })
}

// Runs the tool on a tenth of a second of a fiddle's A, tuned almost a semitone up.
fn run_on_high_a(options: Str) -> CommandResult {
  var player = Player(16_000)
  player.play(69.9, 100)
  run_command("--rate 16000 {options}", input: player.text())
}

test "the options reach the transcription" with scenarios {
  with_tool(() => {
    expect run_on_high_a("").stdout.contains("main       Bb4       0  463.5")
    expect run_on_high_a("--reference 466.2").stdout.contains("main       A4      -10  463.5")
    expect run_on_high_a("--ornament-ms 200").stdout.contains("ornament")
    expect run_on_high_a("--frames").stdout.contains("0.050\t463.5\n")
  })
}

test "a reference has to be within an octave of 440 Hz" with scenarios {
  with_tool(() => {
    for hertz in ["220", "880"] {
      expect run_command("-r 8000 --reference {hertz} silence").stdout.contains("{hertz}.0 Hz")
    }

    for hertz in ["219.9", "881", "nan"] {
      expect run_command("-r 8000 --reference {hertz} silence").exit_code == 2
    }
  })
}

test "a bad recording exits with 1, and a missing one with 2" with scenarios {
  with_tool(() => {
    expect run_command("-r 8000", input: "0\nRIFF") == CommandResult {
      exit_code: 1,
      stderr: "fiddle: line 2: expected samples, which are numbers such as -0.25 or 1200\n",
    }

    expect run_command("-r 8000", input: "")
      == CommandResult { exit_code: 1, stderr: "fiddle: there are no samples\n" }
    expect run_command("-r 8000", input: "1 2\n3 4").stderr.contains("keep one column")
    expect run_command("-r 8000", input: "0,5 0,25").stderr.contains("line 1: a number has a comma")
    expect run_command("-r 8000", input: "0,4610, 0,4077, 0,2452, -0,0303") == CommandResult {
      exit_code: 1,
      stderr: "fiddle: line 1: a number has a comma in it: write 0.5 or 1200\n",
    }

    expect run_command("-r 8000", input: "[1, 2").stderr.contains("never closed")
    expect run_command("-r 8000 x")
      == CommandResult { exit_code: 2, stderr: "fiddle: \"x\": no such file or folder\n" }
  })
}

test "the rate is never guessed, and has to be one that a recorder could have" with scenarios {
  with_tool(() => {
    for arguments in ["silence", "-r 44 silence", "-r 768001 silence"] {
      result = run_command(arguments)
      expect result.exit_code == 2 and result.stderr.contains("--rate")
    }
  })
}

test "a reader that goes away ends the tool with 141" with scenarios {
  with_tool(() => {
    process = start_command("-r 8000 silence")
    process.close_output()
    expect process.wait_for_exit(1m) == 141
  })
}

test "--frames shows a cut's own pitch, an octave above the note before it" with scenarios {
  var player = Player(8000)
  for (note, ms) in [(62.0, 130), (74.0, 30), (71.0, 200)] { player.play(note, ms) }
  with_tool(() => {
    expect run_command("-r 8000 --frames", input: player.text()).stdout.contains("0.145\t587.3\n")
  })
}

test "--frames shows the pitch of a hum that's left out of the report" with scenarios {
  var player = Player(8000)
  player.rest(1100)
  player.play(74.0, 200)
  player.add_hum(200.0, sounds.hum_volume)
  with_tool(() => {
    expect run_command("-r 8000 --frames", input: player.text()).stdout.contains("0.500\t200.0\n")
    expect not run_command("-r 8000", input: player.text()).stdout.contains("G3")
  })
}

// Runs the tool, and expects a listing that covers the recording to the end of its last frame.
fn listing_of(recording: Recording, options: Str) -> Listing {
  result = run_command(
    "-r {recording.rate} {options}",
    input: recording.samples.map(sample => "{sample}\n").join(""),
  )
  expect result.exit_code == 0 and result.stderr == ""

  listing = listings.read(result.stdout)
  listing.expect_sound(5 * (200 * recording.samples.size).ceil_div(recording.rate))
  listing
}

type Semitones = Int where -11 <= it <= 11

test "any tune is printed whole, against the reference that's given" (
  tune: Tune,
  transposed: Semitones,
) with scenarios {
  with_tool(() => {
    reference = 100 * transposed + tune.fiddle_cents
    hertz = sounds.hertz_of(69.0 + F64(reference) / 100.0)
    listing =
      listing_of(Tune { ..tune, recorder: :telephone }.played().recording(), "--reference {hertz}")
    expect listing.reference_cents == reference
    expect listing.rows.filter_map(row => row.note?.number)
      == tune.strokes().map(stroke => stroke.note - transposed)
  })
}

type Repeats = Int where 1 <= it <= 40

test "any samples give a listing that covers them" (
  rate: Rate,
  drawn: List<(List<i16>, Repeats)>,
  last: i16,
) with scenarios {
  var samples =
    drawn.flat_map(((cycle, repeats)) => List.filled(repeats, cycle).flat_map(again => copy again))
  samples.push(last)
  with_tool(() => {
    _ = listing_of(Recording { samples: samples.map(sample => F32(sample)), rate }, "")
  })
}

fn expect_printed(options: Str, samples: Str, expected: Str) {
  with_tool(() => {
    expect run_command("-r 8000 {options}", input: samples)
      == CommandResult { stdout: expected + "\n" }
  })
}

test "in ABC: a reel on a fiddle at 436 Hz, with a high C, a roll and a cut" with scenarios {
  played = """
    -:50 D4:130 F#4:130 A4:140 F#4:120 A4:140 D5:120 B4:160 D5:30 B4:70 A4:30 B4:100 C#5:130 E5:30
    C5@35:230 E5:140 F#5@-20:120 G5:140 E5:120 C#5:140 A4:120 D5:260 -:50
    """
  expect_printed("--abc reel --pickup 2", tune_shorthand.samples(played, 436.0), """
    X:1
    T:Untitled
    R:reel
    M:4/4
    L:1/8
    Q:1/2=113
    K:D
    % Reference: A4 = 436.0 Hz (-16 cents from 440)
    DF | AFAd ~B3c | \{e}"^+35"=c2ef ge^cA | d2 |]
    % 0.050: D4 0, F#4 0, A4 0, F#4 0, A4 0, D5 0, B4 0, D5 0, B4 0, A4 0, B4 0, C#5 0, E5 0, C5 +35, E5 0, F#5 -20, G5 0, E5 0, C#5 0, A4 0, D5 0
    """)
}

test "in ABC: a lilting jig that speeds up, with a triplet after a quaver" with scenarios {
  played = """
    -:50 D4:140 G4:170 B4:30 G4:80 F#4:30 G4:110 B4:160 A4:120 G4:135 A4:160 C5:30 A4:80 G4:30
    A4:100 B4:125 C5:85 B4:85 A4:85 E5:150 D5:110 B4:130 G5:150 D5:105 B4:125 E5:145 D5:105 B4:120
    D5:140 B4:100 A4:120 G4:720 -:50
    """
  expect_printed("--abc jig --pickup 1", tune_shorthand.samples(played), """
    X:1
    T:Untitled
    R:jig
    M:6/8
    L:1/8
    Q:3/8=160
    K:G
    % Reference: A4 = 440.0 Hz (0 cents from 440)
    D | ~G3 BAG | ~A3 B(3cBA | edB gdB | edB dBA |
    % 0.050: D4 0, G4 0, B4 0, G4 0, F#4 0, G4 0, B4 0, A4 0, G4 0, A4 0, C5 0, A4 0, G4 0, A4 0, B4 0, C5 0, B4 0, A4 0, E5 0, D5 0, B4 0, G5 0, D5 0, B4 0, E5 0, D5 0, B4 0, D5 0, B4 0, A4 0
    G3- G3 |]
    % 3.305: G4 0
    """)
}

test "in ABC: a swung hornpipe, with triplets and a cut" with scenarios {
  played = """
    -:50 D4:210 A4:110 F#4:210 A4:110 G5:30 E5:95 F#5:100 E5:100 D5:105 C#5:105 B4:110 A4:210
    F#4:110 D4:210 F#4:110 A4:210 C#5:110 D5:320 -:50
    """
  expect_printed("--abc hornpipe", tune_shorthand.samples(played), """
    X:1
    T:Untitled
    R:hornpipe
    M:4/4
    L:1/8
    Q:1/2=94
    K:D
    % Reference: A4 = 440.0 Hz (0 cents from 440)
    DAFA (3\{g}efe(3dcB | AFDF Acd2 |]
    % 0.050: D4 0, A4 0, F#4 0, A4 0, G5 0, E5 0, F#5 0, E5 0, D5 0, C#5 0, B4 0, A4 0, F#4 0, D4 0, F#4 0, A4 0, C#5 0, D5 0
    """)
}

test "in ABC: accidentals in several octaves and over a bar line" with scenarios {
  played = """
    -:50 G3:130 C#4:130 F#4:130 A4:130 F5:30 E5:100 F#5:130 C5:520 C#5:130 C#6:130 Bb4:130 B4:130
    G#4:130 A4:130 C#5:130 F#5:130 -:50
    """
  expect_printed("--abc reel", tune_shorthand.samples(played), """
    X:1
    T:Untitled
    R:reel
    M:4/4
    L:1/8
    Q:1/2=115
    K:D
    % Reference: A4 = 440.0 Hz (0 cents from 440)
    G,CFA \{=f}e^f=c2- | =c2^c^c' _B=B^GA | cf |]
    % 0.050: G3 0, C#4 0, F#4 0, A4 0, F5 0, E5 0, F#5 0, C5 0, C#5 0, C#6 0, Bb4 0, B4 0, G#4 0, A4 0, C#5 0, F#5 0
    """)
}

test "in ABC: a slip jig with rests, a stray ornament and one at the end" with scenarios {
  played = """
    -:50 B4:300 E4:150 G4:180 -:120 E4:150 F#4:165 -:285 G4:150 -:400 D5:40 -:460 B4:150 A4:150
    G4:150 E4:300 A4:40 -:50
    """
  expect_printed("--abc slip-jig --quaver-ms 150", tune_shorthand.samples(played), """
    X:1
    T:Untitled
    R:slip jig
    M:9/8
    L:1/8
    Q:3/8=133
    K:G
    % Reference: A4 = 440.0 Hz (0 cents from 440)
    B2E G2E F2z | Gz2 z3 z\{d}BA | GE2\{A} |]
    % 0.050: B4 0, E4 0, G4 0, E4 0, F#4 0, G4 0, D5 0, B4 0, A4 0, G4 0, E4 0, A4 0
    """)
}

test "in ABC: a slow jig on a fiddle at 415 Hz, with long cuts and a flat, rolled note"
    with scenarios {
  played = """
    -:50 A4:110 F4:390 G4:250 D5:110 Bb4@-30:200 D5:110 Bb4@-30:120 A4:100 Bb4@-30:110 A4:250
    F#4:250 G4:250 D4:750 -:50
    """
  expect_printed(
    "--reference 415 --ornament-ms 150 --abc jig --key Bb",
    tune_shorthand.samples(played, 415.0),
    """
      X:1
      T:Untitled
      R:jig
      M:6/8
      L:1/8
      Q:3/8=78
      K:Bb
      % Reference: A4 = 415.1 Hz (-101 cents from 440)
      \{A}F2G \{d}"^-30"~B3 | A^FG D3 |]
      % 0.050: A4 0, F4 0, G4 0, D5 0, Bb4 -30, D5 0, Bb4 -30, A4 0, Bb4 -30, A4 0, F#4 0, G4 0, D4 0
      """,
  )
}

test "--abc exits with 1 if there's no main note" with scenarios {
  with_tool(() => {
    for played in ["-:100 D5:40 -:100", "-:100"] {
      expect run_command("-r 8000 --abc reel", input: tune_shorthand.samples(played))
        == CommandResult {
          exit_code: 1,
          stderr: "fiddle: no main note was found, so there's no tune to write down\n",
        }
    }
  })
}

test "a bad value or mix of ABC's options exits with 2, and names the option" with scenarios {
  with_tool(() => {
    for (options, named) in [
      ("--abc polka", "--abc"),
      ("--abc slip_jig", "--abc"),
      ("--abc reel --key b_flat", "--key"),
      ("--abc reel --frames", "--frames"),
      ("--abc reel --key E", "--key"),
      ("--abc reel --quaver-ms 49", "--quaver-ms"),
      ("--abc reel --quaver-ms 2001", "--quaver-ms"),
      ("--abc reel --pickup -1", "--pickup"),
      ("--abc reel --pickup 8", "--pickup"),
      ("--abc jig --pickup 6", "--pickup"),
      ("--abc slip-jig --pickup 9", "--pickup"),
      ("--pickup 0", "--pickup"),
      ("--quaver-ms 150", "--quaver-ms"),
      ("--frames --key G", "--key"),
    ] {
      result = run_command("-r 8000 {options}", input: tune_shorthand.samples("A4:200"))
      expect result.exit_code == 2 and result.stdout == "" and result.stderr.contains(named)
    }
  })
}

test "ABC's options are taken up to their limits" with scenarios {
  with_tool(() => {
    for (options, shown) in [
      ("--abc reel --quaver-ms 50 --pickup 7", "\nA3- A |]\n"),
      ("--abc jig --quaver-ms 2000 --pickup 5", "\nQ:3/8=10\n"),
      ("--abc slip-jig --pickup 8", "\nA |]\n"),
    ] {
      expect run_command("-r 8000 {options}", input: tune_shorthand.samples("A4:200")).stdout
        .contains(shown)
    }

    for key in ["G", "D", "A", "C", "F", "Bb"] {
      result =
        run_command("-r 8000 --abc reel --key {key}", input: tune_shorthand.samples("A4:200"))
      expect result.stdout.contains("\nK:{key}\n")
    }
  })
}

// A jig at 440 Hz, and then a reel at 434.
fn two_tunes() -> Text {
  jig = "-:50 D4:160 G4:160 B4:160 D5:30 A4:290 G4:160 -:300"
  reel = "-:100 D4:130 F#4@-20:130 A4:130 F#4@-20:130 A4:130 D5:130 E5:30 C5@35:230 A4:260 -:300"
  tune_shorthand.samples(jig) + tune_shorthand.samples(reel, 434.0)
}

test "--from takes the second tune, at the tape's times and against its own reference"
    with scenarios {
  expect_printed("--from 1.2", two_tunes(), """
    Reference: A4 = 433.9 Hz (-24 cents from 440)

    Notes
    start    end  kind       note  cents  hertz
    1.200  1.410  unpitched
    1.410  1.535  main       D4        0  289.6
    1.535  1.540  unpitched
    1.540  1.665  main       F#4     -20  360.7
    1.665  1.670  unpitched
    1.670  1.795  main       A4        0  433.9
    1.795  1.800  unpitched
    1.800  1.930  main       F#4     -20  360.7
    1.930  1.935  unpitched
    1.935  2.055  main       A4        0  433.9
    2.055  2.065  unpitched
    2.065  2.190  main       D5        0  579.2
    2.190  2.215  ornament   E5        0  650.2
    2.215  2.225  unpitched
    2.225  2.445  main       C5      +35  526.6
    2.445  2.455  unpitched
    2.455  2.710  main       A4        0  433.9
    2.710  3.010  unpitched

    How the player places each main note
    note  times  cents  flattest  sharpest  placed
    D4        1      0         0         0  centered
    F#4       2    -20       -20       -20  flat
    A4        3      0         0         0  centered
    C5        1    +35       +35       +35  sharp
    D5        1      0         0         0  centered
    """)
}

test "--to takes the first tune" with scenarios {
  expect_printed("--to 1.2", two_tunes(), """
    Reference: A4 = 440.0 Hz (0 cents from 440)

    Notes
    start    end  kind       note  cents  hertz
    0.000  0.050  unpitched
    0.050  0.205  main       D4        0  293.7
    0.205  0.215  unpitched
    0.215  0.365  main       G4        0  392.0
    0.365  0.375  unpitched
    0.375  0.525  main       B4        0  493.9
    0.525  0.530  unpitched
    0.530  0.555  ornament   D5        0  587.3
    0.555  0.565  unpitched
    0.565  0.850  main       A4        0  440.0
    0.850  1.010  main       G4        0  392.0
    1.010  1.200  unpitched

    How the player places each main note
    note  times  cents  flattest  sharpest  placed
    D4        1      0         0         0  centered
    G4        2      0         0         0  centered
    A4        1      0         0         0  centered
    B4        1      0         0         0  centered
    """)
}

test "--abc writes down only the middle tune of three" with scenarios {
  tape = two_tunes() + tune_shorthand.samples("-:100 E5:200 D5:200 -:50", 446.0)
  expect_printed("--from 1.2 --to 2.9 --abc reel --pickup 2", tape, """
    X:1
    T:Untitled
    R:reel
    M:4/4
    L:1/8
    Q:1/2=113
    K:G
    % Reference: A4 = 433.9 Hz (-24 cents from 440)
    DF | AFAd \{e}"^+35"c2A2 |]
    % 1.410: D4 0, F#4 -20, A4 0, F#4 -20, A4 0, D5 0, E5 0, C5 +35, A4 0
    """)
}

test "the part's edges are rounded, and cut the notes that cross them" with scenarios {
  tape = tune_shorthand.samples("-:50 A4:400 C#5@-15:200 G5:30 E5:500 -:50", 436.0)
  expect_printed("--from 0.248 --to 0.902 --reference 440", tape, """
    Reference: A4 = 440.0 Hz (0 cents from 440)

    Notes
    start    end  kind       note  cents  hertz
    0.250  0.445  main       A4      -16  436.0
    0.445  0.455  unpitched
    0.455  0.645  main       C#5     -31  544.5
    0.645  0.655  unpitched
    0.655  0.680  ornament   G5      -16  776.8
    0.680  0.900  main       E5      -16  653.2

    How the player places each main note
    note  times  cents  flattest  sharpest  placed
    A4        1    -16       -16       -16  flat
    C#5       1    -31       -31       -31  flat
    E5        1    -16       -16       -16  flat
    """)
}

test "--frames lists only the part, and a --to past the end means the end" with scenarios {
  expect_printed("--frames --from 0.12 --to 60", tune_shorthand.samples("-:50 A4:100 -:50"), """
    seconds\thertz
    0.120\t440.0
    0.125\t440.0
    0.130\t440.0
    0.135\t440.0
    0.140\t440.0
    0.145\t-
    0.150\t-
    0.155\t-
    0.160\t-
    0.165\t-
    0.170\t-
    0.175\t-
    0.180\t-
    0.185\t-
    0.190\t-
    0.195\t-
    """)
}

test "a part with no notes is reported as a recording with none is" with scenarios {
  expect_printed("--from 1.1 --to 1.3", two_tunes(), """
    Reference: none, since no notes were found

    Notes
    start    end  kind       note  cents  hertz
    1.100  1.300  unpitched
    """)

  with_tool(() => {
    expect run_command("-r 8000 --from 1.1 --to 1.3 --abc jig", input: two_tunes()).exit_code == 1
  })
}

test "a bad time or a part with no frames exits with 2, and names the option" with scenarios {
  with_tool(() => {
    for (options, named) in [
      ("--from 0.2", "--from"),
      ("--from 0.099 --to 0.101", "--from"),
      ("--from 0.15 --to 0.1", "--from"),
      ("--from 0.2 --to 60", "--from"),
      ("--from 1e300 --frames", "--from"),
      ("--to 0.002 --abc reel", "--from"),
      ("--from -0.001", "--from"),
      ("--from 1:35", "--from"),
      ("--from nan", "--from"),
      ("--to -1", "--to"),
      ("--to soon", "--to"),
      ("--to inf", "--to"),
    ] {
      result = run_command("-r 8000 {options}", input: tune_shorthand.samples("-:50 A4:100 -:50"))
      expect result.exit_code == 2 and result.stdout == "" and result.stderr.contains(named)
    }
  })
}

// What the tool prints for a telephone recording, which it has to accept.
fn printed(options: Str, samples: Str) -> Text {
  result = run_command("-r 8000 {options}", input: samples)
  expect result.exit_code == 0 and result.stderr == ""
  result.stdout
}

test "a part that's the whole recording changes no answer" with scenarios {
  tape = tune_shorthand.samples("D4:130 A4:130 E5:30 C5@35:230 A4:101", 434.0)
  with_tool(() => {
    for options in ["", "--frames", "--abc reel"] {
      whole = printed(options, tape)
      for times in ["--from 0", "--to 0.625", "--from 0.002 --to 0.623", "--to 1e300"] {
        expect printed("{options} {times}", tape) == whole
      }
    }
  })
}

test "a roll that loses a note at an edge is written as the notes that are left" with scenarios {
  tape = tune_shorthand.samples("B4:160 D5:30 B4:100 A4:30 B4:100")
  with_tool(() => {
    expect printed("--abc reel --quaver-ms 140 --from 0.02", tape).contains("\n~B3 |]\n")
    expect printed("--abc reel --quaver-ms 140 --from 0.17", tape).contains("\n\{d}B\{A}B |]\n")
  })
}

test "any part lists the whole tape's rows and frames, as far as its edges" (
  tune: Tune,
  one: u16,
  other: u16,
) with scenarios {
  tape = Tune { ..tune, recorder: :telephone }.played().text()
  with_tool(() => {
    frame_lines = printed("--frames", tape).lines().map(line => "{line}\n")
    (a, b) = (Int(one) % (frame_lines.size - 1), Int(other) % (frame_lines.size - 1))
    (from_ms, to_ms) = (5 * min(a, b), 5 * max(a, b) + 5)
    times = "--from {F64(from_ms) / 1000.0} --to {F64(to_ms) / 1000.0}"
    expect printed("--frames {times}", tape)
      == frame_lines[0] + frame_lines[1 + from_ms / 5..1 + to_ms / 5].join("")

    listing = listings.read(printed(times, tape))
    listing.expect_sound(to_ms, start_ms: from_ms)
    reached = listings.read(printed("", tape)).rows
      .filter(row => row.end_ms > from_ms and row.start_ms < to_ms)
    expect listing.rows.map(row => (row.end_ms, copy row.kind, row.note?.hertz))
      == reached.map(row => (min(row.end_ms, to_ms), copy row.kind, row.note?.hertz))
  })
}

test "a hum that hiss or its own harmonics break up isn't listed as notes" with scenarios {
  (hum, hiss): (List<(F64, F64)>, F64) = each(
    ([(100.0, 0.03), (200.0, 0.03)], 0.012),
    ([(60.0, 0.133), (120.0, 0.067), (240.0, 0.04)], 0.0),
    ([(100.0, 0.02), (300.0, 0.03)], 0.022),
  )
  var player = Player(8000)
  player.rest(1500)
  for note in [74.0, 78.0, 79.0] { player.play(note, 300) }
  player.rest(1500)
  for (hertz, volume) in hum { player.add_hum(hertz, volume) }
  player.add_hiss(hiss, 1)
  expect_printed("", player.text(), """
    Reference: A4 = 440.0 Hz (0 cents from 440)

    Notes
    start    end  kind       note  cents  hertz
    0.000  1.500  unpitched
    1.500  1.795  main       D5        0  587.3
    1.795  1.800  unpitched
    1.800  2.100  main       F#5       0  740.0
    2.100  2.400  main       G5        0  784.0
    2.400  3.900  unpitched

    How the player places each main note
    note  times  cents  flattest  sharpest  placed
    D5        1      0         0         0  centered
    F#5       1      0         0         0  centered
    G5        1      0         0         0  centered
    """)
}

test "soft strokes, and a soft note with a scratch in it, aren't a broken hum" with scenarios {
  var player = Player(8000)
  player.rest(50)
  player.play(74.0, 300)
  player.rest(300)
  for _ in 0..4 { player.play_stroke(57.0, 300, volume: 0.06) }
  player.rest(100)
  player.play_softly(64.0, 600, 26)
  player.hiss(15, seed: 7, volume: 0.05)
  player.play_softly(64.0, 585, 26)
  player.rest(50)
  expect_printed("", player.text(), """
    Reference: A4 = 440.0 Hz (0 cents from 440)

    Notes
    start    end  kind       note  cents  hertz
    0.000  0.050  unpitched
    0.050  0.350  main       D5        0  587.3
    0.350  0.655  unpitched
    0.655  0.950  main       A3        0  220.0
    0.950  0.955  unpitched
    0.955  1.250  main       A3        0  220.0
    1.250  1.255  unpitched
    1.255  1.550  main       A3        0  220.0
    1.550  1.555  unpitched
    1.555  1.845  main       A3        0  220.0
    1.845  1.950  unpitched
    1.950  2.545  main       E4        0  329.6
    2.545  2.565  unpitched
    2.565  3.150  main       E4        0  329.6
    3.150  3.200  unpitched

    How the player places each main note
    note  times  cents  flattest  sharpest  placed
    A3        4      0         0         0  centered
    E4        2      0         0         0  centered
    D5        1      0         0         0  centered
    """)
}

test "a vibrato doesn't hide a quaver that's 90 cents from the notes around it" with scenarios {
  moves = [hold(79.0, 260), hold(78.1, 130), hold(79.0, 260)]
  played = slurred(moves, 30, Wave { hertz: 6.5, lingers: true })
  expect_printed("--reference 440 --abc reel --quaver-ms 130", played.text(), """
    X:1
    T:Untitled
    R:reel
    M:4/4
    L:1/8
    Q:1/2=115
    K:G
    % Reference: A4 = 440.0 Hz (0 cents from 440)
    g2fg- g |]
    % 0.050: G5 0, F#5 +10, G5 0
    """)
}

test "a slide with a vibrato isn't a main note, so a part with only that has no tune"
    with scenarios {
  var tape = Player(8000)
  tape.rest(125)
  moves = [hold(74.0, 300), Move { from: 76.0, to: 78.0, ms: 300 }, hold(78.0, 400)]
  tape.append(slurred(moves, 15, Wave { phase: 18 }))
  with_tool(() => {
    expect run_command("-r 8000 --from 0.5 --to 0.58 --abc jig", input: tape.text())
      == CommandResult {
        exit_code: 1,
        stderr: "fiddle: no main note was found, so there's no tune to write down\n",
      }
  })
}

test "sliding into a note doesn't make it flat" with scenarios {
  moves = [hold(69.0, 300), Move { from: 77.0, to: 78.0, ms: 250 }, hold(78.0, 150)]
  expect_printed("", slurred(moves).text(), """
    Reference: A4 = 440.0 Hz (0 cents from 440)

    Notes
    start    end  kind       note  cents  hertz
    0.000  0.055  unpitched
    0.055  0.345  main       A4        0  440.0
    0.345  0.355  unpitched
    0.355  0.750  main       F#5       0  740.0
    0.750  0.800  unpitched

    How the player places each main note
    note  times  cents  flattest  sharpest  placed
    A4        1      0         0         0  centered
    F#5       1      0         0         0  centered
    """)
}

test "a slide has a row of its own, and isn't in the last table" with scenarios {
  moves = [hold(69.0, 300), Move { from: 76.0, to: 78.0, ms: 250 }, hold(78.0, 400)]
  expect_printed("", slurred(moves).text(), """
    Reference: A4 = 440.0 Hz (0 cents from 440)

    Notes
    start    end  kind       note  cents  hertz
    0.000  0.055  unpitched
    0.055  0.345  main       A4        0  440.0
    0.345  0.355  unpitched
    0.355  0.500  slide      F5      -38  683.3
    0.500  1.000  main       F#5       0  740.0
    1.000  1.050  unpitched

    How the player places each main note
    note  times  cents  flattest  sharpest  placed
    A4        1      0         0         0  centered
    F#5       1      0         0         0  centered
    """)
}

test "a treble's two quick strokes are ornaments" with scenarios {
  // The wave's phase decides which frame is the quietest. This one begins a sample into its cycle.
  var player = Player(8000, phase: sounds.hertz_of(76.0) / 8000.0)
  player.rest(50)
  for ms in [130, 130, 60, 60, 140] { player.play_stroke(76.0, ms) }
  player.rest(50)
  expect_printed("", player.text(), """
    Reference: A4 = 440.0 Hz (0 cents from 440)

    Notes
    start    end  kind       note  cents  hertz
    0.000  0.050  unpitched
    0.050  0.180  main       E5        0  659.3
    0.180  0.185  unpitched
    0.185  0.305  main       E5        0  659.3
    0.305  0.310  unpitched
    0.310  0.365  ornament   E5        0  659.3
    0.365  0.370  unpitched
    0.370  0.430  ornament   E5        0  659.3
    0.430  0.435  unpitched
    0.435  0.570  main       E5        0  659.3
    0.570  0.620  unpitched

    How the player places each main note
    note  times  cents  flattest  sharpest  placed
    E5        3      0         0         0  centered
    """)
}

test "a brief echo is unpitched, but a longer sound that's as soft is a note" with scenarios {
  var player = Player(8000)
  player.rest(50)
  for (note, soft_ms, rest_ms) in [(74.0, 100, 100), (69.0, 300, 50)] {
    player.play(note, 200)
    player.rest(30)
    player.play_softly(note, soft_ms, 26)
    player.rest(rest_ms)
  }

  expect_printed("", player.text(), """
    Reference: A4 = 440.0 Hz (0 cents from 440)

    Notes
    start    end  kind       note  cents  hertz
    0.000  0.050  unpitched
    0.050  0.250  main       D5        0  587.3
    0.250  0.485  unpitched
    0.485  0.680  main       A4        0  440.0
    0.680  0.715  unpitched
    0.715  1.010  main       A4        0  440.0
    1.010  1.060  unpitched

    How the player places each main note
    note  times  cents  flattest  sharpest  placed
    A4        2      0         0         0  centered
    D5        1      0         0         0  centered
    """)
}

test "a tie takes the upper name and the sharper median, and 10 cents is sharp or flat"
    with scenarios {
  played = "-:50 A4:300 C5@50:150 F#5@-10:150 B4@9:150 D5@-20:150 E5:150 D5@10:150 -:50"
  expect_printed("", tune_shorthand.samples(played), """
    Reference: A4 = 440.0 Hz (0 cents from 440)

    Notes
    start    end  kind       note  cents  hertz
    0.000  0.055  unpitched
    0.055  0.345  main       A4        0  440.0
    0.345  0.355  unpitched
    0.355  0.495  main       C#5     -50  538.6
    0.495  0.505  unpitched
    0.505  0.645  main       F#5     -10  735.7
    0.645  0.655  unpitched
    0.655  0.800  main       B4       +9  496.5
    0.800  0.950  main       D5      -20  580.6
    0.950  1.100  main       E5        0  659.3
    1.100  1.250  main       D5      +10  590.7
    1.250  1.300  unpitched

    How the player places each main note
    note  times  cents  flattest  sharpest  placed
    A4        1      0         0         0  centered
    B4        1     +9        +9        +9  centered
    C#5       1    -50       -50       -50  flat
    D5        2    +10       -20       +10  sharp
    E5        1      0         0         0  centered
    F#5       1    -10       -10       -10  flat
    """)
}

test "standard input may be fractions around 0.5, in brackets, with CRLF" with scenarios {
  var player = Player(11_025)
  player.rest(50)
  for note in [70.0, 63.0] { player.play(note, 200) }
  player.rest(50)
  rows = player.samples
    .map(sample => (0.5 + 0.15 * F64(sample)).to_fixed(4))
    .chunks(20)
    .map(row => row.join(", "))
  input = "# An open A and D that are tuned a semitone up\r\n[{rows.join(",\r\n")}]\r\n"
  with_tool(() => {
    expect run_command("--rate 11025", input: input) == CommandResult {
      stdout: """
        Reference: A4 = 440.0 Hz (0 cents from 440)

        Notes
        start    end  kind       note  cents  hertz
        0.000  0.055  unpitched
        0.055  0.245  main       Bb4       0  466.2
        0.245  0.255  unpitched
        0.255  0.450  main       Eb4       0  311.1
        0.450  0.500  unpitched

        How the player places each main note
        note  times  cents  flattest  sharpest  placed
        Eb4       1      0         0         0  centered
        Bb4       1      0         0         0  centered

        """,
    }
  })
}

test "a recording in two columns is refused" with scenarios {
  stereo = tune_shorthand.samples("A4:50").lines().map(sample => "{sample} {sample}\n").join("")
  with_tool(() => {
    result = run_command("-r 8000", input: "# A4 for 50 ms, in two channels\n{stereo}")
    expect result.exit_code == 1 and result.stdout == "" and result.stderr.contains("column")
  })
}
