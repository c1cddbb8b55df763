// These tests run the real main on a simulated machine.
import server/scenarios { CommandResult, run_command, start_command }
import ./listings { Listing }
import ./sounds { Player }
import ./takes
import ./tunes { Tune }

fn with_tool(scene: fn()) {
  scenarios.run(main, autostart: false, files: [("silence", "# take 1\n[0, 0.0,\n-0e1]\n")], scene)
}

test "the samples come from a file or from standard input" with scenarios {
  with_tool(() => {
    expected = CommandResult {
      stdout: """
        Reference: none, since no notes were found

        Notes
        start    end  kind       note  cents  hertz
        0.000  0.005  unpitched

        """,
    }

    expect run_command("--rate 8000 silence") == expected
    expect run_command("--rate 8000", input: "0 0 0") == expected
    expect run_command("-r 8000 -", input: "0 0 0") == expected
  })
}

// Runs the tool on a tenth of a second of a fiddle's A, tuned almost a semitone up.
fn run_on_high_a(options: Str) -> CommandResult {
  var player = Player(16_000)
  player.play(69.9, 100)
  run_command("--rate 16000 {options}", input: player.text())
}

test "the options reach the transcription" with scenarios {
  with_tool(() => {
    expect run_on_high_a("").stdout.contains("main       Bb4       0  463.5")
    expect run_on_high_a("--reference 466.2").stdout.contains("main       A4      -10  463.5")
    expect run_on_high_a("--ornament-ms 200").stdout.contains("ornament")
    expect run_on_high_a("--frames").stdout.contains("0.050\t463.5\n")
  })
}

test "a reference has to be within an octave of 440 Hz" with scenarios {
  with_tool(() => {
    for hertz in ["220", "880"] {
      expect run_command("-r 8000 --reference {hertz} silence").stdout.contains("{hertz}.0 Hz")
    }

    for hertz in ["219.9", "881", "nan"] {
      expect run_command("-r 8000 --reference {hertz} silence").exit_code == 2
    }
  })
}

test "a bad recording exits with 1, and a missing one with 2" with scenarios {
  with_tool(() => {
    expect run_command("-r 8000", input: "0\nRIFF") == CommandResult {
      exit_code: 1,
      stderr: "fiddle: line 2: expected samples, which are numbers such as -0.25 or 1200\n",
    }

    expect run_command("-r 8000", input: "")
      == CommandResult { exit_code: 1, stderr: "fiddle: there are no samples\n" }
    expect run_command("-r 8000", input: "1 2\n3 4").stderr.contains("keep one column")
    expect run_command("-r 8000", input: "0,5 0,25").stderr.contains("line 1: a number has a comma")
    expect run_command("-r 8000", input: "[1, 2").stderr.contains("never closed")
    expect run_command("-r 8000 x")
      == CommandResult { exit_code: 2, stderr: "fiddle: \"x\": no such file or folder\n" }
  })
}

test "the rate is never guessed, and has to be one that a recorder could have" with scenarios {
  with_tool(() => {
    for arguments in ["silence", "-r 44 silence", "-r 768001 silence"] {
      result = run_command(arguments)
      expect result.exit_code == 2 and result.stderr.contains("--rate")
    }
  })
}

test "a reader that goes away ends the tool with 141" with scenarios {
  with_tool(() => {
    process = start_command("-r 8000 silence")
    process.close_output()
    expect process.wait_for_exit(1m) == 141
  })
}

test "--frames shows a cut's own pitch, an octave above the note before it" with scenarios {
  var player = Player(8000)
  for (note, ms) in [(62.0, 130), (74.0, 30), (71.0, 200)] { player.play(note, ms) }
  with_tool(() => {
    expect run_command("-r 8000 --frames", input: player.text()).stdout.contains("0.145\t587.3\n")
  })
}

test "--frames shows the pitch of a hum that's left out of the report" with scenarios {
  var player = Player(8000)
  player.rest(1100)
  player.play(74.0, 200)
  player.add_hum(200.0, 0.044)
  with_tool(() => {
    expect run_command("-r 8000 --frames", input: player.text()).stdout.contains("0.500\t200.0\n")
    expect not run_command("-r 8000", input: player.text()).stdout.contains("G3")
  })
}

// Runs the tool, and expects a listing that covers the recording to the end of its last frame.
fn listing_of(recording: Recording, options: Str) -> Listing {
  result = run_command(
    "-r {recording.rate} {options}",
    input: recording.samples.map(sample => "{sample}\n").join(""),
  )
  expect result.exit_code == 0 and result.stderr == ""

  listing = listings.read(result.stdout)
  listing.expect_sound(5 * (200 * recording.samples.size).ceil_div(recording.rate))
  listing
}

type Semitones = Int where -11 <= it <= 11

test "any tune is printed whole, against the reference that's given" (
  tune: Tune,
  transposed: Semitones,
) with scenarios {
  with_tool(() => {
    reference = 100 * transposed + tune.fiddle_cents
    hertz = sounds.hertz_of(69.0 + F64(reference) / 100.0)
    listing =
      listing_of(Tune { ..tune, recorder: :telephone }.played().recording(), "--reference {hertz}")
    expect listing.reference_cents == reference
    expect listing.rows.filter_map(row => row.note?.number)
      == tune.strokes().map(stroke => stroke.note - transposed)
  })
}

type Repeats = Int where 1 <= it <= 40

test "any samples give a listing that covers them" (
  rate: Rate,
  drawn: List<(List<i16>, Repeats)>,
  last: i16,
) with scenarios {
  var samples =
    drawn.flat_map(((cycle, repeats)) => List.filled(repeats, cycle).flat_map(again => copy again))
  samples.push(last)
  with_tool(() => {
    _ = listing_of(Recording { samples: samples.map(sample => F32(sample)), rate }, "")
  })
}

fn expect_tune(options: Str, samples: Str, expected: Str) {
  with_tool(() => {
    expect run_command("-r 8000 {options}", input: samples)
      == CommandResult { stdout: expected + "\n" }
  })
}

test "in ABC: a reel on a fiddle at 436 Hz, with a high C, a roll and a cut" with scenarios {
  played = """
    -:50 D4:130 F#4:130 A4:140 F#4:120 A4:140 D5:120 B4:160 D5:30 B4:70 A4:30 B4:100 C#5:130 E5:30
    C5@35:230 E5:140 F#5@-20:120 G5:140 E5:120 C#5:140 A4:120 D5:260 -:50
    """
  expect_tune("--abc reel --pickup 2", takes.samples(played, 436.0), """
    X:1
    T:Untitled
    R:reel
    M:4/4
    L:1/8
    Q:1/2=113
    K:D
    % Reference: A4 = 436.0 Hz (-16 cents from 440)
    DF | AFAd ~B3c | \{e}"^+35"=c2ef ge^cA | d2 |]
    % 0.050: D4 0, F#4 0, A4 0, F#4 0, A4 0, D5 0, B4 0, D5 0, B4 0, A4 0, B4 0, C#5 0, E5 0, C5 +35, E5 0, F#5 -20, G5 0, E5 0, C#5 0, A4 0, D5 0
    """)
}

test "in ABC: a lilting jig that speeds up, with a triplet after a quaver" with scenarios {
  played = """
    -:50 D4:140 G4:170 B4:30 G4:80 F#4:30 G4:110 B4:160 A4:120 G4:135 A4:160 C5:30 A4:80 G4:30
    A4:100 B4:125 C5:85 B4:85 A4:85 E5:150 D5:110 B4:130 G5:150 D5:105 B4:125 E5:145 D5:105 B4:120
    D5:140 B4:100 A4:120 G4:720 -:50
    """
  expect_tune("--abc jig --pickup 1", takes.samples(played), """
    X:1
    T:Untitled
    R:jig
    M:6/8
    L:1/8
    Q:3/8=160
    K:G
    % Reference: A4 = 440.0 Hz (0 cents from 440)
    D | ~G3 BAG | ~A3 B(3cBA | edB gdB | edB dBA |
    % 0.050: D4 0, G4 0, B4 0, G4 0, F#4 0, G4 0, B4 0, A4 0, G4 0, A4 0, C5 0, A4 0, G4 0, A4 0, B4 0, C5 0, B4 0, A4 0, E5 0, D5 0, B4 0, G5 0, D5 0, B4 0, E5 0, D5 0, B4 0, D5 0, B4 0, A4 0
    G3- G3 |]
    % 3.305: G4 0
    """)
}

test "in ABC: a swung hornpipe, with triplets and a cut" with scenarios {
  played = """
    -:50 D4:210 A4:110 F#4:210 A4:110 G5:30 E5:95 F#5:100 E5:100 D5:105 C#5:105 B4:110 A4:210
    F#4:110 D4:210 F#4:110 A4:210 C#5:110 D5:320 -:50
    """
  expect_tune("--abc hornpipe", takes.samples(played), """
    X:1
    T:Untitled
    R:hornpipe
    M:4/4
    L:1/8
    Q:1/2=94
    K:D
    % Reference: A4 = 440.0 Hz (0 cents from 440)
    DAFA (3\{g}efe(3dcB | AFDF Acd2 |]
    % 0.050: D4 0, A4 0, F#4 0, A4 0, G5 0, E5 0, F#5 0, E5 0, D5 0, C#5 0, B4 0, A4 0, F#4 0, D4 0, F#4 0, A4 0, C#5 0, D5 0
    """)
}

test "in ABC: accidentals in several octaves and over a bar line" with scenarios {
  played = """
    -:50 G3:130 C#4:130 F#4:130 A4:130 F5:30 E5:100 F#5:130 C5:520 C#5:130 C#6:130 Bb4:130 B4:130
    G#4:130 A4:130 C#5:130 F#5:130 -:50
    """
  expect_tune("--abc reel", takes.samples(played), """
    X:1
    T:Untitled
    R:reel
    M:4/4
    L:1/8
    Q:1/2=115
    K:D
    % Reference: A4 = 440.0 Hz (0 cents from 440)
    G,CFA \{=f}e^f=c2- | =c2^c^c' _B=B^GA | cf |]
    % 0.050: G3 0, C#4 0, F#4 0, A4 0, F5 0, E5 0, F#5 0, C5 0, C#5 0, C#6 0, Bb4 0, B4 0, G#4 0, A4 0, C#5 0, F#5 0
    """)
}

test "in ABC: a slip jig with rests, a stray ornament and one at the end" with scenarios {
  played = """
    -:50 B4:300 E4:150 G4:180 -:120 E4:150 F#4:165 -:285 G4:150 -:400 D5:40 -:460 B4:150 A4:150
    G4:150 E4:300 A4:40 -:50
    """
  expect_tune("--abc slip-jig --quaver-ms 150", takes.samples(played), """
    X:1
    T:Untitled
    R:slip jig
    M:9/8
    L:1/8
    Q:3/8=133
    K:G
    % Reference: A4 = 440.0 Hz (0 cents from 440)
    B2E G2E F2z | Gz2 z3 z\{d}BA | GE2\{A} |]
    % 0.050: B4 0, E4 0, G4 0, E4 0, F#4 0, G4 0, D5 0, B4 0, A4 0, G4 0, E4 0, A4 0
    """)
}

test "in ABC: a slow jig on a fiddle at 415 Hz, with long cuts and a flat, rolled note"
    with scenarios {
  played = """
    -:50 A4:110 F4:390 G4:250 D5:110 Bb4@-30:200 D5:110 Bb4@-30:120 A4:100 Bb4@-30:110 A4:250
    F#4:250 G4:250 D4:750 -:50
    """
  expect_tune(
    "--reference 415 --ornament-ms 150 --abc jig --key Bb",
    takes.samples(played, 415.0),
    """
      X:1
      T:Untitled
      R:jig
      M:6/8
      L:1/8
      Q:3/8=78
      K:Bb
      % Reference: A4 = 415.1 Hz (-101 cents from 440)
      \{A}F2G \{d}"^-30"~B3 | A^FG D3 |]
      % 0.050: A4 0, F4 0, G4 0, D5 0, Bb4 -30, D5 0, Bb4 -30, A4 0, Bb4 -30, A4 0, F#4 0, G4 0, D4 0
      """,
  )
}

test "--abc exits with 1 if there's no main note" with scenarios {
  with_tool(() => {
    for played in ["-:100 D5:40 -:100", "-:100"] {
      expect run_command("-r 8000 --abc reel", input: takes.samples(played)) == CommandResult {
        exit_code: 1,
        stderr: "fiddle: no main note was found, so there's no tune to write down\n",
      }
    }
  })
}

test "a bad value or mix of ABC's options exits with 2, and names the option" with scenarios {
  with_tool(() => {
    for (options, named) in [
      ("--abc polka", "--abc"),
      ("--abc slip_jig", "--abc"),
      ("--abc reel --key b_flat", "--key"),
      ("--abc reel --frames", "--frames"),
      ("--abc reel --key E", "--key"),
      ("--abc reel --quaver-ms 49", "--quaver-ms"),
      ("--abc reel --quaver-ms 2001", "--quaver-ms"),
      ("--abc reel --pickup -1", "--pickup"),
      ("--abc reel --pickup 8", "--pickup"),
      ("--abc jig --pickup 6", "--pickup"),
      ("--abc slip-jig --pickup 9", "--pickup"),
      ("--pickup 0", "--pickup"),
      ("--quaver-ms 150", "--quaver-ms"),
      ("--frames --key G", "--key"),
    ] {
      result = run_command("-r 8000 {options}", input: takes.samples("A4:200"))
      expect result.exit_code == 2 and result.stdout == "" and result.stderr.contains(named)
    }
  })
}

test "ABC's options are taken up to their limits" with scenarios {
  with_tool(() => {
    for (options, shown) in [
      ("--abc reel --quaver-ms 50 --pickup 7", "\nA3- A |]\n"),
      ("--abc jig --quaver-ms 2000 --pickup 5", "\nQ:3/8=10\n"),
      ("--abc slip-jig --pickup 8", "\nA |]\n"),
    ] {
      expect run_command("-r 8000 {options}", input: takes.samples("A4:200")).stdout.contains(shown)
    }

    for key in ["G", "D", "A", "C", "F", "Bb"] {
      result = run_command("-r 8000 --abc reel --key {key}", input: takes.samples("A4:200"))
      expect result.stdout.contains("\nK:{key}\n")
    }
  })
}
