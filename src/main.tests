// These tests run the real main on a simulated machine.
import server/scenarios { CommandResult, run_command, start_command }
import ./listings { Listing }
import ./sounds { Player }
import ./tunes { Tune }

fn with_tool(scene: fn()) {
  scenarios.run(main, autostart: false, files: [("silence", "# take 1\n[0, 0.0,\n-0e1]\n")], scene)
}

test "the samples come from a file or from standard input" with scenarios {
  with_tool(() => {
    expected = CommandResult {
      stdout: """
        Reference: none, since no notes were found

        Notes
        start    end  kind       note  cents  hertz
        0.000  0.005  unpitched

        """,
    }

    expect run_command("--rate 8000 silence") == expected
    expect run_command("--rate 8000", input: "0 0 0") == expected
    expect run_command("-r 8000 -", input: "0 0 0") == expected
  })
}

// Runs the tool on a tenth of a second of a fiddle's A, tuned almost a semitone up.
fn run_on_high_a(options: Str) -> CommandResult {
  var player = Player(16_000)
  player.play(69.9, 100)
  run_command("--rate 16000 {options}", input: player.text())
}

test "the options reach the transcription" with scenarios {
  with_tool(() => {
    expect run_on_high_a("").stdout.contains("main       Bb4       0  463.5")
    expect run_on_high_a("--reference 466.2").stdout.contains("main       A4      -10  463.5")
    expect run_on_high_a("--ornament-ms 200").stdout.contains("ornament")
    expect run_on_high_a("--frames").stdout.contains("0.050\t463.5\n")
  })
}

test "a reference has to be within an octave of 440 Hz" with scenarios {
  with_tool(() => {
    for hertz in ["220", "880"] {
      expect run_command("-r 8000 --reference {hertz} silence").stdout.contains("{hertz}.0 Hz")
    }

    for hertz in ["219.9", "881", "nan"] {
      expect run_command("-r 8000 --reference {hertz} silence").exit_code == 2
    }
  })
}

test "a bad recording exits with 1, and a missing one with 2" with scenarios {
  with_tool(() => {
    expect run_command("-r 8000", input: "0\nRIFF") == CommandResult {
      exit_code: 1,
      stderr: "fiddle: line 2: expected samples, which are numbers such as -0.25 or 1200\n",
    }

    expect run_command("-r 8000", input: "")
      == CommandResult { exit_code: 1, stderr: "fiddle: there are no samples\n" }
    expect run_command("-r 8000", input: "1 2\n3 4").stderr.contains("keep one column")
    expect run_command("-r 8000", input: "0,5 0,25").stderr.contains("line 1: a number has a comma")
    expect run_command("-r 8000", input: "[1, 2").stderr.contains("never closed")
    expect run_command("-r 8000 x")
      == CommandResult { exit_code: 2, stderr: "fiddle: \"x\": no such file or folder\n" }
  })
}

test "the rate is never guessed, and has to be one that a recorder could have" with scenarios {
  with_tool(() => {
    for arguments in ["silence", "-r 44 silence", "-r 768001 silence"] {
      result = run_command(arguments)
      expect result.exit_code == 2 and result.stderr.contains("--rate")
    }
  })
}

test "a reader that goes away ends the tool with 141" with scenarios {
  with_tool(() => {
    process = start_command("-r 8000 silence")
    process.close_output()
    expect process.wait_for_exit(1m) == 141
  })
}

test "--frames shows a cut's own pitch, an octave above the note before it" with scenarios {
  var player = Player(8000)
  for (note, ms) in [(62.0, 130), (74.0, 30), (71.0, 200)] { player.play(note, ms) }
  with_tool(() => {
    expect run_command("-r 8000 --frames", input: player.text()).stdout.contains("0.145\t587.3\n")
  })
}

test "--frames shows the pitch of a hum that's left out of the report" with scenarios {
  var player = Player(8000)
  player.rest(1100)
  player.play(74.0, 200)
  player.add_hum(200.0, 0.044)
  with_tool(() => {
    expect run_command("-r 8000 --frames", input: player.text()).stdout.contains("0.500\t200.0\n")
    expect not run_command("-r 8000", input: player.text()).stdout.contains("G3")
  })
}

// Runs the tool, and expects a listing that covers the recording to the end of its last frame.
fn listing_of(recording: Recording, options: Str) -> Listing {
  result = run_command(
    "-r {recording.rate} {options}",
    input: recording.samples.map(sample => "{sample}\n").join(""),
  )
  expect result.exit_code == 0 and result.stderr == ""

  listing = listings.read(result.stdout)
  listing.expect_sound(5 * (200 * recording.samples.size).ceil_div(recording.rate))
  listing
}

type Semitones = Int where -11 <= it <= 11

test "any tune is printed whole, against the reference that's given" (
  tune: Tune,
  transposed: Semitones,
) with scenarios {
  with_tool(() => {
    reference = 100 * transposed + tune.fiddle_cents
    hertz = sounds.hertz_of(69.0 + F64(reference) / 100.0)
    listing =
      listing_of(Tune { ..tune, recorder: :telephone }.played().recording(), "--reference {hertz}")
    expect listing.reference_cents == reference
    expect listing.rows.filter_map(row => row.note?.number)
      == tune.strokes().map(stroke => stroke.note - transposed)
  })
}

type Repeats = Int where 1 <= it <= 40

test "any samples give a listing that covers them" (
  rate: Rate,
  drawn: List<(List<i16>, Repeats)>,
  last: i16,
) with scenarios {
  var samples =
    drawn.flat_map(((cycle, repeats)) => List.filled(repeats, cycle).flat_map(again => copy again))
  samples.push(last)
  with_tool(() => {
    _ = listing_of(Recording { samples: samples.map(sample => F32(sample)), rate }, "")
  })
}
