// The command: reads the options and the recording, and prints the report.
import cli
import io
import system
import ./abc
import ./frames
import ./keys { Key }
import ./parts { Seconds }
import ./pitch
import ./report
import ./rhythm { QuaverMs, TuneType }
import ./samples { Rate, Recording }
import ./track
import ./transcription { Settings }
import ./tuning

// Turns a solo fiddle recording into notes, keeping its ornaments and the player's own tuning.
data Options {
  file: cli.FileOrDash?,       // a text list of samples (default: standard input)
  rate: Rate,                  // samples a second, such as 44100
  from: Seconds = 0.0,         // transcribe from this time on
  to: Seconds?,                // stop just before this time (default: the end)
  reference: ReferenceHertz?,  // the fiddle's A, if you know it (default: found from the notes)
  ornament_ms: Size = 70,      // a note that's shorter than this is an ornament
  frames: Bool,                // list each frame's pitch in place of the notes
  tune_type: TuneType?,        // write the tune in ABC, as a reel, hornpipe, jig or slip-jig
  quaver_ms: QuaverMs?,        // with --abc, a quaver's length (default: found from the notes)
  pickup: Size?,               // with --abc, the quavers before the first bar line (default: 0)
  key: Key?,                   // with --abc, G, D, A, C, F or Bb (default: found from the notes)
}
  where tune_type is none or not frames, "--abc can't be used with --frames",
    tune_type is not none or quaver_ms is none, "--quaver-ms needs --abc",
    tune_type is not none or pickup is none, "--pickup needs --abc",
    tune_type is not none or key is none, "--key needs --abc",
    tune_type is not some(chosen) or (pickup else 0) < chosen.bar(),
    "--pickup must be less than a bar"

Options is cli.Cli {
  file as "FILE"
  rate as "-r --rate HZ"
  from as "--from SECONDS"
  to as "--to SECONDS"
  reference as "--reference HZ"
  ornament_ms as "--ornament-ms MS"
  tune_type as "--abc TYPE"
  quaver_ms as "--quaver-ms MS"
  pickup as "--pickup N"
  key as "--key KEY"
}

type ReferenceHertz = F64 where 220.0 <= it <= 880.0, "must be 220 to 880"

fn read_recording(options: Options) -> Recording {
  var reader = samples.Reader.new()
  io.reader_or_stdin(options.file?.path()).each_line(text => reader.add_text(text))
  reader.finish(options.rate)
}

fn report_on(recording: Recording, options: Options) -> Text {
  analyzed = frames.analyze(recording)
  part = parts.between(options.from, options.to, analyzed.size)
  if options.frames { return report.frame_list(track.follow(analyzed), part) }
  found = transcription.transcribe(analyzed, part, settings_from(options))
  tune_type = options.tune_type else return report.full(found)
  abc.write(found, abc.Style {
    tune_type,
    pickup: options.pickup else 0,
    quaver_ms: options.quaver_ms,
    key: options.key,
  })
}

fn settings_from(options: Options) -> Settings {
  claim result.ornament_ms == options.ornament_ms
  claim if options.reference is some(hertz) {
    result.reference is some(given) and pitch.of_hertz(hertz) == 6900 + given
  } else {
    result.reference is none
  }

  reference = options.reference.map(hertz => {
    tuning.reference_of(pitch.of_hertz(hertz) else panic("it's within an octave of 440 Hz"))
  })

  Settings { reference, ornament_ms: options.ornament_ms }
}

fn report_error(exit_code: u8, message: Str) -> u8 {
  io.report(exit_code, "fiddle: {system.unquoted_line(message)}")
}

fn main() -> u8 {
  // What's printed is the whole report, and nothing else.
  claim if result == 0 and report_on called {
    any report_on(_, _) returned whole { io.printed() == whole.bytes }
  }

  options = cli.read<Options>("fiddle") catch e { return cli.report(e) }
  recording = read_recording(options) catch e {
    return match e {
      samples.Problem(problem) => report_error(1, problem.message())
      io.Error(reason) => report_error(2, "{reason}")
    }
  }

  output = report_on(recording, options) catch e {
    return match e {
      parts.NoFrames(_) => report_error(
        2,
        "the part has no frames: --from must be before --to and the recording's end",
      )
      abc.NoMainNote(_) =>
        report_error(1, "no main note was found, so there's no tune to write down")
    }
  }

  io.with_stdout(add => add(output)) catch e {
    return report_error(3, "the output is incomplete: {e}")
  }

  0
}
