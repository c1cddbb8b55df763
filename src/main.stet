// The command: reads the options and the recording, and prints the report.
import cli
import io
import system
import ./frames
import ./report
import ./samples { Rate, Recording }
import ./track

// Turns a solo fiddle recording into notes, keeping its ornaments and the player's own tuning.
data Options {
  file: cli.FileOrDash?,  // a text list of samples (default: standard input)
  rate: Rate,             // samples a second, such as 44100
}

Options is cli.Cli { file as "FILE", rate as "-r --rate HZ" }

fn read_recording(options: Options) -> Recording {
  var reader = samples.Reader.new()
  io.reader_or_stdin(options.file?.path()).each_line(line => reader.add_line(line))
  reader.finish(options.rate)
}

fn report_error(exit_code: u8, message: Str) -> u8 {
  io.report(exit_code, "fiddle: {system.unquoted_line(message)}")
}

fn main() -> u8 {
  options = cli.read<Options>("fiddle") catch e { return cli.report(e) }
  recording = read_recording(options) catch e {
    return match e {
      samples.Problem(problem) => report_error(1, problem.message())
      io.Error(reason) => report_error(2, "{reason}")
    }
  }

  output = report.frame_list(track.follow(frames.analyze(recording)))
  io.with_stdout(add => add(output)) catch e {
    return report_error(3, "the output is incomplete: {e}")
  }

  0
}
