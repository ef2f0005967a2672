// retime CUES SPEECH: reads the command line and the files, and writes the results.
import cli
import io
import system
import ./alignment { Settings, Unalignable }
import ./frames { Rate }
import ./input { BadLine }
import ./repair { repair }
import ./rulings
import ./speech
import ./speed { Speed }
import ./srt

// Only `run` touches files, and it writes only through `write_output`.
claim never uses files except [run]

type Length = Duration
  where 0s <= it < 100h and it.micros() % 1000 == 0,
    "must be whole milliseconds, from 0s to under 100h"

type StepLength = Duration
  where 1ms <= it <= 1s and it.micros() % 1000 == 0, "must be whole milliseconds, from 1ms to 1s"

// Retimes subtitles against the times when someone is speaking, and lists suspected edits.
data Options {
  cues: cli.File,            // the subtitles, as a SubRip (.srt) file
  speech: cli.File,          // a start and an end on each line, in seconds or as HH:MM:SS.mmm
  out: cli.File?,            // write the retimed cues here, not to standard output
  edits: cli.File?,          // write the list of edits here, not to standard error
  pins: cli.File?,           // what you know, as in "412 at 00:31:07,250" and "430-455 cut"
  penalty: Length = 6s,      // a break has to gain more overlap than this
  max_offset: Length = 20m,  // the largest offset to try, in each direction
  step: StepLength = 10ms,   // the distance between the offsets that are tried
  speed: List<Speed>,        // try only these multipliers of time, such as 1 or 25/23.976
  fps: Rate?,                // put the times on the film's frames, at a rate such as 23.976 or 25
}

Options is cli.Cli {
  cues as "CUES",
  speech as "SPEECH",
  out as "-o --out",
  edits as "-e --edits",
  speed as "--speed RATIO",
  fps as "--fps RATE"
}

fn Options.settings(self) -> Settings {
  Settings {
    speeds: @speed,
    max_offset: @max_offset.ms(),
    step: @step.ms(),
    penalty: @penalty.ms(),
  }
}

table Fault    | exit_code: u8 {
  bad_input    | 1
  cannot_start | 2
  output_lost  | 3
}

data Failure { fault: Fault, message: Text }

fn bad_line(file: cli.File, line: BadLine) -> Failure {
  Failure { fault: :bad_input, message: "{file.text()}:{line.number}: {line.problem.message}" }
}

fn Options.bad_pin(self, line: BadLine) -> Failure {
  bad_line(@pins else panic("only a pins file has pins"), line)
}

fn read_input(path: Path) -> List<u8> {
  io.read(path) catch e { fail Failure { fault: :cannot_start, message: "{e}" } }
}

fn refuse_same_file(output: Path?, other: Path?) {
  claim if succeeds and output is some(first) and other is some(second) {
    io.is_same_file(first, second) returned false
  }

  (some(first), some(second)) = (output, other) else return
  is_same = io.is_same_file(first, second) catch e {
    fail Failure { fault: :cannot_start, message: "{e}" }
  }

  if is_same {
    fail Failure { fault: :cannot_start, message: "writing {first} would overwrite {second}" }
  }
}

fn run(options: Options) {
  claim never uses files except [files.read, write_output]

  // Nothing is written to a path until it's been found to be none of the inputs.
  claim before write_output(path, _, _) {
    if path is some(output) {
      io.is_same_file(output, options.cues.path()) returned false
        and io.is_same_file(output, options.speech.path()) returned false
        and if options.pins is some(pins) {
          io.is_same_file(output, pins.path()) returned false
        } else {
          true
        }
    }
  }

  // What's repaired is what was read, with the settings that were asked for.
  claim before repair(subtitles, spoken, settings, _, rate) {
    rate == options.fps
      and settings.speeds == options.speed
      and settings.max_offset == options.max_offset.ms()
      and settings.step == options.step.ms()
      and settings.penalty == options.penalty.ms()
      and (any read_input(path) returned file {
        path == options.cues.path() and subtitles.are_from(file)
      })
      and any read_input(path) returned file {
        path == options.speech.path() and speech.parse(file) returned spoken
      }
  }

  claim before repair(subtitles, _, _, ruled, _) {
    if options.pins is some(pins) {
      ruled is some(given) and any read_input(path) returned file {
        path == pins.path() and rulings.parse(file, subtitles.cues) returned given
      }
    } else {
      ruled is none
    }
  }

  // The cues that are written are the repair's, and its list has been written first.
  claim before write_cues(_, contents) {
    any repair(_, _, _, _, _) returned repaired {
      contents == repaired.retimed and write_report(_, repaired.report) returned _
    }
  }

  claim if succeeds { write_cues(options.out?.path(), _) returned _ }

  cue_file = read_input(options.cues.path())
  speech_file = read_input(options.speech.path())
  pins_file = if options.pins is some(pins) { some(read_input(pins.path())) } else { none }
  refuse_same_file(options.out?.path(), options.cues.path())
  refuse_same_file(options.out?.path(), options.speech.path())
  refuse_same_file(options.out?.path(), options.pins?.path())
  refuse_same_file(options.edits?.path(), options.cues.path())
  refuse_same_file(options.edits?.path(), options.speech.path())
  refuse_same_file(options.edits?.path(), options.pins?.path())
  refuse_same_file(options.out?.path(), options.edits?.path())

  subtitles = srt.parse(cue_file) catch line { fail bad_line(options.cues, line) }
  spoken = speech.parse(speech_file) catch line { fail bad_line(options.speech, line) }
  ruled = if pins_file is some(file) {
    some(rulings.parse(file, subtitles.cues) catch line { fail options.bad_pin(line) })
  } else {
    none
  }

  repaired = repair(subtitles, spoken, options.settings(), ruled, options.fps) catch e {
    fail match e {
      Unalignable(reason) => Failure { fault: :bad_input, message: reason.message }
      BadLine(line) => options.bad_pin(line)
    }
  }

  // The list goes first, so that parked cues are never delivered without it.
  write_report(options.edits?.path(), repaired.report)

  // Two names for a new file can only be recognized now that it exists.
  refuse_same_file(options.out?.path(), options.edits?.path())
  write_cues(options.out?.path(), repaired.retimed)
}

fn write_cues(path: Path?, contents: [u8]) {
  claim if succeeds { write_output(path, contents, _) returned _ }

  write_output(path, contents, "the cues")
}

fn write_report(path: Path?, report: Str) {
  claim if succeeds {
    write_output(path, report.bytes, _) returned _ or Stderr.write(report.bytes) returned :done
  }

  if path is not none {
    write_output(path, report, "the list of edits")
  } else if Stderr.write(report) is not :done {
    fail Failure { fault: :output_lost, message: "couldn't write the list of edits" }
  }
}

fn write_output(path: Path?, contents: [u8], what: Str) {
  claim before io.save_or_print(output, _) { output == path }
  claim if succeeds { io.save_or_print returned _ }

  io.save_or_print(path, add => add(contents)) catch e {
    fail Failure { fault: :output_lost, message: "couldn't write {what}: {e}" }
  }
}

// `cli.read` keeps only an option's last value, and can refuse repeats only of every option. It
// takes no abbreviation, and no separate value that looks like an option, so each of these is one.
fn has_second_pins_file() -> Bool {
  arguments = Env.args()
  words = arguments[..arguments.find_where(word => word == "--") else arguments.size]
  words.count(word => word == "--pins" or word.starts_with("--pins=")) > 1
}

fn main() -> u8 {
  options = cli.read<Options>("retime") catch e { return cli.report(e) }
  if has_second_pins_file() {
    return cli.report(cli.invalid("retime", "--pins can be given only once"))
  }

  run(options) catch failure {
    return io.report(failure.fault.exit_code, "retime: {system.unquoted_line(failure.message)}")
  }

  0
}
