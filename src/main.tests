// Runs the real main on a simulated machine. The tests that use this are in runs/, by subject.
import server/scenarios { CommandResult, run_command, write_file }
import ./helpers { file_of }
import ./runs/clips { early, talk }

// The machine starts with the files in.srt and talk.
pub fn with_tool(scene: fn()) {
  scenarios.run(main, autostart: false, files: [("in.srt", early), ("talk", talk)], scene)
}

pub fn refusal(exit_code: u8, message: Str) -> CommandResult {
  CommandResult { exit_code, stderr: "retime: {message}\n" }
}

pub fn run_with_pins(cues: [u8], spoken: [u8], pins: [u8], options: Str = "") -> CommandResult {
  write_file("in.srt", cues)
  write_file("talk", spoken)
  write_file("pins", pins)
  run_command("in.srt talk --pins pins {options}")
}

// Expects these new times, and returns the list.
pub fn expect_retimed(
  cues: [(Int, Int)],
  spoken: Str,
  options: Str,
  expected: [(Int, Int)],
) -> Text {
  write_file("in.srt", file_of(cues))
  write_file("talk", spoken)
  done = run_command("in.srt talk {options}")
  expect done.exit_code == 0 and done.stdout == file_of(expected)
  done.stderr
}
