// These tests run the real main on a simulated machine.
import server/scenarios { CommandResult, check_all_or_nothing, read_file, run_command, write_file }

const early = "1\n00:00:01,000 --> 00:00:03,000\nHello.\n\n2\n00:00:05,000 --> 00:00:06,000\nBye.\n"

const on_time =
  "1\n00:00:02,500 --> 00:00:04,500\nHello.\n\n2\n00:00:06,500 --> 00:00:07,500\nBye.\n"

const talk = "2.5 4.5\n6.5 7.5\n"

fn with_tool(scene: fn()) {
  scenarios.run(main, autostart: false, files: [("in.srt", early), ("talk", talk)], scene)
}

fn refusal(exit_code: u8, message: Str) -> CommandResult {
  CommandResult { exit_code, stderr: "retime: {message}\n" }
}

test "prints the retimed cues, or saves them" with scenarios {
  with_tool(() => {
    expect run_command("in.srt talk") == CommandResult { stdout: on_time }
    expect run_command("in.srt talk -o out.srt") == CommandResult {}
    expect read_file("out.srt") == on_time
  })
}

test "an input is never overwritten" with scenarios {
  input = each("in.srt", "talk")
  with_tool(() => {
    expect run_command("in.srt talk --out ./{input}")
      == refusal(2, "writing ./{input} would overwrite {input}")
    expect read_file("in.srt") == early and read_file("talk") == talk
  })
}

test "each kind of failure has its message and exit code" with scenarios {
  with_tool(() => {
    write_file("backward", "1 2\n4 3\n")
    write_file("empty", "")
    expect run_command("in.srt backward") == refusal(1, "backward:2: the end is before the start")
    expect run_command("talk in.srt")
      == refusal(1, "talk:1: expected a timing such as 00:01:02,500 --> 00:01:04,000")
    expect run_command("empty talk") == refusal(1, "there are no cues")
    expect run_command("in.srt x") == refusal(2, "\"x\": no such file or folder")
    expect run_command("in.srt talk -o x/y")
      == refusal(3, "couldn't write the cues: \"x/y\": no such file or folder")
  })
}

test "an option that's out of range is refused" with scenarios {
  option = each("--step=0ms", "--step=1500us", "--penalty=-1s", "--max-offset=100h", "--speed=3")
  with_tool(() => {
    refused = run_command("in.srt talk {option}")
    expect refused.exit_code == 2 and refused.stderr.contains(option.cut('=').0)
  })
}

test "whatever fails, the output is the old file or the new one" with scenarios {
  with_tool(() => {
    write_file("out.srt", "old")
    check_all_or_nothing("in.srt talk -o out.srt --speed 1 --step 500ms")
  })
}
