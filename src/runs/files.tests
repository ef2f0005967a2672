// Where the results go, and that no input is harmed.
import server/scenarios { CommandResult, check_all_or_nothing, read_file, run_command, write_file }
import ../main { refusal, with_tool }
import ./clips { early, no_edits, on_time, talk }

test "prints the retimed cues and the list of edits, or saves them" with scenarios {
  with_tool(() => {
    expect run_command("in.srt talk") == CommandResult { stdout: on_time, stderr: no_edits }
    expect run_command("in.srt talk -o out.srt -e edits") == CommandResult {}
    expect read_file("out.srt") == on_time and read_file("edits") == no_edits
  })
}

test "an input is never overwritten" with scenarios {
  input = each("in.srt", "talk")
  option = each("--out", "--edits")
  with_tool(() => {
    expect run_command("in.srt talk {option} ./{input}")
      == refusal(2, "writing ./{input} would overwrite {input}")
    expect read_file("in.srt") == early and read_file("talk") == talk
  })
}

test "the cues are never written without their list of edits, or over it" with scenarios {
  with_tool(() => {
    expect run_command("in.srt talk -e x/y")
      == refusal(3, "couldn't write the list of edits: \"x/y\": no such file or folder")
    expect run_command("in.srt talk -o ./new -e new")
      == refusal(2, "writing ./new would overwrite new")
    expect read_file("new") == no_edits
  })
}

test "whatever fails, the output is the old file or the new one" with scenarios {
  with_tool(() => {
    write_file("out.srt", "old")
    check_all_or_nothing("in.srt talk -o out.srt --speed 1 --step 500ms")
  })
}

test "each kind of failure has its message and exit code" with scenarios {
  with_tool(() => {
    write_file("backward", "1 2\n4 3\n")
    write_file("empty", "")
    expect run_command("in.srt backward") == refusal(1, "backward:2: the end is before the start")
    expect run_command("talk in.srt")
      == refusal(1, "talk:1: expected a timing such as 00:01:02,500 --> 00:01:04,000")
    expect run_command("empty talk") == refusal(1, "there are no cues")
    expect run_command("in.srt x") == refusal(2, "\"x\": no such file or folder")
    expect run_command("in.srt talk -e edits -o x/y")
      == refusal(3, "couldn't write the cues: \"x/y\": no such file or folder")
  })
}
