// Which lines of the subtitles are taken as timings.
import server/scenarios { run_command, write_file }
import ../main { refusal, with_tool }
import ./clips { boat, boat_at, boat_talk }

test "a cue with a damaged arrow is refused, even if what's above it is damaged too"
    with scenarios {
  (opening, arrow, line) = each(("\n3\n", "-- >", 9), ("\n\n3.\n", "\u{2014}>", 10))
  with_tool(() => {
    write_file("in.srt", boat.replace("\n\n3\n00:00:16,000 -->", "{opening}00:00:16,000 {arrow}"))
    write_file("talk", boat_talk)
    refused = run_command("in.srt talk --speed 1")
    expect refused.exit_code == 1 and refused.stdout == ""
    expect refused.stderr.starts_with("retime: in.srt:{line}: ")
  })
}

fn with_times_in_dialogue(cues: Str) -> Text {
  cues
    .replace("Is anyone aboard?", "HIGH TIDE\n10:00:00 - 11:00:00")
    .replace("Only me.", "From 01:02:03,500 to 01:02:09,250.")
    .replace("Then help me with this rope.", "Best lap --> 00:01:35,000")
}

test "dialogue may have times in it, if they can't be taken for a timing" with scenarios {
  moved = boat_at(["00:15,000", "00:17,000", "00:18,000", "00:19,000", "00:21,000", "00:24,000"])
  with_tool(() => {
    write_file("in.srt", with_times_in_dialogue(boat))
    write_file("talk", boat_talk)
    done = run_command("in.srt talk --speed 1")
    expect done.exit_code == 0 and done.stdout == with_times_in_dialogue(moved)
  })
}

test "loosely written files are read, and only the cues' times are rewritten" with scenarios {
  cues = "0:00:01.5-->0:00:03.25 X1:40 X2:600\n\{\\an8}Exit -->\n\n\n"
    + "7\n00:00:05 --> 00:00:05\n\n"
    + "8\n00:00:06,000 --> 00:00:09,0004\nIn\n\n1984\n\nor so  "
  retimed = "00:00:03,500 --> 00:00:05,250 X1:40 X2:600\n\{\\an8}Exit -->\n\n\n"
    + "7\n00:00:07,000 --> 00:00:07,001\n\n"
    + "8\n00:00:08,000 --> 00:00:11,000\nIn\n\n1984\n\nor so  "
  with_tool(() => {
    write_file("in.srt", cues)
    write_file("talk", "9.5 11 Bo\n00:00:03,500\t0:00:05.25\tAnn\n8 10\n20 20\n")
    done = run_command("in.srt talk --speed 1")
    expect done.exit_code == 0 and done.stdout == retimed
  })
}

test "an arrow between two whole times is refused in the dialogue" with scenarios {
  with_tool(() => {
    write_file("in.srt", "1\n00:00:01,000 --> 00:00:03,000\nHIGH TIDE\n10:00:00 -> 11:00:00\n\n")
    expect run_command("in.srt talk")
      == refusal(1, "in.srt:4: a timing has to begin its line, under a cue number or a blank line")
  })
}
