// Runs with a pins file.
import server/scenarios { CommandResult, read_file, run_command, write_file }
import ../main { expect_retimed, refusal, run_with_pins, with_tool }
import ./clips {
  boat, boat_at, boat_talk, early, ferry_cues, ferry_pins, ferry_speech, no_edits, on_time,
  spoken_at, talk,
}

test "an empty pins file adds its line to the list, and changes nothing else" with scenarios {
  with_tool(() => {
    listing = no_edits.replace("(1.000000)\n", "(1.000000)\nPins: 0 pinned, 0 cut\n")
    expect run_with_pins(early, talk, "") == CommandResult { stdout: on_time, stderr: listing }
  })
}

test "a cut cue is removed however well it fits, with no break and no warning" with scenarios {
  cues = boat
    + "4\n00:00:20,000 --> 00:00:21,500\nMind your feet.\n\n"
    + "5\n00:00:25,000 --> 00:00:27,000\nCast off.\n\n"
  expected = """
    Speed: times multiplied by 1 (1.000000)
    Pins: 0 pinned, 2 cut

    Stretches: 1
      cues 1, 4-5: offset +5.000 s, overlap 5.500 s (100%)

    Suspected edits: 0

    Cues to review: 2
      00:00:17,000  removed        cue 2, was 00:00:13,000: Only me.
      00:00:17,000  removed        cue 3, was 00:00:16,000: Then help me with this rope.

    """

  with_tool(() => {
    spoken = "15 17\n18 19\n21 24\n25 26.5\n30 32\n"
    expect run_with_pins(cues, spoken, "2-3 cut\n3 cut\n", "--speed 1 -o out.srt")
      == CommandResult { stderr: expected }
  })
}

test "where numbers repeat, a cue is cut by its place, and the others ignore it" with scenarios {
  cues = "1\n00:00:10,000 --> 00:00:11,000\nIs anyone aboard?\n\n"
    + "2\n00:00:13,000 --> 00:00:14,500\nOnly me.\n\n"
    + "1\n00:00:20,000 --> 00:00:30,000\nThen help me with this rope.\n\n"
    + "2\n00:00:33,000 --> 00:00:35,000\nMind your feet.\n\n"
  retimed = "1\n00:00:12,000 --> 00:00:13,000\nIs anyone aboard?\n\n"
    + "2\n00:00:15,000 --> 00:00:16,500\nOnly me.\n\n"
    + "1\n00:00:16,500 --> 00:00:16,501\nThen help me with this rope.\n\n"
    + "2\n00:00:35,000 --> 00:00:37,000\nMind your feet.\n\n"
  with_tool(() => {
    done = run_with_pins(cues, "12 13\n15 16.5\n35 37\n50 60\n", "3 cut\n", "--speed 1")
    expect done.exit_code == 0 and done.stdout == retimed
    expect done.stderr.contains("(1.000000)\nPins: 0 pinned, 1 cut\nCues are numbered here")
    expect done.stderr.contains("removed        cue 3,")
  })
}

test "an edit names the cut cues that lie between its stretches, and no others" with scenarios {
  with_tool(() => {
    listing = run_with_pins(ferry_cues, ferry_speech, "2 cut\n6-7 cut\n10 cut\n12 cut\n").stderr
    expect listing.contains("  cues 1, 3-5: offset")
      and listing.contains("  cues 11, 13-15: offset")
    expect listing.contains("20.000 s cut after cue 5, removing cues 6-10\n")
  })
}

test "a pin brings its neighbors along, though other speech fits them better" with scenarios {
  with_tool(() => {
    spoken = boat_talk + "70 72\n73 73.8\n76 79\n"
    done = run_with_pins(boat, spoken, "2 at 73.3\n", "--speed 1")
    expect done.exit_code == 0 and done.stderr.contains("Pins: 1 pinned, 0 cut")
    expect done.stdout
      == boat_at(["01:10,000", "01:12,000", "01:13,000", "01:14,000", "01:16,000", "01:19,000"])
  })
}

test "the speech moves a pinned cue by half a second, and no further" with scenarios {
  with_tool(() => {
    done = run_with_pins(boat, boat_talk, "2 at 00:00:18,700\n", "--speed 1")
    expect done.exit_code == 0
    expect done.stdout
      == boat_at(["00:15,200", "00:17,200", "00:18,200", "00:19,200", "00:21,200", "00:24,200"])
  })
}

test "pins force a break that gains less than the penalty, and settle where it is" with scenarios {
  expected = """
    Speed: times multiplied by 1 (1.000000)
    Pins: 2 pinned, 0 cut

    Stretches: 2
      cues 1-6: offset +2.500 s, overlap 16.300 s (100%)
      cues 10-15: offset -17.500 s, overlap 17.700 s (100%)

    Suspected edits: 1
      00:00:37,100  20.000 s cut after cue 6, removing cues 7-9

    Cues to review: 3
      00:00:37,100  removed        cue 7, was 00:00:37,000: Who's out there?
      00:00:37,100  removed        cue 8, was 00:00:40,200: It's me, Uncle. We need the boat.
      00:00:37,100  removed        cue 9, was 00:00:47,000: Bring it back dry.

    """

  with_tool(() => {
    pins = "# either side of the cut\n10 at 00:00:38.900\n\n6 at 35.3\n"
    expect run_with_pins(ferry_cues, ferry_speech, pins, "--penalty 60s -o out.srt")
      == CommandResult { stderr: expected }
  })
}

test "the sample's pins find the cut that a high penalty hides" with scenarios {
  with_tool(() => {
    expect run_with_pins(ferry_cues, ferry_speech, "", "--penalty 60s").stderr
      .contains("cues 1-15: offset")
    listing = run_with_pins(ferry_cues, ferry_speech, ferry_pins, "--penalty 60s").stderr
    expect listing.contains("Pins: 2 pinned, 3 cut\n") and listing.contains("Cues to review: 3\n")
    expect listing.contains("20.000 s cut after cue 6, removing cues 7-9\n")
  })
}

test "it's no error that nothing overlaps the speech, if a cue is pinned" with scenarios {
  with_tool(() => {
    done = run_with_pins(boat, "3000 3001\n", "1 at 25\n", "--speed 1")
    expect done.exit_code == 0 and done.stderr.contains("little speech  cue 1,")
    expect done.stdout
      == boat_at(["00:25,000", "00:27,000", "00:28,000", "00:29,000", "00:31,000", "00:34,000"])
    expect run_with_pins(boat, "3000 3001\n", "1 cut\n", "--speed 1")
      == refusal(1, "no cue comes within --max-offset of any speech")
  })
}

test "a pinned cue is no weak match, though its neighbors still are" with scenarios {
  with_tool(() => {
    listing = run_with_pins(boat, "0 100\n", "2 at 13\n", "--speed 1").stderr
    expect listing.contains("weak match     cue 1,") and listing.contains("weak match     cue 3,")
    expect listing.contains("Cues to review: 2\n")
  })
}

test "a pin at the very time that a run gave its cue gives that run's times again" with scenarios {
  seconds = [
    (16, 22),
    (600, 605),
    (1208, 1214),
    (1806, 1811),
    (2407, 2412),
    (3003, 3007),
    (3604, 3608),
    (4001, 4006),
    (4508, 4512),
    (5004, 5007),
  ]
  cues = List.filled_by(10, i => (1000 * seconds[i].0, 1000 * seconds[i].1))
  drifted = List.filled_by(10, i => (1003 * seconds[i].0, 1003 * seconds[i].1))
  with_tool(() => {
    write_file("pins", "10 at 01:23:39,012\n")
    unpinned = expect_retimed(cues, spoken_at(drifted), "--max-offset 2s", drifted)
    expect expect_retimed(cues, spoken_at(drifted), "--max-offset 2s --pins pins", drifted)
      == unpinned.replace("(1.003000)\n", "(1.003000)\nPins: 1 pinned, 0 cut\n")
  })
}

test "a pins file that's faulty, missing or in a result's way is refused" with scenarios {
  with_tool(() => {
    expect run_with_pins(early, talk, "1 cut\n3 cut\n", "-o out.srt -e edits")
      == refusal(1, "pins:2: no cue has that number")
    expect run_with_pins(early, talk, "1-2 cut\n", "-o out.srt -e edits")
      == refusal(1, "every cue is cut")
    expect read_file("out.srt") is none and read_file("edits") is none
    expect run_command("in.srt talk --pins x") == refusal(2, "\"x\": no such file or folder")
    expect run_with_pins(early, talk, "1 cut\n", "{each("--out", "--edits")} ./pins")
      == refusal(2, "writing ./pins would overwrite pins")
    expect read_file("pins") == "1 cut\n"
  })
}

test "pins that clash or can't be kept are refused, and nothing is written" with scenarios {
  unkeepable =
    "this pin can't be kept with those of any earlier cues; check the pins and --max-offset"
  with_tool(() => {
    expect run_with_pins(boat, boat_talk, "3 at 21\n1 at 15\n2 at 40\n", "-o out.srt -e edits")
      == refusal(1, "pins:1: {unkeepable}")
    expect run_with_pins(boat, boat_talk, "1 cut\n2 at 1:00:00\n", "-o out.srt -e edits")
      == refusal(1, "pins:2: {unkeepable}")
    expect run_with_pins(boat, boat_talk, "2 at 18\n\n1-2 cut\n", "-o out.srt -e edits")
      == refusal(1, "pins:3: a cue can't be both pinned and cut")
    expect read_file("out.srt") is none and read_file("edits") is none
  })
}
