// These tests run the real main on a simulated machine.
import server/scenarios { CommandResult, check_all_or_nothing, read_file, run_command, write_file }
import ./helpers { file_of }
import ./timeline

const early = "1\n00:00:01,000 --> 00:00:03,000\nHello.\n\n2\n00:00:05,000 --> 00:00:06,000\nBye.\n"

const on_time =
  "1\n00:00:02,500 --> 00:00:04,500\nHello.\n\n2\n00:00:06,500 --> 00:00:07,500\nBye.\n"

const talk = "2.5 4.5\n6.5 7.5\n"

const no_edits = """
  Speed: times multiplied by 1 (1.000000)

  Stretches: 1
    cues 1-2: offset +1.500 s, overlap 3.000 s (100%)

  Suspected edits: 0

  Cues to review: 0

  """

fn with_tool(scene: fn()) {
  scenarios.run(main, autostart: false, files: [("in.srt", early), ("talk", talk)], scene)
}

fn refusal(exit_code: u8, message: Str) -> CommandResult {
  CommandResult { exit_code, stderr: "retime: {message}\n" }
}

test "prints the retimed cues and the list of edits, or saves them" with scenarios {
  with_tool(() => {
    expect run_command("in.srt talk") == CommandResult { stdout: on_time, stderr: no_edits }
    expect run_command("in.srt talk -o out.srt -e edits") == CommandResult {}
    expect read_file("out.srt") == on_time and read_file("edits") == no_edits
  })
}

const ferry_cues: [u8] = embed "../sample/ferry.srt"
const ferry_speech: [u8] = embed "../sample/ferry.speech"

test "lists the sample's cut, and the cues that went with it" with scenarios {
  expected = """
    Speed: times multiplied by 1 (1.000000)

    Stretches: 2
      cues 1-6: offset +2.500 s, overlap 16.300 s (100%)
      cues 10-15: offset -17.500 s, overlap 17.700 s (100%)

    Suspected edits: 1
      00:00:37,100  20.000 s cut after cue 6, removing cues 7-9

    Cues to review: 5
      00:00:35,500  near an edit   cue 6, was 00:00:33,000: Does it float?
      00:00:37,100  removed        cue 7, was 00:00:37,000: Who's out there?
      00:00:37,100  removed        cue 8, was 00:00:40,200: It's me, Uncle. We need the boat.
      00:00:37,100  removed        cue 9, was 00:00:47,000: Bring it back dry.
      00:00:38,500  near an edit   cue 10, was 00:00:56,000: Keep the lighthouse on your left.

    """

  with_tool(() => {
    write_file("in.srt", ferry_cues)
    write_file("talk", ferry_speech)
    expect run_command("in.srt talk -o out.srt --step 100ms") == CommandResult { stderr: expected }
  })
}

test "a cue whose end was mistyped by an hour is named at the top of the list" with scenarios {
  with_tool(() => {
    write_file("in.srt", ferry_cues.replace("00:01:36,800", "01:01:36,800"))
    write_file("talk", ferry_speech)
    done = run_command("in.srt talk -o out.srt")
    expect done.exit_code == 0 and done.stdout == ""
    expect done.stderr.starts_with("Warning: check the end time of cue 15. ")
    expect done.stderr.contains("  very long      cue 15, was 00:01:35,000: Next time, you row.\n")
  })
}

fn expect_list(cues: Str, spoken: Str, options: Str, expected: Str) {
  with_tool(() => {
    write_file("in.srt", cues)
    write_file("talk", spoken)
    expect run_command("in.srt talk -o out.srt -e edits {options}") == CommandResult {}
    expect read_file("edits") == expected
  })
}

test "a cue of exactly a minute isn't very long, and one a millisecond longer is" with scenarios {
  cues = "1\n00:00:10,000 --> 00:01:10,000\nA minute\n\n"
    + "2\n00:01:20,000 --> 00:02:20,001\nJust over\n\n"
    + "3\n00:02:30,000 --> 00:02:32,000\nYes.\n\n"
    + "4\n00:02:40,000 --> 00:02:43,000\nNo.\n\n"
  expected = """
    Warning: check the end time of cue 2. A cue over a minute long can move or remove the others.

    Warning: check line 2 of the speech. An interval over a minute long can hide an edit.

    Speed: times multiplied by 1 (1.000000)

    Stretches: 1
      cues 1-4: offset +2.000 s, overlap 125.001 s (100%)

    Suspected edits: 0

    Cues to review: 1
      00:01:22,000  very long      cue 2, was 00:01:20,000: Just over

    """

  expect_list(cues, "12 72\n82 142.001\n152 154\n162 165\n", "--speed 1", expected)
}

test "a cue that only the speed takes over a minute isn't very long" with scenarios {
  cues =
    "1\n00:00:10,000 --> 00:00:50,000\nA song\n\n" + "2\n00:01:00,000 --> 00:01:02,000\nAgain!\n\n"
  expected = """
    Warning: check line 1 of the speech. An interval over a minute long can hide an edit.

    Speed: times multiplied by 2 (2.000000)

    Stretches: 1
      cues 1-2: offset +1.000 s, overlap 84.000 s (100%)

    Suspected edits: 0

    Cues to review: 0

    """

  expect_list(cues, "21 101\n121 125\n", "--speed 2", expected)
}

test "a very long cue that's removed is listed as removed, and still named in the warning"
    with scenarios {
  cues = "1\n00:00:00,000 --> 00:01:01,000\nPreviously\n\n"
    + "2\n00:01:40,000 --> 00:02:30,000\nOne\n\n"
    + "3\n00:02:40,000 --> 00:03:20,000\nTwo\n\n"
    + "4\n00:03:35,000 --> 00:04:20,000\nThree\n\n"
  expected = """
    Warning: check the end time of cue 1. A cue over a minute long can move or remove the others.

    Warning: over a third of the cues need review. Check that the speech is from this film,
    and that --max-offset is large enough.

    Speed: times multiplied by 1 (1.000000)

    Stretches: 1
      cues 1-4: offset -98.000 s, overlap 135.000 s (68%)

    Suspected edits: 0

    Cues to review: 4
      00:00:00,000  removed        cue 1, was 00:00:00,000: Previously
      00:00:02,000  weak match     cue 2, was 00:01:40,000: One
      00:01:02,000  weak match     cue 3, was 00:02:40,000: Two
      00:01:57,000  weak match     cue 4, was 00:03:35,000: Three

    """

  expect_list(cues, "2 52\n62 102\n117 162\n", "--speed 1 --penalty 60s", expected)
}

test "very long cues are named as others are, and count towards the third, at any speed"
    with scenarios {
  cues = "1\n00:00:10,000 --> 00:01:12,000\nFirst\n\n"
    + "2\n00:01:20,000 --> 00:01:24,000\nShort\n\n"
    + "1\n00:01:30,000 --> 00:02:40,000\nSecond\n\n"
    + "2\n00:02:50,000 --> 00:04:10,000\nThird\n\n"
  expected = """
    Warning: check the end time of cues 1, 3-4. A cue over a minute long can move or remove the others.

    Warning: over a third of the cues need review. Check that the speech is from this film,
    and that --max-offset is large enough.

    Speed: times multiplied by 1/2 (0.500000)
    Cues are numbered here by their place in the file, as its own numbers repeat.

    Stretches: 1
      cues 1-4: offset +1.000 s, overlap 108.000 s (100%)

    Suspected edits: 0

    Cues to review: 3
      00:00:06,000  very long      cue 1, was 00:00:10,000: First
      00:00:46,000  very long      cue 3, was 00:01:30,000: Second
      00:01:26,000  very long      cue 4, was 00:02:50,000: Third

    """

  expect_list(cues, "6 37\n41 43\n46 81\n86 126\n", "--speed 1/2", expected)
}

test "a very long cue is retimed like any other" with scenarios {
  cues = "1\n00:00:00,000 --> 00:05:00,000\nCHANNEL 9\n\n"
    + "2\n00:00:10,000 --> 00:00:12,000\nHello.\n\n"
    + "3\n00:00:20,000 --> 00:00:23,000\nWho is it?\n\n"
    + "4\n00:00:30,000 --> 00:00:31,000\nMe.\n\n"
  retimed = "1\n00:00:01,000 --> 00:05:01,000\nCHANNEL 9\n\n"
    + "2\n00:00:11,000 --> 00:00:13,000\nHello.\n\n"
    + "3\n00:00:21,000 --> 00:00:24,000\nWho is it?\n\n"
    + "4\n00:00:31,000 --> 00:00:32,000\nMe.\n\n"
  with_tool(() => {
    write_file("in.srt", cues)
    write_file("talk", "11 13\n21 24\n31 32\n")
    done = run_command("in.srt talk --speed 1 --max-offset 2s")
    expect done.exit_code == 0 and done.stdout == retimed
    expect done.stderr.contains("very long      cue 1, ")
  })
}

test "each interval that's over a minute long on its own line is named at the top of the list"
    with scenarios {
  cues = file_of([(10_000, 12_000), (13_000, 14_000), (16_000, 19_000)])
  spoken = "# from the detector\n12 14\n100 160.001 music\n\n15 16\n200 260\n"
    + "00:05:00.000 00:06:30.000\n400 4000\n18 21\n5000 5040\n5040 5080\n"
  expected = """
    Warning: check lines 3, 7-8 of the speech. An interval over a minute long can hide an edit.

    Speed: times multiplied by 1 (1.000000)

    Stretches: 1
      cues 1-3: offset +2.000 s, overlap 6.000 s (100%)

    Suspected edits: 0

    Cues to review: 0

    """

  expect_list(cues, spoken, "--speed 1 --max-offset 10s", expected)
}

test "the warning about the speech comes between the other two" with scenarios {
  cues = file_of([(10_000, 80_000), (90_000, 92_000)])
  expected = """
    Warning: check the end time of cue 1. A cue over a minute long can move or remove the others.

    Warning: check line 1 of the speech. An interval over a minute long can hide an edit.

    Warning: over a third of the cues need review. Check that the speech is from this film,
    and that --max-offset is large enough.

    Speed: times multiplied by 1 (1.000000)

    Stretches: 1
      cues 1-2: offset +1.000 s, overlap 72.000 s (100%)

    Suspected edits: 0

    Cues to review: 1
      00:00:11,000  very long      cue 1, was 00:00:10,000: Line 1

    """

  expect_list(cues, "11 81\n91 93\n", "--speed 1", expected)
}

test "where numbers repeat, the cues that are named as removed are the cut ones alone"
    with scenarios {
  with_tool(() => {
    // The cues after the cut are numbered 7, 8 and 9, as the cut ones are.
    repeated =
      ferry_cues.replace("\n10\n", "\n7\n").replace("\n11\n", "\n8\n").replace("\n12\n", "\n9\n")
    write_file("in.srt", repeated)
    write_file("talk", ferry_speech)
    listing = run_command("in.srt talk --step 100ms").stderr
    expect listing.contains("removing cues 7-9") and listing.contains("cues 10-15: offset")
  })
}

// The second cue's speech comes 3 s later than the first's offset would put it.
fn stretches_with(options: Str) -> Text {
  write_file("talk", "2.5 4.5\n9.5 10.5\n")
  listing = run_command("in.srt talk {options}").stderr
  listing.lines().filter(line => line.contains(": offset")).map(line => line.trim()).join("; ")
}

test "each option reaches the search" with scenarios {
  with_tool(() => {
    expect stretches_with("--speed 1 --penalty 1s")
      == "cues 1-2: offset +1.500 s, overlap 2.000 s (66%)"
    expect stretches_with("--speed 1 --penalty 998ms")
      == "cue 1: offset +1.500 s, overlap 2.000 s (100%); "
        + "cue 2: offset +4.500 s, overlap 1.000 s (100%)"
    expect stretches_with("--speed 1 --max-offset 1200ms")
      == "cues 1-2: offset +1.200 s, overlap 1.700 s (56%)"
    expect stretches_with("--speed 1 --step 700ms")
      == "cues 1-2: offset +1.400 s, overlap 1.900 s (63%)"
    expect stretches_with("--speed 2 --max-offset 0s")
      == "cues 1-2: offset +0.000 s, overlap 2.500 s (41%)"
  })
}

test "an input is never overwritten" with scenarios {
  input = each("in.srt", "talk")
  option = each("--out", "--edits")
  with_tool(() => {
    expect run_command("in.srt talk {option} ./{input}")
      == refusal(2, "writing ./{input} would overwrite {input}")
    expect read_file("in.srt") == early and read_file("talk") == talk
  })
}

test "the cues are never written without their list of edits, or over it" with scenarios {
  with_tool(() => {
    expect run_command("in.srt talk -e x/y")
      == refusal(3, "couldn't write the list of edits: \"x/y\": no such file or folder")
    expect run_command("in.srt talk -o ./new -e new")
      == refusal(2, "writing ./new would overwrite new")
    expect read_file("new") == no_edits
  })
}

test "each kind of failure has its message and exit code" with scenarios {
  with_tool(() => {
    write_file("backward", "1 2\n4 3\n")
    write_file("empty", "")
    expect run_command("in.srt backward") == refusal(1, "backward:2: the end is before the start")
    expect run_command("talk in.srt")
      == refusal(1, "talk:1: expected a timing such as 00:01:02,500 --> 00:01:04,000")
    expect run_command("empty talk") == refusal(1, "there are no cues")
    expect run_command("in.srt x") == refusal(2, "\"x\": no such file or folder")
    expect run_command("in.srt talk -e edits -o x/y")
      == refusal(3, "couldn't write the cues: \"x/y\": no such file or folder")
  })
}

test "an option that's out of range is refused" with scenarios {
  option = each("--step=0ms", "--step=1500us", "--penalty=-1s", "--max-offset=100h", "--speed=3")
  with_tool(() => {
    refused = run_command("in.srt talk {option}")
    expect refused.exit_code == 2 and refused.stderr.contains(option.cut('=').0)
  })
}

test "whatever fails, the output is the old file or the new one" with scenarios {
  with_tool(() => {
    write_file("out.srt", "old")
    check_all_or_nothing("in.srt talk -o out.srt --speed 1 --step 500ms")
  })
}

const boat = "1\n00:00:10,000 --> 00:00:12,000\nIs anyone aboard?\n\n"
  + "2\n00:00:13,000 --> 00:00:14,000\nOnly me.\n\n"
  + "3\n00:00:16,000 --> 00:00:19,000\nThen help me with this rope.\n\n"

test "a cue with a damaged arrow is refused, even if what's above it is damaged too"
    with scenarios {
  (opening, arrow, line) = each(("\n3\n", "-- >", 9), ("\n\n3.\n", "\u{2014}>", 10))
  with_tool(() => {
    write_file("in.srt", boat.replace("\n\n3\n00:00:16,000 -->", "{opening}00:00:16,000 {arrow}"))
    write_file("talk", boat_talk)
    refused = run_command("in.srt talk --speed 1")
    expect refused.exit_code == 1 and refused.stdout == ""
    expect refused.stderr.starts_with("retime: in.srt:{line}: ")
  })
}

fn with_times_in_dialogue(cues: Str) -> Text {
  cues
    .replace("Is anyone aboard?", "HIGH TIDE\n10:00:00 - 11:00:00")
    .replace("Only me.", "From 01:02:03,500 to 01:02:09,250.")
    .replace("Then help me with this rope.", "Best lap --> 00:01:35,000")
}

test "other dialogue may have times in it" with scenarios {
  moved = boat_at(["00:15,000", "00:17,000", "00:18,000", "00:19,000", "00:21,000", "00:24,000"])
  with_tool(() => {
    write_file("in.srt", with_times_in_dialogue(boat))
    write_file("talk", boat_talk)
    done = run_command("in.srt talk --speed 1")
    expect done.exit_code == 0 and done.stdout == with_times_in_dialogue(moved)
  })
}

fn run_with_pins(cues: [u8], spoken: [u8], pins: [u8], options: Str = "") -> CommandResult {
  write_file("in.srt", cues)
  write_file("talk", spoken)
  write_file("pins", pins)
  run_command("in.srt talk --pins pins {options}")
}

test "a cut cue is removed however well it fits, with no break and no warning" with scenarios {
  cues = boat
    + "4\n00:00:20,000 --> 00:00:21,500\nMind your feet.\n\n"
    + "5\n00:00:25,000 --> 00:00:27,000\nCast off.\n\n"
  expected = """
    Speed: times multiplied by 1 (1.000000)
    Pins: 0 pinned, 2 cut

    Stretches: 1
      cues 1, 4-5: offset +5.000 s, overlap 5.500 s (100%)

    Suspected edits: 0

    Cues to review: 2
      00:00:17,000  removed        cue 2, was 00:00:13,000: Only me.
      00:00:17,000  removed        cue 3, was 00:00:16,000: Then help me with this rope.

    """

  with_tool(() => {
    spoken = "15 17\n18 19\n21 24\n25 26.5\n30 32\n"
    expect run_with_pins(cues, spoken, "2-3 cut\n3 cut\n", "--speed 1 -o out.srt")
      == CommandResult { stderr: expected }
  })
}

test "where numbers repeat, a cue is cut by its place, and the others ignore it" with scenarios {
  cues = "1\n00:00:10,000 --> 00:00:11,000\nIs anyone aboard?\n\n"
    + "2\n00:00:13,000 --> 00:00:14,500\nOnly me.\n\n"
    + "1\n00:00:20,000 --> 00:00:30,000\nThen help me with this rope.\n\n"
    + "2\n00:00:33,000 --> 00:00:35,000\nMind your feet.\n\n"
  retimed = "1\n00:00:12,000 --> 00:00:13,000\nIs anyone aboard?\n\n"
    + "2\n00:00:15,000 --> 00:00:16,500\nOnly me.\n\n"
    + "1\n00:00:16,500 --> 00:00:16,501\nThen help me with this rope.\n\n"
    + "2\n00:00:35,000 --> 00:00:37,000\nMind your feet.\n\n"
  with_tool(() => {
    done = run_with_pins(cues, "12 13\n15 16.5\n35 37\n50 60\n", "3 cut\n", "--speed 1")
    expect done.exit_code == 0 and done.stdout == retimed
    expect done.stderr.contains("(1.000000)\nPins: 0 pinned, 1 cut\nCues are numbered here")
    expect done.stderr.contains("removed        cue 3,")
  })
}

test "an edit names the cut cues that lie between its stretches, and no others" with scenarios {
  with_tool(() => {
    listing = run_with_pins(ferry_cues, ferry_speech, "2 cut\n6-7 cut\n10 cut\n12 cut\n").stderr
    expect listing.contains("  cues 1, 3-5: offset")
      and listing.contains("  cues 11, 13-15: offset")
    expect listing.contains("20.000 s cut after cue 5, removing cues 6-10\n")
  })
}

test "an empty pins file adds its line to the list, and changes nothing else" with scenarios {
  with_tool(() => {
    listing = no_edits.replace("(1.000000)\n", "(1.000000)\nPins: 0 pinned, 0 cut\n")
    expect run_with_pins(early, talk, "") == CommandResult { stdout: on_time, stderr: listing }
  })
}

test "a pins file that's faulty, missing or in a result's way is refused" with scenarios {
  with_tool(() => {
    expect run_with_pins(early, talk, "1 cut\n3 cut\n", "-o out.srt -e edits")
      == refusal(1, "pins:2: no cue has that number")
    expect run_with_pins(early, talk, "1-2 cut\n", "-o out.srt -e edits")
      == refusal(1, "every cue is cut")
    expect read_file("out.srt") is none and read_file("edits") is none
    expect run_command("in.srt talk --pins x") == refusal(2, "\"x\": no such file or folder")
    expect run_with_pins(early, talk, "1 cut\n", "{each("--out", "--edits")} ./pins")
      == refusal(2, "writing ./pins would overwrite pins")
    expect read_file("pins") == "1 cut\n"
  })
}

// The cues of `boat`, moved to these times in the first minutes.
fn boat_at(times: [Str]) -> Text {
  "1\n00:{times[0]} --> 00:{times[1]}\nIs anyone aboard?\n\n"
    + "2\n00:{times[2]} --> 00:{times[3]}\nOnly me.\n\n"
    + "3\n00:{times[4]} --> 00:{times[5]}\nThen help me with this rope.\n\n"
}

const boat_talk = "15 17\n18 19\n21 24\n"

test "a second --pins is refused, and the first file isn't overwritten" with scenarios {
  with_tool(() => {
    write_file("more", "3 at 21\n")
    refused = run_with_pins(boat, boat_talk, "1 at 15\n", "--pins more -o pins")
    expect refused.exit_code == 2 and refused.stdout == "" and refused.stderr.contains("--pins")
    expect read_file("pins") == "1 at 15\n"
  })
}

// Each cuts its own cue.
table PinsFile | cue: Int {
  a            | 1
  b            | 2
}

type Argument = pins(PinsFile) | joined_pins(PinsFile) | out(PinsFile) | edits(PinsFile) | step

type Arguments = List<Argument> where it.size <= 5

test "every pins file that's named is obeyed and left alone, or else nothing is written" (
  arguments: Arguments,
) with scenarios {
  words = arguments.map(argument => match argument {
    :pins(file) => "--pins {file.name}"
    :joined_pins(file) => "--pins={file.name}"
    :out(file) => "-o {file.name}"
    :edits(file) => "-e {file.name}"
    :step => "--step 500ms"
  })

  named = arguments.filter_map(argument => match argument {
    :pins(file) | :joined_pins(file) => some(file)
    else => none
  })

  with_tool(() => {
    write_file("in.srt", boat)
    write_file("talk", boat_talk)
    for file in PinsFile.all { write_file(file.name, "{file.cue} cut\n") }
    done = run_command("in.srt talk --speed 1 {words.join(" ")}")
    if named.size > 1 {
      expect done.exit_code == 2 and done.stdout == "" and done.stderr.contains("--pins")
    } else {
      expect done.exit_code == 0 or done.stderr.contains("would overwrite")
    }

    for file in PinsFile.all {
      if named.has(file) or done.exit_code != 0 {
        expect read_file(file.name) == "{file.cue} cut\n"
      }
    }

    if done.exit_code == 0 {
      listing = done.stderr + PinsFile.all.map(file => read_file(file.name) else "").join("")
      for file in named { expect listing.contains("removed        cue {file.cue},") }
    }
  })
}

test "an operand that's named --pins is no second pins file" with scenarios {
  with_tool(() => {
    write_file("--pins", talk)
    write_file("pins", "")
    expect run_command("--pins pins -- in.srt --pins").stdout == on_time
  })
}

test "any other option's last value is the one that's used" with scenarios {
  with_tool(() => {
    expect run_command("in.srt talk --max-offset 0s -o first --max-offset 2s -o last").exit_code
      == 0
    expect read_file("first") is none and read_file("last") == on_time
  })
}

test "a pin brings its neighbors along, though other speech fits them better" with scenarios {
  with_tool(() => {
    spoken = boat_talk + "70 72\n73 73.8\n76 79\n"
    done = run_with_pins(boat, spoken, "2 at 73.3\n", "--speed 1")
    expect done.exit_code == 0 and done.stderr.contains("Pins: 1 pinned, 0 cut")
    expect done.stdout
      == boat_at(["01:10,000", "01:12,000", "01:13,000", "01:14,000", "01:16,000", "01:19,000"])
  })
}

test "the speech moves a pinned cue by half a second, and no further" with scenarios {
  with_tool(() => {
    done = run_with_pins(boat, boat_talk, "2 at 00:00:18,700\n", "--speed 1")
    expect done.exit_code == 0
    expect done.stdout
      == boat_at(["00:15,200", "00:17,200", "00:18,200", "00:19,200", "00:21,200", "00:24,200"])
  })
}

test "pins force a break that gains less than the penalty, and settle where it is" with scenarios {
  expected = """
    Speed: times multiplied by 1 (1.000000)
    Pins: 2 pinned, 0 cut

    Stretches: 2
      cues 1-6: offset +2.500 s, overlap 16.300 s (100%)
      cues 10-15: offset -17.500 s, overlap 17.700 s (100%)

    Suspected edits: 1
      00:00:37,100  20.000 s cut after cue 6, removing cues 7-9

    Cues to review: 3
      00:00:37,100  removed        cue 7, was 00:00:37,000: Who's out there?
      00:00:37,100  removed        cue 8, was 00:00:40,200: It's me, Uncle. We need the boat.
      00:00:37,100  removed        cue 9, was 00:00:47,000: Bring it back dry.

    """

  with_tool(() => {
    pins = "# either side of the cut\n10 at 00:00:38.900\n\n6 at 35.3\n"
    expect run_with_pins(ferry_cues, ferry_speech, pins, "--penalty 60s -o out.srt")
      == CommandResult { stderr: expected }
  })
}

const ferry_pins: [u8] = embed "../sample/ferry.pins"

test "the sample's pins find the cut that a high penalty hides" with scenarios {
  with_tool(() => {
    expect run_with_pins(ferry_cues, ferry_speech, "", "--penalty 60s").stderr
      .contains("cues 1-15: offset")
    listing = run_with_pins(ferry_cues, ferry_speech, ferry_pins, "--penalty 60s").stderr
    expect listing.contains("Pins: 2 pinned, 3 cut\n") and listing.contains("Cues to review: 3\n")
    expect listing.contains("20.000 s cut after cue 6, removing cues 7-9\n")
  })
}

test "it's no error that nothing overlaps the speech, if a cue is pinned" with scenarios {
  with_tool(() => {
    done = run_with_pins(boat, "3000 3001\n", "1 at 25\n", "--speed 1")
    expect done.exit_code == 0 and done.stderr.contains("little speech  cue 1,")
    expect done.stdout
      == boat_at(["00:25,000", "00:27,000", "00:28,000", "00:29,000", "00:31,000", "00:34,000"])
    expect run_with_pins(boat, "3000 3001\n", "1 cut\n", "--speed 1")
      == refusal(1, "no cue comes within --max-offset of any speech")
  })
}

test "a pinned cue is no weak match, though its neighbors still are" with scenarios {
  with_tool(() => {
    listing = run_with_pins(boat, "0 100\n", "2 at 13\n", "--speed 1").stderr
    expect listing.contains("weak match     cue 1,") and listing.contains("weak match     cue 3,")
    expect listing.contains("Cues to review: 2\n")
  })
}

test "pins that clash or can't be kept are refused, and nothing is written" with scenarios {
  unkeepable =
    "this pin can't be kept with those of any earlier cues; check the pins and --max-offset"
  with_tool(() => {
    expect run_with_pins(boat, boat_talk, "3 at 21\n1 at 15\n2 at 40\n", "-o out.srt -e edits")
      == refusal(1, "pins:1: {unkeepable}")
    expect run_with_pins(boat, boat_talk, "1 cut\n2 at 1:00:00\n", "-o out.srt -e edits")
      == refusal(1, "pins:2: {unkeepable}")
    expect run_with_pins(boat, boat_talk, "2 at 18\n\n1-2 cut\n", "-o out.srt -e edits")
      == refusal(1, "pins:3: a cue can't be both pinned and cut")
    expect read_file("out.srt") is none and read_file("edits") is none
  })
}

// Returns the list.
fn expect_retimed(cues: [(Int, Int)], spoken: Str, options: Str, expected: [(Int, Int)]) -> Text {
  write_file("in.srt", file_of(cues))
  write_file("talk", spoken)
  done = run_command("in.srt talk {options}")
  expect done.exit_code == 0 and done.stdout == file_of(expected)
  done.stderr
}

test "times go to the nearest frame, or to the later of two, and no cue is called shortened"
    with scenarios {
  cues = [(1009, 3010), (5011, 6230), (9000, 12_049)]
  spoken = "3.019 5.020\n7.021 8.240\n11.010 14.059\n"
  framed = [(3000, 5040), (7040, 8240), (11_000, 14_040)]
  with_tool(() => {
    listing = expect_retimed(cues, spoken, "--speed 1 --fps 25", framed)
    expect listing.ends_with("Cues to review: 0\n")
  })
}

test "cues that meet still meet on a frame" with scenarios {
  cues = [(1021, 2104), (2104, 4062), (7020, 9063)]
  spoken = "1.021 2.104\n2.104 4.062\n7.020 9.063\n"
  framed = [(1042, 2125), (2125, 4042), (7000, 9083)]
  with_tool(() => {
    _ = expect_retimed(cues, spoken, "--speed 1 --fps 24", framed)
  })
}

test "frames at 23.976 are still exact after two hours" with scenarios {
  cues = [(490, 2500), (3_600_000, 3_602_345), (7_200_010, 7_203_300)]
  spoken = "0.490 2.500\n3600.000 3602.345\n7200.010 7203.300\n"
  framed = [(501, 2503), (3_600_013, 3_602_349), (7_200_026, 7_203_321)]
  with_tool(() => {
    _ = expect_retimed(cues, spoken, "--speed 1 --fps 23.976", framed)
  })
}

test "times go to frames after their change of speed" with scenarios {
  cues = [(10_000, 12_400), (600_000, 603_000), (1_800_000, 1_801_600)]
  spoken = "10.427 12.930\n625.625 628.753\n1876.875 1878.543\n"
  framed = [(10_444, 12_946), (625_625, 628_761), (1_876_875, 1_878_543)]
  with_tool(() => {
    _ = expect_retimed(cues, spoken, "--speed 1001/960 --fps 29.97", framed)
  })
}

test "a cue that's cut short by time zero starts on the first frame" with scenarios {
  cues = [(200, 2700), (4000, 5510), (8000, 11_030)]
  spoken = "0.000 1.690\n2.990 4.500\n6.990 10.020\n"
  framed = [(0, 1685), (2986, 4505), (6990, 10_027)]
  with_tool(() => {
    listing = expect_retimed(cues, spoken, "--speed 1 --fps 59.94", framed)
    expect listing.contains("00:00:00,000  shortened      cue 1,")
  })
}

test "removed cues are parked by the written times, which the list agrees with" with scenarios {
  cues = [
    (1000, 4100),
    (5000, 9325),
    (11_000, 13_000),
    (15_000, 17_500),
    (31_000, 36_030),
    (37_500, 41_210),
  ]
  spoken = "2.130 5.230\n6.130 10.455\n12.130 17.160\n18.630 22.340\n"
  framed = [
    (2120, 5240),
    (6120, 10_440),
    (10_440, 10_441),
    (10_440, 10_441),
    (12_120, 17_160),
    (18_640, 22_360),
  ]
  listing = """
    Warning: over a third of the cues need review. Check that the speech is from this film,
    and that --max-offset is large enough.

    Speed: times multiplied by 1 (1.000000)

    Stretches: 2
      cues 1-2: offset +1.130 s, overlap 7.425 s (100%)
      cues 5-6: offset -18.870 s, overlap 8.740 s (100%)

    Suspected edits: 1
      00:00:10,440  20.000 s cut after cue 2, removing cues 3-4

    Cues to review: 3
      00:00:10,440  removed        cue 3, was 00:00:11,000: Line 3
      00:00:10,440  removed        cue 4, was 00:00:15,000: Line 4
      00:00:12,120  near an edit   cue 5, was 00:00:31,000: Line 5

    """

  with_tool(() => {
    expect expect_retimed(cues, spoken, "--speed 1 --penalty 2s --fps 25", framed) == listing
  })
}

test "any other frame rate is refused" with scenarios {
  rate = each("23.98", "24.0", "24000/1001", "0", "fps_24")
  with_tool(() => {
    refused = run_command("in.srt talk --fps {rate}")
    expect refused.exit_code == 2 and refused.stdout == "" and refused.stderr.contains("--fps")
  })
}

test "a pinned cue's frame is within half a second of its pin, though another is nearer"
    with scenarios {
  with_tool(() => {
    done = run_with_pins(boat, boat_talk, "2 at 18.61\n", "--speed 1 --fps 24")
    expect done.exit_code == 0
    expect done.stdout
      == boat_at(["00:15,125", "00:17,125", "00:18,125", "00:19,125", "00:21,125", "00:24,125"])
    expect run_with_pins(boat, boat_talk, "2 at 18.51\n", "--speed 1 --fps 24").stdout
      == boat_at(["00:15,000", "00:17,000", "00:18,042", "00:19,000", "00:21,000", "00:24,000"])
  })
}

test "pins that no frames can keep are refused, and nothing is written" with scenarios {
  cues = file_of([(1010, 2000), (1030, 3000)])
  (spoken, pins) = ("1 3\n", "2 at 0.53\n1 at 1.51\n")
  frameless = "no frame of --fps keeps this pin with those of the earlier cues; check the pins"
  with_tool(() => {
    expect run_with_pins(cues, spoken, pins, "--speed 1").stdout == cues
    expect run_with_pins(cues, spoken, pins, "--speed 1 --fps 25 -o out.srt -e edits")
      == refusal(1, "pins:1: {frameless}")
    expect read_file("out.srt") is none and read_file("edits") is none
  })
}

// Speech that's exactly at these times.
fn spoken_at(times: [(Int, Int)]) -> Text {
  times.map(((start, end)) => "{timeline.clock_text(start)} {timeline.clock_text(end)}\n").join("")
}

test "a high penalty doesn't lose a drift that gains over a minute" with scenarios {
  starts = [
    60, 137, 247, 354, 444, 544, 598, 697, 777, 836, 932, 963, 1013, 1081, 1145, 1251, 1335, 1438,
    1485, 1527, 1574, 1631, 1747, 1857, 1940, 2043, 2141, 2245, 2318, 2383,
  ]
  lengths = [
    4, 6, 3, 3, 5, 4, 6, 6, 4, 4, 6, 3, 3, 3, 6, 6, 6, 6, 5, 3, 6, 5, 6, 5, 6, 5, 6, 4, 3, 4,
  ]
  cues = List.filled_by(30, i => (1000 * starts[i], 1000 * (starts[i] + lengths[i])))
  drifted = cues.map(((start, end)) => (start * 102 / 100 + 3000, end * 102 / 100 + 3000))
  with_tool(() => {
    expect expect_retimed(cues, spoken_at(drifted), "--penalty 20m", drifted).contains("(1.020000)")
  })
}

test "a pin at the very time that a run gave its cue gives that run's times again" with scenarios {
  seconds = [
    (16, 22),
    (600, 605),
    (1208, 1214),
    (1806, 1811),
    (2407, 2412),
    (3003, 3007),
    (3604, 3608),
    (4001, 4006),
    (4508, 4512),
    (5004, 5007),
  ]
  cues = List.filled_by(10, i => (1000 * seconds[i].0, 1000 * seconds[i].1))
  drifted = List.filled_by(10, i => (1003 * seconds[i].0, 1003 * seconds[i].1))
  with_tool(() => {
    write_file("pins", "10 at 01:23:39,012\n")
    unpinned = expect_retimed(cues, spoken_at(drifted), "--max-offset 2s", drifted)
    expect expect_retimed(cues, spoken_at(drifted), "--max-offset 2s --pins pins", drifted)
      == unpinned.replace("(1.003000)\n", "(1.003000)\nPins: 1 pinned, 0 cut\n")
  })
}
