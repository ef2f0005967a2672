// Cues and speech intervals that are over a minute long.
import server/scenarios { CommandResult, read_file, run_command, write_file }
import ../helpers { file_of }
import ../main { with_tool }
import ./clips { ferry_cues, ferry_speech }

fn expect_list(cues: Str, spoken: Str, options: Str, expected: Str) {
  with_tool(() => {
    write_file("in.srt", cues)
    write_file("talk", spoken)
    expect run_command("in.srt talk -o out.srt -e edits {options}") == CommandResult {}
    expect read_file("edits") == expected
  })
}

test "a cue whose end was mistyped by an hour is named at the top of the list" with scenarios {
  with_tool(() => {
    write_file("in.srt", ferry_cues.replace("00:01:36,800", "01:01:36,800"))
    write_file("talk", ferry_speech)
    done = run_command("in.srt talk -o out.srt")
    expect done.exit_code == 0 and done.stdout == ""
    expect done.stderr.starts_with("Warning: check the end time of cue 15. ")
    expect done.stderr.contains("  very long      cue 15, was 00:01:35,000: Next time, you row.\n")
  })
}

test "a cue of exactly a minute isn't very long, and one a millisecond longer is" with scenarios {
  cues = "1\n00:00:10,000 --> 00:01:10,000\nA minute\n\n"
    + "2\n00:01:20,000 --> 00:02:20,001\nJust over\n\n"
    + "3\n00:02:30,000 --> 00:02:32,000\nYes.\n\n"
    + "4\n00:02:40,000 --> 00:02:43,000\nNo.\n\n"
  expected = """
    Warning: check the end time of cue 2. A cue over a minute long can move or remove the others.

    Warning: check line 2 of the speech. An interval over a minute long can hide an edit.

    Speed: times multiplied by 1 (1.000000)

    Stretches: 1
      cues 1-4: offset +2.000 s, overlap 125.001 s (100%)

    Suspected edits: 0

    Cues to review: 1
      00:01:22,000  very long      cue 2, was 00:01:20,000: Just over

    """

  expect_list(cues, "12 72\n82 142.001\n152 154\n162 165\n", "--speed 1", expected)
}

test "a cue that only the speed takes over a minute isn't very long" with scenarios {
  cues =
    "1\n00:00:10,000 --> 00:00:50,000\nA song\n\n" + "2\n00:01:00,000 --> 00:01:02,000\nAgain!\n\n"
  expected = """
    Warning: check line 1 of the speech. An interval over a minute long can hide an edit.

    Speed: times multiplied by 2 (2.000000)

    Stretches: 1
      cues 1-2: offset +1.000 s, overlap 84.000 s (100%)

    Suspected edits: 0

    Cues to review: 0

    """

  expect_list(cues, "21 101\n121 125\n", "--speed 2", expected)
}

test "a very long cue that's removed is listed as removed, and still named in the warning"
    with scenarios {
  cues = "1\n00:00:00,000 --> 00:01:01,000\nPreviously\n\n"
    + "2\n00:01:40,000 --> 00:02:30,000\nOne\n\n"
    + "3\n00:02:40,000 --> 00:03:20,000\nTwo\n\n"
    + "4\n00:03:35,000 --> 00:04:20,000\nThree\n\n"
  expected = """
    Warning: check the end time of cue 1. A cue over a minute long can move or remove the others.

    Warning: over a third of the cues need review. Check that the speech is from this film,
    and that --max-offset is large enough.

    Speed: times multiplied by 1 (1.000000)

    Stretches: 1
      cues 1-4: offset -98.000 s, overlap 135.000 s (68%)

    Suspected edits: 0

    Cues to review: 4
      00:00:00,000  removed        cue 1, was 00:00:00,000: Previously
      00:00:02,000  weak match     cue 2, was 00:01:40,000: One
      00:01:02,000  weak match     cue 3, was 00:02:40,000: Two
      00:01:57,000  weak match     cue 4, was 00:03:35,000: Three

    """

  expect_list(cues, "2 52\n62 102\n117 162\n", "--speed 1 --penalty 60s", expected)
}

test "very long cues are named as others are, and count towards the third, at any speed"
    with scenarios {
  cues = "1\n00:00:10,000 --> 00:01:12,000\nFirst\n\n"
    + "2\n00:01:20,000 --> 00:01:24,000\nShort\n\n"
    + "1\n00:01:30,000 --> 00:02:40,000\nSecond\n\n"
    + "2\n00:02:50,000 --> 00:04:10,000\nThird\n\n"
  expected = """
    Warning: check the end time of cues 1, 3-4. A cue over a minute long can move or remove the others.

    Warning: over a third of the cues need review. Check that the speech is from this film,
    and that --max-offset is large enough.

    Speed: times multiplied by 1/2 (0.500000)
    Cues are numbered here by their place in the file, as its own numbers repeat.

    Stretches: 1
      cues 1-4: offset +1.000 s, overlap 108.000 s (100%)

    Suspected edits: 0

    Cues to review: 3
      00:00:06,000  very long      cue 1, was 00:00:10,000: First
      00:00:46,000  very long      cue 3, was 00:01:30,000: Second
      00:01:26,000  very long      cue 4, was 00:02:50,000: Third

    """

  expect_list(cues, "6 37\n41 43\n46 81\n86 126\n", "--speed 1/2", expected)
}

test "a very long cue is retimed like any other" with scenarios {
  cues = "1\n00:00:00,000 --> 00:05:00,000\nCHANNEL 9\n\n"
    + "2\n00:00:10,000 --> 00:00:12,000\nHello.\n\n"
    + "3\n00:00:20,000 --> 00:00:23,000\nWho is it?\n\n"
    + "4\n00:00:30,000 --> 00:00:31,000\nMe.\n\n"
  retimed = "1\n00:00:01,000 --> 00:05:01,000\nCHANNEL 9\n\n"
    + "2\n00:00:11,000 --> 00:00:13,000\nHello.\n\n"
    + "3\n00:00:21,000 --> 00:00:24,000\nWho is it?\n\n"
    + "4\n00:00:31,000 --> 00:00:32,000\nMe.\n\n"
  with_tool(() => {
    write_file("in.srt", cues)
    write_file("talk", "11 13\n21 24\n31 32\n")
    done = run_command("in.srt talk --speed 1 --max-offset 2s")
    expect done.exit_code == 0 and done.stdout == retimed
    expect done.stderr.contains("very long      cue 1, ")
  })
}

test "each interval that's over a minute long on its own line is named at the top of the list"
    with scenarios {
  cues = file_of([(10_000, 12_000), (13_000, 14_000), (16_000, 19_000)])
  spoken = "# from the detector\n12 14\n100 160.001 music\n\n15 16\n200 260\n"
    + "00:05:00.000 00:06:30.000\n400 4000\n18 21\n5000 5040\n5040 5080\n"
  expected = """
    Warning: check lines 3, 7-8 of the speech. An interval over a minute long can hide an edit.

    Speed: times multiplied by 1 (1.000000)

    Stretches: 1
      cues 1-3: offset +2.000 s, overlap 6.000 s (100%)

    Suspected edits: 0

    Cues to review: 0

    """

  expect_list(cues, spoken, "--speed 1 --max-offset 10s", expected)
}

test "the warning about the speech comes between those about the cues and the match"
    with scenarios {
  cues = file_of([(10_000, 80_000), (90_000, 92_000)])
  expected = """
    Warning: check the end time of cue 1. A cue over a minute long can move or remove the others.

    Warning: check line 1 of the speech. An interval over a minute long can hide an edit.

    Warning: over a third of the cues need review. Check that the speech is from this film,
    and that --max-offset is large enough.

    Speed: times multiplied by 1 (1.000000)

    Stretches: 1
      cues 1-2: offset +1.000 s, overlap 72.000 s (100%)

    Suspected edits: 0

    Cues to review: 1
      00:00:11,000  very long      cue 1, was 00:00:10,000: Line 1

    """

  expect_list(cues, "11 81\n91 93\n", "--speed 1", expected)
}
