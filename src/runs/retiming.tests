// The speed, the edits and the removed cues that a run finds.
import server/scenarios { CommandResult, run_command, write_file }
import ../main { expect_retimed, with_tool }
import ./clips { ferry_cues, ferry_speech, spoken_at }

test "lists the sample's cut, and the cues that went with it" with scenarios {
  expected = """
    Speed: times multiplied by 1 (1.000000)

    Stretches: 2
      cues 1-6: offset +2.500 s, overlap 16.300 s (100%)
      cues 10-15: offset -17.500 s, overlap 17.700 s (100%)

    Suspected edits: 1
      00:00:37,100  20.000 s cut after cue 6, removing cues 7-9

    Cues to review: 5
      00:00:35,500  near an edit   cue 6, was 00:00:33,000: Does it float?
      00:00:37,100  removed        cue 7, was 00:00:37,000: Who's out there?
      00:00:37,100  removed        cue 8, was 00:00:40,200: It's me, Uncle. We need the boat.
      00:00:37,100  removed        cue 9, was 00:00:47,000: Bring it back dry.
      00:00:38,500  near an edit   cue 10, was 00:00:56,000: Keep the lighthouse on your left.

    """

  with_tool(() => {
    write_file("in.srt", ferry_cues)
    write_file("talk", ferry_speech)
    expect run_command("in.srt talk -o out.srt --step 100ms") == CommandResult { stderr: expected }
  })
}

test "where numbers repeat, the cues that are named as removed are the cut ones alone"
    with scenarios {
  with_tool(() => {
    // The cues after the cut are numbered 7, 8 and 9, as the cut ones are.
    repeated =
      ferry_cues.replace("\n10\n", "\n7\n").replace("\n11\n", "\n8\n").replace("\n12\n", "\n9\n")
    write_file("in.srt", repeated)
    write_file("talk", ferry_speech)
    listing = run_command("in.srt talk --step 100ms").stderr
    expect listing.contains("removing cues 7-9") and listing.contains("cues 10-15: offset")
  })
}

// Cue 5 belongs between cues 2 and 3. These are the minutes and seconds of each start and end.
fn harbor_at(times: [(Str, Str)]) -> Text {
  lines = [
    "Is anyone aboard?",
    "Only me, and I'm not staying.",
    "Keep the lighthouse on your left.",
    "Which one is the lighthouse?",
    "Then help me with this rope.",
    "The tall one.",
    "<i>HARBOR</i>\nNO MOORING",
  ]
  List
    .filled_by(7, i => "{i + 1}\n00:{times[i].0},000 --> 00:{times[i].1},000\n{lines[i]}\n\n")
    .join("")
}

test "an unsorted file keeps its order, and the list names its cues across an added scene"
    with scenarios {
  cues = harbor_at([
    ("00:10", "00:14"),
    ("00:15", "00:21"),
    ("00:40", "00:47"),
    ("00:48", "00:53"),
    ("00:23", "00:28"),
    ("00:55", "00:58"),
    ("01:00", "01:02"),
  ])
  retimed = harbor_at([
    ("00:12", "00:16"),
    ("00:17", "00:23"),
    ("01:12", "01:19"),
    ("01:20", "01:25"),
    ("00:25", "00:30"),
    ("01:27", "01:30"),
    ("01:32", "01:34"),
  ])
  listing = """
    Speed: times multiplied by 1 (1.000000)

    Stretches: 2
      cues 1-2, 5: offset +2.000 s, overlap 15.000 s (100%)
      cues 3-4, 6-7: offset +32.000 s, overlap 15.000 s (88%)

    Suspected edits: 1
      00:00:30,000  30.000 s added after cue 5

    Cues to review: 1
      00:01:32,000  little speech  cue 7, was 00:01:00,000: <i>HARBOR</i> / NO MOORING

    """

  with_tool(() => {
    write_file("in.srt", cues)
    write_file("talk", "12 16\n17 23\n25 30\n72 79\n80 85\n87 90\n")
    expect run_command("in.srt talk --speed 1 --max-offset 40s")
      == CommandResult { stdout: retimed, stderr: listing }
  })
}

test "a cue that fits many offsets goes to the middle of the nearest, as a weak match"
    with scenarios {
  with_tool(() => {
    listing = expect_retimed([(10_000, 12_000)], "30 36\n70 76\n", "--speed 1 --step 700ms", [
      (31_700, 33_700),
    ])
    expect listing.contains("weak match     cue 1,")
  })
}

test "of two given speeds that tie, the first is used" with scenarios {
  with_tool(() => {
    listing = expect_retimed([(0, 4000)], "1 2\n", "--speed 3/2 --speed 1", [(0, 6000)])
    expect listing.contains("multiplied by 3/2 (1.500000)")
  })
}

test "a high penalty doesn't lose a drift that gains over a minute" with scenarios {
  starts = [
    60, 137, 247, 354, 444, 544, 598, 697, 777, 836, 932, 963, 1013, 1081, 1145, 1251, 1335, 1438,
    1485, 1527, 1574, 1631, 1747, 1857, 1940, 2043, 2141, 2245, 2318, 2383,
  ]
  lengths = [
    4, 6, 3, 3, 5, 4, 6, 6, 4, 4, 6, 3, 3, 3, 6, 6, 6, 6, 5, 3, 6, 5, 6, 5, 6, 5, 6, 4, 3, 4,
  ]
  cues = List.filled_by(30, i => (1000 * starts[i], 1000 * (starts[i] + lengths[i])))
  drifted = cues.map(((start, end)) => (start * 102 / 100 + 3000, end * 102 / 100 + 3000))
  with_tool(() => {
    expect expect_retimed(cues, spoken_at(drifted), "--penalty 20m", drifted).contains("(1.020000)")
  })
}
