// Runs with --fps.
import server/scenarios { read_file, run_command }
import ../helpers { file_of }
import ../main { expect_retimed, refusal, run_with_pins, with_tool }
import ./clips { boat, boat_at, boat_talk }

test "times go to the nearest frame, or to the later of two, and no cue is called shortened"
    with scenarios {
  cues = [(1009, 3010), (5011, 6230), (9000, 12_049)]
  spoken = "3.019 5.020\n7.021 8.240\n11.010 14.059\n"
  framed = [(3000, 5040), (7040, 8240), (11_000, 14_040)]
  with_tool(() => {
    listing = expect_retimed(cues, spoken, "--speed 1 --fps 25", framed)
    expect listing.ends_with("Cues to review: 0\n")
  })
}

test "cues that meet still meet on a frame" with scenarios {
  cues = [(1021, 2104), (2104, 4062), (7020, 9063)]
  spoken = "1.021 2.104\n2.104 4.062\n7.020 9.063\n"
  framed = [(1042, 2125), (2125, 4042), (7000, 9083)]
  with_tool(() => {
    _ = expect_retimed(cues, spoken, "--speed 1 --fps 24", framed)
  })
}

test "frames at 23.976 are still exact after two hours" with scenarios {
  cues = [(490, 2500), (3_600_000, 3_602_345), (7_200_010, 7_203_300)]
  spoken = "0.490 2.500\n3600.000 3602.345\n7200.010 7203.300\n"
  framed = [(501, 2503), (3_600_013, 3_602_349), (7_200_026, 7_203_321)]
  with_tool(() => {
    _ = expect_retimed(cues, spoken, "--speed 1 --fps 23.976", framed)
  })
}

test "times go to frames after their change of speed" with scenarios {
  cues = [(10_000, 12_400), (600_000, 603_000), (1_800_000, 1_801_600)]
  spoken = "10.427 12.930\n625.625 628.753\n1876.875 1878.543\n"
  framed = [(10_444, 12_946), (625_625, 628_761), (1_876_875, 1_878_543)]
  with_tool(() => {
    _ = expect_retimed(cues, spoken, "--speed 1001/960 --fps 29.97", framed)
  })
}

test "times go to frames at 50 after their offset" with scenarios {
  cues = [(1010, 3009), (5031, 6250), (9000, 12_049)]
  spoken = "3.010 5.009\n7.031 8.250\n11.000 14.049\n"
  framed = [(3020, 5000), (7040, 8260), (11_000, 14_040)]
  with_tool(() => {
    _ = expect_retimed(cues, spoken, "--speed 1 --fps 50", framed)
  })
}

test "times go to frames at 30, which are rounded to whole milliseconds" with scenarios {
  cues = [(1016, 2050), (4017, 5084), (8000, 11_049)]
  spoken = "1.016 2.050\n4.017 5.084\n8.000 11.049\n"
  framed = [(1000, 2067), (4033, 5100), (8000, 11_033)]
  with_tool(() => {
    _ = expect_retimed(cues, spoken, "--speed 1 --fps 30", framed)
  })
}

test "a cue that would have no length ends on the frame after its start" with scenarios {
  cues = [(1000, 3000), (5001, 5005), (8009, 11_026)]
  spoken = "1.000 3.000\n5.001 5.005\n8.009 11.026\n"
  framed = [(1000, 3000), (5000, 5017), (8017, 11_033)]
  with_tool(() => {
    _ = expect_retimed(cues, spoken, "--speed 1 --fps 60", framed)
  })
}

test "--fps doesn't choose the speed" with scenarios {
  cues = [(10_010, 12_400), (600_000, 603_019), (1_800_021, 1_801_600)]
  spoken = "10.010 12.400\n600.000 603.019\n1800.021 1801.600\n"
  framed = [(10_000, 12_400), (600_000, 603_000), (1_800_040, 1_801_600)]
  with_tool(() => { _ = expect_retimed(cues, spoken, "--fps 25", framed) })
}

test "a cue that's cut short by time zero starts on the first frame" with scenarios {
  cues = [(200, 2700), (4000, 5510), (8000, 11_030)]
  spoken = "0.000 1.690\n2.990 4.500\n6.990 10.020\n"
  framed = [(0, 1685), (2986, 4505), (6990, 10_027)]
  with_tool(() => {
    listing = expect_retimed(cues, spoken, "--speed 1 --fps 59.94", framed)
    expect listing.contains("00:00:00,000  shortened      cue 1,")
  })
}

test "removed cues are parked by the written times, which the list agrees with" with scenarios {
  cues = [
    (1000, 4100),
    (5000, 9325),
    (11_000, 13_000),
    (15_000, 17_500),
    (31_000, 36_030),
    (37_500, 41_210),
  ]
  spoken = "2.130 5.230\n6.130 10.455\n12.130 17.160\n18.630 22.340\n"
  framed = [
    (2120, 5240),
    (6120, 10_440),
    (10_440, 10_441),
    (10_440, 10_441),
    (12_120, 17_160),
    (18_640, 22_360),
  ]
  listing = """
    Warning: over a third of the cues need review. Check that the speech is from this film,
    and that --max-offset is large enough.

    Speed: times multiplied by 1 (1.000000)

    Stretches: 2
      cues 1-2: offset +1.130 s, overlap 7.425 s (100%)
      cues 5-6: offset -18.870 s, overlap 8.740 s (100%)

    Suspected edits: 1
      00:00:10,440  20.000 s cut after cue 2, removing cues 3-4

    Cues to review: 3
      00:00:10,440  removed        cue 3, was 00:00:11,000: Line 3
      00:00:10,440  removed        cue 4, was 00:00:15,000: Line 4
      00:00:12,120  near an edit   cue 5, was 00:00:31,000: Line 5

    """

  with_tool(() => {
    expect expect_retimed(cues, spoken, "--speed 1 --penalty 2s --fps 25", framed) == listing
  })
}

test "a pinned cue's frame is within half a second of its pin, though another is nearer"
    with scenarios {
  with_tool(() => {
    done = run_with_pins(boat, boat_talk, "2 at 18.61\n", "--speed 1 --fps 24")
    expect done.exit_code == 0
    expect done.stdout
      == boat_at(["00:15,125", "00:17,125", "00:18,125", "00:19,125", "00:21,125", "00:24,125"])
    expect run_with_pins(boat, boat_talk, "2 at 18.51\n", "--speed 1 --fps 24").stdout
      == boat_at(["00:15,000", "00:17,000", "00:18,042", "00:19,000", "00:21,000", "00:24,000"])
  })
}

test "pins that no frames can keep are refused, and nothing is written" with scenarios {
  cues = file_of([(1010, 2000), (1030, 3000)])
  (spoken, pins) = ("1 3\n", "2 at 0.53\n1 at 1.51\n")
  frameless = "no frame of --fps keeps this pin with those of the earlier cues; check the pins"
  with_tool(() => {
    expect run_with_pins(cues, spoken, pins, "--speed 1").stdout == cues
    expect run_with_pins(cues, spoken, pins, "--speed 1 --fps 25 -o out.srt -e edits")
      == refusal(1, "pins:1: {frameless}")
    expect run_with_pins(cues, spoken, "1 at 1.51\n2 at 0.53\n", "--speed 1 --fps 25")
      == refusal(1, "pins:2: {frameless}")
    expect read_file("out.srt") is none and read_file("edits") is none
  })
}

test "a frame rate that isn't one of the eight is refused" with scenarios {
  rate = each("23.98", "24.0", "24000/1001", "0", "fps_24")
  with_tool(() => {
    refused = run_command("in.srt talk --fps {rate}")
    expect refused.exit_code == 2 and refused.stdout == "" and refused.stderr.contains("--fps")
  })
}
