// How the command line is read.
import server/scenarios { read_file, run_command, write_file }
import ../main { run_with_pins, with_tool }
import ./clips { boat, boat_talk, on_time, talk }

// The second cue's speech comes 3 s later than the first's offset would put it.
fn stretches_with(options: Str) -> Text {
  write_file("talk", "2.5 4.5\n9.5 10.5\n")
  listing = run_command("in.srt talk {options}").stderr
  listing.lines().filter(line => line.contains(": offset")).map(line => line.trim()).join("; ")
}

test "each option reaches the search" with scenarios {
  with_tool(() => {
    expect stretches_with("--speed 1 --penalty 1s")
      == "cues 1-2: offset +1.500 s, overlap 2.000 s (66%)"
    expect stretches_with("--speed 1 --penalty 998ms")
      == "cue 1: offset +1.500 s, overlap 2.000 s (100%); "
        + "cue 2: offset +4.500 s, overlap 1.000 s (100%)"
    expect stretches_with("--speed 1 --max-offset 1200ms")
      == "cues 1-2: offset +1.200 s, overlap 1.700 s (56%)"
    expect stretches_with("--speed 1 --step 700ms")
      == "cues 1-2: offset +1.400 s, overlap 1.900 s (63%)"
    expect stretches_with("--speed 2 --max-offset 0s")
      == "cues 1-2: offset +0.000 s, overlap 2.500 s (41%)"
  })
}

test "an option that's out of range is refused" with scenarios {
  option = each("--step=0ms", "--step=1500us", "--penalty=-1s", "--max-offset=100h", "--speed=3")
  with_tool(() => {
    refused = run_command("in.srt talk {option}")
    expect refused.exit_code == 2 and refused.stderr.contains(option.cut('=').0)
  })
}

test "a repeated --max-offset or --out takes its last value" with scenarios {
  with_tool(() => {
    expect run_command("in.srt talk --max-offset 0s -o first --max-offset 2s -o last").exit_code
      == 0
    expect read_file("first") is none and read_file("last") == on_time
  })
}

test "a second --pins is refused, and the first file isn't overwritten" with scenarios {
  with_tool(() => {
    write_file("more", "3 at 21\n")
    refused = run_with_pins(boat, boat_talk, "1 at 15\n", "--pins more -o pins")
    expect refused.exit_code == 2 and refused.stdout == "" and refused.stderr.contains("--pins")
    expect read_file("pins") == "1 at 15\n"
  })
}

test "an operand that's named --pins is no second pins file" with scenarios {
  with_tool(() => {
    write_file("--pins", talk)
    write_file("pins", "")
    expect run_command("--pins pins -- in.srt --pins").stdout == on_time
  })
}

// Each cuts its own cue.
table PinsFile | cue: Int {
  a            | 1
  b            | 2
}

type Argument = pins(PinsFile) | joined_pins(PinsFile) | out(PinsFile) | edits(PinsFile) | step

type Arguments = List<Argument> where it.size <= 5

test "every pins file that's named is obeyed and left alone, or else nothing is written" (
  arguments: Arguments,
) with scenarios {
  words = arguments.map(argument => match argument {
    :pins(file) => "--pins {file.name}"
    :joined_pins(file) => "--pins={file.name}"
    :out(file) => "-o {file.name}"
    :edits(file) => "-e {file.name}"
    :step => "--step 500ms"
  })

  named = arguments.filter_map(argument => match argument {
    :pins(file) | :joined_pins(file) => some(file)
    else => none
  })

  with_tool(() => {
    write_file("in.srt", boat)
    write_file("talk", boat_talk)
    for file in PinsFile.all { write_file(file.name, "{file.cue} cut\n") }
    done = run_command("in.srt talk --speed 1 {words.join(" ")}")
    if named.size > 1 {
      expect done.exit_code == 2 and done.stdout == "" and done.stderr.contains("--pins")
    } else {
      expect done.exit_code == 0 or done.stderr.contains("would overwrite")
    }

    for file in PinsFile.all {
      if named.has(file) or done.exit_code != 0 {
        expect read_file(file.name) == "{file.cue} cut\n"
      }
    }

    if done.exit_code == 0 {
      listing = done.stderr + PinsFile.all.map(file => read_file(file.name) else "").join("")
      for file in named { expect listing.contains("removed        cue {file.cue},") }
    }
  })
}
