import ./plain
import ./timeline { Time, max_time }

fn first_times(label: Str) -> List<Int>? {
  rate = try Rate.read(label)
  List.filled_by(4, frame => rate.time_of(frame))
}

test first_times {
  "23.976"     => [0, 42, 83, 125]
  "24"         => [0, 42, 83, 125]
  "25"         => [0, 40, 80, 120]
  "29.97"      => [0, 33, 67, 100]
  "30"         => [0, 33, 67, 100]
  "50"         => [0, 20, 40, 60]
  "59.94"      => [0, 17, 33, 50]
  "60"         => [0, 17, 33, 50]
  "23.98"      => none
  "24.0"       => none
  "24000/1001" => none
  "48"         => none
  ""           => none
}

test "a frame that's half-way between two milliseconds has the later one" {
  expect Rate.fps_23_976.time_of(12) == 501 and Rate.fps_59_94.time_of(30) == 501
}

test "nearness goes by the rounded times, and a tie goes to the later frame" {
  // The frame at 2083.33 ms would be nearer than the one at 2125 ms.
  expect Rate.fps_24.nearest(2103) == 2083 and Rate.fps_24.nearest(2104) == 2125
}

fn expect_plain_frames(rate: Rate, time: Time) {
  around = plain.frames_around(rate.label, time)
  expect rate.at_or_before(time) == around.last_where(frame => frame <= time)
  expect rate.at_or_after(time) == around.first_where(frame => frame >= time)
  expect rate.nearest(time) == plain.nearest_of(around, time)
}

test "the frames beside a time are the plain calculation's" (rate: Rate, time: Time) {
  expect_plain_frames(rate, time)
}

test "the frames beside each millisecond of the first and last second are the plain calculation's" {
  rate = each(Rate.all)
  for ms in 0..=1001 {
    expect_plain_frames(rate, ms)
    expect_plain_frames(rate, max_time - ms)
  }
}
