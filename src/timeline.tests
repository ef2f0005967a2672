test parse_seconds {
  "12"                         => 12_000
  "0.5"                        => 500
  "1.234499999999999999999999" => 1234
  "1.9995"                     => 2000
  "359999.999"                 => 359_999_999
  "359999.9995"                => none
  "99999999999999999999"       => none
  "-1"                         => none
  "1."                         => none
  "1.00000e3"                  => none
  ""                           => none
}

test parse_clock {
  "01:02:03,004"  => 3_723_004
  "1:02:03.5"     => 3_723_500
  "00:00:07"      => 7000
  "99:59:59,999"  => 359_999_999
  "100:00:00,000" => none
  "00:60:00,000"  => none
  "00:00:60,000"  => none
  "02:03,004"     => none
  "00:00:01:12"   => none
}

test clock_text {
  0         => "00:00:00,000"
  3_723_004 => "01:02:03,004"
}

test "a time reads back as it was written" (time: Time) {
  expect parse_clock(clock_text(time)) == time
}
