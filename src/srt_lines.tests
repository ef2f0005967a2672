// The line's role under a block's number, at a block's start, under a later number and under text.
fn roles_of(line: Str) -> List<Role> {
  ["\n7\n", "Hi\n\n", "Hi\n7\n", "Hi\n"].map(above => {
    lines = concat([above, line]).split_inclusive('\n')
    role(lines, lines.size - 1)
  })
}

test roles_of {
  " "                       => [:blank, :blank, :blank, :blank]
  "Exit -->"                => [:timing, :text, :text, :text]
  "10:00:00 to 11:00:00"    => [:timing, :timing, :text, :text]
  "10:30 -> 11:45"          => [:timing, :timing, :timing, :text]
  "10:00:00 -> 11:00:00"    => [:timing, :timing, :timing, :stray_timing]
  "0:00:01,000 0:00:02,000" => [:timing, :timing, :timing, :stray_timing]
}
