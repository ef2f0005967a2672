// Why nothing else that a list can begin with could be taken for the warning about length.
part of report

proof fn other_openings_differ(report: [u8]) {
  require report.starts_with("Warning: check line")
    or report.starts_with("Warning: over a third")
    or report.starts_with("Speed")
  claim not warns_of_length(report)

  // The prover tells the other two apart by itself.
  begins_one_way(report, "Warning: check the end time of ", "Warning: check line")
}

proof fn begins_one_way(text: [u8], one: [u8], other: [u8]) {
  require other.size <= one.size and one[..other.size] != other
  claim not (text.starts_with(one) and text.starts_with(other))
}
