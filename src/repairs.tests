import scan

test "a repair says where it is and what it did" {
  var log = RepairLog.new("aé\r\n\nü<li></b>")
  log.add(:closed(0), "p", 3)
  log.add(:implied(1), "ul", 8)
  log.add(:dropped_end_tag, "b", 12)
  expect log.repairs.map(repair => "{repair}")
    == ["1:3: closed p", "3:2: inserted a missing ul", "3:6: dropped a stray end tag for b"]
}

test "positions agree with counting from the start each time" (lines: List<Text>, gap: u8) {
  source = lines.join("\n")
  var log = RepairLog.new(source)
  for offset in 0..=source.size {
    if offset % (gap % 4 + 1) != 0 or not source.is_boundary(offset) { continue }
    log.add(:dropped_end_tag, "b", offset)
    expected = scan.position(source, offset)
    expect log.repairs.last()?.at
      == Position { offset, line: expected.line, column: expected.column }
  }
}
