test "a record reads back as it was written" {
  recorded = each("", "654321.10.16", "654321.10.16-135246.30.36")
  expect record(read_record(recorded)) == recorded
}
