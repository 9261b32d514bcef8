test "devices are read in order, past comments, blank lines and a byte-order mark" {
  devices = parse("\u{feff}# name page buffer\r\nsoil 256 4096 50000 30000\r\n\n  air\t512 512 1 0")
  expect devices.keys() == ["soil", "air"]
  expect devices.get("soil")
    == Device { page_bytes: 256, buffer_bytes: 4096, bits_per_second: 50000, ack_micros: 30000 }
}

fn problem_with(line: Str) -> Problem? {
  _ = parse("soil 256 4096 50000 30000\n\n{line}") catch e {
    return if e.line_number == 3 { e.problem } else { none }
  }

  none
}

test "a mistake is reported with its line" {
  expect problem_with("air 256 4096 50000") == :malformed
  expect problem_with("air 256 4096 50000 1 1") == :malformed
  expect problem_with("air 256 4k 50000 1") == :malformed
  expect problem_with("air 0 4096 50000 1") == :not_positive
  expect problem_with("air 256 -1 50000 1") == :not_positive
  expect problem_with("air 256 4096 0 1") == :not_positive
  expect problem_with("air 256 4096 50000 -1") == :negative_ack
  expect problem_with("air 256 255 50000 1") == :small_buffer
  expect problem_with("soil 256 4096 50000 1") == :repeated_name
}

test "any device reads back as it was written" (device: Device) {
  line = "a {device.page_bytes} {device.buffer_bytes} {device.bits_per_second} {device.ack_micros}"
  expect parse(line).get("a") == device
}
