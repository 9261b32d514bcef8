const device = Device { page_bytes: 512, buffer_bytes: 4200, bits_per_second: 9600, ack_micros: 0 }

// The winner is 1536 bytes.
fn advised(winner_micros: ExpectedMicros, bytes: Positive, micros: ExpectedMicros) -> Positive? {
  size_to_use(device, Choice { bytes: 1536, micros: winner_micros }, Choice { bytes, micros })
}

test "the winner has to take less than 95% of the current time" {
  bytes = each(512, 1024, 4096)
  expect advised(94.9999999, bytes, 100.0) == 1536
  expect advised(each(95.0, 95.0000001, 100.0), bytes, 100.0) == bytes
}

test "within one part in a billion of 95% counts as 95%" {
  expect advised(95.0 * (1.0 - 0.999e-9), 1024, 100.0) == 1024
  expect advised(95.0 * (1.0 - 1.001e-9), 1024, 100.0) == 1536
}

test "exactly 95% isn't enough, though 0.95 isn't an exact float" (twentieth: u32) {
  expect advised(19.0 * F64(twentieth), 1024, 20.0 * F64(twentieth)) == 1024
}

test "times that are very long, or too long for a float" {
  expect advised(F64.max_value() / 2.0, 1024, F64.max_value()) == 1536
  expect advised(1.0, 1024, F64.infinity()) == 1536
  expect advised(F64.infinity(), each(1024, 1536), F64.infinity()) is none
  expect advised(F64.infinity(), each(1535, 4608), F64.infinity()) == 1536
}

test "a size that isn't whole pages, or is above the buffer, is never kept" {
  bytes = each(1, 511, 1535, 4200, 4608, Int.max_value())
  expect advised(100.0, bytes, each(50.0, 100.0, 200.0)) == 1536
}
