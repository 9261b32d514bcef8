import ./model { Line }

fn device_with(page_bytes: Positive, buffer_bytes: Positive) -> Device {
  Device { page_bytes, buffer_bytes, bits_per_second: 8_000_000, ack_micros: 1000 }
}

fn model_with(hazard_per_byte: F64) -> Model {
  Model {
    erase: Line { fixed: 0.0, per_unit: 20.0 },
    write: Line { fixed: 0.0, per_unit: 1.0 },
    hazard: Line { fixed: 0.0, per_unit: hazard_per_byte },
  }
}

test "a clean link gets the most pages that fit, and a hopeless one gets one page" {
  device = device_with(100, 4099)
  expect fastest_chunk(model_with(1e-12), device, 1_000_000) == 4000
  expect fastest_chunk(model_with(each(0.1, 1.0, 1000.0)), device, 1_000_000) == 100
}

// (1 + 1000 / n) * exp(n / 2000) is least where n * (n + 1000) = 1000 * 2000.
test "a flaky link gets the size that calculus gives" {
  expect fastest_chunk(model_with(0.0005), device_with(100, 4099), 1_000_000) == 1000
}

test "a small patch goes in the smallest chunk that holds it, however large the buffer is" {
  device = device_with(100, Int.max_value())
  expect fastest_chunk(model_with(1e-12), device, 1) == 100
  expect fastest_chunk(model_with(1e-12), device, 250) == 300
}

test "the largest sizes don't overflow" {
  most = Int.max_value()
  expect fastest_chunk(model_with(1e-30), device_with(most, most), most) == most
}

type Small = Int where 1 <= it <= 300

test "the winner is the first of the fastest, among all the sizes that fit" (
  page_bytes: Small,
  spare_bytes: u8,
  patch_bytes: Small,
  flakiness: u8,
) {
  device = device_with(page_bytes, page_bytes + spare_bytes)
  fitted = model_with(F64(flakiness) / 1000.0)
  allowed = List.filled_by(device.buffer_bytes, i => i + 1).filter(n => n % page_bytes == 0)
  expect allowed.min_by(n => fitted.update_micros(device, patch_bytes, n))
    == fastest_chunk(fitted, device, patch_bytes)
}
