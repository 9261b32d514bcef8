import random

// A byte takes 1 microsecond on the air.
const device = Device {
  page_bytes: 100,
  buffer_bytes: 1000,
  bits_per_second: 8_000_000,
  ack_micros: 50,
}

fn patch_of(patch_bytes: Positive) -> Update { Update { device, patch_bytes } }

fn model_with(hazard: Line) -> Model {
  Model {
    erase: Line { fixed: 7.0, slope: 1000.0 },
    write: Line { fixed: 3.0, slope: 2.0 },
    hazard,
  }
}

test "times that were worked out by hand, for a link that loses every other attempt" {
  model = model_with(Line { fixed: (2.0).ln(), slope: 0.0 })
  expect model.failure_probability(200).is_near(0.5, 1e-12)

  // 200 bytes take 2 * 250 + 2007 + 403, and 30 bytes take 2 * 80 + 1007 + 63.
  expect model.update_micros(patch_of(600), 200).is_near(3.0 * 2910.0, 1e-9)
  expect model.update_micros(patch_of(630), 200).is_near(3.0 * 2910.0 + 1230.0, 1e-9)
  expect model.update_micros(patch_of(30), 200).is_near(1230.0, 1e-9)
}

test "the expected time is the average of simulated updates" {
  var rng = random.new(1), total = 0
  for _ in 0..4000 {
    for (bytes, pages) in [(300, 3), (300, 3), (150, 2)] {
      loop {
        total += bytes + 50
        if rng.chance(0.9 * (0.996).powi(bytes)) { break }
      }

      total += 7 + 1000 * pages + 3 + 2 * bytes
    }
  }

  model = model_with(Line { fixed: (1.0 / 0.9).ln(), slope: (1.0 / 0.996).ln() })
  expect (model.update_micros(patch_of(750), 300) - F64(total) / 4000.0).abs() < 75.0
}

test "a probability is neither 0 nor 1, however good or bad the link is" {
  hazard = each(5e-324, 1e-320, 1e-20, 40.0, 1e300, F64.infinity())
  expect 0.0 < probability_of(hazard) < 1.0
}

test "a model isn't sound if a parameter is negative or not finite, or its link can't fail" {
  model = model_with(Line { fixed: 0.1, slope: 0.1 })
  bad = each(-5e-324, -1.0, F64.infinity(), -F64.infinity(), F64.nan())
  line = each(Line { fixed: bad, slope: 1.0 }, Line { fixed: 1.0, slope: bad })
  expect model.is_sound()
  expect not Model { ..model, erase: line }.is_sound()
  expect not Model { ..model, write: line }.is_sound()
  expect not model_with(line).is_sound()
  expect not model_with(Line { fixed: 0.0, slope: 0.0 }).is_sound()
}

test "a time that's too long for a float is infinite" {
  model = model_with(Line { fixed: 0.0, slope: 10.0 })
  expect model.update_micros(patch_of(each(100, 200, 400, 450)), 200) == F64.infinity()
}

// The prover can't follow exp, so these two ranges are checked at run time. Neither check may fail.
test "the most extreme sound models still give a probability and a time" {
  fixed = each(0.0, 5e-324, 1.0, F64.max_value())
  line = Line { fixed, slope: each(0.0, 5e-324, 1.0, F64.max_value()) }
  hazard = if line.at(1) == 0.0 { Line { fixed: 0.0, slope: 5e-324 } } else { line }
  model = Model { erase: line, write: line, hazard }
  radio = Device { ..device, bits_per_second: each(1, Int.max_value()), ack_micros: 0 }
  bytes = each(1, 1000, Int.max_value())
  expect model.is_sound()
  expect 0.0 < model.failure_probability(bytes) < 1.0
  expect model.update_micros(Update { device: radio, patch_bytes: bytes }, each(100, 1000)) > 0.0
}

// A probability that was clamped by more than its rounding wouldn't agree with the time.
test "the time allows for as many attempts as the probability implies" (fixed: u8, per_byte: u8) {
  free = Line { fixed: 0.0, slope: 0.0 }
  hazard = Line { fixed: F64(fixed) / 50.0, slope: (F64(per_byte) + 1.0) / 5000.0 }
  model = Model { erase: free, write: free, hazard }
  attempts = model.update_micros(patch_of(200), 200) / 250.0
  expect (attempts * (1.0 - model.failure_probability(200))).is_near(1.0, 1e-8)
}
