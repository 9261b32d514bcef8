import ./helpers { plain_seconds, sample_fit, samples_with, tallies, tuned_to }
import ./model { ExpectedMicros }
import ./runs/support/printed { Section }

test "the parameters, each candidate and the winner" {
  device = Device { page_bytes: 100, buffer_bytes: 350, bits_per_second: 8000, ack_micros: 400_000 }
  tuned = Tuning(sample_fit, [], Update { device, patch_bytes: 600 }, :mean)
  expect tuning_text(samples_with([(100, 30, 1), (300, 30, 5)]), tuned, none) == """
    fit:   4 steps, loss 2.5 -> 2.25
    erase: 500 us + 2000 us per page
    write: 100 us + 4 us per byte
    link:  P(lost) = 1 - exp(-(0 + 0.005 per byte))

    pages  bytes  P(lost)  expected time
        1    100   39.35%        4.964 s
        2    200   63.21%        4.909 s  *
        3    300   77.69%        6.290 s

    winner: 200 bytes (2 pages), expected time 4.909 s

    """
}

type Small = Int where 1 <= it <= 300

// The claims stop at the table's cells, so this reads the finished text, as an engineer would.
test "the one starred row is the fastest, and the winner's line repeats it" (
  page_bytes: Small,
  spare_bytes: u8,
  patch_bytes: Small,
  flakiness: u8,
  ack_millis: u8,
) {
  buffer_bytes = page_bytes + spare_bytes
  device = Device {
    page_bytes,
    buffer_bytes,
    bits_per_second: 800,
    ack_micros: 1000 * Int(ack_millis),
  }

  hazard = Line { fixed: 0.1, slope: F64(flakiness) / 10_000.0 }
  values = [500.0, 2000.0, 100.0, 4.0, hazard.fixed, hazard.slope]
  fitted = Fit { ..sample_fit, model: Model { ..sample_fit.model, hazard } }
  tuned = Tuning(fitted, [], Update { device, patch_bytes }, :mean)
  text = tuning_text(samples_with([(100, 9, 1)]), tuned, none)
  section = Section(text)

  sizes = List.filled_by(buffer_bytes / page_bytes, i => (i + 1) * page_bytes)
  times = sizes.map(bytes => plain_seconds(values, device, patch_bytes, bytes))
  expect section.candidates.size == sizes.count(bytes => bytes - page_bytes < patch_bytes)
  for i, row in section.candidates {
    lost = 1.0 - (-0.1 - hazard.slope * F64(min(sizes[i], patch_bytes))).exp()
    expect row.text("pages") == "{i + 1}" and row.text("bytes") == "{sizes[i]}"
    expect row.text("P(lost)").trim_suffix("%").to_float() is some(shown)
      and (shown - 100.0 * lost).abs() < 0.0051
    expect (row.seconds("expected time") - times[i]).abs() < 0.00051
  }

  starred = section.starred()
  best = starred.int("pages") - 1
  expect times.all(time => times[best] <= time * (1.0 + 1e-9))
  pages = if best == 0 { "1 page" } else { "{best + 1} pages" }
  expect text.lines().filter(line => line.starts_with("winner"))
    == ["winner: {sizes[best]} bytes ({pages}), expected time {starred.text("expected time")}"]
}

test "a unit's name is printed as safely as a device's" {
  name = "soil/{each("\u{1b}", "\u{202e}", "\u{200e}")}1"
  unit = Unit(name, tallies([(1, 1, 0)]), sample_fit.model)
  [_, row] = aligned(unit_rows(tuned_to(100, units: [unit]))).lines() else panic("there's one unit")
  expect row.starts_with("soil/\u{fffd}1 ")
}

// The claims speak of times that aren't finite, and this ties those to what's printed.
test "there's no advice exactly if the winner's time shows as too long" (drawn: ExpectedMicros) {
  device = Device { page_bytes: 100, buffer_bytes: 200, bits_per_second: 8000, ack_micros: 0 }
  winner = Choice { bytes: 100, micros: each(drawn, 1e308, F64.max_value(), F64.infinity()) }
  current = Choice { bytes: each(100, 200), micros: each(winner.micros, F64.infinity()) }
  line = advice_line(device, winner, current)
  expect (line == "advice: none, since the times are too long to compare\n")
    == (seconds(winner.micros) == "over 1e+302 s")
}
