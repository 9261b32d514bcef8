import ./helpers { plain_seconds, tallies }
import ./runs/support/printed { Section }

const fit = Fit {
  model: Model {
    erase: Line { fixed: 500.0, slope: 2000.0 },
    write: Line { fixed: 100.0, slope: 4.0 },
    hazard: Line { fixed: 0.0, slope: 0.005 },
  },
  steps: 4,
  first_loss: 2.5,
  last_loss: 2.25,
  is_settled: true,
}

fn samples_with(transfers: [(Int, Int, Int)]) -> Samples {
  times = tallies([(1, 1, 1), (2, 1, 2)])
  Samples { erases: times, writes: times, transfers: tallies(transfers) }
}

// A tuning whose only candidate, and so whose winner, is `bytes`.
fn tuned_to(bytes: Positive, pooled: Fit = fit, take units: List<Unit> = []) -> Tuning {
  device = Device { page_bytes: bytes, buffer_bytes: bytes, bits_per_second: 8000, ack_micros: 0 }
  Tuning(pooled, units, Update { device, patch_bytes: bytes }, :mean)
}

fn warnings_at(samples: Samples, winner: Positive) -> List<Text> {
  all_warnings(samples, tuned_to(winner))
}

test "the parameters, each candidate and the winner" {
  device = Device { page_bytes: 100, buffer_bytes: 350, bits_per_second: 8000, ack_micros: 400_000 }
  tuned = Tuning(fit, [], Update { device, patch_bytes: 600 }, :mean)
  expect tuning_text(samples_with([(100, 30, 1), (300, 30, 5)]), tuned, none) == """
    fit:   4 steps, loss 2.5 -> 2.25
    erase: 500 us + 2000 us per page
    write: 100 us + 4 us per byte
    link:  P(lost) = 1 - exp(-(0 + 0.005 per byte))

    pages  bytes  P(lost)  expected time
        1    100   39.35%        4.964 s
        2    200   63.21%        4.909 s  *
        3    300   77.69%        6.290 s

    winner: 200 bytes (2 pages), expected time 4.909 s

    """
}

type Small = Int where 1 <= it <= 300

// The claims stop at the table's cells, so this reads the finished text, as an engineer would.
test "the one starred row is the fastest, and the winner's line repeats it" (
  page_bytes: Small,
  spare_bytes: u8,
  patch_bytes: Small,
  flakiness: u8,
  ack_millis: u8,
) {
  buffer_bytes = page_bytes + spare_bytes
  device = Device {
    page_bytes,
    buffer_bytes,
    bits_per_second: 800,
    ack_micros: 1000 * Int(ack_millis),
  }

  hazard = Line { fixed: 0.1, slope: F64(flakiness) / 10_000.0 }
  values = [500.0, 2000.0, 100.0, 4.0, hazard.fixed, hazard.slope]
  fitted = Fit { ..fit, model: Model { ..fit.model, hazard } }
  tuned = Tuning(fitted, [], Update { device, patch_bytes }, :mean)
  text = tuning_text(samples_with([(100, 9, 1)]), tuned, none)
  section = Section(text)

  sizes = List.filled_by(buffer_bytes / page_bytes, i => (i + 1) * page_bytes)
  times = sizes.map(bytes => plain_seconds(values, device, patch_bytes, bytes))
  expect section.candidates.size == sizes.count(bytes => bytes - page_bytes < patch_bytes)
  for i, row in section.candidates {
    lost = 1.0 - (-0.1 - hazard.slope * F64(min(sizes[i], patch_bytes))).exp()
    expect row.text("pages") == "{i + 1}" and row.text("bytes") == "{sizes[i]}"
    expect row.text("P(lost)").trim_suffix("%").to_float() is some(shown)
      and (shown - 100.0 * lost).abs() < 0.0051
    expect (row.seconds("expected time") - times[i]).abs() < 0.00051
  }

  starred = section.starred()
  best = starred.int("pages") - 1
  expect times.all(time => times[best] <= time * (1.0 + 1e-9))
  pages = if best == 0 { "1 page" } else { "{best + 1} pages" }
  expect text.lines().filter(line => line.starts_with("winner"))
    == ["winner: {sizes[best]} bytes ({pages}), expected time {starred.text("expected time")}"]
}

test "each reason to doubt a winner" {
  varied = samples_with([(100, 30, 1), (300, 30, 5)])
  expect warnings_at(varied, each(100, 300)).is_empty()
  expect warnings_at(varied, 301) == ["the winner is longer than any chunk in the link lines"]
  expect warnings_at(varied, 99) == ["the winner is shorter than any chunk in the link lines"]
  expect all_warnings(varied, tuned_to(100, Fit { ..fit, is_settled: false }))
    == ["the fit was still improving when its steps ran out"]
  expect warnings_at(samples_with([(100, 9, 1)]), 100)
    == ["the link lines have one length, so no fixed part was fitted"]
  expect warnings_at(samples_with([(1, 30, 0), (3, 30, 0)]), 2) == ["no logged chunk was lost"]
  expect warnings_at(samples_with([(1, 30, 30), (3, 30, 30)]), 2) == ["every logged chunk was lost"]
}

type LinkLines = Int where 1 <= it <= 32
type LinkLengths = List<LinkLines> where 1 <= it.size <= 4

test "there's a warning whenever fewer than 30 link lines decide the slope" (
  counts: LinkLengths,
  sent_bytes: Small,
) {
  rows = List.filled_by(counts.size, i => (100 * (i + 1), Int(counts[i]), counts[i] / 2))
  found = warnings_at(samples_with(rows), sent_bytes)
  others = counts.sorted()[..counts.size - 1].sum()
  expect others >= 30 or not found.is_empty()
  expect (found.last() == "apart from the commonest length, there are fewer than 30 link lines")
    == (1 <= others <= 29)
}

test "the warnings of odd lines follow the others" {
  stalled = Map<Positive, Tally>.of_pairs([(1, Tally { count: 2, total: 12, longest: 11 })])
  samples = Samples { ..samples_with([(1, 1, 0), (2, 1, 0)]), writes: stalled }
  expect warnings_at(samples, 3) == [
    "the write lines have one length, so no fixed part was fitted",
    "no logged chunk was lost",
    "the winner is longer than any chunk in the link lines",
    "one write took 11 us, over 10 times the others of its length",
    "apart from the commonest length, there are fewer than 30 link lines",
  ]
}

test "a unit's fit that didn't settle gets the warning, once" {
  rows = [(100, 30, 1), (300, 30, 5)]
  samples = samples_with(rows)
  settled = Unit("soil/1", tallies(rows), fit.model)
  cut_short = Unit("soil/2", tallies(rows), fit.model, max_steps: 1)
  expect all_warnings(samples, tuned_to(100, fit, [settled])).is_empty()
  expect all_warnings(samples, tuned_to(100, Fit { ..fit, is_settled: false }, [settled]))
    == [unsettled]
  pooled = Fit { ..fit, is_settled: each(true, false) }
  expect all_warnings(samples, tuned_to(100, pooled, [settled, cut_short])) == [unsettled]
}

test "a unit's name is printed as safely as a device's" {
  unit = Unit("soil/{each("\u{1b}", "\u{202e}", "\u{200e}")}1", tallies([(1, 1, 0)]), fit.model)
  expect aligned(unit_rows(tuned_to(100, fit, [unit]))).lines()[1].starts_with("soil/\u{fffd}1 ")
}

// The claims speak of times that aren't finite, and this ties those to what's printed.
test "there's no advice exactly if the winner's time shows as too long" (drawn: ExpectedMicros) {
  device = Device { page_bytes: 100, buffer_bytes: 200, bits_per_second: 8000, ack_micros: 0 }
  winner = Choice { bytes: 100, micros: each(drawn, 1e308, F64.max_value(), F64.infinity()) }
  current = Choice { bytes: each(100, 200), micros: each(winner.micros, F64.infinity()) }
  line = advice_line(device, winner, current)
  expect (line == "advice: none, since the times are too long to compare\n")
    == (seconds(winner.micros) == "over 1e+302 s")
}
