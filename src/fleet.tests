import ./devices { Device }
import ./helpers { is_close, tallies }
import ./model { Line }

const pooled = Model {
  erase: Line { fixed: 500.0, slope: 2000.0 },
  write: Line { fixed: 100.0, slope: 4.0 },
  hazard: Line { fixed: 0.25, slope: 0.005 },
}

test "a unit needs 10 link lines for a link model of its own" {
  few = Unit("soil/1", tallies([(100, 4, 1), (200, 5, 3)]), pooled)
  expect few.lines == 9 and few.link == :shared and few.model == pooled

  enough = Unit("soil/1", tallies([(100, 5, 1), (200, 5, 1)]), pooled)
  expect enough.lines == 10 and enough.link == :own and enough.is_settled
  expect enough.model.erase == pooled.erase and enough.model.write == pooled.write
  expect is_close(enough.model.failure_probability(each(100, 200)), 2.5 / 11.0)
}

test "units are in order of their names' bytes" {
  names: List<Text> = ["soil/é", "soil/2", "soil/b", "soil", "soil/10", "soil/B"]
  samples = Samples { units: Map.of(names, name => (name, tallies([(100, 1, 0)]))) }
  expect units_of(samples, pooled).map(unit => unit.name)
    == ["soil", "soil/10", "soil/2", "soil/B", "soil/b", "soil/é"]
}

// Otherwise rounding, and not their names, would decide their order in the report.
test "units that lose as many chunks, and no more of the long ones, get exactly the same model" {
  lines = each(10..40)
  for lost in 0..4 {
    first = Unit("a", tallies([(512, 4, lost), (2048, lines - 4, 0)]), pooled)
    for short in 5..lines {
      other = Unit("b", tallies([(512, short, lost), (1024, lines - short, 0)]), pooled)
      expect other.model == first.model
    }
  }
}

test "the mean of very long times doesn't overflow" {
  device = Device { page_bytes: 1, buffer_bytes: 1, bits_per_second: 8_000_000, ack_micros: 0 }
  dead = Model { ..pooled, hazard: Line { fixed: 709.0, slope: 0.0 } }
  units = List.filled(9, Unit("soil/1", tallies([(1, 1, 1)]), dead))
  found = times(units, Update { device, patch_bytes: 1 }, 1)
  expect found.slowest > 8e307 and found.mean.is_finite() and is_close(found.mean, found.slowest)
}

test "the mean of equal times is exactly that time" {
  device = Device { page_bytes: 100, buffer_bytes: 100, bits_per_second: 9600, ack_micros: 7 }
  units = List.filled(each(1..30), Unit("soil/1", tallies([(1, 1, 1)]), pooled))
  update = Update { device, patch_bytes: 1234 }
  micros = pooled.update_micros(update, 100)
  expect times(units, update, 100) == Times { mean: micros, slowest: micros }
}
