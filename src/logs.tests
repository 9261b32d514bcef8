fn logs_of(lines: [Str]) -> Logs {
  var logs = Logs(devices.parse("soil 256 4096 50000 30000\nair 1024 4096 50000 30000"))
  for line in lines { _ = logs.add_line(line) }
  logs
}

test "lines are added up by device, kind and length" {
  logs = logs_of([
    "# from the north field",
    "soil erase 257 900",
    "soil erase 512 1100",
    "",
    "air erase 512 0",
    "soil\twrite  300 70 ",
    "soil link 300 ok",
    "soil link 300 lost",
    "soil link 300 ok",
  ])

  expect logs.used == 7
  expect Rejection.all.all(reason => logs.rejected(reason) == 0)
  expect logs.samples.get("soil") == Samples {
    erases: Map.of_pairs([(2, Tally { count: 2, total: 2000, longest: 1100 })]),
    writes: Map.of_pairs([(300, Tally { count: 1, total: 70, longest: 70 })]),
    transfers: Map.of_pairs([(300, Tally { count: 3, total: 1, longest: 1 })]),
  }

  expect logs.samples.get("air") == Samples { erases: Map.of_pairs([(1, Tally { count: 1 })]) }
}

table BadLine     | line: Str                             | reason: Rejection {
  negative_erase  | "soil erase 256 -1"                   | :negative_duration
  negative_write  | "soil write 256 -900"                 | :negative_duration
  stranger        | "Soil link 256 ok"                    | :unknown_device
  both            | "sea write 256 -1"                    | :unknown_device
  short           | "soil write 256"                      | :malformed
  long            | "soil write 256 1 1"                  | :malformed
  other_kind      | "soil read 256 1"                     | :malformed
  no_length       | "soil write 0 1"                      | :malformed
  negative_length | "soil link -256 ok"                   | :malformed
  word_length     | "soil write big 1"                    | :malformed
  short_stranger  | "sea write -1"                        | :malformed
  negative_both   | "soil erase -256 -1"                  | :negative_duration
  negative_link   | "soil link 256 -1"                    | :malformed
  fraction        | "soil write 256 1.5"                  | :malformed
  too_large       | "soil write 256 99999999999999999999" | :malformed
  other_outcome   | "soil link 256 maybe"                 | :malformed
  long_erase      | "soil erase 4097 1"                   | :out_of_range
  long_write      | "soil write 4097 1"                   | :out_of_range
  long_delivered  | "soil link 4097 ok"                   | :out_of_range
  long_lost       | "soil link 4097 lost"                 | :out_of_range
  slow_erase      | "soil erase 256 2147483648"           | :out_of_range
  slow_write      | "soil write 256 9223372036854775807"  | :out_of_range
  long_and_slow   | "soil write 4097 2147483648"          | :out_of_range
  long_negative   | "soil erase 4097 -1"                  | :negative_duration
  long_stranger   | "sea link 4097 ok"                    | :unknown_device
  long_outcome    | "soil link 4097 maybe"                | :malformed
  slow_and_empty  | "soil write 0 2147483648"             | :malformed
  empty_unit      | "soil/ link 256 ok"                   | :unknown_device
  empty_device    | "/soil link 256 ok"                   | :unknown_device
  stranger_unit   | "sea/1 link 256 ok"                   | :unknown_device
  unit_of_unit    | "soil/1/2 link 256 ok"                | :unknown_device
  negative_unit   | "soil/1 erase 256 -1"                 | :negative_duration
  malformed_unit  | "soil/1 link 0 ok"                    | :malformed
  long_unit       | "soil/1 link 4097 ok"                 | :out_of_range
}

test "a bad line is counted once, under its reason, and changes nothing else" {
  bad = each(BadLine.all)
  logs = logs_of(["soil write 256 5", bad.line])
  expect logs.used == 1
  expect logs.samples == logs_of(["soil write 256 5"]).samples
  for reason in Rejection.all {
    expect logs.rejected(reason) == if reason == bad.reason { 1 } else { 0 }
  }
}

test "a line that isn't UTF-8 is malformed" {
  var logs = logs_of([])
  expect logs.add_line([0xff]) == :malformed
  expect logs.rejected(:malformed) == 1
}

test "the longest durations add up exactly" {
  line = "soil write 1 2147483647"
  tally = logs_of([line, line]).samples.get("soil")?.writes.get(1)
  expect tally == Tally { count: 2, total: 4_294_967_294, longest: 2_147_483_647 }
}

test "a length is compared in bytes with its own device's buffer" {
  var logs = Logs(devices.parse("soil 256 1100 50000 0\nair 256 4096 50000 0"))
  (kind, value) = each(("erase", "1"), ("write", "1"), ("link", "ok"))
  expect logs.add_line("soil {kind} 1100 {value}") is none
  expect logs.add_line("soil {kind} 1101 {value}") == :out_of_range
  expect logs.add_line("air {kind} 1101 {value}") is none
}

test "a listed name is that device, and any other is cut at its last slash" {
  var logs = Logs(devices.parse("soil 1 9 1 0\nsoil/x 1 9 1 0\nsoil/ 1 9 1 0"))
  (name, listed) = each(
    ("soil/1", "soil"),
    ("soil/é", "soil"),
    ("soil/x", "soil/x"),
    ("soil/x/1", "soil/x"),
    ("soil/", "soil/"),
    ("soil//1", "soil/"),
  )

  expect logs.add_line("{name} write 9 1") is none
  expect logs.samples.keys() == [listed]
}

test "link lines are added up by unit too, wherever the bare name comes" {
  var lines: List<Str> = ["soil/1 link 300 lost", "soil/2 link 9 ok", "soil/1 link 300 ok"]
  lines.insert(each(0..=3), "soil link 300 lost")
  soil = logs_of(lines).samples["soil"]
  expect soil.transfers.get(300) == Tally { count: 3, total: 2, longest: 1 }
  expect soil.units.keys().sorted() == ["soil", "soil/1", "soil/2"]
  expect soil.units["soil"] == Map.of_pairs([(300, Tally { count: 1, total: 1, longest: 1 })])
  expect soil.units["soil/1"] == Map.of_pairs([(300, Tally { count: 2, total: 1, longest: 1 })])
  expect soil.units["soil/2"] == Map.of_pairs([(9, Tally { count: 1 })])
}

test "only a link line that's used makes a unit" {
  others: List<Str> = [
    "soil/1 erase 9 9", "soil/2 write 9 9", "soil/3 link 0 ok", "air/4 link 9 ok",
  ]
  expect logs_of(others + ["soil link 9 ok"]).samples["soil"].units.is_empty()
  expect logs_of(others + ["soil erase 9 9", "soil/5 link 9 ok"]).samples["soil"].units.keys()
    == ["soil/5"]
}
