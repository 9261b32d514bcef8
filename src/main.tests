// These tests run the real main on a simulated machine.
import random
import server/scenarios { CommandResult, run_command, write_file }
import ./helpers { is_close, plain_seconds }
import ./runs/support/printed {
  Section, advice_in, after_counts, few_lines, luck_warning, only_section, seconds_in, warnings_in,
}
import ./runs/support/sample_logs {
  example_fleet, example_log, flash_lines, link_line, link_lines, noiseless,
}
import ./runs/support/tool { large_buffer, small_buffer, tune, two_logs, usual_options, with_tool }

test "a whole run" with scenarios {
  with_tool(two_logs, () => {
    output = run_command("{usual_options} flash link")
    expect output.exit_code == 0 and output.stderr == ""
    expect output.stdout.lines().filter(line => not line.starts_with("fit:")).join("\n") == """
      log lines: 1004 used, 0 rejected (0 negative duration, 0 unknown device, 0 malformed, 0 out of range)

      device soil: 256-byte pages, 1100-byte buffer
      erase: 1000 us + 20000 us per page
      write: 300 us + 4 us per byte
      link:  P(lost) = 1 - exp(-(0.0669753 + 0.000611496 per byte))

      pages  bytes  P(lost)  expected time
          1    256   20.03%       13.327 s
          2    512   31.62%       12.421 s  *
          3    768   41.53%       13.033 s
          4   1024   50.00%       14.192 s

      winner: 512 bytes (2 pages), expected time 12.421 s
      """
  })
}

fn refusal(message: Str) -> CommandResult {
  CommandResult { exit_code: 2, stderr: "chunk-tuner: {message}\n" }
}

test "input that can't be used stops the run before it prints" with scenarios {
  with_tool(two_logs, () => {
    expect run_command("--devices devices flash").exit_code == 2
    expect run_command("--devices devices --patch-bytes 0 flash").exit_code == 2
    expect run_command("{usual_options} flash gone") == refusal("gone: no such file or folder")
    expect run_command("--devices gone --patch-bytes 1") == refusal("gone: no such file or folder")
    write_file("devices", "# nothing\n")
    expect run_command(usual_options) == refusal("devices: no device is listed")
    write_file("devices", "soil 256 255 50000 0\n")
    expect run_command(usual_options)
      == refusal("devices: line 1: the receive buffer can't hold one flash page")
  })
}

type UsableMicros = Int where 0 <= it <= 2_147_483_647
data Record { length: Positive, micros: UsableMicros, is_lost: Bool }

test "any usable logs settle on a winner" (first: Record, others: List<Record>) with scenarios {
  var input = ""
  for record in [first].list() + others {
    input.add(flash_lines("soil", [(record.length, record.micros, record.micros)]))
    input.add(link_line("soil", record.length, record.is_lost))
  }

  with_tool(() => {
    output = tune("--patch-bytes 30720", input, "soil 256 {Int.max_value()} 50000 30000\n")
    expect output.exit_code == 0 and output.stdout.contains("\nwinner: ")
    expect not output.stdout.contains("nan") and not output.stdout.contains("steps ran out")
  })
}

fn three_units() -> Text {
  flash_lines("soil/1")
    + link_lines("soil/1", [(512, 19, 1), (2048, 18, 2)])
    + link_lines("soil/2", [(512, 9, 1), (2048, 8, 2)])
    + link_lines("soil/17", [(512, 4, 2), (2048, 1, 5)])
}

test "a fleet gets the size with the least mean time" with scenarios {
  with_tool(() => {
    output = tune("--patch-bytes 20000", three_units(), small_buffer)
    expect output.exit_code == 0 and output.stderr == ""
    expect output.stdout == """
      log lines: 76 used, 0 rejected (0 negative duration, 0 unknown device, 0 malformed, 0 out of range)

      device soil: 512-byte pages, 2048-byte buffer
      fit:   6 steps, loss 2.9169 -> 2.50318
      erase: 1766.67 us + 20933.3 us per page
      write: 413.333 us + 5.16927 us per byte
      link:  P(lost) = 1 - exp(-(0.0676394 + 0.000109677 per byte))

      pages  bytes  mean time  slowest time
          1    512   10.951 s      13.202 s
          2   1024    9.448 s      13.712 s  *
          3   1536   10.276 s      17.545 s
          4   2048   11.891 s      23.230 s

         unit  lines  link  P(lost)      time  best bytes  best time
      soil/17     12   own   56.52%  13.712 s         512   13.202 s
       soil/2     20   own   15.20%   7.580 s        2048    6.546 s
       soil/1     40   own    7.75%   7.051 s        2048    5.898 s

      winner: 1024 bytes (2 pages), mean time 9.448 s, slowest time 13.712 s

      """
  })
}

test "the goal may be the least slowest time" with scenarios {
  with_tool(() => {
    output = tune("--patch-bytes 20000 --goal slowest", three_units(), small_buffer)
    expect output.exit_code == 0
    expect output.stdout.ends_with("""
      pages  bytes  mean time  slowest time
          1    512   10.951 s      13.202 s  *
          2   1024    9.448 s      13.712 s
          3   1536   10.276 s      17.545 s
          4   2048   11.891 s      23.230 s

         unit  lines  link  P(lost)      time  best bytes  best time
      soil/17     12   own   34.62%  13.202 s         512   13.202 s
       soil/2     20   own   11.90%  10.104 s        2048    6.546 s
       soil/1     40   own    6.10%   9.545 s        2048    5.898 s

      winner: 512 bytes (1 page), mean time 10.951 s, slowest time 13.202 s
      warning: {luck_warning(12)}

      """)
  })
}

test "any other goal is a bad option" with scenarios {
  with_tool(() => {
    output = tune("--patch-bytes 20000 --goal median", three_units(), small_buffer)
    expect output.exit_code == 2 and output.stdout == "" and output.stderr.contains("goal")
  })
}

test "units with under 10 used link lines share the device's link model" with scenarios {
  log = flash_lines("soil/bench")
    + link_lines("soil/2", [(512, 3, 1), (2048, 2, 3), (4096, 1, 0)])
    + link_lines("soil/3", [(512, 4, 1), (2048, 2, 3)])
    + link_lines("soil/10", [(1024, 1, 0)])
    + link_lines("soil", [(512, 2, 0)])
  with_tool(() => {
    output = tune("--patch-bytes 20000 --goal mean", log, small_buffer)
    expect output.exit_code == 0 and output.stderr.contains("out of range")
    expect output.stdout == """
      log lines: 26 used, 1 rejected (0 negative duration, 0 unknown device, 0 malformed, 1 out of range)

      device soil: 512-byte pages, 2048-byte buffer
      fit:   5 steps, loss 2.11032 -> 1.55406
      erase: 1766.67 us + 20933.3 us per page
      write: 413.333 us + 5.16927 us per byte
      link:  P(lost) = 1 - exp(-(0 + 0.000414802 per byte))

      pages  bytes  mean time  slowest time
          1    512   11.008 s      11.352 s
          2   1024    9.589 s       9.883 s  *
          3   1536   10.194 s      10.507 s
          4   2048   11.210 s      11.555 s

         unit  lines    link  P(lost)     time  best bytes  best time
       soil/3     10     own   37.49%  9.883 s        1024    9.883 s
         soil      2  shared   34.61%  9.491 s        1024    9.491 s
      soil/10      1  shared   34.61%  9.491 s        1024    9.491 s
       soil/2      9  shared   34.61%  9.491 s        1024    9.491 s

      winner: 1024 bytes (2 pages), mean time 9.589 s, slowest time 9.883 s
      warning: apart from the commonest length, there are fewer than 30 link lines

      """
  })
}

test "a device with no other unit than its name, or that can't be tuned, isn't a fleet"
    with scenarios {
  log = flash_lines("soil/4")
    + link_lines("soil", [(512, 5, 1), (2048, 3, 2)])
    + "soil/4 link 0 ok\nsoil/4 erase 512 -1\n"
    + "soil/ link 512 ok\nsoil/y/1 link 512 ok\nrain/1 link 512 ok\n"
    + "soil/x erase 256 11000\nsoil/x/1 write 256 1700\n"
    + link_lines("soil/x/1", [(256, 5, 1), (512, 4, 2)])
    + link_lines("soil/x", [(512, 1, 0)])
    + link_lines("gate/1", [(512, 9, 1)])
  listed = small_buffer + "soil/x 256 512 50000 120000\ngate 512 512 50000 120000\n"
  with_tool(() => {
    output = tune("--patch-bytes 3000 --goal slowest", log, listed)
    expect output.exit_code == 1 and output.stderr.contains("unknown device")
    expect output.stdout == """
      log lines: 40 used, 5 rejected (1 negative duration, 3 unknown device, 1 malformed, 0 out of range)

      device soil: 512-byte pages, 2048-byte buffer
      fit:   6 steps, loss 2.39751 -> 1.97512
      erase: 1766.67 us + 20933.3 us per page
      write: 413.333 us + 5.16927 us per byte
      link:  P(lost) = 1 - exp(-(0.11336 + 0.000200904 per byte))

      pages  bytes  P(lost)  expected time
          1    512   19.44%        1.640 s
          2   1024   27.32%        1.298 s
          3   1536   34.42%        1.236 s  *
          4   2048   40.83%        1.271 s

      winner: 1536 bytes (3 pages), expected time 1.236 s
      warning: apart from the commonest length, there are fewer than 30 link lines

      device soil/x: 256-byte pages, 512-byte buffer
      fit:   6 steps, loss 2.24934 -> 2.21648
      erase: 0 us + 11000 us per page
      write: 0 us + 6.64062 us per byte
      link:  P(lost) = 1 - exp(-(0.0644845 + 0.000573534 per byte))

      pages  bytes  mean time  slowest time
          1    256    2.517 s       2.518 s
          2    512    1.914 s       1.970 s  *

          unit  lines    link  P(lost)     time  best bytes  best time
      soil/x/1     12     own   34.62%  1.970 s         512    1.970 s
        soil/x      1  shared   30.10%  1.858 s         512    1.858 s

      winner: 512 bytes (2 pages), mean time 1.914 s, slowest time 1.970 s
      warning: the erase lines have one length, so no fixed part was fitted
      warning: the write lines have one length, so no fixed part was fitted
      warning: apart from the commonest length, there are fewer than 30 link lines
      warning: {luck_warning(12)}

      device gate: 512-byte pages, 512-byte buffer
      not tuned: the logs have no usable erase line for it

      """
  })
}

data Attempt { unit: Text, bytes: Int, is_lost: Bool }

// Link lines of up to five units, whose links range from clean to dead.
fn any_attempts(edit rng: random.Rng) -> List<Attempt> {
  var found = List<Attempt>()
  for unit in ["soil/1", "soil", "soil/10", "soil/2", "soil/é"][..rng.between(1, 5)] {
    flakiness = [0.0, 0.1, 0.3, 0.9, 4.0][rng.below(5)]
    shortest = rng.between(1, 4)
    longest = rng.between(shortest, 4)
    for _ in 0..[1, 9, 10, 11, 40][rng.below(5)] {
      bytes = 512 * rng.between(shortest, longest)
      found.push(Attempt { unit, bytes, is_lost: rng.float() < flakiness * F64(bytes) / 2048.0 })
    }
  }

  rng.shuffle(edit found)
  found
}

fn log_of(tried: [Attempt]) -> Text {
  flash_lines("soil/bench") + tried.map(one => link_line(one.unit, one.bytes, one.is_lost)).join("")
}

// The section that these lines give if none of them names a unit.
fn as_one_device(options: Str, tried: [Attempt]) -> Section {
  only_section(
    tune(options, log_of(tried.map(one => Attempt { ..one, unit: "soil" })), small_buffer)
  )
}

// Each unit's parameters, which come from a run that has no units.
fn plain_models(options: Str, tried: [Attempt]) -> Map<Text, List<F64>> {
  pooled = as_one_device(options, tried).parameters()
  var models = Map<Text, List<F64>>()
  for unit, own in tried.group_by(one => one.unit) {
    models[unit] = if own.size >= 10 { as_one_device(options, own).parameters() } else { pooled }
  }

  models
}

// The mean and the slowest time in seconds, for units with these parameters.
fn plain_times(
  models: Map<Text, List<F64>>,
  device: Device,
  patch_bytes: Int,
  bytes: Int,
) -> (F64, F64) {
  times = models.map((_, values) => plain_seconds(values, device, patch_bytes, bytes))
  (times.sum() / F64(times.size), times.max() else panic("there's a unit"))
}

// The parameters that a plain time came from were printed to six digits.
fn agrees(shown: F64, plain: F64) -> Bool { (shown - plain).abs() <= 0.00051 + 1e-4 * plain }

// A plain version of the rules for a fleet.
test "a fleet's report agrees with runs on each unit's own lines" (seed: u32, goal: Goal)
    with scenarios {
  var rng = random.new(seed)
  tried = any_attempts(edit rng)
  patch_bytes = [300, 1100, 20_000][rng.below(3)]
  options = "--patch-bytes {patch_bytes} --goal {goal.name}"
  device = devices.parse(small_buffer)["soil"]
  sizes = [512, 1024, 1536, 2048].filter(bytes => bytes - 512 < patch_bytes)
  with_tool(() => {
    section = only_section(tune(options, log_of(tried), small_buffer))
    expect section.fit == as_one_device(options, tried).fit

    models = plain_models(options, tried)
    expect section.candidates.map(row => row.text("bytes")) == sizes.map(bytes => "{bytes}")
    var scores = Map<Int, F64>()
    for row in section.candidates {
      (mean, slowest) = plain_times(models, device, patch_bytes, row.int("bytes"))
      expect agrees(row.seconds("mean time"), mean) and agrees(row.seconds("slowest time"), slowest)
      scores[row.int("bytes")] = if goal == :mean { mean } else { slowest }
    }

    best = section.starred()
    winner = best.int("bytes")
    expect scores.all((_, score) => scores[winner] <= score * (1.0 + 1e-4))
    expect section.winner_line()
      == "winner: {winner} bytes ({(winner / 512).with_noun("page", "pages")}), "
        + "mean time {best.text("mean time")}, slowest time {best.text("slowest time")}"

    by_unit = tried.group_by(one => one.unit)
    sent_bytes = min(winner, patch_bytes)
    expect section.units.map(row => row.text("unit")).sorted() == by_unit.keys().sorted()
    expect section.units[0].text("time") == best.text("slowest time")
    expect section.units.map(row => row.seconds("time")).reversed().is_sorted()
    for row in section.units {
      lines = by_unit[row.text("unit")].size
      values = models[row.text("unit")]
      lost = 1.0 - (-values[4] - values[5] * F64(sent_bytes)).exp()
      least = sizes.map(bytes => plain_seconds(values, device, patch_bytes, bytes)).min()
        else panic("there's a size")
      at_own_best = plain_seconds(values, device, patch_bytes, row.int("best bytes"))
      expect row.text("lines") == "{lines}"
      expect row.text("link") == if lines >= 10 { "own" } else { "shared" }
      expect row.text("P(lost)").trim_chars(ascii_set("<>%")).to_float() is some(shown)
        and (shown - 100.0 * lost).abs() < 0.0101
      expect agrees(row.seconds("time"), plain_seconds(values, device, patch_bytes, winner))
      expect agrees(row.seconds("best time"), least)
        and agrees(row.seconds("best time"), at_own_best)
    }

    fitted = by_unit.values().filter(own => own.size >= 10)
    dead = fitted.count(own => own.all(one => one.is_lost))
    outside = fitted.count(
      own => own.all(one => one.bytes < sent_bytes) or own.all(one => one.bytes > sent_bytes)
    )
    due = [
      "for {dead} of {by_unit.size} units, every logged chunk was lost",
      "for {outside} of {by_unit.size} units, the winner is outside the lengths in the link lines",
    ].filter(warning => not warning.starts_with("for 0 "))
    expect warnings_in(section.verdict).filter(warning => warning.starts_with("for ")) == due
  })
}

test "a fleet's report is the same in any order, and a rejected line makes no unit" (seed: u32)
    with scenarios {
  var rng = random.new(seed), tried = any_attempts(edit rng)
  with_tool(() => {
    expected = after_counts(tune("--patch-bytes 20000", log_of(tried), small_buffer))
    for unit in ["soil", "soil/1", "soil/new"] {
      tried.push(Attempt { unit, bytes: 2049, is_lost: true })
    }

    rng.shuffle(edit tried)
    expect after_counts(tune("--patch-bytes 20000", log_of(tried), small_buffer)) == expected
  })
}

// Checks that giving the current size puts `added` straight after the winner's line, and changes
// nothing else.
fn expect_advice(options: Str, log: Str, current: Int, added: Str) {
  plain = tune(options, log, large_buffer)
  winner = plain.stdout.lines().first_where(line => line.starts_with("winner: "))
    else panic("the device was tuned")
  expect plain.exit_code == 0
  expect tune("{options} --current-bytes {current}", log, large_buffer)
    == CommandResult { ..plain, stdout: plain.stdout.replace("{winner}\n", "{winner}\n{added}\n") }
}

test "the current size is kept for a small gain, and changed for a large one" with scenarios {
  (current, added) = each(
    (1024, "current: 1024 bytes, expected time 86.306 s\nadvice: keep 1024 bytes"),
    (1536, "current: 1536 bytes, expected time 82.844 s\nadvice: keep 1536 bytes"),
    (512, "current: 512 bytes, expected time 107.964 s\nadvice: change to 1536 bytes"),
  )

  with_tool(() => {
    expect_advice("--patch-bytes 200000{each("", " --goal slowest")}", example_log, current, added)
  })
}

fn good_link(name: Str) -> Text {
  flash_lines(name) + link_lines(name, [(512, 9, 1), (2048, 8, 2)])
}

test "a current size that holds the whole patch sends it as one chunk" with scenarios {
  with_tool(() => {
    added = "current: 4096 bytes, expected time 0.467 s\nadvice: keep 4096 bytes"
    expect_advice("--patch-bytes 1300", good_link("soil"), 4096, added)
  })
}

test "a current size that the device can't use is changed, though it's as fast" with scenarios {
  current = each(1300, 4095, 4608, Int.max_value())
  reason = if current > 4096 { "above the receive buffer" } else { "not a whole number of pages" }
  with_tool(() => {
    added = "current: {current} bytes, expected time 0.467 s\n"
      + "advice: change to 1536 bytes, since {current} is {reason}"
    expect_advice("--patch-bytes 1300", good_link("soil"), current, added)
  })
}

test "each tuned device gets its own advice, before its warnings" with scenarios {
  log = flash_lines("soil")
    + link_lines("soil", [(512, 4, 2), (2048, 1, 5)])
    + good_link("gate")
    + "tank erase 1024 9000\n"
  listed = large_buffer + "tank 1024 4096 50000 120000\ngate 256 8192 250000 30000\n"
  with_tool(() => {
    output = tune("--patch-bytes 5000 --current-bytes 2048", log, listed)
    expect output.exit_code == 1
    expect output.stdout.contains("""
      winner: 512 bytes (1 page), expected time 3.290 s
      current: 2048 bytes, expected time 5.451 s
      advice: change to 512 bytes
      warning: {few_lines}

      device tank: 1024-byte pages, 4096-byte buffer
      not tuned: the logs have no usable write line for it

      device gate: 256-byte pages, 8192-byte buffer
      """)
    expect output.stdout.ends_with("""
      winner: 2560 bytes (10 pages), expected time 0.529 s
      current: 2048 bytes, expected time 0.554 s
      advice: keep 2048 bytes
      warning: the winner is longer than any chunk in the link lines
      warning: {few_lines}

      """)
  })
}

test "a current size that isn't a whole number of at least 1 is a bad option" with scenarios {
  value = each("0", "-512", "512.0", "1e3", "1k", "9223372036854775808", "")
  with_tool(() => {
    output = tune("--patch-bytes 20000 --current-bytes {value}", good_link("soil"), small_buffer)
    expect output.exit_code == 2 and output.stdout == "" and output.stderr.contains("current-bytes")
  })
}

test "the help gives the option for the current size" with scenarios {
  with_tool(() => {
    expect run_command("--help").stdout.contains("\n  --current-bytes N ")
  })
}

// The winner is 1024 bytes on the mean, and 512 on the slowest time.
test "a fleet's current size has both its times, and is judged on the goal" with scenarios {
  (goal, current, times, advised) = each(
    ("mean", 1536, "mean time 9.476 s, slowest time 17.545 s", "change to 1024"),
    ("mean", 512, "mean time 10.716 s, slowest time 13.202 s", "change to 1024"),
    ("slowest", 1536, "mean time 9.476 s, slowest time 17.545 s", "change to 512"),
    ("slowest", 1024, "mean time 8.992 s, slowest time 13.712 s", "keep 1024"),
    ("slowest", 512, "mean time 10.716 s, slowest time 13.202 s", "keep 512"),
  )

  with_tool(() => {
    added = "current: {current} bytes, {times}\nadvice: {advised} bytes"
    expect_advice("--patch-bytes 20000 --goal {goal}", example_fleet, current, added)
  })
}

test "a fleet isn't told to keep a size that its device can't use" with scenarios {
  (current, advised) = each(
    (4096, "keep 4096 bytes"),
    (1300, "change to 1536 bytes, since 1300 is not a whole number of pages"),
    (4608, "change to 1536 bytes, since 4608 is above the receive buffer"),
  )

  with_tool(() => {
    added = "current: {current} bytes, mean time 0.467 s, slowest time 0.467 s\nadvice: {advised}"
    expect_advice(
      "--patch-bytes 1300 --goal {each(Goal.all).name}",
      good_link("soil/1"),
      current,
      added,
    )
  })
}

// The update takes under half a millisecond at any size, so every time is printed as 0.000 s.
test "the advice goes by the times before rounding" with scenarios {
  name = each("soil", "soil/1")
  log = flash_lines("soil", [(512, 0, 0)]) + link_lines(name, [(512, 9, 0), (4096, 9, 0)])
  listed = "soil 512 4096 1000000000000 10\n"
  with_tool(() => {
    output = tune("--patch-bytes 4096 --current-bytes 2048", log, listed)
    expect output.stdout.contains(" time 0.000 s\ncurrent: 2048 bytes, ")
    expect output.stdout.contains(" time 0.000 s\nadvice: change to 4096 bytes\n")
  })
}

// A plain version of the rules for a current size, which may be any size at all.
test "the current size's lines agree with the table and with each unit's own lines" (
  seed: u32,
  goal: Goal,
  is_fleet: Bool,
) with scenarios {
  var rng = random.new(seed)
  tried =
    any_attempts(edit rng).map(one => if is_fleet { one } else { Attempt { ..one, unit: "soil" } })
  patch_bytes = [300, 1100, 20_000][rng.below(3)]
  current = if rng.chance(0.7) { 512 * rng.between(1, 5) } else { rng.between(1, 3000) }
  options = "--patch-bytes {patch_bytes} --goal {goal.name}"
  device = devices.parse(small_buffer)["soil"]
  with_tool(() => {
    plain = tune(options, log_of(tried), small_buffer)
    output = tune("{options} --current-bytes {current}", log_of(tried), small_buffer)
    lines = output.stdout.lines()
    at = lines.find_where(line => line.starts_with("winner: ")) else panic("the device was tuned")
    expect lines[..at + 1] + lines[at + 3..] == plain.stdout.lines()
    expect output.exit_code == plain.exit_code and output.stderr == plain.stderr

    // The line names each time as the table does. A device's one time is its mean and its slowest.
    models = plain_models(options, tried)
    (mean, slowest) = plain_times(models, device, patch_bytes, current)
    columns: List<(Str, F64)> = if is_fleet {
      [("mean time", mean), ("slowest time", slowest)]
    } else {
      [("expected time", mean)]
    }

    section = only_section(plain)
    current_row = section.candidates.first_where(row => row.int("bytes") == current)
    times = lines[at + 1].strip_prefix("current: {current} bytes, ")?.split_text(", ").list()
      else panic("the current size follows the winner")
    expect times.size == columns.size
    for index, (heading, seconds) in columns {
      shown = times[index].strip_prefix("{heading} ") else panic("the time is named")
      expect agrees(seconds_in(shown), seconds)
      if current_row is some(row) { expect shown == row.text(heading) }
    }

    winner = section.winner_bytes()
    (winner_mean, winner_slowest) = plain_times(models, device, patch_bytes, winner)
    share = if goal == :mean { winner_mean / mean } else { winner_slowest / slowest }
    is_allowed = [512, 1024, 1536, 2048].has(current)
    is_near = is_close(share, 0.95, 1e-4)  // The printed parameters can't tell which side it's on.
    if lines[at + 2] == "advice: keep {current} bytes" {
      expect is_allowed and (share >= 0.95 or is_near)
    } else {
      flaw = if current > 2048 { "above the receive buffer" } else { "not a whole number of pages" }
      reason = if is_allowed { "" } else { ", since {current} is {flaw}" }
      expect lines[at + 2] == "advice: change to {winner} bytes{reason}"
      expect not is_allowed or share < 0.95 or is_near
    }
  })
}

test "the advice says why a size can't be kept, and the buffer comes first" with scenarios {
  log = ["a", "b", "c", "d"]
    .map(
      name => flash_lines(name, noiseless([256, 1024]))
        + link_lines(name, [(256, 26, 4), (1024, 22, 8)])
    )
    .join("")
  listed = """
    a 512 1024 50000 120000
    b 1024 4096 50000 120000
    c 1024 1024 50000 120000
    d 512 1536 50000 120000
    """
  with_tool(() => {
    output = tune("--patch-bytes 200000 --current-bytes 1536", log, listed)
    expect output.exit_code == 0
    expect output.stdout.contains("84.961 s\ncurrent: 1536 bytes, expected time 81.837 s\n")
    expect advice_in(output.stdout) == [
      "change to 1024 bytes, since 1536 is above the receive buffer",
      "change to 2048 bytes, since 1536 is not a whole number of pages",
      "change to 1024 bytes, since 1536 is above the receive buffer",
      "keep 1536 bytes",
    ]
  })
}

test "a fleet is told why too, though the times are equal" with scenarios {
  log = flash_lines("soil", noiseless([512, 2048]))
    + link_lines("soil/1", [(512, 19, 1), (2048, 18, 2)])
    + link_lines("soil/2", [(512, 9, 1), (2048, 8, 2)])
  with_tool(() => {
    output = tune("--patch-bytes 1300 --current-bytes 1400", log, small_buffer)
    expect output.exit_code == 0
    expect output.stdout.ends_with("""
      winner: 1536 bytes (3 pages), mean time 0.449 s, slowest time 0.467 s
      current: 1400 bytes, mean time 0.449 s, slowest time 0.467 s
      advice: change to 1536 bytes, since 1400 is not a whole number of pages

      """)
  })
}

const no_advice = "none, since the times are too long to compare"

test "there's no advice if a dead unit makes every time too long" with scenarios {
  log = flash_lines("soil", noiseless([4096, 8192]))
    + link_lines("soil/1", [(4096, 27, 3), (8192, 24, 6)])
    + link_lines("soil/40", [(16, 0, 10)])
  current = each(16384, 4096)
  options = "--patch-bytes 200000 --current-bytes {current} --goal {each(Goal.all).name}"
  with_tool(() => {
    output = tune(options, log, "soil 4096 16384 50000 120000\n")
    expect output.exit_code == 0
    expect output.stdout.contains("""
      winner: 4096 bytes (1 page), mean time over 1e+302 s, slowest time over 1e+302 s
      current: {current} bytes, mean time over 1e+302 s, slowest time over 1e+302 s
      advice: {no_advice}
      warning: for 1 of 2 units, every logged chunk was lost
      """)
  })
}

test "a size that can't be used, or whose time alone is too long, is still changed" with scenarios {
  log = flash_lines("a", noiseless([2048, 4096]))
    + link_lines("a", [(16, 0, 10)])
    + flash_lines("b", noiseless([4096, 8192]))
    + link_lines("b", [(32, 0, 10)])
    + flash_lines("c", noiseless([4096, 8192]))
    + link_lines("c", [(16, 0, 10)])
  listed = "a 4096 4096 50000 120000\nb 4096 8192 50000 120000\nc 4096 8192 50000 120000\n"
  with_tool(() => {
    output = tune("--patch-bytes 200000 --current-bytes 8192", log, listed)
    expect output.exit_code == 0
    expect output.stdout.count("current: 8192 bytes, expected time over 1e+302 s\n") == 3
    expect advice_in(output.stdout) == [
      "change to 4096 bytes, since 8192 is above the receive buffer",
      "change to 4096 bytes",
      no_advice,
    ]
  })
}
