// The lines that --current-bytes adds. ties.tests has the advice at exactly 95%.
import random
import server/scenarios { CommandResult, run_command }
import /src/devices
import /src/fleet { Goal }
import /src/helpers { is_close }
import ./support/drawn_logs { Attempt, any_attempts, log_of }
import ./support/plain_fleet { agrees, plain_models, plain_times }
import ./support/printed { advice_in, few_lines, only_section, seconds_in }
import ./support/sample_logs { example_fleet, example_log, flash_lines, link_lines, noiseless }
import ./support/tool { large_buffer, small_buffer, tune, with_tool }

const no_advice = "none, since the times are too long to compare"

fn good_link(name: Str) -> Text {
  flash_lines(name) + link_lines(name, [(512, 9, 1), (2048, 8, 2)])
}

// Checks that giving the current size puts `added` straight after the winner's line, and changes
// nothing else.
fn expect_advice(options: Str, log: Str, current: Int, added: Str) {
  plain = tune(options, log, large_buffer)
  winner = plain.stdout.lines().first_where(line => line.starts_with("winner: "))
    else panic("the device was tuned")
  expect plain.exit_code == 0
  expect tune("{options} --current-bytes {current}", log, large_buffer)
    == CommandResult { ..plain, stdout: plain.stdout.replace("{winner}\n", "{winner}\n{added}\n") }
}

test "the current size is kept for a small gain, and changed for a large one" with scenarios {
  (current, added) = each(
    (1024, "current: 1024 bytes, expected time 86.306 s\nadvice: keep 1024 bytes"),
    (1536, "current: 1536 bytes, expected time 82.844 s\nadvice: keep 1536 bytes"),
    (512, "current: 512 bytes, expected time 107.964 s\nadvice: change to 1536 bytes"),
  )

  with_tool(() => {
    expect_advice("--patch-bytes 200000{each("", " --goal slowest")}", example_log, current, added)
  })
}

test "a current size that holds the whole patch sends it as one chunk" with scenarios {
  with_tool(() => {
    added = "current: 4096 bytes, expected time 0.467 s\nadvice: keep 4096 bytes"
    expect_advice("--patch-bytes 1300", good_link("soil"), 4096, added)
  })
}

test "each tuned device gets its own advice, before its warnings" with scenarios {
  log = flash_lines("soil")
    + link_lines("soil", [(512, 4, 2), (2048, 1, 5)])
    + good_link("gate")
    + "tank erase 1024 9000\n"
  listed = large_buffer + "tank 1024 4096 50000 120000\ngate 256 8192 250000 30000\n"
  with_tool(() => {
    output = tune("--patch-bytes 5000 --current-bytes 2048", log, listed)
    expect output.exit_code == 1
    expect output.stdout.contains("""
      winner: 512 bytes (1 page), expected time 3.290 s
      current: 2048 bytes, expected time 5.451 s
      advice: change to 512 bytes
      warning: {few_lines}

      device tank: 1024-byte pages, 4096-byte buffer
      not tuned: the logs have no usable write line for it

      device gate: 256-byte pages, 8192-byte buffer
      """)
    expect output.stdout.ends_with("""
      winner: 2560 bytes (10 pages), expected time 0.529 s
      current: 2048 bytes, expected time 0.554 s
      advice: keep 2048 bytes
      warning: the winner is longer than any chunk in the link lines
      warning: {few_lines}

      """)
  })
}

// The winner is 1024 bytes on the mean, and 512 on the slowest time.
test "a fleet's current size has both its times, and is judged on the goal" with scenarios {
  (goal, current, times, advised) = each(
    ("mean", 1536, "mean time 9.476 s, slowest time 17.545 s", "change to 1024"),
    ("mean", 512, "mean time 10.716 s, slowest time 13.202 s", "change to 1024"),
    ("slowest", 1536, "mean time 9.476 s, slowest time 17.545 s", "change to 512"),
    ("slowest", 1024, "mean time 8.992 s, slowest time 13.712 s", "keep 1024"),
    ("slowest", 512, "mean time 10.716 s, slowest time 13.202 s", "keep 512"),
  )

  with_tool(() => {
    added = "current: {current} bytes, {times}\nadvice: {advised} bytes"
    expect_advice("--patch-bytes 20000 --goal {goal}", example_fleet, current, added)
  })
}

// The update takes under half a millisecond at any size, so every time is printed as 0.000 s.
test "the advice goes by the times before rounding" with scenarios {
  name = each("soil", "soil/1")
  log = flash_lines("soil", [(512, 0, 0)]) + link_lines(name, [(512, 9, 0), (4096, 9, 0)])
  listed = "soil 512 4096 1000000000000 10\n"
  with_tool(() => {
    output = tune("--patch-bytes 4096 --current-bytes 2048", log, listed)
    expect output.stdout.contains(" time 0.000 s\ncurrent: 2048 bytes, ")
    expect output.stdout.contains(" time 0.000 s\nadvice: change to 4096 bytes\n")
  })
}

test "a current size that the device can't use is changed, though it's as fast" with scenarios {
  current = each(1300, 4095, 4608, Int.max_value())
  reason = if current > 4096 { "above the receive buffer" } else { "not a whole number of pages" }
  with_tool(() => {
    added = "current: {current} bytes, expected time 0.467 s\n"
      + "advice: change to 1536 bytes, since {current} is {reason}"
    expect_advice("--patch-bytes 1300", good_link("soil"), current, added)
  })
}

test "a fleet isn't told to keep a size that its device can't use" with scenarios {
  (current, advised) = each(
    (4096, "keep 4096 bytes"),
    (1300, "change to 1536 bytes, since 1300 is not a whole number of pages"),
    (4608, "change to 1536 bytes, since 4608 is above the receive buffer"),
  )

  with_tool(() => {
    added = "current: {current} bytes, mean time 0.467 s, slowest time 0.467 s\nadvice: {advised}"
    expect_advice(
      "--patch-bytes 1300 --goal {each(Goal.all).name}",
      good_link("soil/1"),
      current,
      added,
    )
  })
}

test "the advice says why a size can't be kept, and the buffer comes first" with scenarios {
  log = ["a", "b", "c", "d"]
    .map(
      name => flash_lines(name, noiseless([256, 1024]))
        + link_lines(name, [(256, 26, 4), (1024, 22, 8)])
    )
    .join("")
  listed = """
    a 512 1024 50000 120000
    b 1024 4096 50000 120000
    c 1024 1024 50000 120000
    d 512 1536 50000 120000
    """
  with_tool(() => {
    output = tune("--patch-bytes 200000 --current-bytes 1536", log, listed)
    expect output.exit_code == 0
    expect output.stdout.contains("84.961 s\ncurrent: 1536 bytes, expected time 81.837 s\n")
    expect advice_in(output.stdout) == [
      "change to 1024 bytes, since 1536 is above the receive buffer",
      "change to 2048 bytes, since 1536 is not a whole number of pages",
      "change to 1024 bytes, since 1536 is above the receive buffer",
      "keep 1536 bytes",
    ]
  })
}

test "a fleet is told why too, though the times are equal" with scenarios {
  log = flash_lines("soil", noiseless([512, 2048]))
    + link_lines("soil/1", [(512, 19, 1), (2048, 18, 2)])
    + link_lines("soil/2", [(512, 9, 1), (2048, 8, 2)])
  with_tool(() => {
    output = tune("--patch-bytes 1300 --current-bytes 1400", log, small_buffer)
    expect output.exit_code == 0
    expect output.stdout.ends_with("""
      winner: 1536 bytes (3 pages), mean time 0.449 s, slowest time 0.467 s
      current: 1400 bytes, mean time 0.449 s, slowest time 0.467 s
      advice: change to 1536 bytes, since 1400 is not a whole number of pages

      """)
  })
}

test "there's no advice if a dead unit makes every time too long" with scenarios {
  log = flash_lines("soil", noiseless([4096, 8192]))
    + link_lines("soil/1", [(4096, 27, 3), (8192, 24, 6)])
    + link_lines("soil/40", [(16, 0, 10)])
  current = each(16384, 4096)
  options = "--patch-bytes 200000 --current-bytes {current} --goal {each(Goal.all).name}"
  with_tool(() => {
    output = tune(options, log, "soil 4096 16384 50000 120000\n")
    expect output.exit_code == 0
    expect output.stdout.contains("""
      winner: 4096 bytes (1 page), mean time over 1e+302 s, slowest time over 1e+302 s
      current: {current} bytes, mean time over 1e+302 s, slowest time over 1e+302 s
      advice: {no_advice}
      warning: for 1 of 2 units, every logged chunk was lost
      """)
  })
}

test "a size that can't be used, or whose time alone is too long, is still changed" with scenarios {
  log = flash_lines("a", noiseless([2048, 4096]))
    + link_lines("a", [(16, 0, 10)])
    + flash_lines("b", noiseless([4096, 8192]))
    + link_lines("b", [(32, 0, 10)])
    + flash_lines("c", noiseless([4096, 8192]))
    + link_lines("c", [(16, 0, 10)])
  listed = "a 4096 4096 50000 120000\nb 4096 8192 50000 120000\nc 4096 8192 50000 120000\n"
  with_tool(() => {
    output = tune("--patch-bytes 200000 --current-bytes 8192", log, listed)
    expect output.exit_code == 0
    expect output.stdout.count("current: 8192 bytes, expected time over 1e+302 s\n") == 3
    expect advice_in(output.stdout) == [
      "change to 4096 bytes, since 8192 is above the receive buffer",
      "change to 4096 bytes",
      no_advice,
    ]
  })
}

// A plain version of the rules for a current size, which may be any size at all.
test "the current size's lines agree with the table and with each unit's own lines" (
  seed: u32,
  goal: Goal,
  is_fleet: Bool,
) with scenarios {
  var rng = random.new(seed)
  tried =
    any_attempts(edit rng).map(one => if is_fleet { one } else { Attempt { ..one, unit: "soil" } })
  patch_bytes = [300, 1100, 20_000][rng.below(3)]
  current = if rng.chance(0.7) { 512 * rng.between(1, 5) } else { rng.between(1, 3000) }
  options = "--patch-bytes {patch_bytes} --goal {goal.name}"
  device = devices.parse(small_buffer)["soil"]
  with_tool(() => {
    plain = tune(options, log_of(tried), small_buffer)
    output = tune("{options} --current-bytes {current}", log_of(tried), small_buffer)
    lines = output.stdout.lines()
    at = lines.find_where(line => line.starts_with("winner: ")) else panic("the device was tuned")
    expect lines[..at + 1] + lines[at + 3..] == plain.stdout.lines()
    expect output.exit_code == plain.exit_code and output.stderr == plain.stderr

    // The line names each time as the table does. A device's one time is its mean and its slowest.
    models = plain_models(options, tried)
    (mean, slowest) = plain_times(models, device, patch_bytes, current)
    columns: List<(Str, F64)> = if is_fleet {
      [("mean time", mean), ("slowest time", slowest)]
    } else {
      [("expected time", mean)]
    }

    section = only_section(plain)
    current_row = section.candidates.first_where(row => row.int("bytes") == current)
    times = lines[at + 1].strip_prefix("current: {current} bytes, ")?.split_text(", ").list()
      else panic("the current size follows the winner")
    expect times.size == columns.size
    for index, (heading, seconds) in columns {
      shown = times[index].strip_prefix("{heading} ") else panic("the time is named")
      expect agrees(seconds_in(shown), seconds)
      if current_row is some(row) { expect shown == row.text(heading) }
    }

    winner = section.winner_bytes()
    (winner_mean, winner_slowest) = plain_times(models, device, patch_bytes, winner)
    share = if goal == :mean { winner_mean / mean } else { winner_slowest / slowest }
    is_allowed = [512, 1024, 1536, 2048].has(current)
    is_near = is_close(share, 0.95, 1e-4)  // The printed parameters can't tell which side it's on.
    if lines[at + 2] == "advice: keep {current} bytes" {
      expect is_allowed and (share >= 0.95 or is_near)
    } else {
      flaw = if current > 2048 { "above the receive buffer" } else { "not a whole number of pages" }
      reason = if is_allowed { "" } else { ", since {current} is {flaw}" }
      expect lines[at + 2] == "advice: change to {winner} bytes{reason}"
      expect not is_allowed or share < 0.95 or is_near
    }
  })
}

test "a current size that isn't a whole number of at least 1 is a bad option" with scenarios {
  value = each("0", "-512", "512.0", "1e3", "1k", "9223372036854775808", "")
  with_tool(() => {
    output = tune("--patch-bytes 20000 --current-bytes {value}", good_link("soil"), small_buffer)
    expect output.exit_code == 2 and output.stdout == "" and output.stderr.contains("current-bytes")
  })
}

test "the help gives the option for the current size" with scenarios {
  with_tool(() => {
    expect run_command("--help").stdout.contains("\n  --current-bytes N ")
  })
}
