// What makes a fleet, its two tables and its winner on each goal.
import random
import server/scenarios
import /src/devices
import /src/fleet { Goal }
import /src/helpers { plain_seconds }
import ./support/drawn_logs { Attempt, any_attempts, log_of }
import ./support/plain_fleet { agrees, as_one_device, plain_models, plain_times }
import ./support/printed { after_counts, luck_warning, only_section, warnings_in }
import ./support/sample_logs { flash_lines, link_lines }
import ./support/tool { small_buffer, tune, with_tool }

fn three_units() -> Text {
  flash_lines("soil/1")
    + link_lines("soil/1", [(512, 19, 1), (2048, 18, 2)])
    + link_lines("soil/2", [(512, 9, 1), (2048, 8, 2)])
    + link_lines("soil/17", [(512, 4, 2), (2048, 1, 5)])
}

test "a fleet gets the size with the least mean time" with scenarios {
  with_tool(() => {
    output = tune("--patch-bytes 20000", three_units(), small_buffer)
    expect output.exit_code == 0 and output.stderr == ""
    expect output.stdout == """
      log lines: 76 used, 0 rejected (0 negative duration, 0 unknown device, 0 malformed, 0 out of range)

      device soil: 512-byte pages, 2048-byte buffer
      fit:   6 steps, loss 2.9169 -> 2.50318
      erase: 1766.67 us + 20933.3 us per page
      write: 413.333 us + 5.16927 us per byte
      link:  P(lost) = 1 - exp(-(0.0676394 + 0.000109677 per byte))

      pages  bytes  mean time  slowest time
          1    512   10.951 s      13.202 s
          2   1024    9.448 s      13.712 s  *
          3   1536   10.276 s      17.545 s
          4   2048   11.891 s      23.230 s

         unit  lines  link  P(lost)      time  best bytes  best time
      soil/17     12   own   56.52%  13.712 s         512   13.202 s
       soil/2     20   own   15.20%   7.580 s        2048    6.546 s
       soil/1     40   own    7.75%   7.051 s        2048    5.898 s

      winner: 1024 bytes (2 pages), mean time 9.448 s, slowest time 13.712 s

      """
  })
}

test "the goal may be the least slowest time" with scenarios {
  with_tool(() => {
    output = tune("--patch-bytes 20000 --goal slowest", three_units(), small_buffer)
    expect output.exit_code == 0
    expect output.stdout.ends_with("""
      pages  bytes  mean time  slowest time
          1    512   10.951 s      13.202 s  *
          2   1024    9.448 s      13.712 s
          3   1536   10.276 s      17.545 s
          4   2048   11.891 s      23.230 s

         unit  lines  link  P(lost)      time  best bytes  best time
      soil/17     12   own   34.62%  13.202 s         512   13.202 s
       soil/2     20   own   11.90%  10.104 s        2048    6.546 s
       soil/1     40   own    6.10%   9.545 s        2048    5.898 s

      winner: 512 bytes (1 page), mean time 10.951 s, slowest time 13.202 s
      warning: {luck_warning(12)}

      """)
  })
}

test "any other goal is a bad option" with scenarios {
  with_tool(() => {
    output = tune("--patch-bytes 20000 --goal median", three_units(), small_buffer)
    expect output.exit_code == 2 and output.stdout == "" and output.stderr.contains("goal")
  })
}

test "units with under 10 used link lines share the device's link model" with scenarios {
  log = flash_lines("soil/bench")
    + link_lines("soil/2", [(512, 3, 1), (2048, 2, 3), (4096, 1, 0)])
    + link_lines("soil/3", [(512, 4, 1), (2048, 2, 3)])
    + link_lines("soil/10", [(1024, 1, 0)])
    + link_lines("soil", [(512, 2, 0)])
  with_tool(() => {
    output = tune("--patch-bytes 20000 --goal mean", log, small_buffer)
    expect output.exit_code == 0 and output.stderr.contains("out of range")
    expect output.stdout == """
      log lines: 26 used, 1 rejected (0 negative duration, 0 unknown device, 0 malformed, 1 out of range)

      device soil: 512-byte pages, 2048-byte buffer
      fit:   5 steps, loss 2.11032 -> 1.55406
      erase: 1766.67 us + 20933.3 us per page
      write: 413.333 us + 5.16927 us per byte
      link:  P(lost) = 1 - exp(-(0 + 0.000414802 per byte))

      pages  bytes  mean time  slowest time
          1    512   11.008 s      11.352 s
          2   1024    9.589 s       9.883 s  *
          3   1536   10.194 s      10.507 s
          4   2048   11.210 s      11.555 s

         unit  lines    link  P(lost)     time  best bytes  best time
       soil/3     10     own   37.49%  9.883 s        1024    9.883 s
         soil      2  shared   34.61%  9.491 s        1024    9.491 s
      soil/10      1  shared   34.61%  9.491 s        1024    9.491 s
       soil/2      9  shared   34.61%  9.491 s        1024    9.491 s

      winner: 1024 bytes (2 pages), mean time 9.589 s, slowest time 9.883 s
      warning: apart from the commonest length, there are fewer than 30 link lines

      """
  })
}

test "a device with no other unit than its name, or that can't be tuned, isn't a fleet"
    with scenarios {
  log = flash_lines("soil/4")
    + link_lines("soil", [(512, 5, 1), (2048, 3, 2)])
    + "soil/4 link 0 ok\nsoil/4 erase 512 -1\n"
    + "soil/ link 512 ok\nsoil/y/1 link 512 ok\nrain/1 link 512 ok\n"
    + "soil/x erase 256 11000\nsoil/x/1 write 256 1700\n"
    + link_lines("soil/x/1", [(256, 5, 1), (512, 4, 2)])
    + link_lines("soil/x", [(512, 1, 0)])
    + link_lines("gate/1", [(512, 9, 1)])
  listed = small_buffer + "soil/x 256 512 50000 120000\ngate 512 512 50000 120000\n"
  with_tool(() => {
    output = tune("--patch-bytes 3000 --goal slowest", log, listed)
    expect output.exit_code == 1 and output.stderr.contains("unknown device")
    expect output.stdout == """
      log lines: 40 used, 5 rejected (1 negative duration, 3 unknown device, 1 malformed, 0 out of range)

      device soil: 512-byte pages, 2048-byte buffer
      fit:   6 steps, loss 2.39751 -> 1.97512
      erase: 1766.67 us + 20933.3 us per page
      write: 413.333 us + 5.16927 us per byte
      link:  P(lost) = 1 - exp(-(0.11336 + 0.000200904 per byte))

      pages  bytes  P(lost)  expected time
          1    512   19.44%        1.640 s
          2   1024   27.32%        1.298 s
          3   1536   34.42%        1.236 s  *
          4   2048   40.83%        1.271 s

      winner: 1536 bytes (3 pages), expected time 1.236 s
      warning: apart from the commonest length, there are fewer than 30 link lines

      device soil/x: 256-byte pages, 512-byte buffer
      fit:   6 steps, loss 2.24934 -> 2.21648
      erase: 0 us + 11000 us per page
      write: 0 us + 6.64062 us per byte
      link:  P(lost) = 1 - exp(-(0.0644845 + 0.000573534 per byte))

      pages  bytes  mean time  slowest time
          1    256    2.517 s       2.518 s
          2    512    1.914 s       1.970 s  *

          unit  lines    link  P(lost)     time  best bytes  best time
      soil/x/1     12     own   34.62%  1.970 s         512    1.970 s
        soil/x      1  shared   30.10%  1.858 s         512    1.858 s

      winner: 512 bytes (2 pages), mean time 1.914 s, slowest time 1.970 s
      warning: the erase lines have one length, so no fixed part was fitted
      warning: the write lines have one length, so no fixed part was fitted
      warning: apart from the commonest length, there are fewer than 30 link lines
      warning: {luck_warning(12)}

      device gate: 512-byte pages, 512-byte buffer
      not tuned: the logs have no usable erase line for it

      """
  })
}

test "control characters in a device's and a unit's name aren't printed" with scenarios {
  name = "so\u{1b}il"
  log = flash_lines(name, [(512, 22700, 3060), (1024, 85500, 11000)])
    + link_lines("{name}/\u{1b}1", [(512, 27, 3), (1024, 22, 8)])
    + link_lines("{name}/2", [(512, 2, 0)])
  with_tool(() => {
    output = tune("--patch-bytes 5000", log, "{name} 512 1024 50000 120000\n")
    expect output.exit_code == 0 and output.stderr == ""
    expect output.stdout == """
      log lines: 66 used, 0 rejected (0 negative duration, 0 unknown device, 0 malformed, 0 out of range)

      device so\u{fffd}il: 512-byte pages, 1024-byte buffer
      fit:   5 steps, loss 2.93129 -> 2.53615
      erase: 0 us + 38740 us per page
      write: 0 us + 9.78906 us per byte
      link:  P(lost) = 1 - exp(-(0 + 0.000269976 per byte))

      pages  bytes  mean time  slowest time
          1    512    2.730 s       2.734 s
          2   1024    2.277 s       2.283 s  *

          unit  lines    link  P(lost)     time  best bytes  best time
      so\u{fffd}il/\u{fffd}1     60     own   24.67%  2.283 s        1024    2.283 s
       so\u{fffd}il/2      2  shared   24.15%  2.271 s        1024    2.271 s

      winner: 1024 bytes (2 pages), mean time 2.277 s, slowest time 2.283 s

      """
  })
}

// A plain version of the rules for a fleet.
test "a fleet's report agrees with runs on each unit's own lines" (seed: u32, goal: Goal)
    with scenarios {
  var rng = random.new(seed)
  tried = any_attempts(edit rng)
  patch_bytes = [300, 1100, 20_000][rng.below(3)]
  options = "--patch-bytes {patch_bytes} --goal {goal.name}"
  device = devices.parse(small_buffer)["soil"]
  sizes = [512, 1024, 1536, 2048].filter(bytes => bytes - 512 < patch_bytes)
  with_tool(() => {
    section = only_section(tune(options, log_of(tried), small_buffer))
    expect section.fit == as_one_device(options, tried).fit

    models = plain_models(options, tried)
    expect section.candidates.map(row => row.text("bytes")) == sizes.map(bytes => "{bytes}")
    var scores = Map<Int, F64>()
    for row in section.candidates {
      (mean, slowest) = plain_times(models, device, patch_bytes, row.int("bytes"))
      expect agrees(row.seconds("mean time"), mean) and agrees(row.seconds("slowest time"), slowest)
      scores[row.int("bytes")] = if goal == :mean { mean } else { slowest }
    }

    best = section.starred()
    winner = best.int("bytes")
    expect scores.all((_, score) => scores[winner] <= score * (1.0 + 1e-4))
    expect section.winner_line()
      == "winner: {winner} bytes ({(winner / 512).with_noun("page", "pages")}), "
        + "mean time {best.text("mean time")}, slowest time {best.text("slowest time")}"

    by_unit = tried.group_by(one => one.unit)
    sent_bytes = min(winner, patch_bytes)
    expect section.units.map(row => row.text("unit")).sorted() == by_unit.keys().sorted()
    expect section.units[0].text("time") == best.text("slowest time")
    expect section.units.map(row => row.seconds("time")).reversed().is_sorted()
    for row in section.units {
      lines = by_unit[row.text("unit")].size
      values = models[row.text("unit")]
      lost = 1.0 - (-values[4] - values[5] * F64(sent_bytes)).exp()
      least = sizes.map(bytes => plain_seconds(values, device, patch_bytes, bytes)).min()
        else panic("there's a size")
      at_own_best = plain_seconds(values, device, patch_bytes, row.int("best bytes"))
      expect row.text("lines") == "{lines}"
      expect row.text("link") == if lines >= 10 { "own" } else { "shared" }
      expect row.text("P(lost)").trim_chars(ascii_set("<>%")).to_float() is some(shown)
        and (shown - 100.0 * lost).abs() < 0.0101
      expect agrees(row.seconds("time"), plain_seconds(values, device, patch_bytes, winner))
      expect agrees(row.seconds("best time"), least)
        and agrees(row.seconds("best time"), at_own_best)
    }

    fitted = by_unit.values().filter(own => own.size >= 10)
    dead = fitted.count(own => own.all(one => one.is_lost))
    outside = fitted.count(
      own => own.all(one => one.bytes < sent_bytes) or own.all(one => one.bytes > sent_bytes)
    )
    due = [
      "for {dead} of {by_unit.size} units, every logged chunk was lost",
      "for {outside} of {by_unit.size} units, the winner is outside the lengths in the link lines",
    ].filter(warning => not warning.starts_with("for 0 "))
    expect warnings_in(section.verdict).filter(warning => warning.starts_with("for ")) == due
  })
}

test "a fleet's report is the same in any order, and a rejected line makes no unit" (seed: u32)
    with scenarios {
  var rng = random.new(seed), tried = any_attempts(edit rng)
  with_tool(() => {
    expected = after_counts(tune("--patch-bytes 20000", log_of(tried), small_buffer))
    for unit in ["soil", "soil/1", "soil/new"] {
      tried.push(Attempt { unit, bytes: 2049, is_lost: true })
    }

    rng.shuffle(edit tried)
    expect after_counts(tune("--patch-bytes 20000", log_of(tried), small_buffer)) == expected
  })
}
