// The warnings of stalls, of few link lines, of a fleet's units and of luck.
import random
import server/scenarios
import /src/fleet { Goal }
import ./support/printed { few_lines, luck_warning, only_section, sections, warnings_in }
import ./support/sample_logs {
  example_log, flash_lines, link_lines, noiseless, repeated_flash, short_log,
}
import ./support/tool { large_buffer, small_buffer, tune, with_tool }

data Timing { name: Text, kind: Text, bytes: Int, micros: Int }

// The stall rule as README.md words it, a line at a time, for a device with 512-byte pages.
fn plain_stall_warning(timings: [Timing], name: Str, kind: Str) -> Text? {
  step_bytes = if kind == "erase" { 512 } else { 1 }
  own = timings.filter(timing => timing.name == name and timing.kind == kind)
  var stalls = List<Int>()
  for index, timing in own {
    others = (own[..index] + own[index + 1..]).filter(
      other => other.bytes.ceil_div(step_bytes) == timing.bytes.ceil_div(step_bytes)
    )
    if timing.micros * others.size > 10 * others.sum(other => other.micros) {
      stalls.push(timing.micros)
    }
  }

  "one {kind} took {try stalls.max()} us, over 10 times the others of its length"
}

test "a tiny patch is shorter than any logged chunk" with scenarios {
  log = flash_lines("soil") + link_lines("soil", [(2048, 40, 0)])
  with_tool(() => {
    output = tune("--patch-bytes 8", log, small_buffer)
    expect output.exit_code == 0 and output.stderr == ""
    expect output.stdout == """
      log lines: 44 used, 0 rejected (0 negative duration, 0 unknown device, 0 malformed, 0 out of range)

      device soil: 512-byte pages, 2048-byte buffer
      fit:   1 step, loss 5.72849 -> 5.4006
      erase: 1766.67 us + 20933.3 us per page
      write: 413.333 us + 5.16927 us per byte
      link:  P(lost) = 1 - exp(-(0 + 5.99126e-06 per byte))

      pages  bytes  P(lost)  expected time
          1    512   <0.01%        0.144 s  *

      winner: 512 bytes (1 page), expected time 0.144 s
      warning: the link lines have one length, so no fixed part was fitted
      warning: no logged chunk was lost
      warning: the winner is shorter than any chunk in the link lines

      """
  })
}

test "a stall is used, with a warning" with scenarios {
  with_tool(() => {
    output = tune("--patch-bytes 200000", example_log + "soil erase 512 30000000\n", large_buffer)
    expect output.exit_code == 0 and output.stdout.contains("\nwinner: 4096 bytes ")
    expect warnings_in(output.stdout)
      == ["one erase took 30000000 us, over 10 times the others of its length"]
  })
}

test "only the longest stall is named, and exactly 10 times isn't one" with scenarios {
  with_tool(() => {
    output = tune(
      "--patch-bytes 200000",
      short_log() + "soil erase 500 30000000\nsoil erase 2048 900000\nsoil write 512 31000\n",
      large_buffer,
    )
    expect output.exit_code == 0
    expect output.stdout.ends_with("""
      winner: 4096 bytes (8 pages), expected time 398.810 s
      warning: one erase took 30000000 us, over 10 times the others of its length

      """)
  })
}

test "each device is warned of its own longest stalls, and of no others" (seed: u32)
    with scenarios {
  var rng = random.new(seed), timings = List<Timing>()
  durations = [0, 10, 10, 11, 100, 101, 105, 106, 1000, 2_147_483_647]
  for name in ["soil", "air"] {
    for kind in ["erase", "write"] {
      for _ in 0..rng.between(1, 8) {
        bytes = [500, 512, 513, 1024][rng.below(4)]
        timings.push(Timing { name, kind, bytes, micros: durations[rng.below(durations.size)] })
      }
    }
  }

  rng.shuffle(edit timings)
  log = timings
      .map(timing => "{timing.name} {timing.kind} {timing.bytes} {timing.micros}\n")
      .join("")
    + "soil link 512 ok\nair link 512 ok\nsoil erase 512 2147483648\n"
  with_tool(() => {
    output = tune("--patch-bytes 200000", log, "soil 512 4096 50000 0\nair 512 4096 50000 0\n")
    [soil, air] = sections(output) else panic("each device is printed")
    for (name, section) in [("soil", soil), ("air", air)] {
      expect section.fit.starts_with("device {name}: ")
      expect warnings_in(section.verdict).filter(warning => warning.starts_with("one "))
        == ["erase", "write"].filter_map(kind => plain_stall_warning(timings, name, kind))
    }
  })
}

test "one short chunk doesn't silence the warnings" with scenarios {
  (delivered, lost) = each((300, 200), (60, 40))
  with_tool(() => {
    log = flash_lines("soil", repeated_flash) + link_lines("soil", [(4096, delivered, lost)])
    expect warnings_in(tune("--patch-bytes 200000", log, large_buffer).stdout).size == 2
    output = tune("--patch-bytes 200000", log + "soil link 320 lost\n", large_buffer)
    expect output.exit_code == 0 and output.stdout.contains("\nwinner: 4096 bytes ")
    expect warnings_in(output.stdout) == [few_lines]
  })
}

test "29 link lines at other lengths get a warning, and 30 don't" with scenarios {
  with_tool(() => {
    log = ["a", "b"]
      .map(name => {
        flash_lines(name, repeated_flash)
          + link_lines(name, [(2048, 24, 16), (512, 16, 4), (1024, 7, 2)])
      })
      .join("")
    listed = "a 512 2048 50000 120000\nb 512 2048 50000 120000\n"
    output = tune("--patch-bytes 200000", log + "b link 1024 lost\n", listed)
    expect output.exit_code == 0
    expect output.stdout.contains("expected time 81.359 s\nwarning: {few_lines}\n\ndevice b: ")
    expect output.stdout.ends_with("\nwinner: 1536 bytes (3 pages), expected time 82.396 s\n")
  })
}

test "the warnings of odd lines come in order" with scenarios {
  with_tool(() => {
    log = flash_lines("soil", repeated_flash) + link_lines("soil", [(512, 8, 2), (4096, 4, 6)])
    output = tune(
      "--patch-bytes 200000",
      log + "soil erase 512 2147483647\nsoil write 512 31001\n",
      large_buffer,
    )
    expect output.exit_code == 0
    expect output.stdout.ends_with("""
      winner: 4096 bytes (8 pages), expected time 26402.268 s
      warning: one erase took 2147483647 us, over 10 times the others of its length
      warning: one write took 31001 us, over 10 times the others of its length
      warning: {few_lines}

      """)
  })
}

test "a dead unit decides the winner, and only own units are counted in the warnings"
    with scenarios {
  log = flash_lines("soil")
    + link_lines("soil/a", [(512, 0, 10)])
    + link_lines("soil/b", [(1024, 9, 1), (2048, 8, 2)])
    + link_lines("soil/c", [(2048, 10, 1)])
    + link_lines("soil/d", [(2048, 0, 2)])
  with_tool(() => {
    output = tune("--patch-bytes 1000", log, small_buffer)
    expect output.exit_code == 0
    expect output.stdout == """
      log lines: 47 used, 0 rejected (0 negative duration, 0 unknown device, 0 malformed, 0 out of range)

      device soil: 512-byte pages, 2048-byte buffer
      fit:   1 step, loss 2.09206 -> 1.76417
      erase: 1766.67 us + 20933.3 us per page
      write: 413.333 us + 5.16927 us per byte
      link:  P(lost) = 1 - exp(-(0.470004 + 0 per byte))

      pages  bytes  mean time  slowest time
          1    512    2.475 s       8.264 s  *
          2   1024   29.625 s     117.290 s

        unit  lines    link  P(lost)     time  best bytes  best time
      soil/a     10     own   95.45%  8.264 s         512    8.264 s
      soil/d      2  shared   37.50%  0.691 s        1024    0.497 s
      soil/b     20     own    6.72%  0.480 s        1024    0.366 s
      soil/c     11     own    3.28%  0.465 s        1024    0.348 s

      winner: 512 bytes (1 page), mean time 2.475 s, slowest time 8.264 s
      warning: apart from the commonest length, there are fewer than 30 link lines
      warning: for 1 of 4 units, every logged chunk was lost
      warning: for 2 of 4 units, the winner is outside the lengths in the link lines

      """
  })
}

test "a winner above the patch's size is judged by the patch's" with scenarios {
  log = flash_lines("soil")
    + link_lines("soil/1", [(512, 9, 1), (2048, 7, 3)])
    + link_lines("soil/2", [(1024, 6, 4)])
  with_tool(() => {
    output = tune("--patch-bytes 700 --goal slowest", log, small_buffer)
    expect output.exit_code == 0
    expect output.stdout.ends_with("""
      pages  bytes  mean time  slowest time
          1    512    0.459 s       0.478 s
          2   1024    0.350 s       0.380 s  *

        unit  lines  link  P(lost)     time  best bytes  best time
      soil/2     10   own   30.21%  0.380 s        1024    0.380 s
      soil/1     20   own   14.49%  0.319 s        1024    0.319 s

      winner: 1024 bytes (2 pages), mean time 0.350 s, slowest time 0.380 s
      warning: apart from the commonest length, there are fewer than 30 link lines
      warning: for 1 of 2 units, the winner is outside the lengths in the link lines
      warning: {luck_warning(10)}

      """)
  })
}

test "a fleet's warnings are its device's, then its units', and then that of luck" with scenarios {
  log = flash_lines("soil", [(512, 22000, 3000), (512, 24000, 3200)])
    + "soil erase 512 900000\nsoil write 2048 11000\nsoil write 2048 120000\n"
    + link_lines("soil/1", [(1024, 0, 11)])
    + link_lines("soil/2", [(1024, 9, 1), (2048, 8, 2)])
  with_tool(() => {
    output = tune("--patch-bytes 20000 --goal slowest --current-bytes 2048", log, small_buffer)
    expect output.exit_code == 0 and output.stderr == ""
    expect output.stdout == """
      log lines: 38 used, 0 rejected (0 negative duration, 0 unknown device, 0 malformed, 0 out of range)

      device soil: 512-byte pages, 2048-byte buffer
      fit:   1 step, loss 1.9337 -> 1.55524
      erase: 0 us + 315333 us per page
      write: 0 us + 30.4573 us per byte
      link:  P(lost) = 1 - exp(-(0.603535 + 0 per byte))

      pages  bytes   mean time  slowest time
          1    512    36.866 s      51.940 s  *
          2   1024    81.670 s     143.774 s
          3   1536   295.741 s     572.418 s
          4   2048  1200.476 s    2382.155 s

        unit  lines  link  P(lost)      time  best bytes  best time
      soil/1     11   own   79.59%  51.940 s         512   51.940 s
      soil/2     20   own    6.72%  21.792 s        2048   18.798 s

      winner: 512 bytes (1 page), mean time 36.866 s, slowest time 51.940 s
      current: 2048 bytes, mean time 1200.476 s, slowest time 2382.155 s
      advice: change to 512 bytes
      warning: the erase lines have one length, so no fixed part was fitted
      warning: the winner is shorter than any chunk in the link lines
      warning: one erase took 900000 us, over 10 times the others of its length
      warning: one write took 120000 us, over 10 times the others of its length
      warning: apart from the commonest length, there are fewer than 30 link lines
      warning: for 1 of 2 units, every logged chunk was lost
      warning: for 2 of 2 units, the winner is outside the lengths in the link lines
      warning: the slowest unit has only 11 link lines, so the winner may follow its luck

      """
  })
}

test "the slowest goal warns last of all if its unit has few lines" with scenarios {
  log = flash_lines("soil", noiseless([512, 2048]))
    + link_lines("soil/1", [(512, 6, 0), (2048, 6, 0)])
    + link_lines("soil/2", [(512, 6, 0), (2048, 5, 1)])
    + link_lines("soil/3", [(512, 6, 0), (2048, 3, 3)])
  with_tool(() => {
    output = tune("--patch-bytes 200000 --goal slowest --current-bytes 2048", log, small_buffer)
    expect output.exit_code == 0
    expect output.stdout.ends_with("""
      winner: 1536 bytes (3 pages), mean time 68.607 s, slowest time 81.720 s
      current: 2048 bytes, mean time 67.773 s, slowest time 85.466 s
      advice: keep 2048 bytes
      warning: {few_lines}
      warning: the slowest unit has only 12 link lines, so the winner may follow its luck

      """)
  })
}

test "a slowest unit with 99 lines gets the warning, but not one with 100 or a shared link"
    with scenarios {
  log = ["a", "b", "c"].map(name => flash_lines(name, noiseless([512, 2048]))).join("")
    + link_lines("a/1", [(512, 40, 10), (2048, 24, 25)])
    + link_lines("a/2", [(512, 5, 0), (2048, 4, 1)])
    + link_lines("b/1", [(512, 40, 10), (2048, 25, 25)])
    + link_lines("b/2", [(512, 5, 0), (2048, 4, 1)])
    + link_lines("c/1", [(512, 28, 2), (2048, 24, 6)])
    + link_lines("c/2", [(512, 1, 3), (2048, 1, 4)])
  listed = ["a", "b", "c"].map(name => "{name} 512 2048 50000 120000\n").join("")
  with_tool(() => {
    output = tune("--patch-bytes 20000 --goal slowest", log, listed)
    expect output.exit_code == 0
    expect sections(output).map(section => section.verdict) == [
      "winner: 1024 bytes (2 pages), mean time 8.248 s, slowest time 9.204 s\nwarning: {luck_warning(99)}",
      "winner: 1024 bytes (2 pages), mean time 8.221 s, slowest time 9.150 s",
      "winner: 2048 bytes (4 pages), mean time 6.797 s, slowest time 7.120 s",
    ]
  })
}

// Units are often alike here, so that their names decide which of them is first.
test "the warning of luck goes by the goal and the first row of the units' table" (
  seed: u32,
  goal: Goal,
) with scenarios {
  var rng = random.new(seed), log = flash_lines("soil")
  for unit in ["soil/2", "soil", "soil/10", "soil/1"][..rng.between(1, 4)] {
    lines = [1, 9, 10, 12, 99, 100, 101][rng.below(7)]
    lost = [0, 0, lines / 4, lines][rng.below(4)]
    log.add(link_lines(unit, [([512, 2048][rng.below(2)], lines - lost, lost)]))
  }

  patch_bytes = [300, 1100, 20_000][rng.below(3)]
  with_tool(() => {
    output = tune("--patch-bytes {patch_bytes} --goal {goal.name}", log, small_buffer)
    first = only_section(output).units[0]
    lines = first.int("lines")
    is_due = goal == :slowest and first.text("link") == "own" and lines < 100
    expect output.exit_code == 0
    expect output.stdout.count("luck") == Int(is_due)
    expect output.stdout.ends_with("\nwarning: {luck_warning(lines)}\n") == is_due
  })
}
