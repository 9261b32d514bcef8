// Sizes that are equally fast, and a winner that takes exactly 95% of the current time.
import random
import server/scenarios { CommandResult }
import /src/fleet { Goal }
import ./support/printed { advice_in, only_section }
import ./support/sample_logs { flash_lines, flash_log, link_lines }
import ./support/tool { large_buffer, tune, with_tool }

// An attempt is as likely to be lost at either size. For an 1800-byte patch, if a chunk takes k
// attempts, 2048 bytes take 190000k + 20900 us and 1024 take 200000k + 22000 us, which is 19 to 20.
fn run_at_95_percent(goal: Goal, links: Str) -> CommandResult {
  flash = flash_lines("d", [(1024, 10000, 1124), (2048, 19000, 2148)])
  options = "--patch-bytes 1800 --current-bytes 1024 --goal {goal.name}"
  tune(options, flash + links, "d 1024 2048 80000 10000\n")
}

// From 2560 bytes up, 5000 bytes take two chunks, and this link loses every length as rarely.
test "of equally fast sizes, the smallest wins" with scenarios {
  with_tool(() => {
    log = flash_log + link_lines("soil", [(256, 50, 0), (4096, 50, 0)])
    output = tune("--patch-bytes 5000", log, "soil 256 4096 50000 30000\n")
    expect only_section(output).winner_line()
      == "winner: 2560 bytes (10 pages), expected time 1.287 s"
  })
}

test "of sizes that are equal for a fleet, the smallest wins" with scenarios {
  log = flash_lines("soil")
    + link_lines("soil/1", [(512, 7, 3), (4096, 9, 1)])
    + link_lines("soil/2", [(512, 5, 5), (4096, 6, 4)])
  with_tool(() => {
    output = tune("--patch-bytes 4700", log, large_buffer)
    expect output.exit_code == 0
    expect output.stdout.ends_with("""
      pages  bytes  mean time  slowest time
          1    512    3.280 s       3.820 s
          2   1024    2.339 s       2.713 s
          3   1536    2.151 s       2.492 s
          4   2048    1.963 s       2.271 s
          5   2560    1.775 s       2.049 s  *
          6   3072    1.775 s       2.049 s
          7   3584    1.775 s       2.049 s
          8   4096    1.775 s       2.049 s

        unit  lines  link  P(lost)     time  best bytes  best time
      soil/2     20   own   45.24%  2.049 s        2560    2.049 s
      soil/1     20   own   21.43%  1.501 s        2560    1.501 s

      winner: 2560 bytes (5 pages), mean time 1.775 s, slowest time 2.049 s
      warning: apart from the commonest length, there are fewer than 30 link lines

      """)
  })
}

// A chunk has no cost of its own here, but the fit leaves 1.45519e-11 us for each erase.
test "of sizes that only rounding tells apart, the smallest wins" with scenarios {
  log = flash_lines("d", [1, 2, 4].map(n => (512 * n, 45000 * n, 2560 * n)))
    + link_lines("d", [(512, 30, 0), (4096, 30, 0)])
  with_tool(() => {
    output = tune("--patch-bytes 200000", log, "d 512 4096 50000 0\n")
    expect output.exit_code == 0
    expect output.stdout.contains("\n    1    512    0.82%       50.859 s  *\n")
    expect only_section(output).verdict
      == "winner: 512 bytes (1 page), expected time 50.859 s\nwarning: no logged chunk was lost"
  })
}

// The claims take the fit as it comes. These logs tie in whole numbers, however the fit rounds.
test "if a chunk costs nothing of its own, one page wins for a device, a fleet and each unit" (
  seed: u32,
  goal: Goal,
  is_fleet: Bool,
) with scenarios {
  var rng = random.new(seed), log = ""
  per_page = rng.between(1000, 90_000)
  per_byte = rng.between(1, 9)
  for n in [1, 2, rng.between(3, 8)] {
    log.add(flash_lines("d", [(512 * n, per_page * n, per_byte * 512 * n)]))
  }

  names = if is_fleet { ["d/1", "d/2"].list() } else { ["d"].list() }
  for name in names {
    delivered = rng.between(5, 40)
    lost = rng.below(4)
    log.add(link_lines(name, [(512, delivered, lost), (4096, delivered, lost)]))
  }

  options = "--patch-bytes {rng.between(1, 300_000)} --goal {goal.name}"
  with_tool(() => {
    output = tune(options, log, "d 512 4096 50000 0\n")
    expect output.stdout.contains("\nwinner: 512 bytes (1 page), ")
    if is_fleet {
      expect only_section(output).units.map(row => row.text("best bytes")) == ["512", "512"]
    }
  })
}

test "at exactly 95%, the current size is kept" with scenarios {
  with_tool(() => {
    output = run_at_95_percent(:mean, link_lines("d", [(1024, 50, 0), (2048, 50, 0)]))
    expect output.exit_code == 0
    expect output.stdout.ends_with("""
      winner: 2048 bytes (2 pages), expected time 0.212 s
      current: 1024 bytes, expected time 0.223 s
      advice: keep 1024 bytes
      warning: no logged chunk was lost

      """)
  })
}

test "exactly 95% is kept however the fit rounds, for a fleet too" (
  seed: u32,
  goal: Goal,
  is_fleet: Bool,
) with scenarios {
  var rng = random.new(seed), links = ""
  names = if is_fleet { ["d/1", "d/2", "d/3"].list() } else { ["d"].list() }
  for name in names {
    delivered = rng.between(5, 130)
    lost = rng.below(4)
    links.add(link_lines(name, [(1024, delivered, lost), (2048, delivered, lost)]))
  }

  with_tool(() => {
    output = run_at_95_percent(goal, links)
    expect output.stdout.contains("\nwinner: 2048 bytes ")
    expect advice_in(output.stdout) == ["keep 1024 bytes"]
  })
}
