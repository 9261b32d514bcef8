// These tests run the real main on a simulated machine.
import server/scenarios { CommandResult, run_command, write_file }

const flash_lines = """
  soil erase 256 21000
  soil erase 1024 81000
  soil write 256 1324
  soil write 1024 4396

  """

// Short chunks are lost a fifth of the time, and long ones half of the time.
fn link_lines() -> Text {
  "soil link 256 ok\n".repeat(400)
    + "soil link 256 lost\n".repeat(100)
    + "soil link 1024 ok\nsoil link 1024 lost\n".repeat(250)
}

const tune = "--devices devices --patch-bytes 30720"

fn with_tool(scene: fn()) {
  link = link_lines()
  files: [(Str, [u8])] = [
    ("devices", "soil 256 1100 50000 30000\n"),
    ("flash", flash_lines),
    ("link", link),
  ]

  scenarios.run(main, autostart: false, files: files, scene)
}

fn after_counts(output: CommandResult) -> Text { output.stdout.cut('\n').1 else "" }

test "a whole run" with scenarios {
  with_tool(() => {
    output = run_command("{tune} flash link")
    expect output.exit_code == 0 and output.stderr == ""
    expect output.stdout.lines().filter(line => not line.starts_with("fit:")).join("\n") == """
      log lines: 1004 used, 0 rejected (0 negative duration, 0 unknown device, 0 malformed)

      device soil: 256-byte pages, 1100-byte buffer
      erase: 1000 us + 20000 us per page
      write: 300 us + 4 us per byte
      link:  P(lost) = 1 - exp(-(0.0669753 + 0.000611496 per byte))

      pages  bytes  P(lost)  expected time
          1    256   20.03%       13.327 s
          2    512   31.62%       12.421 s  *
          3    768   41.53%       13.033 s
          4   1024   50.00%       14.192 s

      winner: 512 bytes (2 pages), expected time 12.421 s
      """
  })
}

test "logs may come from standard input, and in any order" with scenarios {
  with_tool(() => {
    expected = run_command("{tune} flash link")
    backwards = (flash_lines + link_lines()).lines().reversed().join("\n")
    expect run_command(tune, input: backwards) == expected
    expect run_command("{tune} link -", input: flash_lines) == expected
  })
}

test "rejected lines are counted, and change nothing else" with scenarios {
  with_tool(() => {
    write_file("bad", "# bad\nsoil erase 256 -9\nsea link 256 lost\nsoil write 512 -1\nsoil\n")
    output = run_command("{tune} flash bad link")
    expect output.exit_code == 0
    expect output.stdout.lines()[0]
      == "log lines: 1004 used, 4 rejected (2 negative duration, 1 unknown device, 1 malformed)"
    expect after_counts(output) == after_counts(run_command("{tune} flash link"))
    expect output.stderr == """
      chunk-tuner: bad: line 2: first line rejected as: negative duration
      chunk-tuner: bad: line 3: first line rejected as: unknown device
      chunk-tuner: bad: line 5: first line rejected as: malformed

      """
  })
}

test "a device that lacks lines isn't tuned, and doesn't affect the others" with scenarios {
  with_tool(() => {
    alone = after_counts(run_command("{tune} flash link"))
    write_file("devices", "air 64 64 9600 0\nsoil 256 1100 50000 30000\n")
    output = run_command("{tune} flash link -", input: "air erase 64 5\nair write 64 5\n")
    expect output.exit_code == 1
    expect output.stderr == "chunk-tuner: not every device could be tuned\n"
    expect after_counts(output)
      == "\ndevice air: 64-byte pages, 64-byte buffer\n"
        + "not tuned: the logs have no usable link line for it\n{alone}"
  })
}

fn refusal(message: Str) -> CommandResult {
  CommandResult { exit_code: 2, stderr: "chunk-tuner: {message}\n" }
}

test "input that can't be used stops the run before it prints" with scenarios {
  with_tool(() => {
    expect run_command("--devices devices flash").exit_code == 2
    expect run_command("--devices devices --patch-bytes 0 flash").exit_code == 2
    expect run_command("{tune} flash gone") == refusal("gone: no such file or folder")
    expect run_command("--devices gone --patch-bytes 1") == refusal("gone: no such file or folder")
    write_file("devices", "# nothing\n")
    expect run_command(tune) == refusal("devices: no device is listed")
    write_file("devices", "soil 256 255 50000 0\n")
    expect run_command(tune)
      == refusal("devices: line 1: the receive buffer can't hold one flash page")
  })
}

data Record { length: Positive, micros: devices.Micros, is_lost: Bool }

test "any usable logs settle on a winner" (first: Record, others: List<Record>) with scenarios {
  var input = ""
  for record in [first].list() + others {
    input.add("soil erase {record.length} {record.micros}\n")
    input.add("soil write {record.length} {record.micros}\n")
    input.add("soil link {record.length} {if record.is_lost { "lost" } else { "ok" }}\n")
  }

  with_tool(() => {
    output = run_command(tune, input: input)
    expect output.exit_code == 0 and output.stdout.contains("\nwinner: ")
    expect not output.stdout.contains("nan") and not output.stdout.contains("steps ran out")
  })
}
