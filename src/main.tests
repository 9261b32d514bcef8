// A whole run, and the input that stops one. The other tests that run main are in runs/, by
// subject, and their helpers are in runs/support/.
import server/scenarios { CommandResult, run_command, write_file }
import ./runs/support/sample_logs { flash_lines, link_line, link_lines }
import ./runs/support/tool { small_buffer, tune, two_logs, usual_options, with_tool }

fn refusal(message: Str) -> CommandResult {
  CommandResult { exit_code: 2, stderr: "chunk-tuner: {message}\n" }
}

type UsableMicros = Int where 0 <= it <= 2_147_483_647
data Record { length: Positive, micros: UsableMicros, is_lost: Bool }

test "a whole run" with scenarios {
  with_tool(two_logs, () => {
    output = run_command("{usual_options} flash link")
    expect output.exit_code == 0 and output.stderr == ""
    expect output.stdout.lines().filter(line => not line.starts_with("fit:")).join("\n") == """
      log lines: 1004 used, 0 rejected (0 negative duration, 0 unknown device, 0 malformed, 0 out of range)

      device soil: 256-byte pages, 1100-byte buffer
      erase: 1000 us + 20000 us per page
      write: 300 us + 4 us per byte
      link:  P(lost) = 1 - exp(-(0.0669753 + 0.000611496 per byte))

      pages  bytes  P(lost)  expected time
          1    256   20.03%       13.327 s
          2    512   31.62%       12.421 s  *
          3    768   41.53%       13.033 s
          4   1024   50.00%       14.192 s

      winner: 512 bytes (2 pages), expected time 12.421 s
      """
  })
}

test "input that can't be used stops the run before it prints" with scenarios {
  with_tool(two_logs, () => {
    expect run_command("--devices devices flash").exit_code == 2
    expect run_command("--devices devices --patch-bytes 0 flash")
      == refusal("--patch-bytes: must be at least 1 (see --help)")
    expect run_command("{usual_options} flash gone") == refusal("gone: no such file or folder")
    expect run_command("--devices gone --patch-bytes 1") == refusal("gone: no such file or folder")
    write_file("devices", "# nothing\n")
    expect run_command(usual_options) == refusal("devices: no device is listed")
    write_file("devices", "soil 256 255 50000 0\n")
    expect run_command(usual_options)
      == refusal("devices: line 1: the receive buffer can't hold one flash page")
  })
}

test "good lines don't make up for a bad device list or a missing log" with scenarios {
  log = flash_lines("soil") + link_lines("soil", [(512, 9, 1), (2048, 8, 2)])
  with_tool(() => {
    expect tune("--patch-bytes 20000", log, small_buffer + "\n# spare\ngate 512 511 50000 120000\n")
      == refusal("devices: line 4: the receive buffer can't hold one flash page")
    expect tune("--patch-bytes 20000", flash_lines("soil"), "# name page buffer rate ack\n\n")
      == refusal("devices: no device is listed")
    expect tune("--patch-bytes 20000 gone.log", log, small_buffer)
      == refusal("gone.log: no such file or folder")
  })
}

test "any usable logs settle on a winner" (first: Record, others: List<Record>) with scenarios {
  var input = ""
  for record in [first].list() + others {
    input.add(flash_lines("soil", [(record.length, record.micros, record.micros)]))
    input.add(link_line("soil", record.length, record.is_lost))
  }

  with_tool(() => {
    output = tune("--patch-bytes 30720", input, "soil 256 {Int.max_value()} 50000 30000\n")
    expect output.exit_code == 0 and output.stdout.contains("\nwinner: ")
    expect not output.stdout.contains("nan") and not output.stdout.contains("steps ran out")
  })
}
