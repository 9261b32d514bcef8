// Lines that are rejected and counted.
import server/scenarios { CommandResult, run_command, write_file }
import ./support/printed { after_counts }
import ./support/sample_logs {
  example_log, flash_lines, link_lines, repeated_flash, short_log, short_report,
}
import ./support/tool { large_buffer, tune, two_logs, usual_options, with_tool }

test "rejected lines are counted, and change nothing else" with scenarios {
  with_tool(two_logs, () => {
    write_file(
      "bad",
      """
        # bad
        soil erase 256 -9
        sea link 256 lost
        soil write 512 -1
        soil
        soil link 1101 lost
        soil erase 256 2147483648
        """,
    )
    output = run_command("{usual_options} flash bad link")
    expect output.exit_code == 0
    expect output.stdout.lines()[0]
      == "log lines: 1004 used, 6 rejected "
        + "(2 negative duration, 1 unknown device, 1 malformed, 2 out of range)"
    expect after_counts(output) == after_counts(run_command("{usual_options} flash link"))
    expect output.stderr == """
      chunk-tuner: bad: line 2: first line rejected as: negative duration
      chunk-tuner: bad: line 3: first line rejected as: unknown device
      chunk-tuner: bad: line 5: first line rejected as: malformed
      chunk-tuner: bad: line 6: first line rejected as: out of range

      """
  })
}

test "an impossible line doesn't change the example's winner" with scenarios {
  line = each("soil link 409600 ok", "soil erase 512 4294967295")
  with_tool(() => {
    output = tune("--patch-bytes 200000", example_log + line, large_buffer)
    expect output.stdout.ends_with("\nwinner: 1536 bytes (3 pages), expected time 82.844 s\n")
    expect output.stderr.ends_with("field.log: line 156: first line rejected as: out of range\n")
  })
}

test "lines that are out of range are counted, and the first is named" with scenarios {
  with_tool(() => {
    expect tune(
      "--patch-bytes 200000",
      short_log() + "soil link 409600 ok\nsoil erase 512 4294967295\n",
      large_buffer,
    )
      == CommandResult {
        stdout: "log lines: 66 used, 2 rejected "
          + "(0 negative duration, 0 unknown device, 0 malformed, 2 out of range)\n{short_report}",
        stderr: "chunk-tuner: field.log: line 67: first line rejected as: out of range\n",
      }
  })
}

test "a line that fills the buffer is used, and every other reason comes before the range"
    with scenarios {
  with_tool(() => {
    log = short_log() + """
      soil erase 4096 170000
      soil erase 4097 170000
      soil write 4096 21500
      soil write 4097 21500
      soil link 4097 lost
      soil write 512 2147483648
      soil erase 9999 -1
      mud link 9999 ok
      soil link 9999 maybe
      soil write 512 9223372036854775808
      """
    output = tune("--patch-bytes 200000", log, large_buffer)
    expect output.exit_code == 0
    expect output.stdout.starts_with(
      "log lines: 68 used, 8 rejected "
        + "(1 negative duration, 1 unknown device, 2 malformed, 4 out of range)\n"
    )
    expect output.stdout.contains("\nwrite: 474.242 us + 5.13435 us per byte\n")
    expect output.stdout.ends_with("\nwinner: 1536 bytes (3 pages), expected time 82.458 s\n")
  })
}

test "a device whose link lines are all out of range isn't tuned" with scenarios {
  with_tool(() => {
    output = tune(
      "--patch-bytes 200000",
      flash_lines("soil", repeated_flash) + link_lines("soil", [(8192, 1, 1)]),
      large_buffer,
    )
    expect output.exit_code == 1
    expect output.stdout == """
      log lines: 6 used, 2 rejected (0 negative duration, 0 unknown device, 0 malformed, 2 out of range)

      device soil: 512-byte pages, 4096-byte buffer
      not tuned: the logs have no usable link line for it

      """
  })
}
