// Where the lines come from, the order that they come in, and how they end.
import random
import server/scenarios { CommandResult, run_command, write_file }
import ./support/drawn_logs { alike_devices, bad_lines, noisy_lines }
import ./support/sample_logs {
  example_log, flash_lines, flash_log, link_lines, link_log, short_log, short_report,
}
import ./support/tool { large_buffer, tune, two_logs, usual_options, with_tool }

// Ends each line with LF, CR LF or CR, and the last perhaps with nothing.
fn with_any_endings(edit rng: random.Rng, lines: [Text]) -> Text {
  var text = ""
  for index, line in lines {
    var endings: List<Text> = ["\r\n", "\r"]
    if not (line.is_empty() and text.ends_with("\r")) { endings.push("\n") }  // Or it's one CR LF.
    if index == lines.size - 1 { endings.push("") }
    text.add(line + endings[rng.below(endings.size)])
  }

  text
}

test "logs may come from standard input, and in any order" with scenarios {
  with_tool(two_logs, () => {
    expected = run_command("{usual_options} flash link")
    backwards = (flash_log + link_log).lines().reversed().join("\n")
    expect run_command(usual_options, input: backwards) == expected
    expect run_command("{usual_options} link -", input: flash_log) == expected
  })
}

test "a log that's named twice counts twice, and a last line needs no ending" with scenarios {
  with_tool(two_logs, () => {
    twice = flash_log.repeat(2).trim_end()
    expect run_command("{usual_options} flash flash link")
      == run_command("{usual_options} - link", input: twice)
    expect run_command("{usual_options} flash flash link").stdout
      .starts_with("log lines: 1008 used, 0 ")
  })
}

test "a byte-order mark is dropped only at the start of an input" with scenarios {
  with_tool(two_logs, () => {
    marked = "\u{feff}{flash_log}"
    write_file("marked", marked)
    expect run_command("{usual_options} link marked -", input: marked)
      == run_command("{usual_options} link flash flash")
    expect run_command("{usual_options} link -", input: marked + marked).stderr
      == "chunk-tuner: -: line 5: first line rejected as: unknown device\n"
  })
}

test "several logs, with byte-order marks, tabs and no last endings" with scenarios {
  north = "  # north field\n\n" + link_lines("soil", [(512, 13, 3)]).trim_end()
  input = "\u{feff}" + link_lines("soil", [(2048, 18, 14)]).trim_end()
  with_tool(() => {
    write_file("devices", "\u{feff}# name page buffer rate ack\nsoil\t512  2048\t50000 120000")
    write_file("flash", "\u{feff}" + flash_lines("soil").replace(" ", "\t"))
    write_file("north", north)
    output = run_command("--devices devices --patch-bytes 20000 flash north - north", input: input)
    expect output.exit_code == 0 and output.stderr == ""
    expect output.stdout == """
      log lines: 68 used, 0 rejected (0 negative duration, 0 unknown device, 0 malformed, 0 out of range)

      device soil: 512-byte pages, 2048-byte buffer
      fit:   6 steps, loss 2.30434 -> 1.86297
      erase: 1766.67 us + 20933.3 us per page
      write: 413.333 us + 5.16927 us per byte
      link:  P(lost) = 1 - exp(-(0.0924071 + 0.000236654 per byte))

      pages  bytes  P(lost)  expected time
          1    512   19.23%       10.916 s
          2   1024   28.45%        8.780 s
          3   1536   36.61%        8.611 s  *
          4   2048   43.85%        8.727 s

      winner: 1536 bytes (3 pages), expected time 8.611 s

      """
  })
}

// The proof of this starts at add_line, so this also moves lines between files and standard input.
test "the report is the same however the lines are shuffled and split" (seed: u32) with scenarios {
  var rng = random.new(seed)
  var lines: List<Text> = bad_lines.map(line => "{line}") + ["", "# a comment"]
  for listed in alike_devices { lines.append(noisy_lines(edit rng, listed.cut(' ').0)) }
  with_tool(() => {
    write_file("devices", alike_devices.join("\n"))
    expected = run_command(usual_options, input: lines.join("\n"))
    rng.shuffle(edit lines)
    first = rng.below(lines.size + 1)
    second = first + rng.below(lines.size + 1 - first)
    write_file("early", lines[..first].join("\n"))
    write_file("late", lines[second..].join("\r\n"))
    output = run_command("{usual_options} early - late", input: lines[first..second].join("\n"))
    expect expected.exit_code == 0 and output.exit_code == 0
    expect output.stdout == expected.stdout
  })
}

test "a log with lone CRs is read beside a good one" with scenarios {
  with_tool(() => {
    write_file("console", example_log.replace("\n", "\r"))
    twice = tune("--patch-bytes 200000", example_log + example_log, large_buffer)
    expect run_command(
      "--devices devices --patch-bytes 200000 console -",
      input: example_log,
    ).stdout == twice.stdout
  })
}

test "lone CRs end lines in the device list too, and count for line numbers" with scenarios {
  with_tool(() => {
    log = "# from the console\r\n# unit 7\rsoil write 512 -4\r" + short_log().replace("\n", "\r")
    expect tune(
      "--patch-bytes 200000",
      log,
      "# name page buffer rate ack\rsoil 512 4096 50000 120000\r",
    )
      == CommandResult {
        stdout: "log lines: 66 used, 1 rejected "
          + "(1 negative duration, 0 unknown device, 0 malformed, 0 out of range)\n{short_report}",
        stderr: "chunk-tuner: field.log: line 3: first line rejected as: negative duration\n",
      }
  })
}

test "the report and its messages are the same whichever way the lines end" (seed: u32)
    with scenarios {
  var rng = random.new(seed)
  skipped: List<Text> = ["", "", " ", "# a comment"]
  var listed = skipped + alike_devices.map(line => "{line}")
  var lines = skipped + bad_lines.map(line => "{line}")
  for device in alike_devices { lines.append(noisy_lines(edit rng, device.cut(' ').0)) }
  if rng.chance(0.2) { listed.push("a mistake") }
  rng.shuffle(edit listed)
  rng.shuffle(edit lines)
  with_tool(() => {
    expected = tune("--patch-bytes 200000", lines.join("\n"), listed.join("\n"))
    expect tune(
      "--patch-bytes 200000",
      with_any_endings(edit rng, lines),
      with_any_endings(edit rng, listed),
    ) == expected
  })
}
