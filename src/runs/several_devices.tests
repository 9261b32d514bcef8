// Each listed device is tuned by itself, from its own lines.
import random
import server/scenarios { run_command, write_file }
import /src/devices { Device }
import /src/helpers { is_close, plain_seconds }
import ./support/drawn_logs { alike_devices, bad_lines, noisy_lines }
import ./support/printed { Section, after_counts, numbers_in }
import ./support/sample_logs { flash_lines, link_lines }
import ./support/tool { tune, two_logs, usual_options, with_tool }

// Works a device's winner out again, from the parameters that were printed for it.
fn is_winner_right(section: Section, device: Device) -> Bool {
  values = section.parameters()
  winner = section.winner_bytes()
  [_, _, time] = numbers_in(section.winner_line()) else return false
  sizes = List.filled_by(device.buffer_bytes / device.page_bytes, i => (i + 1) * device.page_bytes)
  sizes.has(winner)
    and is_close(plain_seconds(values, device, 30720, winner), time, 1e-3)
    and sizes.all(size => time <= plain_seconds(values, device, 30720, size) * (1.0 + 1e-3))
}

test "a device that lacks lines isn't tuned, and doesn't affect the others" with scenarios {
  with_tool(two_logs, () => {
    alone = after_counts(run_command("{usual_options} flash link"))
    write_file("devices", "air 64 64 9600 0\nsoil 256 1100 50000 30000\n")
    output = run_command("{usual_options} flash link -", input: "air erase 64 5\nair write 64 5\n")
    expect output.exit_code == 1
    expect output.stderr == "chunk-tuner: not every device could be tuned\n"
    expect after_counts(output)
      == "\ndevice air: 64-byte pages, 64-byte buffer\n"
        + "not tuned: the logs have no usable link line for it\n{alone}"
  })
}

test "a listed device that the logs never name isn't given another's lines" with scenarios {
  with_tool(two_logs, () => {
    alone = after_counts(run_command("{usual_options} flash link"))
    write_file("devices", "soil 256 1100 50000 30000\nair 64 64 9600 0\n")
    output = run_command("{usual_options} flash link")
    expect output.exit_code == 1
    expect after_counts(output)
      == "{alone}\ndevice air: 64-byte pages, 64-byte buffer\n"
        + "not tuned: the logs have no usable erase line for it\n"
  })
}

test "a device beside a fleet" with scenarios {
  log = flash_lines("soil", [(500, 22700, 3060), (1537, 85500, 11000)])
    + link_lines("soil", [(512, 26, 4), (2300, 17, 13)])
    + flash_lines("gate/1", [(256, 22700, 3060), (1024, 85500, 11000)])
    + link_lines("gate/1", [(256, 19, 1), (1024, 18, 2)])
    + link_lines("gate/2", [(256, 7, 3), (1024, 3, 7)])
    + link_lines("gate", [(512, 2, 1)])
  listed = "soil 512 2300 50000 120000\ngate 256 1100 250000 30000\n"
  with_tool(() => {
    output = tune("--patch-bytes 20000 --goal slowest --current-bytes 1100", log, listed)
    expect output.exit_code == 0 and output.stderr == ""
    expect output.stdout == """
      log lines: 131 used, 0 rejected (0 negative duration, 0 unknown device, 0 malformed, 0 out of range)

      device soil: 512-byte pages, 2300-byte buffer
      fit:   6 steps, loss 2.41702 -> 1.89797
      erase: 1766.67 us + 20933.3 us per page
      write: 0 us + 7.05758 us per byte
      link:  P(lost) = 1 - exp(-(0.0298341 + 0.000234818 per byte))

      pages  bytes  P(lost)  expected time
          1    512   13.93%       10.329 s
          2   1024   23.68%        8.323 s
          3   1536   32.33%        8.160 s  *
          4   2048   39.99%        8.263 s

      winner: 1536 bytes (3 pages), expected time 8.160 s
      current: 1100 bytes, expected time 8.597 s
      advice: change to 1536 bytes, since 1100 is not a whole number of pages

      device gate: 256-byte pages, 1100-byte buffer
      fit:   6 steps, loss 2.68967 -> 2.28163
      erase: 1766.67 us + 20933.3 us per page
      write: 413.333 us + 10.3385 us per byte
      link:  P(lost) = 1 - exp(-(0.0857829 + 0.000278306 per byte))

      pages  bytes  mean time  slowest time
          1    256    5.724 s       6.383 s
          2    512    4.534 s       5.406 s  *
          3    768    4.283 s       5.463 s
          4   1024    4.279 s       5.850 s

        unit  lines    link  P(lost)     time  best bytes  best time
      gate/2     20     own   47.16%  5.406 s         512    5.406 s
        gate      3  shared   20.41%  4.255 s        1024    3.692 s
      gate/1     40     own    7.75%  3.941 s        1024    3.295 s

      winner: 512 bytes (2 pages), mean time 4.534 s, slowest time 5.406 s
      current: 1100 bytes, mean time 4.586 s, slowest time 6.308 s
      advice: change to 512 bytes, since 1100 is not a whole number of pages
      warning: the slowest unit has only 20 link lines, so the winner may follow its luck

      """
  })
}

test "each device in a mixed log gets the winner that its own lines give" (seed: u32)
    with scenarios {
  var rng = random.new(seed)
  with_tool(() => {
    var mixed: List<Text> = bad_lines.map(line => "{line}"), expected = ""
    for listed in alike_devices {
      name = listed.cut(' ').0
      own = noisy_lines(edit rng, name)
      write_file("devices", listed)
      section = after_counts(run_command(usual_options, input: own.join("\n")))
      expect is_winner_right(Section(section), devices.parse(listed)[name])
      expected.add(section)
      mixed.append(own)
    }

    rng.shuffle(edit mixed)
    write_file("devices", alike_devices.join("\n"))
    output = run_command(usual_options, input: mixed.join("\n"))
    expect output.exit_code == 0
    expect output.stdout
      == "log lines: {mixed.size - 7} used, 7 rejected "
        + "(2 negative duration, 2 unknown device, 1 malformed, 2 out of range)\n{expected}"
  })
}
