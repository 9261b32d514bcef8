// Each listed device is tuned by itself, from its own lines.
import random
import server/scenarios { run_command, write_file }
import /src/devices { Device }
import /src/helpers { is_close, plain_seconds }
import ./support/drawn_logs { alike_devices, bad_lines, noisy_lines }
import ./support/printed { Section, after_counts, numbers_in }
import ./support/tool { two_logs, usual_options, with_tool }

// Works a device's winner out again, from the parameters that were printed for it.
fn is_winner_right(section: Section, device: Device) -> Bool {
  values = section.parameters()
  winner = section.winner_bytes()
  [_, _, time] = numbers_in(section.winner_line()) else return false
  sizes = List.filled_by(device.buffer_bytes / device.page_bytes, i => (i + 1) * device.page_bytes)
  sizes.has(winner)
    and is_close(plain_seconds(values, device, 30720, winner), time, 1e-3)
    and sizes.all(size => time <= plain_seconds(values, device, 30720, size) * (1.0 + 1e-3))
}

test "a device that lacks lines isn't tuned, and doesn't affect the others" with scenarios {
  with_tool(two_logs, () => {
    alone = after_counts(run_command("{usual_options} flash link"))
    write_file("devices", "air 64 64 9600 0\nsoil 256 1100 50000 30000\n")
    output = run_command("{usual_options} flash link -", input: "air erase 64 5\nair write 64 5\n")
    expect output.exit_code == 1
    expect output.stderr == "chunk-tuner: not every device could be tuned\n"
    expect after_counts(output)
      == "\ndevice air: 64-byte pages, 64-byte buffer\n"
        + "not tuned: the logs have no usable link line for it\n{alone}"
  })
}

test "a listed device that the logs never name isn't given another's lines" with scenarios {
  with_tool(two_logs, () => {
    alone = after_counts(run_command("{usual_options} flash link"))
    write_file("devices", "soil 256 1100 50000 30000\nair 64 64 9600 0\n")
    output = run_command("{usual_options} flash link")
    expect output.exit_code == 1
    expect after_counts(output)
      == "{alone}\ndevice air: 64-byte pages, 64-byte buffer\n"
        + "not tuned: the logs have no usable erase line for it\n"
  })
}

test "each device in a mixed log gets the winner that its own lines give" (seed: u32)
    with scenarios {
  var rng = random.new(seed)
  with_tool(() => {
    var mixed: List<Text> = bad_lines.map(line => "{line}"), expected = ""
    for listed in alike_devices {
      name = listed.cut(' ').0
      own = noisy_lines(edit rng, name)
      write_file("devices", listed)
      section = after_counts(run_command(usual_options, input: own.join("\n")))
      expect is_winner_right(Section(section), devices.parse(listed)[name])
      expected.add(section)
      mixed.append(own)
    }

    rng.shuffle(edit mixed)
    write_file("devices", alike_devices.join("\n"))
    output = run_command(usual_options, input: mixed.join("\n"))
    expect output.exit_code == 0
    expect output.stdout
      == "log lines: {mixed.size - 7} used, 7 rejected "
        + "(2 negative duration, 2 unknown device, 1 malformed, 2 out of range)\n{expected}"
  })
}
