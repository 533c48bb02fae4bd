// These tests run the real main on a simulated machine.
import server/scenarios { CommandResult, run_command, write_file }
import ./samples { example_file }

fn with_example(scene: fn()) {
  scenarios.run(main, autostart: false, files: [("family.txt", example_file().bytes)], scene)
}

fn failure(exit_code: Int, message: Str) -> CommandResult {
  CommandResult { exit_code, stderr: "turns: {message}\n" }
}

test "hours shows local times and points across a clock change" with scenarios {
  with_example(() => {
    lines = run_command("hours 2027-03-27").stdout.lines().map(line => "{line}")
    expect lines.size == 27
    expect lines[2] == "UTC    Beirut       Montreal     São Paulo    Sydney"
    expect lines[24] == "21:00  Sat 23:00 -  Sat 17:00 0  Sat 18:00 0  Sun 08:00 0"
    expect lines[25] == "22:00  Sun 01:00 -  Sat 18:00 0  Sat 19:00 0  Sun 09:00 0"
  })
}

test "bad input is explained" with scenarios {
  with_example(() => {
    write_file("other.txt", "household A\nclock +2\n")
    expect run_command("--family other.txt hours 2027-01-09")
      == failure(2, "other.txt:2: expected an offset like UTC+02:00 or UTC-03:30, not +2")
    expect run_command("hours 2027-01-09 --family gone.txt")
      == failure(2, "gone.txt: no such file or folder")
    expect run_command("hours 1969-01-09") == failure(2, "the year has to be from 1970 to 9997")
  })
}
