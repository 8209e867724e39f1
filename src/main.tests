// Runs the real main on a simulated machine. The tests here are of its options, exit codes and
// messages. Those of the reports and the formats are in command/, and share these helpers.
import server/scenarios { CommandResult, run_command, start_command, write_file }

pub fn with_tool(scene: fn()) { scenarios.run(main, autostart: false, scene) }

pub fn write_inputs(list: [u8], log: [u8]) {
  write_file("cut.edl", list)
  write_file("day.log", log)
}

// Runs the command on cut.edl and day.log, and then on day2.log and so on for any other logs.
pub fn run_on(list: [u8], log: [u8], options: Str = "", other_logs: [Str] = []) -> CommandResult {
  write_inputs(list, log)
  var arguments = "{options} cut.edl day.log"
  for at, other in other_logs {
    name = "day{at + 2}.log"
    write_file(name, other)
    arguments += " {name}"
  }

  run_command(arguments)
}

pub fn refused(message: Str) -> CommandResult {
  CommandResult { exit_code: 2, stderr: "conform: {message}\n" }
}

pub const one_edit = "rate 25\n1 A 10:00:00:00 10:00:01:00"
pub const one_recording = "rate 25\nA 10:00:00:00 10:00:01:00"
pub const two_seconds = "rate 24\nA 10:00:00:00 10:00:02:00\n"
pub const ten_minutes = "rate 24\nA001 10:00:00:00 10:10:00:00\n"

test "a name can't send escapes to the terminal" with scenarios {
  with_tool(() => {
    name = "\u{1b}[2J"
    shown = run_on("rate 25\n{name} {name} 10:00:00:00 10:00:01:00", one_recording)
    expect shown.exit_code == 1 and not shown.stdout.contains("\u{1b}")
    message = run_on("rate {name}", one_recording)
    expect message.exit_code == 2 and not message.stderr.contains("\u{1b}")
  })
}

test "input that can't be checked exits with 2, and says where" with scenarios {
  with_tool(() => {
    expect run_on(one_edit, "rate 25\nA") == refused("day.log:2: expected REEL IN OUT")
    expect run_on("rate 25", one_recording) == refused("cut.edl: the list has no edits")
    expect run_on(one_edit, "rate 24\nA 10:00:00:00 10:00:01:00")
      == refused("day.log: reel A is logged at 24, but the list is at 25")

    write_inputs(one_edit, one_recording)
    expect run_command("cut.edl gone") == refused("gone: no such file or folder")
    expect run_command("cut.edl").exit_code == 2

    write_file("binary", [u8(0xff)])
    expect run_command("cut.edl binary") == refused("binary:1: it isn't UTF-8 text")
  })
}

test "--rate has to be the list's own" with scenarios {
  with_tool(() => {
    expect run_on(one_edit, one_recording, "--rate 25") == run_on(one_edit, one_recording)
    expect run_on(one_edit, one_recording, "--rate 24")
      == refused("cut.edl: the list is at 25, but --rate is 24")
    expect run_on(one_edit, one_recording, "--rate 26") == refused(
      "--rate: '26' isn't one of the rates 23.976, 24, 25, 29.97, 29.97df, 30, 48, 50, 59.94, "
        + "59.94df, 60"
    )

    // These two count their frames alike, but aren't the same rate.
    expect run_on("rate 24\n1 A 10:00:00:00 10:00:01:00", one_recording, "--rate 23.976")
      == refused("cut.edl: the list is at 24, but --rate is 23.976")
  })
}

test "every log is read, and a refusal names the one at fault" with scenarios {
  with_tool(() => {
    write_file("cut.edl", one_edit)
    write_file("early.log", "rate 25\nA 10:00:00:00 10:00:00:12")
    write_file("late.log", "rate 25\nA 10:00:00:12 10:00:01:00")
    write_file("film.log", "rate 24\nB 10:00:00:00 10:00:01:00\nA 10:00:00:00 10:00:01:00")
    write_file("bad.log", "rate 24\nB 10:00:00:00 10:00:00:24")
    expect run_command("cut.edl late.log early.log").exit_code == 0
    expect run_command("cut.edl early.log early.log").exit_code == 1
    expect run_command("cut.edl early.log film.log late.log")
      == refused("film.log: reel A is logged at 24, but the list is at 25")
    expect run_command("cut.edl early.log late.log bad.log")
      == refused("bad.log:2: 10:00:00:24 doesn't exist: frames go up to 23")
  })
}

test "a report that's lost exits with 3" with scenarios {
  with_tool(() => {
    write_inputs(one_edit, one_recording)
    process = start_command("cut.edl day.log")
    process.close_output()
    expect process.wait_for_exit(1m) == 3
  })
}
