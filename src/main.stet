// conform EDL LOG...
//
// Reads the files, and turns the verdicts into a report and an exit code.
import cli
import io
import system
import ./camera_log { CameraLog }
import ./conform { Verdict }
import ./edit_list { EditList }
import ./report
import ./rows { Mistake }

const exit_missing_footage: u8 = 1
const exit_bad_input: u8 = 2
const exit_lost_output: u8 = 3

// Checks an edit decision list against camera logs, and reports the footage that each edit lacks.
// Exits with 0 if nothing is missing, 1 if something is, and 2 if the input can't be checked.
data Options {
  list: cli.File,  // "rate 29.97df" or the like, then rows of EDIT REEL IN OUT [dissolve FRAMES]
  logs: LogFiles,  // a rate line, then rows of REEL IN OUT
}

type LogFiles = List<cli.File> where it.size > 0

Options is cli.Cli { list as "EDL", logs as "LOG" }

type BadInput { message: Text }

fn read_file<T: Owned>(file: cli.File, parse: fn(Str) -> T fails Mistake) -> T {
  text = io.read_text(file.path()) catch e { fail BadInput { message: "{e.unquoted()}" } }
  parse(text) catch mistake {
    place = if mistake.line is some(line) { ":{line}" } else { "" }
    fail BadInput { message: "{file.text()}{place}: {mistake.message}" }
  }
}

fn check_files(options: Options) -> (EditList, List<Verdict>) {
  list = read_file(options.list, text => edit_list.parse(text))
  var logs = List<CameraLog>()
  for file in options.logs { logs.push(read_file(file, text => camera_log.parse(text))) }

  verdicts = conform.check(list, logs) catch wrong {
    rates = "is logged at {logs[wrong.log].rate.title}, but the list is at {list.rate.title}"
    fail BadInput { message: "{options.logs[wrong.log].text()}: reel {wrong.reel} {rates}" }
  }

  (list, verdicts)
}

fn main() -> u8 {
  options = cli.read<Options>("conform") catch e { return cli.report(e) }
  (list, verdicts) = check_files(options) catch e {
    return io.report(exit_bad_input, "conform: {system.unquoted_line(e.message)}")
  }

  io.write_stdout(report.write(list, verdicts)) catch e {
    return io.report(exit_lost_output, "conform: the report is incomplete: {e}")
  }

  if verdicts.all(verdict => verdict.passes()) { 0 } else { exit_missing_footage }
}
