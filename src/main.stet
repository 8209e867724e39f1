// conform [--rate RATE] [--by-reel] EDL LOG...
//
// Reads the files, and turns the verdicts into a report and an exit code.
must only panic explicitly

import cli
import io
import system
import ./camera_log { CameraLog }
import ./cmx
import ./conform { Verdict, has_all_footage }
import ./edit_list { EditList, lists }
import ./notation
import ./report
import ./text_file { Mistake }
import ./timecode { Rate }
import ./timeline { Timeline }

const exit_missing_footage: u8 = 1
const exit_bad_input: u8 = 2
const exit_lost_output: u8 = 3

// Checks an edit decision list against camera logs, and reports the footage that each edit lacks.
// Exits with 0 if nothing is missing, 1 if something is, and 2 if the input can't be checked.
data Options {
  rate: Text?,    // the list's rate, such as 24 or 29.97df, which a CMX list needs
  by_reel: Bool,  // list what's missing reel by reel, and not edit by edit
  // CMX 3600, or a line like "rate 24" and rows of EDIT REEL IN OUT [dissolve FRAMES]
  list: cli.File,
  logs: LogFiles,  // a rate line, then rows of REEL IN OUT
}

type LogFiles = List<cli.File> where it.size > 0

Options is cli.Cli { rate as "--rate RATE", list as "EDL", logs as "LOG" }

fn Options.grouping(self) -> report.Grouping {
  if @by_reel { :by_reel } else { :by_edit }
}

type BadInput { message: Text }

fn read_file<T: Owned>(file: cli.File, parse: fn(Str) -> T fails Mistake) -> T {
  bytes = io.read(file.path()) catch e { fail BadInput { message: "{e.unquoted()}" } }
  parse(text_file.decode(bytes)) catch mistake {
    place = if mistake.line is some(line) { ":{line}" } else { "" }
    fail BadInput { message: "{file.text()}{place}: {mistake.message}" }
  }
}

spec fn describes(text: Str, played: Timeline) -> Bool {
  if cmx.is_cmx(text) { return cmx.describes(text, played) }
  any list: EditList {
    lists(text, list.rate, list.edits) and list.is_played_by(played)
  }
}

fn read_list(text: Str, given: Rate?) -> Timeline {
  claim if succeeds { describes(text, result) }
  claim if succeeds and given is some(rate) { result.rate == rate }

  if cmx.is_cmx(text) {
    rate = given
      else fail Mistake { line: none, message: "a CMX list needs a rate, as in --rate 24" }
    return cmx.parse(text, rate)
  }

  list = edit_list.parse(text)
  if given is some(rate) and rate != list.rate {
    message = "the list is at {list.rate.title}, but --rate is {rate.title}"
    fail Mistake { line: none, message }
  }

  list.timeline()
}

fn given_rate(options: Options) -> Rate? {
  title = try options.rate
  notation.read_rate(title) catch problem { fail BadInput { message: "--rate: {problem.message}" } }
}

// Reads the list, and every log, from the files that the command line names.
fn read_files(options: Options) -> (Timeline, List<CameraLog>) {
  claim if succeeds {
    any io.read(path, _) returned bytes {
      path == options.list.path() and bytes.utf8() is some(text) and describes(text, result.0)
    }
  }

  claim if succeeds {
    result.1.size == options.logs.size and every at, file in options.logs {
      any io.read(path, _) returned bytes {
        path == file.path() and bytes.utf8() is some(text) and result.1[at].is_written_in(text)
      }
    }
  }

  claim if succeeds and options.rate is some(title) { title == result.0.rate.title }

  // A list or a log with a zero byte in it is always refused.
  claim if succeeds {
    every io.read(_, _) returned bytes { not bytes.has(0) }
  }

  given = given_rate(options)
  list = read_file(options.list, text => read_list(text, given))
  var logs = List<CameraLog>()
  for file in options.logs { logs.push(read_file(file, text => camera_log.parse(text))) }
  (list, logs)
}

fn check_files(options: Options) -> (Timeline, List<Verdict>) {
  (list, logs) = read_files(options)
  verdicts = conform.check(list, logs) catch wrong {
    rates = "is logged at {logs[wrong.log].rate.title}, but the list is at {list.rate.title}"
    fail BadInput { message: "{options.logs[wrong.log].text()}: reel {wrong.reel} {rates}" }
  }

  (list, verdicts)
}

fn run(options: Options) -> u8 {
  claim never uses files except [files.read]
  claim never uses programs

  // 0 and OK mean that nothing is missing from what the files say, and 1 that something is.
  claim if result <= 1 {
    any read_files(given) returned inputs {
      given == options and (result == 0) == has_all_footage(inputs.0, inputs.1)
    }
  }

  claim if result <= 1 {
    io.printed() is some(out) and out.starts_with("OK") == (result == 0)
  }

  // What's printed is the whole report on those files.
  claim if result <= 1 {
    any read_files(_) returned inputs {
      conform.check(inputs.0, inputs.1) returns verdicts
        and io.printed() == report.write(inputs.0, verdicts, options.grouping())
    }
  }

  // Any other code has its cause, and input that's refused gets no report.
  claim result <= 1
    or (result == 2 and check_files failed _ and io.printed() == "")
    or (result == 3 and io.write_stdout failed _)

  (list, verdicts) = check_files(options) catch e {
    return io.report(exit_bad_input, "conform: {system.unquoted_line(e.message)}")
  }

  io.write_stdout(report.write(list, verdicts, options.grouping())) catch e {
    return io.report(exit_lost_output, "conform: the report is incomplete: {e}")
  }

  if verdicts.all(verdict => verdict.passes()) { 0 } else { exit_missing_footage }
}

fn main() -> u8 {
  // Unless the command line is refused, the exit code and the output are those of `run`.
  claim cli.read<Options> called
  claim never uses Stdout except [cli.read, cli.report, run]
  claim after cli.read<Options>(_, _, _, _, _) returned options {
    any run(given) returned code { given == options and result == code }
  }

  options = cli.read<Options>("conform") catch e { return cli.report(e) }
  run(options)
}
