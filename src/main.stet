// The command: reads its options and the record, and prints the report.
import cli
import io
import system
import ./chance
import ./heights { Height }
import ./odds { Count }
import ./record
import ./report
import ./target { Target }

type Years = Int where it >= 1

// Gives the exact odds that past yearly high waters will be exceeded, and the lowest of them that
// meets a risk target. FILE has a line such as 1990,3.42 for each year, and - is standard input.
data Options {
  file: cli.FileOrDash,
  years: Years = 20,    // how many years to look ahead
  risk: Text = "10%",   // the largest acceptable risk over all those years, such as 2.5% or 1/40
  allow: Count = 0,     // how many exceedances in those years are acceptable
  height: List<Text>,   // a height of your own to give the odds for, such as 3.42
  exact: Bool,          // show the odds as exact fractions
  brief: Bool,          // print each answer on one line, in place of the report
  missing: List<Text>,  // a reading that marks a missing year, such as -999
}

Options is cli.Cli {
  file as "FILE", risk as "--risk CHANCE", height as "--height H", missing as "--missing MARK"
}

fn Options.target(self) -> Target {
  claim succeeds
    == (@allow < @years and chance.parse(@risk) is some(limit) and limit.is_uncertain())
  claim if succeeds {
    result.years == @years and result.allowed == @allow and chance.parse(@risk) == result.risk
  }

  risk = chance.parse(@risk)
    else fail cli.invalid("highwater", "--risk has to be a chance, such as 10% or 1/10")
  if risk.is_impossible() or risk.is_certain() {
    fail cli.invalid("highwater", "--risk has to be above 0% and below 100%")
  }

  if @allow >= @years {
    fail cli.invalid("highwater", "--allow has to be less than --years")
  }

  Target { years: @years, allowed: @allow, risk }
}

fn Options.heights(self) -> List<Height> {
  claim succeeds == (heights.parse(@height) is not none)
  claim if succeeds { heights.parse(@height) == result }

  heights.parse(@height)
    else fail cli.invalid("highwater", "--height has to be a number, such as 3.42")
}

// Names the file at the start of a message, as an io.Error does. Standard input has no name.
fn Options.file_label(self) -> Text {
  path = @file.path() else return ""
  "{quoted_line(path.display())}: "
}

fn report_error(exit_code: u8, message: Str) -> u8 {
  io.report(exit_code, "highwater: {system.unquoted_line(message)}")
}

fn help_text(request: cli.Error) -> Text { request.help.map(line => "{line}\n").join("") }

// Returns the exit code. `name` is what a message calls the text.
fn print(text: Str, name: Str) -> u8 {
  io.write_stdout(text) catch e { return report_error(3, "the {name} is incomplete: {e}") }
  0
}

fn main() -> u8 {
  // What's printed is the help that was asked for, or else the whole report or brief answer for the
  // input and the options that were read.
  claim before io.write_stdout(printed) {
    (any cli.read<Options>(_, _, _, _, _) failed request {
      request.reason == :help and printed == help_text(request)
    })
      or any cli.read<Options>(_, _, _, _, _) returned given {
        any io.Reader.read_all(_, _) returned contents {
          record.parse(system.decode_file_name(contents), given.missing) returns parsed
            and given.target() returns wanted
            and given.heights() returns asked
            and printed
              == if given.brief {
                report.write_brief(
                  parsed,
                  wanted,
                  asked,
                  if given.exact { :fraction } else { :percent },
                )
              } else {
                report.write(parsed, wanted, asked, if given.exact { :fraction } else { :percent })
              }
        }
      }
  }

  // A wrong height is refused before the record is opened.
  claim before io.reader_or_stdin(_) { Options.heights returned _ }

  // The exit code says whether the output was written.
  claim (result == 0) == (io.write_stdout returned _)
  claim (result == 3) == (io.write_stdout failed _)

  // Nothing is printed in another way, whose failure main wouldn't see. The library only prints
  // help.
  claim never uses Stdout except [cli.read, cli.report, io.write_stdout]
  claim before cli.read<Options>(_, _, _, _, prints_help) { not prints_help }
  claim before cli.report(refusal) { refusal.reason != :help }

  // There's output unless the options or the record are refused, or the file can't be read.
  claim io.write_stdout called
    or cli.report called
    or io.reader_or_stdin failed _
    or io.Reader.read_all failed _
    or record.parse failed _

  options = cli.read<Options>("highwater", prints_help: false) catch e {
    return if e.reason == :help { print(help_text(e), "help") } else { cli.report(e) }
  }

  goal = options.target() catch e { return cli.report(e) }
  own_heights = options.heights() catch e { return cli.report(e) }
  input = io.reader_or_stdin(options.file.path()).read_all() catch e {
    return report_error(2, "{e}")
  }

  // The marks have their bytes escaped in this same way if they aren't UTF-8. It's one to one, so a
  // reading and a mark are the same text just if they're the same bytes.
  history = record.parse(system.decode_file_name(input), options.missing) catch e {
    return report_error(1, options.file_label() + e.message())
  }

  notation: report.Notation = if options.exact { :fraction } else { :percent }
  text = if options.brief {
    report.write_brief(history, goal, own_heights, notation)
  } else {
    report.write(history, goal, own_heights, notation)
  }

  print(text, "report")
}
