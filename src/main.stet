// The command: reads its options and the record, and prints the report.
import cli
import io
import system
import ./record
import ./report

type Years = Int where it >= 1

// Gives the exact odds that past yearly high waters will be exceeded. FILE has a line such as
// 1990,3.42 for each year, and - is standard input.
data Options {
  file: cli.FileOrDash,
  years: Years = 20,    // how many years to look ahead
  exact: Bool,          // show the odds as exact fractions
  missing: List<Text>,  // a reading that marks a missing year, such as -999
}

Options is cli.Cli { file as "FILE", missing as "--missing MARK" }

fn report_error(exit_code: u8, message: Str) -> u8 {
  io.report(exit_code, "highwater: {system.unquoted_line(message)}")
}

fn main() -> u8 {
  options = cli.read<Options>("highwater") catch e { return cli.report(e) }
  input = io.reader_or_stdin(options.file.path()).read_all() catch e {
    return report_error(2, "{e}")
  }

  // Only a header or a comment can hold anything but ASCII, so their encoding doesn't matter.
  history = record.parse(input.utf8_lossy(), options.missing) catch e {
    return report_error(1, e.message())
  }

  notation: report.Notation = if options.exact { :fraction } else { :percent }
  io.write_stdout(report.write(history, options.years, notation)) catch e {
    return report_error(3, "the report is incomplete: {e}")
  }

  0
}
