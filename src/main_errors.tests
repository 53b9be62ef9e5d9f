// The command on records that it refuses, or can't read.
import shlex
import server/scenarios { CommandResult, run_command, write_file }
import ./main { with_tool }
import ./record

test "a record that's damaged or can't be read gives no report" with scenarios {
  with_tool(() => {
    expect run_command("-", input: "1990,1\n1990,2") == CommandResult {
      exit_code: 1,
      stderr: "highwater: line 2: this year is already in the record\n",
    }

    damaged = run_command("- --missing -999", input: "1990,3.4\n1991,-999x\n1992,3.1\n")
    expect damaged.exit_code == 1 and damaged.stdout == ""
    expect damaged.stderr.starts_with("highwater: line 2: the reading isn't a number")

    expect run_command("-", input: "")
      == CommandResult { exit_code: 1, stderr: "highwater: the record has no readings\n" }
    expect run_command("x")
      == CommandResult { exit_code: 2, stderr: "highwater: \"x\": no such file or folder\n" }
  })
}

test "an error in a record names its file" with scenarios {
  with_tool(() => {
    write_file("gauges/north.csv", "year,level\n1990,3.4\n1991,3.x\n")
    expect run_command("gauges/north.csv --brief") == CommandResult {
      exit_code: 1,
      stderr: "highwater: \"gauges/north.csv\": line 3: the reading isn't a number, such as 3.42 "
        + "(leave it empty if it's missing)\n",
    }
  })
}

test "a repeated year or a lack of readings is found however the cells are spelled" with scenarios {
  (options, text, message) = each(
    (
      "",
      "year,level\n1990,3.4\n1991,3.1\n01990,NA\n",
      "line 4: this year is already in the record",
    ),
    ("--missing -999", "year,level\n1990,NA\n1991,-999.0\n", "the record has no readings"),
  )
  with_tool(() => {
    write_file("record.csv", text)
    expect run_command("record.csv {options}")
      == CommandResult { exit_code: 1, stderr: "highwater: \"record.csv\": {message}\n" }
  })
}

// A new kind of mistake won't compile until it has a record here.
table record_with(mistake: record.Mistake) -> Str {
  :not_two_cells    => "1990,3,4"
  :bad_year         => "96,3.4"
  :bad_reading      => "1990,3.x"
  :year_second      => "level,year\n3450,1990"
  :repeated_year    => "1990,1\n1990,2"
  :break_in_comment => "# new gauge\r1990,3.1"
}

test "every refused record is named as a missing file is, and standard input isn't" with scenarios {
  name = each("north", "north quay.csv", "a\"b\\c", "two\nlines", "\u{e9}", "\u{10fe96}")
  path = shlex.join(["{each("", "./", "gauges/./")}{name}"])
  with_tool(() => {
    start = run_command(path).stderr.trim_suffix("no such file or folder\n")
    expect start.starts_with("highwater: \"") and start.ends_with("\": ")

    for text in ["", "1990,NA"] + record.Mistake.all.map(mistake => record_with(mistake)) {
      message = run_command("-", text).stderr.trim_prefix("highwater: ")
      expect message.starts_with("line ") or message == "the record has no readings\n"

      write_file(name, text)
      write_file("gauges/{name}", text)
      expect run_command(path) == CommandResult { exit_code: 1, stderr: start + message }
    }
  })
}

test "a number that isn't a calendar year is refused as a year" with scenarios {
  (options, input, line_number) = each(
    (
      "--years 1 --risk 25%",
      "year,level\n96,3.1\n97,3.2\n98,3.3\n99,3.4\n00,3.5\n01,3.6\n02,3.7\n03,3.8\n",
      2,
    ),
    ("--brief --years 1 --risk 1/6", "0,1\n1990,0.62\n1991,0.71\n1992,0.55\n1993,0.68\n", 1),
    ("", "199001,3.42\n199002,3.17\n", 1),
    ("--years 1 --risk 25%", "1990,3.4\n1991,3.1\n10000,NA\n1992,3.6\n", 3),
  )
  message = "the year isn't a whole number from 1000 to 9999"
  with_tool(() => {
    expect run_command("- {options}", input)
      == CommandResult { exit_code: 1, stderr: "highwater: line {line_number}: {message}\n" }
  })
}

test "a record whose header puts the year second is refused" with scenarios {
  message = "the year has to come first, as in 1990,3.42\n"
  with_tool(() => {
    swapped = "level,year\n3450,1990\n3612,1991\n3388,1992\n3905,1993\n"
    expect run_command("- --years 1 --risk 25%", input: swapped)
      == CommandResult { exit_code: 1, stderr: "highwater: line 1: {message}" }

    untidy = "# north quay\r\n\r\n\"Level (mm)\", YEAR \r\n3450,1990\r\n3612,1991\r\n"
    expect run_command("-", input: untidy)
      == CommandResult { exit_code: 1, stderr: "highwater: line 3: {message}" }
  })
}

test "a header that only mentions the year in its second cell is skipped" with scenarios {
  with_tool(() => {
    lines = "1990,3450\n1991,3612\n1992,3388\n1993,3905\n"
    run = run_command("- --years 1 --risk 25%", input: "year,highest of the year\n{lines}")
    expect run == run_command("- --years 1 --risk 25%", input: lines)
    expect run.stdout.ends_with("meets the target is 3905. Its risk is 20.00% (1/5).\n")
  })
}
