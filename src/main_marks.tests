// The command on records with missing years, and with --missing marks.
import shlex
import system
import server/scenarios { CommandResult, run_command }
import ./main { check_brief, with_tool }
import ./wording { untested_note }

test "the report names the years that were left out" with scenarios {
  with_tool(() => {
    expect run_command("pier.csv --missing -999").stdout
      .starts_with("RECORD\n2 readings, 1990 to 1994. Left out: 3 missing years (1991 to 1993).\n")
    expect run_command("-", input: "1990,1").stdout.starts_with("RECORD\n1 reading, 1990.\n")
  })
}

test "missing years change nothing but the account of the record" with scenarios {
  with_tool(() => {
    full = run_command("-", input: "2001,2\n2002,5\n2003,5\n2004,6\n2005,8").stdout
    lines = "2001,2\n2002,\n2003,5\n2007,5\n2008,99\n2009,6\n2050,8\n2051,NA"
    gappy = run_command("- --missing 99", input: lines).stdout
    expect full.contains("\nODDS\n")
    expect full.cut_text("\nODDS\n").1 == gappy.cut_text("\nODDS\n").1
  })
}

// Checks the paragraph under RECORD, and that the rest is as it would be with just `options`.
fn check_marks(input: Str, options: Str, marks: Str, paragraph: Str) {
  (_, rest) = run_command("- {options}", input).stdout.cut_text("\nODDS\n")
  expect run_command("- {options} {marks}", input)
    == CommandResult { stdout: "RECORD\n{paragraph}\n\nODDS\n{rest else ""}" }
}

test "the report names a mistyped mark" with scenarios {
  with_tool(
    () => check_marks(
      "1990,3.4\n1991,9999\n1992,3.1\n1993,3.6\n",
      "--years 1 --risk 20%",
      "--missing 999",
      `4 readings, 1990 to 1993. No year has the --missing mark "999".`,
    )
  )
}

test "unmatched marks come last, in order, once each and without their padding" with scenarios {
  with_tool(
    () => check_marks(
      "year,level\n1990,3.4\n1991,-999.0\n1992,3.1\n1993,3.6\n1995,3.2\n",
      "--years 2 --risk 40% --missing -999",
      "--missing ' 9999 ' --missing -99,99 --missing 9999",
      """
        4 readings, 1990 to 1995. Left out: 2 missing years (1991, 1994). No year has the
        --missing mark "9999". No year has the --missing mark "-99,99".
        """,
    )
  )
}

test "a mark is matched by a year that would be missing anyway" with scenarios {
  with_tool(
    () => check_marks(
      "1990,3.4\n1991,NA\n1992,3.1\n1993,lost\n1994,3.6\n1995,",
      "--years 1 --risk 1/4 --missing ' lost'",
      "--missing NA",
      "3 readings, 1990 to 1995. Left out: 3 missing years (1991, 1993, 1995).",
    )
  )
}

test "a mark isn't matched by a header or a comment" with scenarios {
  with_tool(
    () => check_marks(
      "year,level\n# 1989,-99\n1990,3.1\n1991,3.2\n1992,3.3\n1993,3.4\n",
      "",
      "--missing -99 --missing level",
      """
        4 readings, 1990 to 1993. No year has the --missing mark "-99". No year has the
        --missing mark "level".
        """,
    )
  )
}

// Readings and marks that are easily taken for one another. `number` is the value of any that has
// one, and `is_sound` says whether a year may have it when no mark names it.
table Spelling      | written: Str | number: Int? | is_sound: Bool {
  low               | "-999"       | -999         | true
  low_with_point    | "-999.0"     | -999         | true
  low_with_exponent | "-9.99e2"    | -999         | true
  high              | "999"        | 999          | true
  empty             | ""           | none         | true
  upper_na          | "NA"         | none         | true
  lower_na          | "na"         | none         | true
  level             | "level"      | none         | false
  one_space         | "no data"    | none         | false
  two_spaces        | "no  data"   | none         | false
  tab               | "no\tdata"   | none         | false
}

fn Spelling.matches(self, other: Spelling) -> Bool {
  self == other or (@number is not none and @number == other.number)
}

type Spellings = List<Spelling> where it.size <= 8

test "the report names just the marks that match no year" (cells: Spellings, marks: Spellings)
    with scenarios {
  readings = cells.filter(cell => cell.is_sound or marks.has(cell))
  var input = "year,level\n# 1899,999\n,\n1900,1\n"
  for index, reading in readings { input.add("{1902 + index}, {reading.written}\n") }

  var arguments = "-", expected = ""
  for index, mark in marks {
    padding = " ".repeat(index % 3)
    arguments.add(" " + shlex.join(["--missing={padding}{mark.written}{padding}"]))
    if not marks[..index].has(mark) and not readings.any(reading => mark.matches(reading)) {
      expected.add("No year has the --missing mark \"{mark.written}\". ")
    }
  }

  with_tool(() => {
    run = run_command(arguments, input)
    expect run.exit_code == 0

    (section, _) = run.stdout.cut_text("\nODDS\n")
    expect section.lines().all(line => line.size <= 88)
    expect section.replace("\n", " ").cut_text(". ").1 is some(rest)
      and (if rest.starts_with("Left out") { rest.cut_text("). ").1 } else { rest }) == expected
  })
}

// The option for a mark with these bytes, which needn't be UTF-8.
fn missing_option(mark: [u8]) -> Text { shlex.join(["--missing={system.decode_file_name(mark)}"]) }

const en_dash_on_windows: [u8] = [0x96]

test "a mark matches the same bytes in a record that isn't UTF-8" with scenarios {
  check_brief(
    concat(["1990,3.4\n1991,", en_dash_on_windows, "\n1992,3.1\n1993,3.6\n"]),
    "--years 1 --risk 25% {missing_option(en_dash_on_windows)}",
    "Lowest level that meets the target: 3.6, risk 25.00%.{untested_note} "
      + "Left out: 1 missing year (1991).",
  )
}

test "the mark U+FFFD doesn't match a byte that isn't UTF-8" with scenarios {
  with_tool(() => {
    run = run_command("- --missing \u{fffd}", concat(["1990,3.4\n1994,", [0xbd], "\n"]))
    expect run.exit_code == 1 and run.stdout == ""
    expect run.stderr.starts_with("highwater: line 2: the reading isn't a number")
  })
}

// Bytes that a decoder may confuse, or join to those beside them. U+10FE96 is the escape for 0x96.
const byte_pieces: List<List<u8>> = [
  [0x96],
  [0xbd],
  [0xe9],
  [0xe2, 0x80],
  [0x93],
  [0xf4, 0x8f, 0xba],
  copy "\u{fffd}".bytes,
  copy "\u{2013}".bytes,
  copy "\u{e9}".bytes,
  copy "\u{10fe96}".bytes,
  copy "\u{feff}".bytes,
  copy "x".bytes,
]

type Piece = Int where 0 <= it < byte_pieces.size
type Pieces = List<Piece> where 1 <= it.size <= 3

fn check_match(reading: [u8], mark: [u8]) {
  for quote in ["", "\""] {
    input = concat(["1990,3.4\n1991,{quote} ", reading, "{quote}\r\n"])
    run = run_command("- --brief {missing_option(mark)}", input)
    if reading == mark {
      expect run.exit_code == 0 and run.stdout.ends_with(" Left out: 1 missing year (1991).\n")
    } else {
      expect run.exit_code == 1 and run.stderr.contains("line 2: the reading isn't a number")
    }
  }
}

test "a reading that isn't a number matches a mark just if they're the same bytes" (
  first: Pieces,
  second: Pieces,
) with scenarios {
  reading = first.flat_map(piece => byte_pieces[piece])
  with_tool(() => {
    check_match(reading, reading)
    check_match(reading, second.flat_map(piece => byte_pieces[piece]))
  })
}

test "no encoding is guessed or converted to match a mark" with scenarios {
  with_tool(() => {
    for reading in byte_pieces {
      for mark in byte_pieces { check_match(reading, mark) }
    }
  })
}
