// The command with --brief.
import shlex
import server/scenarios { CommandResult, run_command }
import ./helpers { SmallReading, SmallReadings, record_line, record_text }
import ./main { check_brief, with_tool }
import ./model
import ./wording { brief_warning, height_warning, untested_note }

const harbour: [u8] = embed "../examples/harbour.csv"
const harbour_left_out = " Left out: 2 missing years (1998, 2013)."

// What a file has for one year.
type Entry = reading(SmallReading) | marked | commented_out | no_line
type Entries = List<Entry> where it.size <= 12

// The year before the first entry's has a reading, since a record needs one.
fn file_of(entries: [Entry]) -> Text {
  var text = record_line(-1, "3")
  for index, entry in entries {
    match entry {
      :reading(reading) => text.add(record_line(index, "{reading}"))
      :marked => text.add(record_line(index, "-999"))
      :commented_out => text.add("#REF!,9\n")
      :no_line => {}
    }
  }

  text
}

test "a brief answer gives the lowest level that meets the target" with scenarios {
  check_brief(
    harbour,
    "--years 5 --risk 30%",
    "Lowest level that meets the target: 4.13, risk 23.72%.{harbour_left_out}",
  )
  check_brief(
    "year,level\n1990,3450\n1991,3612\n1992,-999\n1993,3388\n1994,3905\n1995,NA\n1996,3301\n"
      + "1997,3575\n1998,3420\n1999,3499\n2000,3350\n",
    "--years 1 --risk 20% --missing -999",
    "Lowest level that meets the target: 3612, risk 20.00%. Left out: 2 missing years (1992, 1995).",
  )
}

test "a brief answer gives the length that a short record needs" with scenarios {
  check_brief(harbour, "", "TOO SHORT: 35 readings, needs 180.{harbour_left_out}")
  check_brief("1990,3.4", "--risk 1%", "TOO SHORT: 1 reading, needs 1,980.{untested_note}")
  check_brief(
    "2001,3\n2002,9\n2003,9\n2004,7\n",
    "--years 1 --risk 1/5",
    "TOO SHORT: 4 readings, needs 9, or 4 with no tie for the highest.{untested_note}",
  )
}

test "each height gets a brief line, in the report's order and spelling" with scenarios {
  check_brief(
    harbour,
    "--allow 2 --height 4.50 --height 4.2 --height ' 4.00' --height 4.5 --height 4.28",
    """
      Lowest level that meets the target: 4.28, risk 4.35%.{harbour_left_out}
      Height 4.50: MEETS, risk 0.00-4.35%.
      Height 4.2: CAN'T TELL, risk 4.34-13.12%.
      Height 4.00: MISSES, risk 13.11-24.82%.
      Height 4.28: MEETS, risk 4.35%.
      """,
  )
}

test "a brief answer gives both lengths for a tied highest level, and its range" with scenarios {
  check_brief(
    "year,level\n2001,3.9\n2002,3.2\n2003,3.5\n2004,3.1\n2005,3.90\n2006,3.4\n2007,3.3\n"
      + "2008,3.7\n2009,3.0\n2010,3.6\n2011,3.25\n2012,3.45\n",
    "--risk 1% --height 3.90",
    """
      TOO SHORT: 12 readings, needs 3,971, or 1,980 with no tie for the highest.
      Height 3.90: MISSES, risk 62.50-86.70%.
      """,
  )
}

test "--exact and ties reach a brief answer" with scenarios {
  check_brief(
    "year,level\n2010,3.40\n2011,3.1\n2012,3.9\n2013,3.4\n2014,3.2\n2015,3.0\n2016,3.4\n"
      + "2017,2.9\n2018,3.3\n",
    "--years 1 --risk 2/5 --exact --height 4 --height 3.35",
    """
      Lowest level that meets the target: 3.40, risk 1/5 to 2/5.
      Height 4: MEETS, risk 0 to 1/10.
      Height 3.35: CAN'T TELL, risk 2/5 to 1/2.
      """,
  )
}

test "a brief line is never wrapped" with scenarios {
  whole = "641324061051775044689020"
  check_brief(
    harbour,
    "--exact --years 100 --allow 30 --risk 50% --height 3.55",
    "Lowest level that meets the target: 3.57, risk 310027829495745434230307/{whole}."
      + "{harbour_left_out}\nHeight 3.55: MISSES, risk 389156463856331994761907/{whole} to "
      + "460627488440087597822707/{whole}.",
  )
}

test "every brief line warns, just when the trend test fails" with scenarios {
  (options, answer) = each(
    ("--risk 1/4", "Lowest level that meets the target: 5, risk 16.67%."),
    ("--risk 1/5 --exact", "Lowest level that meets the target: 5, risk 1/6."),
    ("--risk 1/7", "TOO SHORT: 5 readings, needs 6."),
  )
  with_tool(() => {
    arguments = "- --brief --years 1 {options} --height 9 --height 0"
    steady = run_command(arguments, "2001,2\n2002,1\n2003,3\n2004,5\n2005,4\n").stdout
      .lines()
      .map(line => "{line}")
    expect steady.size == 3 and steady[0] == answer
    expect not steady.any(line => line.contains("WARNING"))

    expect run_command(arguments, "2001,1\n2002,2\n2003,3\n2004,5\n2005,4\n") == CommandResult {
      stdout: "{answer}{brief_warning}\n{steady[1]}{height_warning}\n{steady[2]}{height_warning}\n",
    }
  })
}

test "a brief answer warns at a p-value of 5%, and not just over it" with scenarios {
  (readings, is_rising) = each(("1 1 1 2 2 2", true), ("4 1 1 2 3 1 3 2 3 4 4 2 4", false))
  input = record_text(readings.words().list())
  with_tool(() => {
    expect run_command("- --brief", input).stdout.ends_with("{brief_warning}\n") == is_rising
  })
}

test "every brief line says that the trend couldn't be tested" with scenarios {
  check_brief(
    "1990,3.1\n1991,3.5\n1992,3.9\n",
    "--years 1 --risk 25% --height 4",
    """
      Lowest level that meets the target: 3.9, risk 25.00%.{untested_note}
      Height 4: MEETS, risk 0.00-25.00%.{untested_note}
      """,
  )
}

test "a brief answer's note comes before the years left out and the marks" with scenarios {
  check_brief(
    "1990,3.1\n1991,3.5\n1992,\u{2013}\n1993,3.9\n",
    "--years 1 --risk 25% --height 4 --height 3.5 --missing \u{2013} --missing -999",
    "Lowest level that meets the target: 3.9, risk 25.00%.{untested_note} "
      + `Left out: 1 missing year (1992). No year has the --missing mark "-999".`
      + "\nHeight 4: MEETS, risk 0.00-25.00%.{untested_note}"
      + "\nHeight 3.5: MISSES, risk 50.00%.{untested_note}",
  )
}

test "every brief line has a warning or a note just when the report does" (readings: SmallReadings)
    with scenarios {
  input = file_of(readings.map(reading => Entry.reading(reading)))
  arguments = "- --years 1 --risk 25%"
  with_tool(() => {
    full = run_command(arguments, input).stdout
    brief = run_command("{arguments} --brief --height 2 --height 9", input).stdout
    expect brief.lines().size == 3
    for line in brief.lines() {
      expect line.count("WARNING:") == full.count("WARNING:")
      expect line.count("Note:") == full.count("Note:")
    }
  })
}

test "a brief answer shows that a flood was lost to a spreadsheet's error" with scenarios {
  check_brief(
    harbour.replace("2007,4.28", "#REF!,4.28"),
    "--years 5 --risk 30%",
    "Lowest level that meets the target: 3.96, risk 24.29%. "
      + "Left out: 3 missing years (1998, 2007, 2013).",
  )
}

test "a last year that's lost to a spreadsheet's error just shortens the record" with scenarios {
  check_brief(
    "year,level\n1990,3.4\n1991,3.9\n1992,3.1\n1993,3.6\n#REF!,4.28\n",
    "--years 1 --risk 20% --height 4",
    """
      Lowest level that meets the target: 3.9, risk 20.00%.
      Height 4: MEETS, risk 0.00-20.00%.
      """,
  )
}

test "a brief answer names the years left out between the first and the last allowed"
    with scenarios {
  check_brief(
    "9999,3.2\n1000,3.4\n+1001,3.9\n1002,3.1\n",
    "--years 1 --risk 20%",
    "Lowest level that meets the target: 3.9, risk 20.00%. "
      + "Left out: 8,996 missing years (1003 to 9998).",
  )
}

test "the years left out follow a brief answer's warning, and come before its marks"
    with scenarios {
  check_brief(
    "2010,3.1\n2011,3.2\n2013,3.3\n2014,3.4\n2015,3.5\n2016,\n",
    "--height 4 --missing 9999",
    "TOO SHORT: 5 readings, needs 180.{brief_warning} Left out: 2 missing years (2012, 2016). "
      + `No year has the --missing mark "9999".`
      + "\nHeight 4: CAN'T TELL, risk 0.00-80.00%.{height_warning}",
  )
}

test "a brief answer's first line names the same missing years as the report" (entries: Entries)
    with scenarios {
  last_named = entries.find_last_where(entry => entry is :reading(_) | :marked) else -1
  is_missing = entries[..last_named + 1].map(entry => entry is not :reading(_))
  sentence = model.left_out(is_missing, helpers.first_year)
  arguments = "- --years 1 --risk 25% --height 4 --missing -999"
  with_tool(() => {
    (section, _) = run_command(arguments, file_of(entries)).stdout.cut_text("\nODDS\n")
    brief = run_command("{arguments} --brief", file_of(entries)).stdout
    for printed in [section.replace("\n", " "), brief.lines()[0]] {
      expect printed.contains(sentence)
    }

    for printed in [section, brief] {
      expect printed.count("Left") == if sentence.is_empty() { 0 } else { 1 }
    }
  })
}

test "a brief answer names a mistyped mark, on its first line" with scenarios {
  check_brief(
    "1990,3.4\n1991,9999\n1992,3.1\n1993,3.6\n1994,-999\n",
    "--years 1 --risk 20% --missing 999 --missing -999 --height 4",
    "Lowest level that meets the target: 9999, risk 20.00%. Left out: 1 missing year (1994). "
      + `No year has the --missing mark "999".`
      + "\nHeight 4: CAN'T TELL, risk 20.00-40.00%.",
  )
}

test "no line break in an option can split a brief line" with scenarios {
  check_brief(
    "2001,1\n2002,2\n2003,3\n2004,4\n",
    shlex.join(["--missing", "a\nb\r\u{2028}c", "--missing", "NA", "--height", "\n4\r\n"]),
    "TOO SHORT: 4 readings, needs 180.{brief_warning} "
      + `No year has the --missing mark "a\x0ab\x0d\xe2\x80\xa8c". `
      + `No year has the --missing mark "NA".`
      + "\nHeight 4: MISSES, risk 83.33%.{height_warning}",
  )
}

test "--brief changes no error" with scenarios {
  (arguments, input, exit_code, message) = each(
    ("-", "year,level\n1990,3450\n1991,3612\n1992,-999\n1993,33B8\n1994,3905\n", 1, "line 5"),
    ("-", "level,year\n3450,1990\n", 1, "the year has to come first"),
    ("-", "", 1, "no readings"),
    ("x", "", 2, "no such file"),
    ("pier.csv --allow 20", "", 2, "--allow"),
    ("pier.csv --height 4,10", "", 2, "--height"),
  )
  with_tool(() => {
    run = run_command("{arguments} --brief", input)
    expect run.exit_code == exit_code and run.stdout == "" and run.stderr.contains(message)
    expect run == run_command(arguments, input)
  })
}
