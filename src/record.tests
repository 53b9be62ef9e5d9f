fn parsed(text: Str, missing_marks: [Text] = []) -> Text {
  parse(text, missing_marks).readings.map(reading => "{reading.year}={reading.written}").join(" ")
}

test "readings are put in order of year, and keep their spelling" {
  expect parsed("1992,3.10\n1990,-0.5\n1991,4") == "1990=-0.5 1991=4 1992=3.10"
}

test "a header, comments, blank rows, quotes and a spreadsheet's line endings are accepted" {
  text = "\u{feff}# The \"old\" pier, in metres\r\nYear,Level (m)\r\n\r\n,\r\n\"1990\", 3.1 \r\n"
  expect parsed(text) == "1990=3.1"
}

test "a mark that's copied from the file with its padding still matches" {
  expect parsed("1989,3.1\n1990, 9999\n1991,3.2", [" 9999"]) == "1989=3.1 1991=3.2"
}

test "a year that's marked as missing is left out" {
  mark = each("", " ", "-", "NA", "n/a", "NaN", "-999", "-999.00", "lost")
  expect parsed("1990,1\n1991,{mark}\n1992,2", ["-999", "lost"]) == "1990=1 1992=2"
}

test "a missing year may be written in each way that README.md gives" {
  year = each("1991", "+1991", "\"1991\"", "\t1991 ", "\u{feff}1991")
  reading = each("", "\"\"", "\u{c}", "\"\r\"", "nA", "N/a", "NAN", "\" - \"", "-9.99e2")
  record = parse("1990,-.5\n , \n  # note\n{year},{reading}{each("", "\n", "\r\n")}", ["-999"])
  expect record.readings.size == 1
  expect record.gaps() == [Span { first: 1991, last: 1991 }]
}

test "padding around a mark or a cell makes no difference" {
  pads: List<Text> = ["", " ", "\t "]
  (mark, cell) = each(("9999", "9999"), ("-999", "-999.0"), ("lost", "lost"))
  text = "1990,1\n1991,{each(pads)}{cell}{each(pads)}\n1992,2"
  expect parsed(text, ["{each(pads)}{mark}{each("", " ", "\r")}"]) == "1990=1 1992=2"
}

test "the gaps are the marked years and those with no line" {
  gaps = parse("1989,\n1990,1\n1991,NA\n1994,2\n1995,3\n1996,").gaps()
  expect gaps.map(gap => (gap.first, gap.last)) == [(1989, 1989), (1991, 1993), (1996, 1996)]
  expect parse("1990,1\n1991,1").gaps().is_empty()
}

test "a damaged line is refused, even if it's the first" {
  expect parse("199O,3.1\n1991,2") fails :bad_line(1, :bad_year)
  expect parse(",3.1\n1991,2") fails :bad_line(1, :bad_year)
  expect parse("1990,3.1m\n1991,2") fails :bad_line(1, :bad_reading)
  expect parse("1990,1\n\nyear,level") fails :bad_line(3, :bad_year)
  expect parse("1990,inf") fails :bad_line(1, :bad_reading)
  expect parse("99999999999,1") fails :bad_line(1, :bad_year)
  expect parse(each("1990", "1990,3,42", "1990;3.42", "1990,\"3")) fails :bad_line(
    1,
    :not_two_cells,
  )
}

fn check_year(year: Int) {
  digits = "{year}".trim_prefix("-")
  sign = if year < 0 { "-" } else { "+" }
  for cell in ["{year}", "{sign}{digits}", "{sign}{digits.pad_start(30, '0')}", "\" {year}\t\""] {
    for reading in ["3.1", "", "NA", "-999"] {
      for (text, line_number) in [
        ("{cell},{reading}\n5432,1", 1),
        ("5432,1\n{cell},{reading}", 2),
      ] {
        if 1000 <= year <= 9999 {
          record = parse(text, ["-999"])
          expect record.first_year == min(year, 5432) and record.last_year == max(year, 5432)
        } else {
          expect parse(text, ["-999"]) fails :bad_line(line_number, :bad_year)
        }
      }
    }
  }
}

test "a year is accepted just from 1000 to 9999, however it's spelled, and even if it's missing" (
  year: Int,
) {
  // A year can't be in the record twice.
  if year != 5432 { check_year(year) }
}

test "the range of years includes both of its ends" {
  check_year(each(-1990, 0, 999, 1000, 9999, 10_000, (1 << 32) + 1990))
}

test "a number whose exponent can't be held exactly is refused, and matches no mark" {
  expect parse("1990,1e{each("", "-")}99999999999999999999") fails :bad_line(1, :bad_reading)
  expect parse("1990,1e72057594037927937", ["1e72057594037927938"]) fails :bad_line(1, :bad_reading)
  expect parsed("1990,1e72057594037927935") == "1990=1e72057594037927935"
}

// An editor shows these as two lines, so 1990 would seem to be in the record.
test "a comment can't hide a line behind a carriage return" {
  expect parse("1989,1\n# new gauge\r1990,3.1\n1991,2") fails :bad_line(2, :break_in_comment)
  expect parsed("# new gauge\r\r\n1990,3.1") == "1990=3.1"
}

test "a comment can't hide a line behind a Unicode line separator" {
  expect parse("1989,1\n# new gauge\u{2028}1990,3.1\n1991,2") fails :bad_line(2, :break_in_comment)
}

test "no kind of line break hides a year, whatever line it follows" {
  before = each("# new gauge", "year,level", "", ",", "1989,1", "1989,", "1989,NA")
  line_break = each("\n", "\r\n", "\r", "\u{b}", "\u{c}", "\u{85}", "\u{2028}", "\u{2029}")
  record = parse("{before}{line_break}1990,3.1\n1991,2") catch RecordError(_) {
    expect not line_break.ends_with("\n")
    return
  }

  expect record.readings.any(reading => reading.year == 1990)
}

test "a header is refused just if its second cell is the word year, however that's written" {
  (before, line_number) = each(("", 1), ("\u{feff}", 1), ("# year,level\r\n\n,\n", 4))
  first = each("level", "\"Level, in mm\"", "year", "")
  for word in ["year", "YEAR", "yEaR", "years", "the year", "y ear", "level", ""] {
    for cell in ["{word}", " {word}\t", "\"{word}\"", "\" {word} \""] {
      text = "{before}{first},{cell}\r\n3450,1990\r\n"
      if word.lower_ascii() == "year" {
        expect parse(text, ["year"]) fails :bad_line(line_number, :year_second)
      } else {
        expect parsed(text) == "3450=1990"
      }
    }
  }
}

test "a year may appear only once, even as missing" {
  expect parse("1990,1\n1990,{each("1", "2", "")}") fails :bad_line(2, :repeated_year)
}

test "a record needs a reading" {
  expect parse(each("", "year,level\n", "1990,NA\n")) fails :no_readings
}

test "each year of a damaged record is a reading or in a gap, or the record is refused" (
  position: u16,
  new_byte: Ascii,
) {
  var bytes = copy "year,level\n# note\n1990,3.1\n1991,NA\n\"1994\",-2e1\n".bytes
  bytes[Int(position) % bytes.size] = new_byte
  record = parse(system.decode_file_name(bytes)) catch RecordError(_) { return }

  missing = record.gaps().sum(gap => gap.last - gap.first + 1)
  expect record.readings.size + missing == record.last_year - record.first_year + 1
}

type Damage = overwrite | insert | delete

fn damaged(text: Str, damage: Damage, at: Int, byte: u8) -> Text {
  var bytes = copy text.bytes
  match damage {
    :overwrite => bytes[at] = byte
    :insert => bytes.insert(at, byte)
    :delete => _ = bytes.remove(at)
  }

  system.decode_file_name(bytes)
}

// A line that now begins with # can't be told from one that was commented out.
test "no damage to one byte loses a reading, unless it makes that line a comment" {
  sample = each(
    "year,level\n1990,3.1\n1991,NA\n\"1993\",-2e1\n1994,\n1995,-998\n",
    "1990,3.1\r\n1991,-\r\n1992,\"-0.5\"\r\n1993,12",
  )
  damage = each(Damage.all)
  for at in 0..sample.size {
    for byte in 0..=255 {
      text = damaged(sample, damage, at, u8(byte))
      record = parse(text) catch RecordError(_) { continue }

      comments = text.lines().count(line => line.starts_with("#") and line.has('9'))
      expect record.readings.size + comments >= 3
    }
  }
}

test "a reading that's nearly a number or a missing mark is refused" {
  cell = each("?", "--", ".", "+", "-.", "e1", "3e", "3 1", "3.1.2", "N", "NAB", "-999m", "\u{0}")
  expect parse("1989,1\n1990,{cell}\n1991,2", ["-999"]) fails :bad_line(2, :bad_reading)
}
