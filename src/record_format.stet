// What a record's text means, for the claims on `parse`. Only proofs use this, and it calls none of
// the parser's own code, so that one slip can't change both.
part of record

// Whether an editor or a terminal may show this as more than one line. These are all the characters
// that force a break by Unicode's rules (UAX #14), apart from the LF that lines are split at.
spec fn is_broken(line: [u8]) -> Bool {
  line.contains("\u{b}")
    or line.contains("\u{c}")
    or line.contains("\r")
    or line.contains("\u{85}")
    or line.contains("\u{2028}")
    or line.contains("\u{2029}")
}

spec fn is_blank_or_comment(line: [u8]) -> Bool {
  content = line.trim()
  content == "" or content == "," or (content.starts_with("#") and not is_broken(content))
}

// The cells of a line of CSV, or none if it isn't one row.
spec fn cells_of(line: [u8]) -> List<List<u8>>? {
  content = csv.without_bom(line, true)
  if not csv.is_table(content, ',', system.no_limit) { return none }

  [cells] = csv.table_of(content, ',') else return none
  cells
}

spec fn Row.is_read_from(self, line: [u8]) -> Bool {
  cells_of(line) is some([year, reading]) and @year == year.trim() and @reading == reading.trim()
}

spec fn is_well_formed(line: [u8]) -> Bool {
  if line.trim().starts_with("#") { return is_blank_or_comment(line) }
  is_blank_or_comment(line) or cells_of(line) is some([_, _])
}

// Whether there's a row for each line, in order, apart from the blank lines and the comments.
spec fn are_rows_of(rows: [Row], lines: [Str]) -> Bool {
  line = lines.last() else return rows.is_empty()
  earlier = lines[..lines.size - 1]
  if is_blank_or_comment(line) { return are_rows_of(rows, earlier) }

  rows.last() is some(row)
    and row.line_number == lines.size
    and row.is_read_from(line)
    and are_rows_of(rows[..rows.size - 1], earlier)
}

// The rows after any header, each of which stands for a year.
spec fn entries_of(rows: [Row]) -> [Row] {
  first = rows.first() else return []
  has_digit = any byte in first.year.bytes { '0' <= byte <= '9' }
  if has_digit or decimal.Unbounded.read(first.reading) is not none { rows } else { rows[1..] }
}

// Whether there's a header, and its second cell is just the word "year", in any mix of capitals.
spec fn puts_year_second(rows: [Row]) -> Bool {
  entries_of(rows).size < rows.size and rows[0].reading.bytes.lower_ascii() == "year"
}

pub spec fn number_in(cell: Str) -> decimal.Unbounded? {
  written = try decimal.split(cell)
  if -(1 << 56) < written.exponent < 1 << 56 { decimal.Unbounded.read(cell) } else { none }
}

spec fn Row.has_mark(self, mark: Str) -> Bool {
  mark.trim() == @reading
    or (number_in(mark.trim()) is not none and number_in(mark.trim()) == number_in(@reading))
}

spec fn Row.is_marked_missing(self, marks: [Text]) -> Bool {
  word = @reading.bytes.lower_ascii()
  word == ""
    or word == "-"
    or word == "na"
    or word == "n/a"
    or word == "nan"
    or any mark in marks { @has_mark(mark) }
}

spec fn Row.is_for(self, year: Int) -> Bool { parsed_int(@year) == year }

spec fn Row.gives(self, reading: Reading) -> Bool {
  @is_for(reading.year) and number_in(@reading) == reading.height and @reading == reading.written
}

spec fn Row.is_sound(self, marks: [Text]) -> Bool {
  parsed_int(@year) is some(year)
    and 1000 <= year <= 9999
    and (@is_marked_missing(marks) or number_in(@reading) is not none)
}

// Whether no entry is damaged, and no year has two.
spec fn are_sound(entries: [Row], marks: [Text]) -> Bool {
  every j in 0..entries.size {
    entries[j].is_sound(marks)
      and every i in 0..j { parsed_int(entries[i].year) != parsed_int(entries[j].year) }
  }
}

spec fn is_record(entries: [Row], marks: [Text]) -> Bool {
  are_sound(entries, marks) and any entry in entries { not entry.is_marked_missing(marks) }
}

// Whether the readings are just those of the entries that aren't marked as missing.
spec fn are_readings_of(readings: [Reading], entries: [Row], marks: [Text]) -> Bool {
  (every entry in entries {
    entry.is_marked_missing(marks) or any reading in readings { entry.gives(reading) }
  })
    and every reading in readings {
      any entry in entries { entry.gives(reading) and not entry.is_marked_missing(marks) }
    }
}

// Whether `names` are just the marks that no entry has, each once and without its padding.
spec fn are_unmatched(names: [Text], entries: [Row], marks: [Text]) -> Bool {
  (every mark in marks {
    (any entry in entries { entry.has_mark(mark) }) or any name in names { name == mark.trim() }
  })
    and (every name in names {
      any mark in marks {
        name == mark.trim() and every entry in entries { not entry.has_mark(mark) }
      }
    })
    and every j in 0..names.size {
      every i in 0..j { names[i] != names[j] }
    }
}

// Whether the record runs from the earliest of the entries' years to the latest.
spec fn Record.spans(self, entries: [Row]) -> Bool {
  (any entry in entries { entry.is_for(@first_year) })
    and (any entry in entries { entry.is_for(@last_year) })
    and every entry in entries {
      parsed_int(entry.year) is some(year) and @first_year <= year <= @last_year
    }
}
