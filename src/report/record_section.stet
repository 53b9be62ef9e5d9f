// The report's section on the record: its years, those left out and any marks that match none.
part of report

fn record_section(record: Record) -> Text {
  var text = "{record.readings.size.with_noun("reading")}, "
  text.add("{year_range_text(record.first_year, record.last_year)}.")
  "RECORD\n" + paragraph(text + left_out_sentence(record) + mark_sentences(record))
}

// The sentence on any missing years, with a space before it.
fn left_out_sentence(record: Record) -> Text {
  claim result
    == if record.readings.size == record.last_year - record.first_year + 1 {
      ""
    } else {
      " Left out: {count_and_years(record.gaps(), "missing year")}."
    }

  gaps = record.gaps()
  if gaps.is_empty() { "" } else { " Left out: {count_and_years(gaps, "missing year")}." }
}

// A sentence for each mark that matches no year, with a space before it.
fn mark_sentences(record: Record) -> Text {
  var text = ""
  for mark in record.unmatched_marks {
    // This escapes any line break or other control character in the mark.
    text.add(system.unquoted_line(" No year has the --missing mark \"{mark}\".").unquoted())
  }

  text
}
