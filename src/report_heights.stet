// The report's section on the client's own heights.
part of report

fn heights_section(heights: [Height], record: Record, target: Target, notation: Notation) -> Text {
  "HEIGHTS\nHow often each height will be exceeded, as closely as ranks can tell.\n\n"
    + aligned(height_rows(heights, record, target, notation))
}

// The numbers of exceedances that have an "or more" column in the table of odds.
fn or_more_columns(target: Target) -> List<Count> {
  columns(target).filter_map(event => if event is :at_least(times) { times } else { none })
}

// The headings, and then a row for each height.
fn height_rows(
  heights: [Height],
  record: Record,
  target: Target,
  notation: Notation,
) -> List<List<Text>> {
  var rows: List<List<Text>> = [["Height"]]
  for times in or_more_columns(target) { rows[0].push(heading(:at_least(times))) }
  for height in heights { rows.push(height_row(height, record, target, notation)) }
  rows
}

fn height_row(height: Height, record: Record, target: Target, notation: Notation) -> List<Text> {
  possible = height.ranks(record.readings)
  var row: List<Text> = [height.written]
  for times in or_more_columns(target) {
    row.push(cell(possible.bounds(target.years, times), notation))
  }

  row
}
