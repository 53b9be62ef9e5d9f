// The report's section on the odds of each recorded level.
part of report

// Whether these are the least and the greatest chance of `event`, over every rank that `reading`
// could have. For a reading that doesn't tie, both are its exact chance.
spec fn are_bounds_for(
  bounds: Bounds,
  reading: Reading,
  event: Event,
  record: Record,
  target: Target,
) -> Bool {
  past = record.readings.size
  first = best_rank(record.readings, reading)
  last = worst_rank(record.readings, reading)
  all = orderings.total(past, target.years)
  (every rank in first..=last {
    bounds.low.is_within(event.count(past, target.years, rank), all)
      and bounds.high.is_at_least(event.count(past, target.years, rank), all)
  })
    and (any rank in first..=last {
      odds.is_share(bounds.low, event.count(past, target.years, rank), past, target.years)
    })
    and any rank in first..=last {
      odds.is_share(bounds.high, event.count(past, target.years, rank), past, target.years)
    }
}

fn bounds_at(level: Level, event: Event, record: Record, target: Target) -> Bounds {
  claim if level.is_in(record.readings) {
    are_bounds_for(result, level.reading, event, record, target)
  }

  level.ranks.level_bounds(event, target.years)
}

fn rank_cell(level: Level) -> Text {
  if level.is_tied() { "{level.ranks.first}-{level.ranks.last}" } else { "{level.ranks.first}" }
}

fn odds_row(level: Level, record: Record, target: Target, notation: Notation) -> List<Text> {
  spec events = columns(target)
  claim result.size == 2 + events.size
  claim result[0] == level.reading.written and result[1] == rank_cell(level)
  claim every i, event in events {
    result[2 + i] == cell(bounds_at(level, event, record, target), notation)
  }

  var row: List<Text> = [level.reading.written, rank_cell(level)]
  for event in columns(target) {
    row.push(cell(bounds_at(level, event, record, target), notation))
  }

  row
}

// The headings, and then a row for each level.
fn odds_rows(record: Record, target: Target, notation: Notation) -> List<List<Text>> {
  spec ranked = levels.list(record.readings)
  spec events = columns(target)
  claim result.size == 1 + ranked.size
  claim result[0].size == 2 + events.size
  claim every i, event in events { result[0][2 + i] == heading(event) }
  claim every i, level in ranked { result[1 + i] == odds_row(level, record, target, notation) }

  var rows: List<List<Text>> = [["Level", "Rank"]]
  for event in columns(target) { rows[0].push(heading(event)) }
  for level in levels.list(record.readings) { rows.push(odds_row(level, record, target, notation)) }
  rows
}

fn odds_section(record: Record, target: Target, notation: Notation) -> Text {
  claim result.ends_with(aligned(odds_rows(record, target, notation)))

  var text = "How often each level will be exceeded in {next_years(target.years)}, "
  text.add("if all orderings of the past and future years are equally likely.")
  if levels.list(record.readings).any(level => level.is_tied()) {
    text.add(" Tied readings could hold their ranks in any order, so their rows give the least ")
    text.add("and the greatest chance among those ranks.")
  }

  "ODDS\n{paragraph(text)}\n{aligned(odds_rows(record, target, notation))}"
}
