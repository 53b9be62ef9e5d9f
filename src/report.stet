// Puts the results into words. This file joins the sections, each of which has its own part.
part report/record_section, report/odds_section, report/trend_section, report/advice_section
part report/heights_section, report/brief
part report/cautions, report/tables, report/wrapping, report/years

import big { Integer }
import system
import unicode
import ./advice { Shortfall }
import ./chance { Bounds, Chance }
import ./heights { Height }
import ./levels { Level, best_rank, worst_rank }
import ./odds { Event }
import ./orderings
import ./ranks { Ranks }
import ./record { Reading, Record, Span }
import ./target { Target }
import ./trend { Trend }

// How the odds are shown.
pub type Notation = percent | fraction

pub fn write(record: Record, target: Target, heights: [Height], notation: Notation) -> Text {
  spec usual = main_sections(record, target, trend.measure(record), notation)
  claim if heights.is_empty() {
    result == usual
  } else {
    result
      == usual + "\n" + heights_section(record, target, heights, trend.measure(record), notation)
  }

  // Advice is never given without a caution if the water has never once been lower than before.
  claim if trend.pairs_with(record.readings, -1) == 0 {
    usual.ends_with(recommendation_warning) or usual.ends_with(recommendation_untested_note)
  }

  measured = trend.measure(record)
  sections = main_sections(record, target, measured, notation)
  if heights.is_empty() { return sections }

  sections + "\n" + heights_section(record, target, heights, measured, notation)
}

// The sections that every report has. Only the section on heights may follow them.
fn main_sections(record: Record, target: Target, measured: Trend, notation: Notation) -> Text {
  claim result.starts_with(record_section(record))
  claim result.contains(odds_section(record, target, notation))
  claim result.contains(trend_section(measured, notation))
  claim result.contains(advice_section(record, target))
  claim result.ends_with(advice_section(record, target) + caution_due(measured, :recommendation))

  sections = [
    record_section(record),
    odds_section(record, target, notation),
    trend_section(measured, notation),
    advice_section(record, target),
  ]

  sections.join("\n") + caution(measured, :recommendation)
}
