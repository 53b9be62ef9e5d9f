// The columns, headings and cells that the tables share.
part of report

// The event that the target limits always has a column.
fn columns(target: Target) -> List<Event> {
  claim result.has(:exactly(1)) and result.has(:exactly(2))
  claim result.has(:at_least(2)) and result.has(target.breach())

  var events: List<Event> = [:exactly(1), :exactly(2), :at_least(1), :at_least(2), :at_least(3)]
  events.push_unique(target.breach())
  events
}

fn heading(event: Event) -> Text {
  match event {
    :exactly(1) => "Once"
    :exactly(2) => "Twice"
    :exactly(times) => "{times} times"
    :at_least(times) => "{times} or more"
  }
}

fn cell(bounds: Bounds, notation: Notation) -> Text {
  claim result == if notation == :percent { bounds.percent() } else { bounds.fractions() }

  match notation {
    :percent => bounds.percent()
    :fraction => bounds.fractions()
  }
}

fn aligned(rows: [List<Text>]) -> Text {
  unicode.format_table(rows, List.filled(rows[0].size, unicode.Align.right))
}
