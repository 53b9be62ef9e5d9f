// The warnings and notes that follow an answer, when the trend test fails or couldn't have failed.
// Any answer may be read alone, so each has its own.
part of report

// The trend test fails if no more than this share of the orderings rise as much as the record.
const significance = Chance(1, 20)

// The report's recommendation has its caution in a paragraph of its own.
const recommendation_warning = """

  WARNING: The record shows a rising trend, so the assumption behind this recommendation,
  that all orderings of the years are equally likely, is in doubt. The real risk may be
  higher, and a longer record may not help.

  """

const recommendation_untested_note = """

  Note: This assumes that there's no rising trend, which this record couldn't be tested for.

  """

// The other answers have theirs as one more sentence.
const brief_warning =
  " WARNING: The record shows a rising trend, so the assumption behind this answer is in doubt."

const height_warning = " WARNING: The record shows a rising trend, so the real risk may be higher."
const untested_sentence = " Note: The record couldn't be tested for a rising trend."

// A height has the same caution in its paragraph and on its brief line.
table AnswerKind       | warning: Str           | untested_note: Str {
  recommendation       | recommendation_warning | recommendation_untested_note
  brief_recommendation | brief_warning          | untested_sentence
  height               | height_warning         | untested_sentence
}

// The rule that every claim about a caution uses. It calls none of the code that chooses one, so
// that one slip can't change both.
spec fn caution_due(measured: Trend, kind: AnswerKind) -> Str {
  if measured.p_value.is_within(5, 100) {
    kind.warning
  } else if measured.least_p_value.is_within(5, 100) {
    ""
  } else {
    kind.untested_note
  }
}

fn caution(measured: Trend, kind: AnswerKind) -> Str {
  claim result == caution_due(measured, kind)

  match measured.verdict(significance) {
    :rising => kind.warning
    :cannot_tell => kind.untested_note
    :no_rise_found => ""
  }
}
