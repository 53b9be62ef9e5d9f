// Compares what the command prints with the slow model in model.tests.
import random
import server/scenarios { CommandResult, run_command }
import ./helpers { record_text, unwrapped }
import ./main { with_tool }
import ./model { Question }
import ./wording { brief_warning, height_warning }

fn options_for(question: Question) -> Text {
  "--years {question.years} --allow {question.allowed} --risk {question.percent}%"
    + if question.is_exact { " --exact" } else { "" }
}

// Writes the readings as a file whose lines are out of order, and which has missing years.
fn untidy_file(readings: [Int], edit rng: random.Rng) -> Text {
  var lines = List<Text>(), year = 1900
  for reading in readings {
    if rng.below(6) == 0 {
      lines.push("{year},{rng.choice(["", "NA", "-999"]) else ""}")
    }

    year += 2
    lines.push("{year - 1},{reading}")
  }

  rng.shuffle(edit lines)
  "year,level\n" + lines.join("\n")
}

// Runs the command with and without --brief, and compares the numbers with the model's.
fn check_report(question: Question, seed: u64) {
  var rng = random.new(seed)
  readings = question.readings
  arguments = "- --missing -999 {options_for(question)}"
  input = untidy_file(readings, edit rng)
  run = run_command(arguments, input)
  expect run.exit_code == 0

  printed = unwrapped(run.stdout)
  trend = model.trend(readings)
  figure = model.show([trend.p_value], question.is_exact)
  qualifier = if figure == "5.00%" and not trend.is_rising { "just over " } else { "" }
  expect printed.starts_with("RECORD {readings.size} readings, ")
  expect printed.contains(
    " {question.odds_table()} TREND TEST Pairs of years: {model.pairs(readings, 1)} rising, "
      + "{model.pairs(readings, -1)} falling, {model.pairs(readings, 0)} tied. Of all orderings of "
      + "these readings, {qualifier}{figure} rise at least as often. "
  )

  expect printed.contains("the test FAILS") == trend.is_rising
  expect printed.contains("too many ties, to be tested") == trend.is_untested
  expect printed.contains("the test finds no rising trend")
    == not (trend.is_rising or trend.is_untested)

  (_, ending) = printed.cut_text(" {question.recommendation()}")
  expect ending is some(caution) and caution.starts_with(" WARNING: ") == trend.is_rising
  expect ending is some(caution) and caution.starts_with(" Note: ") == trend.is_untested

  // The readings are in the odd years from 1901 on, and 1900 may have been marked.
  first_year = if input.contains("\n1900,") { 1900 } else { 1901 }
  is_missing = List.filled_by(1900 + 2 * readings.size - first_year, i => (first_year + i) % 2 == 0)
  var brief = question.brief_recommendation() + trend.caution(brief_warning)
  brief.add(model.left_out(is_missing, first_year))
  if not input.contains("-999") { brief.add(` No year has the --missing mark "-999".`) }
  expect run_command("{arguments} --brief", input) == CommandResult { stdout: "{brief}\n" }
}

test "the report on a record of a real size agrees with a plain model" (seed: u64) with scenarios {
  set_time_limit(120s)
  var rng = random.new(seed)

  // A narrow spread gives long ties, and a drift puts the p-value on either side of 5%.
  spread = rng.choice([2, 4, 10, 40]) else 1
  drift = rng.between(-1, 3)
  readings = List.filled_by(rng.between(35, 45), i => rng.below(spread) + i * drift * spread / 200)
  years = rng.between(1, 20)
  question = Question {
    readings,
    years,
    allowed: rng.below(min(years, 5)),
    percent: rng.between(10, 95),
    is_exact: rng.below(2) == 0,
  }

  with_tool(() => check_report(question, seed))
}

test "a long tie is reported over all of its ranks, wherever it is" with scenarios {
  readings: List<Int> =
    each([9, 5, 5, 1, 5, 5], [5, 5, 5, 5, 5, 1], [1, 1, 1, 1, 1, 1, 9], [5, 5, 5, 5])
  question = Question {
    readings,
    years: 3,
    allowed: 1,
    percent: each(5, 80),
    is_exact: each(true, false),
  }

  with_tool(() => check_report(question, 1))
}

test "the report agrees with the model on either side of a p-value of 5%" with scenarios {
  readings: List<Int> = each([1, 1, 1, 2, 2, 2], [4, 1, 1, 2, 3, 1, 3, 2, 3, 4, 4, 2, 4])
  question = Question { readings, years: 3, allowed: 0, percent: 50, is_exact: each(true, false) }
  with_tool(() => check_report(question, 1))
}

test "the answers for heights agree with a plain model" (seed: u64) with scenarios {
  set_time_limit(120s)
  var rng = random.new(seed)

  // The readings are even, so an odd height is never one of them.
  spread = rng.choice([2, 4, 12]) else 1
  drift = rng.between(0, 1)
  readings = List.filled_by(rng.between(1, 12), i => 2 * (rng.below(spread) + i * drift))
  years = rng.between(1, 15)
  question = Question {
    readings,
    years,
    allowed: rng.below(min(years, 5)),
    percent: rng.between(1, 80),
    is_exact: rng.below(2) == 0,
  }

  highest = readings.max() else panic("a record has a reading")
  heights = List.filled_by(6, _ => rng.between(-1, highest + 2))
  input = record_text(readings)
  var distinct = List<Int>()
  for height in heights { distinct.push_unique(height) }

  asked = heights.map(height => "--height {height}").join(" ")
  arguments = "- {options_for(question)} {asked}"
  trend = model.trend(readings)
  caution = trend.caution(height_warning)
  var section = question.heights_table(distinct)
  var brief = "{question.brief_recommendation()}{trend.caution(brief_warning)}\n"
  for height in distinct {
    section.add(" {question.height_paragraph(height, helpers.first_year)}{caution}")
    brief.add("{question.brief_height(height)}{caution}\n")
  }

  with_tool(() => {
    printed = unwrapped(run_command(arguments, input).stdout)
    expect printed.cut_text(" as closely as ranks can tell. ").1 == section
    expect run_command("{arguments} --brief", input) == CommandResult { stdout: brief }
  })
}
