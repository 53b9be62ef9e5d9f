// Compares what the command prints with the slow model in model.tests.
import random
import server/scenarios { CommandResult, run_command }
import ./helpers { record_text, unwrapped }
import ./main { with_tool }
import ./model { Question }
import ./wording { brief_warning, untested_note }

// Writes the heights as a file whose lines are out of order, and which has missing years.
fn untidy_file(heights: [Int], edit rng: random.Rng) -> Text {
  var lines = List<Text>(), year = 1900
  for height in heights {
    if rng.below(6) == 0 {
      lines.push("{year},{rng.choice(["", "NA", "-999"]) else ""}")
    }

    year += 2
    lines.push("{year - 1},{height}")
  }

  rng.shuffle(edit lines)
  "year,level\n" + lines.join("\n")
}

// Runs the command with and without --brief, and compares the numbers with the model's.
fn check_report(question: Question, seed: u64) {
  var rng = random.new(seed)
  heights = question.heights
  arguments = "- --missing -999 --years {question.years} --allow {question.allowed} "
    + "--risk {question.percent}%{if question.is_exact { " --exact" } else { "" }}"
  input = untidy_file(heights, edit rng)
  run = run_command(arguments, input)
  expect run.exit_code == 0

  printed = unwrapped(run.stdout)
  p_value = model.p_value(heights)
  is_rising = not p_value.is_above(model.ratio(5, 100))
  figure = model.show([p_value], question.is_exact)
  qualifier = if figure == "5.00%" and not is_rising { "just over " } else { "" }
  expect printed.starts_with("RECORD {heights.size} readings, ")
  expect printed.contains(
    " {question.table()} TREND TEST Pairs of years: {model.pairs(heights, 1)} rising, "
      + "{model.pairs(heights, -1)} falling, {model.pairs(heights, 0)} tied. Of all orderings of "
      + "these readings, {qualifier}{figure} rise at least as often. "
  )

  is_untested = model.p_value(heights.sorted()).is_above(model.ratio(5, 100))
  expect printed.contains("the test FAILS") == is_rising
  expect printed.contains("too many ties, to be tested") == is_untested
  expect printed.contains("the test finds no rising trend") == not (is_rising or is_untested)

  (_, ending) = printed.cut_text(" {question.recommendation()}")
  expect ending is some(caution) and caution.starts_with(" WARNING: ") == is_rising
  expect ending is some(caution) and caution.starts_with(" Note: ") == is_untested

  var brief = question.brief_answer()
  if is_rising { brief.add(brief_warning) }
  if is_untested { brief.add(untested_note) }

  // The readings are in the odd years from 1901 on, and 1900 may have been marked.
  first_year = if input.contains("\n1900,") { 1900 } else { 1901 }
  is_missing = List.filled_by(1900 + 2 * heights.size - first_year, i => (first_year + i) % 2 == 0)
  brief.add(model.left_out(is_missing, first_year))
  if not input.contains("-999") { brief.add(` No year has the --missing mark "-999".`) }
  expect run_command("{arguments} --brief", input) == CommandResult { stdout: "{brief}\n" }
}

test "the report on a record of a real size agrees with a plain model" (seed: u64) with scenarios {
  set_time_limit(120s)
  var rng = random.new(seed)

  // A narrow spread gives long ties, and a drift puts the p-value on either side of 5%.
  spread = rng.choice([2, 4, 10, 40]) else 1
  drift = rng.between(-1, 3)
  heights = List.filled_by(rng.between(35, 45), i => rng.below(spread) + i * drift * spread / 200)
  years = rng.between(1, 20)
  question = Question {
    heights,
    years,
    allowed: rng.below(min(years, 5)),
    percent: rng.between(10, 95),
    is_exact: rng.below(2) == 0,
  }

  with_tool(() => check_report(question, seed))
}

test "a long tie is reported over all of its ranks, wherever it is" with scenarios {
  heights: List<Int> =
    each([9, 5, 5, 1, 5, 5], [5, 5, 5, 5, 5, 1], [1, 1, 1, 1, 1, 1, 9], [5, 5, 5, 5])
  question = Question {
    heights,
    years: 3,
    allowed: 1,
    percent: each(5, 80),
    is_exact: each(true, false),
  }

  with_tool(() => check_report(question, 1))
}

test "the report agrees with the model on either side of a p-value of 5%" with scenarios {
  heights: List<Int> = each([1, 1, 1, 2, 2, 2], [4, 1, 1, 2, 3, 1, 3, 2, 3, 4, 4, 2, 4])
  question = Question { heights, years: 3, allowed: 0, percent: 50, is_exact: each(true, false) }
  with_tool(() => check_report(question, 1))
}

test "the answers for heights agree with a plain model" (seed: u64) with scenarios {
  set_time_limit(120s)
  var rng = random.new(seed)

  // The readings are even, so an odd wall is never one of them.
  spread = rng.choice([2, 4, 12]) else 1
  drift = rng.between(0, 1)
  heights = List.filled_by(rng.between(1, 12), i => 2 * (rng.below(spread) + i * drift))
  years = rng.between(1, 15)
  question = Question {
    heights,
    years,
    allowed: rng.below(min(years, 5)),
    percent: rng.between(1, 80),
    is_exact: rng.below(2) == 0,
  }

  highest = heights.max() else panic("a record has a reading")
  walls = List.filled_by(6, _ => rng.between(-1, highest + 2))
  input = record_text(heights)
  var distinct = List<Int>()
  for wall in walls { distinct.push_unique(wall) }

  arguments = "- --years {years} --allow {question.allowed} --risk {question.percent}% "
    + walls.map(wall => "--height {wall}").join(" ")
    + if question.is_exact { " --exact" } else { "" }
  with_tool(() => {
    run = run_command(arguments, input)
    caution = question.wall_caution()
    expect unwrapped(run.stdout).cut_text(" as closely as ranks can tell. ").1
      == question.wall_table(distinct)
        + distinct.map(wall => " {question.wall_paragraph(wall)}{caution}").join("")

    is_rising = caution.starts_with(" WARNING")
    var brief = "{question.brief_answer()}{if is_rising { brief_warning } else { caution }}\n"
    for wall in distinct { brief.add("{question.brief_line(wall)}{caution}\n") }

    expect run_command("{arguments} --brief", input) == CommandResult { stdout: brief }
  })
}
