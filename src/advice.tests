import ./floods { Trial }
import ./helpers { goal, record_of }

fn advised(readings: Str, target: Target) -> Text {
  match recommend(record_of(readings).readings, target) {
    :use_level(level) => level.reading.written
    :too_short(shortfall) => "needs {shortfall.needed}, or {shortfall.needed_if_tied} if tied"
  }
}

// Next year exceeds the reading at rank r of 4 with chance r / 5.
expect advised("3 9 5 7", goal(1, "2/5")) == "7"
expect advised("3 9 5 7", goal(1, "399/1000")) == "9"
expect advised("3 9 5 7", goal(1, "99/100")) == "3"
expect advised("3 9 5 7", goal(1, "1/10")) == "needs 9, or 9 if tied"

test "a tied level has to meet the target at its worst rank" {
  expect advised("3 9 7 7", goal(1, "2/5")) == "9"
  expect advised("3 9 9 7", goal(1, "1/5")) == "needs 4, or 9 if tied"
  expect advised("5 5 5 5", goal(1, "1/2")) == "needs 1, or 7 if tied"
}

test "allowing an exceedance lowers the level" {
  expect advised("3 9 5 7", goal(2, "2/5")) == "9"
  expect advised("3 9 5 7", goal(2, "2/5", allowed: 1)) == "5"
}

test "someone who follows the advice is flooded no more often than the target allows" (
  trial: Trial,
) {
  trial.check_floods((past, target) => {
    :use_level(level) = recommend(past, target) else return none

    wall = level.reading.written.to_int() else panic("the readings are whole numbers")
    expect past.any(reading => reading.written == "{wall}")
    wall
  })
}
