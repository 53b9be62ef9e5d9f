import ./floods { Trial }
import ./helpers { goal, record_of }

fn spellings(texts: [Text]) -> Text? { (try parse(texts)).map(height => height.written).join(" ") }

test "heights keep their order, and equal ones are kept once, as first spelled" {
  expect spellings(["4.0", "\t-.50 ", "4", "0", "-5e-1", "-0.0", "+40E-1", "5."]) == "4.0 -.50 0 5."
}

test "a height may be just what a reading's number may be" {
  text = each("3.42", "+3", "31e-1", "1e72057594037927935", "1e72057594037927936", "NA", "", "3 4")
  is_reading = {
    _ = record.parse("1990,{text}")
    true
  } catch _ {
    false
  }

  expect (parse(["1", text]) is not none) == is_reading
}

fn ranked(written: Str) -> (Int, Int) {
  some([height]) = parse([written]) else panic("the test's height is invalid")
  ranks = height.ranks(record_of("7 5 9 5.0 5 2").readings)
  (ranks.first, ranks.last)
}

test "a recorded height has that level's ranks" {
  expect ranked("9.00") == (1, 1)
  expect ranked("50e-1") == (3, 5)
  expect ranked("2") == (6, 6)
}

test "any other height lies between two ranks, however near it is to a reading" {
  expect ranked("9.00000000000000000000001") == (0, 1)
  expect ranked("1e999999") == (0, 1)
  expect ranked("5.01") == (2, 3)
  expect ranked("4.99") == (5, 6)
  expect ranked("-10") == (6, 7)
}

type Wall = Int where -1 <= it <= 8

test "someone who trusts a verdict of MEETS is flooded no more often than the target allows" (
  trial: Trial,
  wall: Wall,
) {
  some([height]) = parse(["{wall}"]) else panic("a wall is a number")
  trial.check_floods((past, target) => {
    if height.ranks(past).verdict(target) == :meets { wall } else { none }
  })
}
