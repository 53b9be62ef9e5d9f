import ./helpers { goal }

test "a tie's bounds include a peak at one of its middle ranks" {
  // Of the 10 orderings, 3, 4 and 3 have exactly one exceedance of ranks 1, 2 and 3.
  expect Ranks { past: 3, first: 1, last: 3 }.level_bounds(:exactly(1), 2).fractions()
    == "3/10 to 2/5"
  expect Ranks { past: 3, first: 1, last: 3 }.level_bounds(:at_least(1), 2).fractions()
    == "2/5 to 9/10"
  expect Ranks { past: 3, first: 2, last: 2 }.level_bounds(:at_least(1), 2).fractions() == "7/10"
}

// Next year exceeds rank r of 4 with chance r / 5, so these ranks have a risk of 20% to 60%.
test "a verdict needs every rank to agree, and a risk equal to the target meets it" {
  (millionths, verdict) = each(
    (199_999, Verdict.misses),
    (200_000, Verdict.cannot_tell),
    (599_999, Verdict.cannot_tell),
    (600_000, Verdict.meets),
  )
  target = goal(1, "{millionths}/1000000")
  expect Ranks { past: 4, first: 1, last: 3 }.verdict(target) == verdict
}
