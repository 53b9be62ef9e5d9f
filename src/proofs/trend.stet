// Why the polynomial's coefficients count orderings.
part of trend

// `was` counts the orderings without one reading at `level`. Multiplying and dividing it gives the
// counts with that reading, as far as `done`.
proof fn counts_with_one_more(
  was: [Integer],
  product: [Integer],
  now: [Integer],
  sizes: [Int],
  level: Int,
  done: Int,
) {
  require shuffles.are_sizes(sizes),
    0 <= level < sizes.size,
    sizes[level] > 0,
    0 <= done <= now.size
  require every falls in 0..was.size {
    was[falls].value() == shuffles.exactly(shuffles.without_one(sizes, level), falls)
  }

  require is_product(product, was, sizes.sum()), is_product(product, now, sizes[level])
  claim every falls in 0..done { now[falls].value() == shuffles.exactly(sizes, falls) }
  decreases done

  if done > 0 {
    falls = done - 1
    fewer = shuffles.without_one(sizes, level)
    counts_with_one_more(was, product, now, sizes, level, falls)
    shuffles.parts_of_sizes(sizes, level)
    shuffles.at_most_with_one_more(sizes, level, falls)
    shuffles.at_most_with_one_more(sizes, level, falls - 1)
    shuffles.none_out_of_range(sizes, falls - sizes[level])
    prove coefficient(was, falls - sizes.sum()) == shuffles.exactly(fewer, falls - sizes.sum())
  }
}
