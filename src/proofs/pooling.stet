// Lemmas for the claims in pooling.stet.
part of pooling

proof fn shares_compare_exactly(part: Size, whole: Size, other_part: Size, other_whole: Size) {
  require 0 < whole <= max_exact_size, part <= whole
  require 0 < other_whole <= max_exact_size, other_part <= other_whole
  require F64(part) / F64(whole) >= F64(other_part) / F64(other_whole)

  claim part * other_whole >= other_part * whole

  // Rounding changes the difference by less than 1, and it's a whole number.
  prove F64(part * other_whole - other_part * whole) > -1.0
}

proof fn joining_is_indivisible(lower: Block, upper: Block, sorted: [Example]) {
  require sorted.size <= max_exact_size, lower.end == upper.start
  require describes(lower, sorted), is_indivisible(lower, sorted)
  require describes(upper, sorted), is_indivisible(upper, sorted)
  require lower.probability >= upper.probability

  claim is_indivisible(lower.joined(upper), sorted)

  (start, seam, end) = (lower.start, lower.end, upper.end)
  shares_compare_exactly(lower.positives, seam - start, upper.positives, end - seam)
  prove every cut in start + 1..end {
    if sorted[cut - 1].margin < sorted[cut].margin {
      share_in(sorted[start..cut]).is_at_least(share_in(sorted[cut..end]))
    }
  } by {
    if cut < seam {
      shares_split(sorted, start, cut, seam)
      shares_split(sorted, cut, seam, end)
      first_outweighs_the_rest(
        share_in(sorted[start..cut]),
        share_in(sorted[cut..seam]),
        share_in(sorted[seam..end]),
      )
    }

    if cut > seam {
      shares_split(sorted, start, seam, cut)
      shares_split(sorted, seam, cut, end)
      the_rest_outweigh_the_last(
        share_in(sorted[start..seam]),
        share_in(sorted[seam..cut]),
        share_in(sorted[cut..end]),
      )
    }
  }
}

spec fn Share.plus(self, other: Share) -> Share {
  Share { positives: @positives + other.positives, size: @size + other.size }
}

proof fn shares_split(examples: [Example], start: Int, cut: Int, end: Int) {
  require 0 <= start <= cut <= end <= examples.size

  claim share_in(examples[start..end])
    == share_in(examples[start..cut]).plus(share_in(examples[cut..end]))
}

proof fn first_outweighs_the_rest(first: Share, middle: Share, last: Share) {
  require first.size > 0, middle.size > 0, last.size > 0
  require first.is_at_least(middle), first.plus(middle).is_at_least(last)

  claim first.is_at_least(middle.plus(last))
}

proof fn the_rest_outweigh_the_last(first: Share, middle: Share, last: Share) {
  require first.size > 0, middle.size > 0, last.size > 0
  require middle.is_at_least(last), first.is_at_least(middle.plus(last))

  claim first.plus(middle).is_at_least(last)
}
