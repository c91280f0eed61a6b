// Lemmas for the claims in pooling.stet and specs/pooling.stet.
part of pooling

proof fn shares_compare_exactly(part: Size, whole: Size, other_part: Size, other_whole: Size) {
  require 0 < whole <= max_exact_size, part <= whole
  require 0 < other_whole <= max_exact_size, other_part <= other_whole
  require F64(part) / F64(whole) >= F64(other_part) / F64(other_whole)

  claim part * other_whole >= other_part * whole

  // Rounding changes the difference by less than 1, and it's a whole number.
  prove F64(part * other_whole - other_part * whole) > -1.0
}

// A cut is at the seam, where the two blocks violate order or tie, or else it's inside one of them.
proof fn joining_is_indivisible(lower: Block, upper: Block, sorted: [Example]) {
  require sorted.size <= max_exact_size, lower.end == upper.start
  require describes(lower, sorted), is_indivisible(lower, sorted)
  require describes(upper, sorted), is_indivisible(upper, sorted)
  require lower.probability >= upper.probability

  claim is_indivisible(lower.joined(upper), sorted)

  (start, seam, end) = (lower.start, lower.end, upper.end)
  shares_compare_exactly(lower.positives, seam - start, upper.positives, end - seam)
  prove every cut in start + 1..end {
    if sorted[cut - 1].margin < sorted[cut].margin {
      share_in(sorted[start..cut]).is_at_least(share_in(sorted[cut..end]))
    }
  } by {
    if cut < seam {
      first_outweighs_the_rest(
        share_in(sorted[start..cut]),
        share_in(sorted[cut..seam]),
        share_in(sorted[seam..end]),
      )
    }

    if cut > seam {
      shares_split(sorted, seam, cut, end)
      the_rest_outweigh_the_last(
        share_in(sorted[start..seam]),
        share_in(sorted[seam..cut]),
        share_in(sorted[cut..end]),
      )
    }
  }
}

spec fn Share.plus(self, other: Share) -> Share {
  Share { positives: @positives + other.positives, size: @size + other.size }
}

proof fn shares_split(examples: [Example], start: Int, cut: Int, end: Int) {
  require 0 <= start <= cut <= end <= examples.size

  claim share_in(examples[start..end])
    == share_in(examples[start..cut]).plus(share_in(examples[cut..end]))
}

proof fn first_outweighs_the_rest(first: Share, middle: Share, last: Share) {
  require first.size > 0, middle.size > 0, last.size > 0
  require first.is_at_least(middle), first.plus(middle).is_at_least(last)

  claim first.is_at_least(middle.plus(last))
}

proof fn the_rest_outweigh_the_last(first: Share, middle: Share, last: Share) {
  require first.size > 0, middle.size > 0, last.size > 0
  require middle.is_at_least(last), first.is_at_least(middle.plus(last))

  claim first.plus(middle).is_at_least(last)
}

proof fn first_outweighs_the_whole(first: Share, last: Share) {
  require first.is_at_least(last)

  claim first.is_at_least(first.plus(last))
}

// Restates the claims of `pool` and `table_of` in terms of the unsorted sample and the table.
proof fn table_fits(
  examples: [Example],
  sorted: [Example],
  floor: Floor,
  blocks: [Block],
  table: Table,
) {
  require is_permutation(sorted, examples), is_pooled(blocks, sorted, floor), lists(table, blocks)

  claim every example in examples { has_block_around(table, example.margin, examples, floor) }
  claim every row in table.endpoints {
    any example in examples { example.margin == row.margin }
  }

  prove every position in 0..sorted.size {
    has_block_around(table, sorted[position].margin, examples, floor)
  } by {
    if blocks.find_where(block => block.start <= position < block.end) is some(at) {
      block_is_listed(examples, sorted, floor, blocks, table, at, sorted[position].margin)
    }
  }

  prove every row in table.endpoints {
    any example in examples { example.margin == row.margin }
  } by {
    if blocks.first_where(block => is_end_of(row, block)) is some(block) {
      position = if row.margin == block.low { block.start } else { block.end - 1 }
      prove sorted[position].margin == row.margin
    }
  }
}

// A single block has the sample's own shares.
proof fn lone_block_is_within(
  examples: [Example],
  sorted: [Example],
  floor: Floor,
  blocks: [Block],
) {
  require is_permutation(sorted, examples), has_enough_of_each(examples, floor)
  require divides(blocks, sorted), blocks.size == 1

  claim blocks[0].probability >= floor and share_of_negatives(blocks[0]) >= floor

  prove share_in(examples) == share_in(sorted)
  prove blocks[0].positives == share_in(sorted).positives
}

// Every answer lies between the probabilities of the two end blocks.
proof fn table_is_within(sorted: [Example], floor: Floor, blocks: [Block], table: Table) {
  require sorted.size <= 1 << 48, divides(blocks, sorted), lists(table, blocks)
  require blocks[0].probability >= floor, share_of_negatives(blocks[blocks.size - 1]) >= floor

  claim every margin: Margin { is_within(table.calibrate(margin), floor) }

  highest = blocks[blocks.size - 1]
  negatives_leave_room(highest.positives, highest.end - highest.start, floor)
  prove every row in table.endpoints {
    blocks[0].probability <= row.probability <= highest.probability
  } by {
    if blocks.find_where(block => is_end_of(row, block)) is some(at) {
      if at > 0 { probabilities_rise(blocks, 0, at) }
      if at < blocks.size - 1 { probabilities_rise(blocks, at, blocks.size - 1) }
    }
  }

  prove every margin: Margin {
    table.endpoints[0].probability <= table.calibrate(margin) <= table.last().probability
  }
}

proof fn negatives_leave_room(positives: Size, size: Size, floor: Floor) {
  require 0 < size <= 1 << 48, positives <= size, F64(size - positives) / F64(size) >= floor

  claim F64(positives) / F64(size) <= 1.0 - floor + 1e-15
  claim if floor > 0.0 { F64(positives) / F64(size) < 1.0 }
}

proof fn probabilities_rise(blocks: [Block], earlier: Int, later: Int) {
  require is_rising(blocks), 0 <= earlier < later < blocks.size
  decreases later

  claim blocks[earlier].probability < blocks[later].probability

  if earlier < later - 1 { probabilities_rise(blocks, earlier, later - 1) }
}

proof fn block_is_listed(
  examples: [Example],
  sorted: [Example],
  floor: Floor,
  blocks: [Block],
  table: Table,
  at: Int,
  margin: Margin,
) {
  require is_permutation(sorted, examples), is_pooled(blocks, sorted, floor), lists(table, blocks)
  require 0 <= at < blocks.size, blocks[at].low <= margin <= blocks[at].high

  claim has_block_around(table, margin, examples, floor)

  block = blocks[at]
  prove block.start == 0 or sorted[block.start - 1].margin < block.low
  prove every row in table.endpoints {
    if row.probability == block.probability { row.margin == block.low or row.margin == block.high }
  } by {
    if blocks.find_where(other => is_end_of(row, other)) is some(other) {
      if other < at { probabilities_rise(blocks, other, at) }
      if other > at { probabilities_rise(blocks, at, other) }
    }
  }

  if table.endpoints.first_where(
    row => row.margin == block.low and row.probability == block.probability
  ) is some(low) {
    if table.endpoints.first_where(
      row => row.margin == block.high and row.probability == block.probability
    ) is some(high) {
      ends_are_a_block(examples, sorted, floor, block, table, low, high)
    }
  }
}

proof fn ends_are_a_block(
  examples: [Example],
  sorted: [Example],
  floor: Floor,
  block: Block,
  table: Table,
  low: Endpoint,
  high: Endpoint,
) {
  require is_permutation(sorted, examples), is_sorted(sorted), describes(block, sorted)
  require block.start == 0 or sorted[block.start - 1].margin < block.low
  require may_be_divisible(block, sorted, floor) or is_indivisible(block, sorted)
  require low.margin == block.low, low.probability == block.probability
  require high.margin == block.high, high.probability == block.probability
  require every row in table.endpoints {
    if row.probability == block.probability { row.margin == block.low or row.margin == block.high }
  }

  claim is_block(low, high, table, examples, floor)

  range_is_a_slice(examples, sorted, low.margin, high.margin, block.start, block.end)
  if not may_be_divisible(block, sorted, floor) {
    prove every cut: Margin {
      if low.margin <= cut <= high.margin {
        share_between(examples, low.margin, cut)
          .is_at_least(share_between(examples, low.margin, high.margin))
      }
    } by {
      end = sorted.find_where(example => example.margin > cut) else sorted.size
      range_is_a_slice(examples, sorted, low.margin, cut, block.start, end)
      shares_split(sorted, block.start, end, block.end)
      first_outweighs_the_whole(
        share_in(sorted[block.start..end]),
        share_in(sorted[end..block.end]),
      )
    }
  }
}

// The examples whose margins are in a range are next to each other once they're sorted.
proof fn range_is_a_slice(
  examples: [Example],
  sorted: [Example],
  low: Margin,
  high: Margin,
  start: Int,
  end: Int,
) {
  require is_permutation(sorted, examples), is_sorted(sorted), 0 <= start < end <= sorted.size
  require low <= sorted[start].margin, start == 0 or sorted[start - 1].margin < low
  require sorted[end - 1].margin <= high, end == sorted.size or high < sorted[end].margin

  claim share_between(examples, low, high) == share_in(sorted[start..end])

  prove share_between(examples, low, high) == share_between(sorted, low, high)
  prove every example in sorted[start..end] { low <= example.margin <= high }
  prove share_between(sorted[..start], low, high) == Share { positives: 0, size: 0 }
  prove share_between(sorted[end..], low, high) == Share { positives: 0, size: 0 }
  prove share_between(sorted[start..end], low, high) == share_in(sorted[start..end])
}

// No two blocks have the same probability, so the examples that get one are just those of its
// block.
proof fn blocks_are_calibrated(table: Table, margin: Margin, examples: [Example], floor: Floor) {
  require has_block_around(table, margin, examples, floor)
  require every example in examples { has_block_around(table, example.margin, examples, floor) }

  claim is_calibrated_at(table, margin, examples)

  prove every low in table.endpoints {
    every high in table.endpoints {
      if low.margin <= margin <= high.margin and is_block(low, high, table, examples, floor) {
        is_calibrated_at(table, margin, examples)
      }
    }
  } by {
    probability = table.calibrate(margin)
    prove probability == low.probability
    prove every other in examples {
      (table.calibrate(other.margin) == probability) == (low.margin <= other.margin <= high.margin)
    }

    count_same(
      examples,
      other => table.calibrate(other.margin) == probability,
      other => low.margin <= other.margin <= high.margin,
    )
  }
}
