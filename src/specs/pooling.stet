// The terms that the claims in pooling.stet use, and the claim that a table is true to its sample.
// None of this is built into the program.
part of pooling

// The table doesn't mislead: of the examples that get a probability, just that share are positive.
pub proof fn fit_is_calibrated(examples: List<Example>, floor: Floor, example: Example) {
  require examples.has(example)

  claim if fit(examples, floor) returns table { is_calibrated_at(table, example.margin, examples) }

  if fit(examples, floor) returns table {
    blocks_are_calibrated(table, example.margin, examples, floor)
  }
}

pub spec fn is_calibrated_at(table: Table, margin: Margin, examples: [Example]) -> Bool {
  probability = table.calibrate(margin)
  is_share(probability, Share {
    positives: examples.count(
      other => table.calibrate(other.margin) == probability and other.is_positive
    ),
    size: examples.count(other => table.calibrate(other.margin) == probability),
  })
}

spec fn has_enough_of_each(examples: [Example], floor: Floor) -> Bool {
  Share { positives, size } = share_in(examples)
  0 <= positives <= size <= Int.max_value()
    and F64(positives) / F64(size) >= floor
    and F64(size - positives) / F64(size) >= floor
}

// The upper bound allows for rounding, since as floats 17 / 25 is above 1 - 0.32.
spec fn is_within(probability: F64, floor: Floor) -> Bool {
  floor <= probability <= 1.0 - floor + 1e-15 and (floor == 0.0 or 0.0 < probability < 1.0)
}

spec fn has_block_around(table: Table, margin: Margin, examples: [Example], floor: Floor) -> Bool {
  any low in table.endpoints {
    any high in table.endpoints {
      low.margin <= margin <= high.margin and is_block(low, high, table, examples, floor)
    }
  }
}

// Whether the rows `low` and `high` are the two ends of a block that's true to the sample.
spec fn is_block(
  low: Endpoint,
  high: Endpoint,
  table: Table,
  examples: [Example],
  floor: Floor,
) -> Bool {
  whole = share_between(examples, low.margin, high.margin)

  // Both rows have the block's share of positives, and no other row does.
  has_share = low.probability == high.probability and is_share(low.probability, whole)
  is_alone = every row in table.endpoints {
    if row.probability == low.probability { row.margin == low.margin or row.margin == high.margin }
  }

  // No lower part of it has a smaller share, or that part should have been a block of its own.
  had_to_be_pooled = every cut: Margin {
    if low.margin <= cut <= high.margin {
      share_between(examples, low.margin, cut).is_at_least(whole)
    }
  }

  // A floor may pool the two end blocks further, as `pool_lowest` and `pool_highest` claim.
  is_at_an_end = (every example in examples { low.margin <= example.margin })
    or every example in examples { example.margin <= high.margin }

  is_exempt = examples.size > max_exact_size or (floor > 0.0 and is_at_an_end)
  has_share and is_alone and (is_exempt or had_to_be_pooled)
}

// Shares are compared as floats. Up to this many examples, that's proved to be exact.
const max_exact_size = 30_000_000

// A share of positives, with no rounding.
spec data Share { positives: Int, size: Int }

spec fn Share.is_at_least(self, other: Share) -> Bool {
  @positives * other.size >= other.positives * @size
}

spec fn share_in(examples: [Example]) -> Share {
  Share { positives: examples.count(example => example.is_positive), size: examples.size }
}

spec fn share_between(examples: [Example], low: Margin, high: Margin) -> Share {
  Share {
    positives: examples.count(example => low <= example.margin <= high and example.is_positive),
    size: examples.count(example => low <= example.margin <= high),
  }
}

spec fn is_share(probability: F64, share: Share) -> Bool {
  0 <= share.positives <= share.size <= Int.max_value()
    and probability == F64(share.positives) / F64(share.size)
}

spec fn share_of_negatives(block: Block) -> F64 {
  claim result >= 0.0

  F64(block.end - block.start - block.positives) / F64(block.end - block.start)
}

spec fn is_sorted(examples: [Example]) -> Bool {
  every later in 0..examples.size {
    every earlier in 0..later { examples[earlier].margin <= examples[later].margin }
  }
}

// Whether the block is true to its examples, and doesn't end in the middle of a tie.
spec fn describes(block: Block, sorted: [Example]) -> Bool {
  block.end <= sorted.size
    and block.low == sorted[block.start].margin
    and block.high == sorted[block.end - 1].margin
    and block.positives == sorted[block.start..block.end].count(example => example.is_positive)
    and block.probability == F64(block.positives) / F64(block.end - block.start)
    and (block.end == sorted.size or block.high < sorted[block.end].margin)
}

// Whether the blocks hold each of the first `size` examples once.
spec fn covers(blocks: [Block], size: Int) -> Bool {
  if blocks.size == 0 { return size == 0 }
  blocks[0].start == 0
    and blocks[blocks.size - 1].end == size
    and every at in 1..blocks.size { blocks[at - 1].end == blocks[at].start }
}

spec fn is_rising(blocks: [Block]) -> Bool {
  (every block in blocks { block.low <= block.high }) and every at in 1..blocks.size {
    blocks[at - 1].high < blocks[at].low and blocks[at - 1].probability < blocks[at].probability
  }
}

// Whether the block had to be pooled: wherever it's cut between two margins, the parts would
// violate order or tie.
spec fn is_indivisible(block: Block, sorted: [Example]) -> Bool {
  block.end <= sorted.size and every cut in block.start + 1..block.end {
    if sorted[cut - 1].margin < sorted[cut].margin {
      share_in(sorted[block.start..cut]).is_at_least(share_in(sorted[cut..block.end]))
    }
  }
}

// What's left of `pool`'s claims once the ends have been pooled.
spec fn is_pooled(blocks: [Block], sorted: [Example], floor: Floor) -> Bool {
  is_sorted(sorted) and divides(blocks, sorted) and every block in blocks {
    may_be_divisible(block, sorted, floor) or is_indivisible(block, sorted)
  }
}

// Whether the blocks rise, hold every example once, and are true to their examples.
spec fn divides(blocks: [Block], sorted: [Example]) -> Bool {
  blocks.size > 0
    and covers(blocks, sorted.size)
    and is_rising(blocks)
    and every block in blocks { describes(block, sorted) }
}

spec fn may_be_divisible(block: Block, sorted: [Example], floor: Floor) -> Bool {
  sorted.size > max_exact_size or (floor > 0.0 and (block.start == 0 or block.end == sorted.size))
}

// Whether the table has a row for each end of each block, and no other rows.
spec fn lists(table: Table, blocks: [Block]) -> Bool {
  (every block in blocks {
    table.endpoints.has(Endpoint { margin: block.low, probability: block.probability })
      and table.endpoints.has(Endpoint { margin: block.high, probability: block.probability })
  })
    and every endpoint in table.endpoints {
      any block in blocks { is_end_of(endpoint, block) }
    }
}

spec fn is_end_of(endpoint: Endpoint, block: Block) -> Bool {
  (endpoint.margin == block.low or endpoint.margin == block.high)
    and endpoint.probability == block.probability
}
