// Fits a table to a labeled sample, by pooling adjacent blocks that violate order.
part proofs/pooling

import ./calibration { Endpoint, Margin, Probability, Table }

pub data Example { margin: Margin, is_positive: Bool }

// How far a table has to stay from 0 and from 1.
pub type Floor = F64 where 0.0 <= it <= 0.5

// Even as one block, the sample is nearer to 0 or 1 than the floor allows.
pub data TooUneven { positives: Size, size: Size }

// The examples at `start..end` of the sorted sample, whose margins run from `low` to `high`.
data Block {
  start: Size,
  end: Size,
  low: Margin,
  high: Margin,
  positives: Size,
  probability: Probability,
} where start < end, positives <= end - start

fn Block.new(start: Size, end: Size, low: Margin, high: Margin, positives: Size) -> Block {
  require start < end, positives <= end - start

  Block { start, end, low, high, positives, probability: share(positives, end - start) }
}

pub fn share(part: Size, whole: Size) -> F64 {
  require 0 < whole, part <= whole

  claim 0.0 <= result <= 1.0

  F64(part) / F64(whole)
}

fn Block.joined(self, next: Block) -> Block {
  require @end == next.start

  Block.new(@start, next.end, @low, next.high, @positives + next.positives)
}

// Whether the share of positives is above 1 - floor. That subtraction would round, and so would put
// 17 in 25 above 1 - 0.32, and 1 in 1 not above 1 - 1e-20.
fn is_too_high(positives: Size, size: Size, floor: Floor) -> Bool {
  require 0 < size, positives <= size

  share(size - positives, size) < floor
}

pub fn fit(take examples: List<Example>, floor: Floor) -> Table {
  require not examples.is_empty()

  // The check that each probability is from 0 to 1 never fails.
  claim never panics
  claim terminates

  // Any sample gets a table, unless its own share of positives or negatives is below the floor.
  claim succeeds == has_enough_of_each(examples, floor)
  claim if floor == 0.0 { succeeds }

  // No margin gets a probability beyond the floor.
  claim if succeeds {
    every margin: Margin { is_within(result.calibrate(margin), floor) }
  }

  // Two blocks are only pooled if they violate order or tie, or one of them is beyond the floor.
  claim before Block.joined(lower, upper) {
    lower.probability >= upper.probability
      or lower.probability < floor
      or share_of_negatives(upper) < floor
  }

  // Every example is in a block of the table, and every row is at an example's margin.
  claim if succeeds {
    every example in examples { has_block_around(result, example.margin, examples, floor) }
  }

  claim if succeeds {
    every row in result.endpoints {
      any example in examples { example.margin == row.margin }
    }
  }

  refuse_if_too_uneven(examples, floor)

  spec given = examples
  examples.sort_by(example => example.margin)
  var blocks = pool(examples)
  pool_lowest(edit blocks, floor, proof_only(examples))
  pool_highest(edit blocks, floor, proof_only(examples))
  proof if blocks.size == 1 { lone_block_is_within(given, examples, floor, blocks) }
  table = table_of(blocks)
  proof table_fits(given, examples, floor, blocks, table)
  proof table_is_within(examples, floor, blocks, table)
  table
}

// A table's mean over its sample is the sample's own share, so that has to be within the floor too.
fn refuse_if_too_uneven(examples: [Example], floor: Floor) {
  require not examples.is_empty()

  claim succeeds == has_enough_of_each(examples, floor)

  (positives, size) = (examples.count(example => example.is_positive), examples.size)
  if share(positives, size) < floor or is_too_high(positives, size, floor) {
    fail TooUneven { positives, size }
  }
}

spec fn has_enough_of_each(examples: [Example], floor: Floor) -> Bool {
  Share { positives, size } = share_in(examples)
  0 <= positives <= size <= Int.max_value()
    and F64(positives) / F64(size) >= floor
    and F64(size - positives) / F64(size) >= floor
}

// The upper bound allows for rounding, since as floats 17 / 25 is above 1 - 0.32.
spec fn is_within(probability: F64, floor: Floor) -> Bool {
  floor <= probability <= 1.0 - floor + 1e-15 and (floor == 0.0 or 0.0 < probability < 1.0)
}

// The table doesn't mislead: of the examples that get a probability, just that share are positive.
pub proof fn fit_is_calibrated(examples: List<Example>, floor: Floor, example: Example) {
  require examples.has(example)

  claim if fit(examples, floor) returns table { is_calibrated_at(table, example.margin, examples) }

  if fit(examples, floor) returns table {
    blocks_are_calibrated(table, example.margin, examples, floor)
  }
}

pub spec fn is_calibrated_at(table: Table, margin: Margin, examples: [Example]) -> Bool {
  probability = table.calibrate(margin)
  is_share(probability, Share {
    positives: examples.count(
      other => table.calibrate(other.margin) == probability and other.is_positive
    ),
    size: examples.count(other => table.calibrate(other.margin) == probability),
  })
}

spec fn is_share(probability: F64, share: Share) -> Bool {
  0 <= share.positives <= share.size <= Int.max_value()
    and probability == F64(share.positives) / F64(share.size)
}

spec fn has_block_around(table: Table, margin: Margin, examples: [Example], floor: Floor) -> Bool {
  any low in table.endpoints {
    any high in table.endpoints {
      low.margin <= margin <= high.margin and is_block(low, high, table, examples, floor)
    }
  }
}

// Whether the rows `low` and `high` are the two ends of a block that's true to the sample.
spec fn is_block(
  low: Endpoint,
  high: Endpoint,
  table: Table,
  examples: [Example],
  floor: Floor,
) -> Bool {
  whole = share_between(examples, low.margin, high.margin)

  // Both rows have the block's share of positives, and no other row does.
  has_share = low.probability == high.probability and is_share(low.probability, whole)
  is_alone = every row in table.endpoints {
    if row.probability == low.probability { row.margin == low.margin or row.margin == high.margin }
  }

  // No lower part of it has a smaller share, or that part should have been a block of its own.
  had_to_be_pooled = every cut: Margin {
    if low.margin <= cut <= high.margin {
      share_between(examples, low.margin, cut).is_at_least(whole)
    }
  }

  // A floor may pool the two end blocks further, as `pool_lowest` and `pool_highest` claim.
  is_at_an_end = (every example in examples { low.margin <= example.margin })
    or every example in examples { example.margin <= high.margin }

  is_exempt = examples.size > max_exact_size or (floor > 0.0 and is_at_an_end)
  has_share and is_alone and (is_exempt or had_to_be_pooled)
}

spec fn share_between(examples: [Example], low: Margin, high: Margin) -> Share {
  Share {
    positives: examples.count(example => low <= example.margin <= high and example.is_positive),
    size: examples.count(example => low <= example.margin <= high),
  }
}

spec fn is_sorted(examples: [Example]) -> Bool {
  every later in 0..examples.size {
    every earlier in 0..later { examples[earlier].margin <= examples[later].margin }
  }
}

// Whether the block is true to its examples, and doesn't end in the middle of a tie.
spec fn describes(block: Block, sorted: [Example]) -> Bool {
  block.end <= sorted.size
    and block.low == sorted[block.start].margin
    and block.high == sorted[block.end - 1].margin
    and block.positives == sorted[block.start..block.end].count(example => example.is_positive)
    and block.probability == F64(block.positives) / F64(block.end - block.start)
    and (block.end == sorted.size or block.high < sorted[block.end].margin)
}

// Whether the blocks hold each of the first `size` examples once.
spec fn covers(blocks: [Block], size: Int) -> Bool {
  if blocks.size == 0 { return size == 0 }
  blocks[0].start == 0
    and blocks[blocks.size - 1].end == size
    and every at in 1..blocks.size { blocks[at - 1].end == blocks[at].start }
}

spec fn is_rising(blocks: [Block]) -> Bool {
  (every block in blocks { block.low <= block.high }) and every at in 1..blocks.size {
    blocks[at - 1].high < blocks[at].low and blocks[at - 1].probability < blocks[at].probability
  }
}

// Shares are compared as floats. Up to this many examples, that's proved to be exact.
const max_exact_size = 30_000_000

// A share of positives, with no rounding.
spec data Share { positives: Int, size: Int }

spec fn Share.is_at_least(self, other: Share) -> Bool {
  @positives * other.size >= other.positives * @size
}

spec fn share_in(examples: [Example]) -> Share {
  Share { positives: examples.count(example => example.is_positive), size: examples.size }
}

// Whether the block had to be pooled: wherever it's cut between two margins, the parts would
// violate order or tie.
spec fn is_indivisible(block: Block, sorted: [Example]) -> Bool {
  block.end <= sorted.size and every cut in block.start + 1..block.end {
    if sorted[cut - 1].margin < sorted[cut].margin {
      share_in(sorted[block.start..cut]).is_at_least(share_in(sorted[cut..block.end]))
    }
  }
}

fn pool(sorted: [Example]) -> List<Block> {
  proved require is_sorted(sorted)

  // Each example is in one block, whose probability is its share of positives.
  claim covers(result, sorted.size)
  claim every block in result { describes(block, sorted) }
  claim is_rising(result)

  // Blocks are only pooled where they violate order or tie, so the result is as fine as it can be.
  claim before Block.joined(lower, upper) { lower.probability >= upper.probability }
  spec is_exact = sorted.size <= max_exact_size
  claim if is_exact {
    every block in result { is_indivisible(block, sorted) }
  }

  var blocks = List<Block>(), done = 0
  while done < sorted.size {
    invariant 0 <= done <= sorted.size and covers(blocks, done) and is_rising(blocks)
    invariant if is_exact {
      every each_block in blocks { is_indivisible(each_block, sorted) }
    }

    // Without this, the proof that the loop ends depends on a guess that isn't always found.
    decreases sorted.size - done

    var block = ties_from(sorted, done)
    while blocks.last() is some(previous) and previous.probability >= block.probability {
      invariant done < block.end
      invariant describes(block, sorted) and covers(blocks, block.start) and is_rising(blocks)
      invariant every each_block in blocks { describes(each_block, sorted) }
      invariant if is_exact { is_indivisible(block, sorted) }
      invariant if is_exact {
        every each_block in blocks { is_indivisible(each_block, sorted) }
      }

      proof if is_exact { joining_is_indivisible(previous, block, sorted) }
      block = previous.joined(block)
      _ = blocks.pop()
    }

    done = block.end
    blocks.push(block)
  }

  blocks
}

// Equal margins have to get one probability, so they start out as one block.
fn ties_from(sorted: [Example], start: Size) -> Block {
  require start < sorted.size
  proved require is_sorted(sorted)

  claim result.start == start and describes(result, sorted)
  claim is_indivisible(result, sorted)

  margin = sorted[start].margin
  var end = start + 1
  while end < sorted.size and sorted[end].margin == margin { end += 1 }
  positives = sorted[start..end].count(example => example.is_positive)
  Block.new(start, end, margin, margin, positives)
}

// Whether the blocks rise, hold every example once, and are true to their examples.
spec fn divides(blocks: [Block], sorted: [Example]) -> Bool {
  blocks.size > 0
    and covers(blocks, sorted.size)
    and is_rising(blocks)
    and every block in blocks { describes(block, sorted) }
}

// A pooled share lies between those of its parts, so pooling an end can't break the order. But a
// proof has to allow for any rounding, so this and `pool_highest` keep `pool`'s test of that.
fn pool_lowest(edit blocks: List<Block>, floor: Floor, sorted: ProofOnly<[Example]>) {
  proved require is_pooled(blocks, sorted, floor)

  claim is_pooled(blocks, sorted, floor)
  claim blocks.size == 1 or blocks[0].probability >= floor

  // It pools no more than it has to, and leaves the other blocks alone.
  claim before Block.joined(lower, upper) {
    lower.probability < floor or lower.probability >= upper.probability
  }

  spec given = old blocks
  claim if given[0].probability >= floor { identical(blocks, given) }
  claim blocks.size <= given.size
    and every at in 1..blocks.size { identical(blocks[at], given[at + given.size - blocks.size]) }

  var lowest = blocks[0], taken = 1
  while blocks.get(taken) is some(next)
      and (lowest.probability < floor or lowest.probability >= next.probability) {
    invariant 1 <= taken <= blocks.size and describes(lowest, sorted)
    invariant lowest.start == 0 and lowest.end == blocks[taken - 1].end
    invariant lowest.low <= lowest.high
    invariant if blocks[0].probability >= floor { taken == 1 and identical(lowest, blocks[0]) }

    lowest = lowest.joined(next)
    taken += 1
  }

  blocks.remove_range(1, taken)
  blocks[0] = lowest
}

fn pool_highest(edit blocks: List<Block>, floor: Floor, sorted: ProofOnly<[Example]>) {
  proved require is_pooled(blocks, sorted, floor)

  claim is_pooled(blocks, sorted, floor)
  claim blocks.size == 1 or share_of_negatives(blocks[blocks.size - 1]) >= floor

  claim before Block.joined(lower, upper) {
    share_of_negatives(upper) < floor or lower.probability >= upper.probability
  }

  spec given = old blocks
  claim if share_of_negatives(given[given.size - 1]) >= floor { identical(blocks, given) }
  claim blocks.size <= given.size
    and every at in 0..blocks.size - 1 { identical(blocks[at], given[at]) }

  var kept = blocks.size - 1, highest = blocks[kept]
  while blocks.get(kept - 1) is some(previous)
      and (is_too_high(highest.positives, highest.end - highest.start, floor)
        or previous.probability >= highest.probability) {
    invariant 0 <= kept < blocks.size and describes(highest, sorted)
    invariant highest.start == blocks[kept].start and highest.end == sorted.size
    invariant highest.low <= highest.high
    invariant if share_of_negatives(blocks[blocks.size - 1]) >= floor {
      kept == blocks.size - 1 and identical(highest, blocks[kept])
    }

    highest = previous.joined(highest)
    kept -= 1
  }

  prove may_be_divisible(highest, sorted, floor) or is_indivisible(highest, sorted)
  blocks.truncate(kept)
  blocks.push(highest)
}

spec fn share_of_negatives(block: Block) -> F64 {
  claim result >= 0.0

  F64(block.end - block.start - block.positives) / F64(block.end - block.start)
}

fn Block.endpoint(self, margin: Margin) -> Endpoint {
  Endpoint { margin, probability: @probability }
}

spec fn is_end_of(endpoint: Endpoint, block: Block) -> Bool {
  (endpoint.margin == block.low or endpoint.margin == block.high)
    and endpoint.probability == block.probability
}

// A block gets a row for each end, or just one if they're the same margin.
fn table_of(blocks: [Block]) -> Table {
  require not blocks.is_empty()
  proved require is_rising(blocks)

  claim every block in blocks {
    result.endpoints.has(Endpoint { margin: block.low, probability: block.probability })
      and result.endpoints.has(Endpoint { margin: block.high, probability: block.probability })
  }

  // It has no other rows.
  claim every endpoint in result.endpoints {
    any block in blocks { is_end_of(endpoint, block) }
  }

  var table = Table.new(blocks[0].endpoint(blocks[0].low))
  for at, block in blocks {
    if at > 0 { table.push(block.endpoint(block.low)) }
    if block.high > block.low { table.push(block.endpoint(block.high)) }
  }

  table
}
