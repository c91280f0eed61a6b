// Fits a table to a labeled sample, by pooling adjacent blocks that violate order.
part specs/pooling, proofs/pooling

import ./calibration { Endpoint, Margin, Probability, Table }

pub data Example { margin: Margin, is_positive: Bool }

// How far a table has to stay from 0 and from 1.
pub type Floor = F64 where 0.0 <= it <= 0.5

// Even as one block, the sample is nearer to 0 or 1 than the floor allows.
pub data TooUneven { positives: Size, size: Size }

// The examples at `start..end` of the sorted sample, whose margins run from `low` to `high`.
data Block {
  start: Size,
  end: Size,
  low: Margin,
  high: Margin,
  positives: Size,
  probability: Probability,
} where start < end, positives <= end - start

pub fn fit(take examples: List<Example>, floor: Floor) -> Table {
  require not examples.is_empty()

  // The check that each probability is from 0 to 1 never fails.
  claim never panics
  claim terminates

  // Any sample gets a table, unless its own share of positives or negatives is below the floor.
  claim succeeds == has_enough_of_each(examples, floor)
  claim if floor == 0.0 { succeeds }

  // No margin gets a probability beyond the floor.
  claim if succeeds {
    every margin: Margin { is_within(result.calibrate(margin), floor) }
  }

  // Two blocks are only pooled if they violate order or tie, or one of them is beyond the floor.
  claim before Block.joined(lower, upper) {
    lower.probability >= upper.probability
      or lower.probability < floor
      or share_of_negatives(upper) < floor
  }

  // Every example is in a block of the table, and every row is at an example's margin.
  claim if succeeds {
    every example in examples { has_block_around(result, example.margin, examples, floor) }
  }

  claim if succeeds {
    every row in result.endpoints {
      any example in examples { example.margin == row.margin }
    }
  }

  refuse_if_too_uneven(examples, floor)

  spec given = examples
  examples.sort_by(example => example.margin)
  var blocks = pool(examples)
  pool_lowest(edit blocks, floor, proof_only(examples))
  pool_highest(edit blocks, floor, proof_only(examples))
  proof if blocks.size == 1 { lone_block_is_within(given, examples, floor, blocks) }
  table = table_of(blocks)
  proof table_fits(given, examples, floor, blocks, table)
  proof table_is_within(examples, floor, blocks, table)
  table
}

// A table's mean over its sample is the sample's own share, so that has to be within the floor too.
fn refuse_if_too_uneven(examples: [Example], floor: Floor) {
  require not examples.is_empty()

  claim succeeds == has_enough_of_each(examples, floor)

  (positives, size) = (examples.count(example => example.is_positive), examples.size)
  if share(positives, size) < floor or is_too_high(positives, size, floor) {
    fail TooUneven { positives, size }
  }
}

fn pool(sorted: [Example]) -> List<Block> {
  proved require is_sorted(sorted)

  // Each example is in one block, whose probability is its share of positives.
  claim covers(result, sorted.size)
  claim every block in result { describes(block, sorted) }
  claim is_rising(result)

  // Blocks are only pooled where they violate order or tie, so the result is as fine as it can be.
  claim before Block.joined(lower, upper) { lower.probability >= upper.probability }
  spec is_exact = sorted.size <= max_exact_size
  claim if is_exact {
    every block in result { is_indivisible(block, sorted) }
  }

  var blocks = List<Block>(), done = 0
  while done < sorted.size {
    invariant 0 <= done <= sorted.size and covers(blocks, done) and is_rising(blocks)
    invariant if is_exact {
      every each_block in blocks { is_indivisible(each_block, sorted) }
    }

    // Without this, the proof that the loop ends depends on a guess that isn't always found.
    decreases sorted.size - done

    var block = ties_from(sorted, done)
    while blocks.last() is some(previous) and previous.probability >= block.probability {
      invariant done < block.end
      invariant describes(block, sorted) and covers(blocks, block.start) and is_rising(blocks)
      invariant every each_block in blocks { describes(each_block, sorted) }
      invariant if is_exact { is_indivisible(block, sorted) }
      invariant if is_exact {
        every each_block in blocks { is_indivisible(each_block, sorted) }
      }

      proof if is_exact { joining_is_indivisible(previous, block, sorted) }
      block = previous.joined(block)
      _ = blocks.pop()
    }

    done = block.end
    blocks.push(block)
  }

  blocks
}

// Equal margins have to get one probability, so they start out as one block.
fn ties_from(sorted: [Example], start: Size) -> Block {
  require start < sorted.size
  proved require is_sorted(sorted)

  claim result.start == start and describes(result, sorted)
  claim is_indivisible(result, sorted)

  margin = sorted[start].margin
  var end = start + 1
  while end < sorted.size and sorted[end].margin == margin { end += 1 }
  positives = sorted[start..end].count(example => example.is_positive)
  Block.new(start, end, margin, margin, positives)
}

// A pooled share lies between those of its parts, so pooling an end can't break the order. But a
// proof has to allow for any rounding, so this and `pool_highest` keep `pool`'s test of that.
fn pool_lowest(edit blocks: List<Block>, floor: Floor, sorted: ProofOnly<[Example]>) {
  proved require is_pooled(blocks, sorted, floor)

  claim is_pooled(blocks, sorted, floor)
  claim blocks.size == 1 or blocks[0].probability >= floor

  // It pools no more than it has to, and leaves the other blocks alone.
  claim before Block.joined(lower, upper) {
    lower.probability < floor or lower.probability >= upper.probability
  }

  spec given = old blocks
  claim if given[0].probability >= floor { identical(blocks, given) }
  claim blocks.size <= given.size
    and every at in 1..blocks.size { identical(blocks[at], given[at + given.size - blocks.size]) }

  var lowest = blocks[0], taken = 1
  while blocks.get(taken) is some(next)
      and (lowest.probability < floor or lowest.probability >= next.probability) {
    invariant 1 <= taken <= blocks.size and describes(lowest, sorted)
    invariant lowest.start == 0 and lowest.end == blocks[taken - 1].end
    invariant lowest.low <= lowest.high
    invariant if blocks[0].probability >= floor { taken == 1 and identical(lowest, blocks[0]) }

    lowest = lowest.joined(next)
    taken += 1
  }

  blocks.remove_range(1, taken)
  blocks[0] = lowest
}

fn pool_highest(edit blocks: List<Block>, floor: Floor, sorted: ProofOnly<[Example]>) {
  proved require is_pooled(blocks, sorted, floor)

  claim is_pooled(blocks, sorted, floor)
  claim blocks.size == 1 or share_of_negatives(blocks[blocks.size - 1]) >= floor

  claim before Block.joined(lower, upper) {
    share_of_negatives(upper) < floor or lower.probability >= upper.probability
  }

  spec given = old blocks
  claim if share_of_negatives(given[given.size - 1]) >= floor { identical(blocks, given) }
  claim blocks.size <= given.size
    and every at in 0..blocks.size - 1 { identical(blocks[at], given[at]) }

  var kept = blocks.size - 1, highest = blocks[kept]
  while blocks.get(kept - 1) is some(previous)
      and (is_too_high(highest.positives, highest.end - highest.start, floor)
        or previous.probability >= highest.probability) {
    invariant 0 <= kept < blocks.size and describes(highest, sorted)
    invariant highest.start == blocks[kept].start and highest.end == sorted.size
    invariant highest.low <= highest.high
    invariant if share_of_negatives(blocks[blocks.size - 1]) >= floor {
      kept == blocks.size - 1 and identical(highest, blocks[kept])
    }

    highest = previous.joined(highest)
    kept -= 1
  }

  prove may_be_divisible(highest, sorted, floor) or is_indivisible(highest, sorted)
  blocks.truncate(kept)
  blocks.push(highest)
}

// A block gets a row for each end, or just one if they're the same margin.
fn table_of(blocks: [Block]) -> Table {
  require not blocks.is_empty()
  proved require is_rising(blocks)

  claim lists(result, blocks)

  var table = Table.new(blocks[0].endpoint(blocks[0].low))
  for at, block in blocks {
    if at > 0 { table.push(block.endpoint(block.low)) }
    if block.high > block.low { table.push(block.endpoint(block.high)) }
  }

  table
}

fn Block.new(start: Size, end: Size, low: Margin, high: Margin, positives: Size) -> Block {
  require start < end, positives <= end - start

  Block { start, end, low, high, positives, probability: share(positives, end - start) }
}

fn Block.joined(self, next: Block) -> Block {
  require @end == next.start

  Block.new(@start, next.end, @low, next.high, @positives + next.positives)
}

fn Block.endpoint(self, margin: Margin) -> Endpoint {
  Endpoint { margin, probability: @probability }
}

pub fn share(part: Size, whole: Size) -> F64 {
  require 0 < whole, part <= whole

  claim 0.0 <= result <= 1.0

  F64(part) / F64(whole)
}

// Whether the share of positives is above 1 - floor. That subtraction would round, and so would put
// 17 in 25 above 1 - 0.32, and 1 in 1 not above 1 - 1e-20.
fn is_too_high(positives: Size, size: Size, floor: Floor) -> Bool {
  require 0 < size, positives <= size

  share(size - positives, size) < floor
}
