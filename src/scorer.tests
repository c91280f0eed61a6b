// These tests call the real C code, in its sandbox.
import random
import sim
import tasks

const weights_files = embed "../testdata/weights/"

fn weights_in(name: Str) -> List<u8> {
  (_, contents) = weights_files.first_where(file => file.0 == name) else panic("it's in testdata/")
  contents
}

fn two_features() -> Scorer { Scorer.load(weights_in("two.txt")) }
fn all_ones() -> Scorer { Scorer.load(weights_in("ones.txt")) }
fn inexact() -> Scorer { Scorer.load(weights_in("inexact.txt")) }

test "one load scores many rows" (samples: List<(i16, i16)>) {
  scorer = two_features()
  for (a, b) in samples {
    expect scorer.margin([F64(a), F64(b)]) == 0.5 + F64(2 * Int(a) - b)
  }

  expect OldScorer.load.calls.size == 1
}

test "the terms are added to the bias in order, and each sum is rounded" {
  // 1e16 + 1 rounds to 1e16, so each margin shows which of the small terms came after the large.
  expect all_ones().margin([1e16, -1e16, 0.25]) == 0.25
  expect all_ones().margin([1e16, 0.25, -1e16]) == 0.0
  expect all_ones().margin([2.5, 1e16, -1e16]) == 4.0
}

test "each product is rounded before it's added" {
  expect 0.1.mul_add(10.0, -1.0) != 0.0
  expect Scorer.load(weights_in("tenth.txt")).margin([10.0]) == 0.0
}

test "the smallest numbers aren't flushed to zero" {
  tiny = F64.from_bits(1)
  expect all_ones().margin([-1.0, tiny, tiny]) == F64.from_bits(2)
}

// The margin by NOTES.md's rule, from Stet's own reading of the weights, or none if it overflows.
fn plain_margin(features: [F64]) -> F64? {
  numbers = weights_in("inexact.txt")
    .utf8_lossy()
    .lines()
    .filter(line => not line.starts_with("#"))
    .map(line => {
      line.trim_prefix("bias ").to_float() else panic("each line has a number")
    })

  var sum = numbers[0]
  for at, weight in numbers[1..] {
    sum += weight * features[at]
    if not sum.is_finite() { return none }
  }

  sum
}

test "a margin is right to its last bit, or is refused if it overflows" (seed: u64) {
  scorer = inexact()
  scale = each(1.0, 1e-9, 1e9, 2e306)  // At the last of these, only some rows overflow.
  var rng = random.new(seed)
  features = List.filled_by(scorer.feature_count, _ => (rng.float() * 2.0 - 1.0) * scale)
  if plain_margin(features) is some(margin) {
    expect scorer.margin(features) == margin
  } else {
    expect scorer.margin(features) fails :margin_overflows
  }
}

test "a row of the wrong length is refused before it reaches C" {
  size = each(0, 1, 3, 1000)
  expect two_features().margin(List.filled(size, 1.0)) fails :wrong_feature_count(2, _)
  expect OldScorer.score never called
}

test "a margin that overflows is refused" {
  expect two_features().margin([each(1e308, -1e308), 0.0]) fails :margin_overflows
}

test "a sum that overflows is refused, even if later terms would cancel that" {
  huge = each(1e308, -1e308)
  expect all_ones().margin([huge, huge, -huge]) fails :margin_overflows
  expect all_ones().margin([huge, -huge, huge]) == huge

  // Here it's the product that overflows.
  expect two_features().margin([huge, huge]) fails :margin_overflows
}

test "a sum that overflows both ways, and so isn't a number, is refused" {
  scorer = inexact()
  expect scorer.margin(List.filled(scorer.feature_count, F64.max_value())) fails :margin_overflows
}

test "the largest finite margin is accepted" {
  largest = each(F64.max_value(), F64.min_value())
  expect all_ones().margin([largest, 0.0, 0.0]) == largest
}

test "a margin that isn't finite is stopped as it arrives" {
  OldScorer.score.answer_next(each(F64.nan(), F64.infinity(), -F64.infinity()))
  sim.allow_panics(1)
  expect tasks.isolated(() => two_features().margin([1.0, 1.0])) fails tasks.StopReport {
    reason: :panic,
    ..,
  }
}

fn load_error(weights: [u8]) -> Text? {
  _ = Scorer.load(weights) catch e { return e.message }
  none
}

test "a zero byte doesn't end the weights" {
  expect Scorer.load("bias 0\n1\n# \u{0}\n2").feature_count == 2
  expect load_error("bias 0\n1\u{0}\n") == "line 2: expected one finite weight"
}

test "each line is read whole and by itself, whatever the length of those before it" {
  expect Scorer.load("bias 0\n0.25{"0".repeat(5000)}\n2\n{" ".repeat(9000)}3")
      .margin([4.0, 1.0, 1.0])
    == 6.0
  expect load_error("bias\n1\n2\n") == "line 1: expected the word bias and a finite number"
}

test "a bad weights file is refused" {
  expect load_error(weights_in("no_bias.txt"))
    == "line 1: expected the word bias and a finite number"
  expect load_error(weights_in("only_bias.txt")) == "there are no weights"
  expect load_error(weights_in("nan.txt")) == "line 3: expected one finite weight"
  expect load_error(weights_in("two_on_a_line.txt")) == "line 2: expected one finite weight"
}
