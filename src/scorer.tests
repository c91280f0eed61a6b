// These tests call the real C code, in its sandbox.
import sim
import tasks

fn two_features() -> Scorer { Scorer.load(grants.readable("testdata/weights/two.txt")) }

test "one load scores many rows" (samples: List<(i16, i16)>) {
  scorer = two_features()
  for (a, b) in samples {
    expect scorer.margin([F64(a), F64(b)]) == 0.5 + F64(2 * Int(a) - b)
  }

  expect OldScorer.load.calls.size == 1
}

test "a row of the wrong length is refused before it reaches C" {
  size = each(0, 1, 3, 1000)
  expect two_features().margin(List.filled(size, 1.0)) fails :wrong_feature_count(2, _)
  expect OldScorer.score never called
}

test "a margin that overflows is refused" {
  expect two_features().margin([each(1e308, -1e308), 0.0]) fails :margin_overflows
}

test "a margin that isn't finite is stopped as it arrives" {
  OldScorer.score.answer_next(each(F64.nan(), F64.infinity(), -F64.infinity()))
  sim.allow_panics(1)
  expect tasks.isolated(() => two_features().margin([1.0, 1.0])) fails tasks.StopReport {
    reason: :panic,
    ..,
  }
}

fn load_error(weights: grants.Readable) -> Text? {
  _ = Scorer.load(weights) catch e { return e.message }
  none
}

test "a bad weights file is refused" {
  expect load_error(grants.readable("testdata/weights/no_bias.txt"))
    == "line 1: expected the word bias and a finite number"
  expect load_error(grants.readable("testdata/weights/only_bias.txt")) == "there are no weights"
  expect load_error(grants.readable("testdata/weights/nan.txt"))
    == "line 3: expected one finite weight"
  expect load_error(grants.readable("testdata/weights/two_on_a_line.txt"))
    == "line 2: expected one finite weight"
}
