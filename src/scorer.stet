// The only way in to the C scorer. It keeps rows of the wrong length out.
import ./calibration { Margin }
import ./old_scorer { Model, OldScorer }

pub type Problem = wrong_feature_count(expected: Size, found: Size) | margin_overflows

pub fn Problem.message(self) -> Text {
  match self {
    :wrong_feature_count(expected, found) =>
      "expected {expected.with_noun("feature", "features")}, but found {found}"
    :margin_overflows => "the margin is too large to be finite"
  }
}

pub type Scorer { model: Model, pub readonly feature_count: Size }

pub fn Scorer.load(weights: [u8]) -> Scorer {
  claim if succeeds {
    last OldScorer.feature_count(_) returned count and count == result.feature_count
  }

  model = Model.load(weights)
  Scorer { feature_count: model.feature_count(), model }
}

pub fn Scorer.margin(self, features: [F64]) -> Margin {
  // A row of the wrong length never reaches C, and any other is scored.
  claim before OldScorer.score(_, row) { row.size == @feature_count }
  claim (fails :wrong_feature_count(_, _)) == (features.size != @feature_count)
  claim if succeeds {
    last OldScorer.score(_, row) returned margin and identical(row, features) and margin == result
  }

  if features.size != @feature_count {
    fail Problem.wrong_feature_count(expected: @feature_count, found: features.size)
  }

  @model.score(features) catch _ { fail Problem.margin_overflows }
}
