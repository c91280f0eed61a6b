// The old C scorer in legacy/. old_scorer.c answers the port.
import glue

// The loaded weights, which C keeps until the handle is dropped.
pub foreign type Model

// Finite weights and features can still add up to more than a float holds.
pub data Overflow {}

pub port OldScorer {
  // C gets the file's contents and not its path, so its sandbox needs none of the user's files.
  Model.load(weights: [u8]) -> Model fails glue.LibraryError
  Model.feature_count(self) readonly -> Size

  // C reads `feature_count` values, however many there are.
  Model.score(self, features: [F64]) readonly -> F64 fails Overflow
    guarded claim if succeeds { result.is_finite() }
}
