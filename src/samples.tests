// Labeled samples, for the tests of several modules.
import ./pooling { Example }

pub type Step = Int where -4 <= it <= 12  // There are few, so that margins often tie.
pub type SmallSample = List<(Step, Bool)> where 1 <= it.size <= 40

// Each pair is a margin and a label of 0 or 1.
pub fn examples_of(rows: [(F64, Int)]) -> List<Example> {
  rows.map(((margin, label)) => Example { margin, is_positive: label == 1 })
}

// The margins run from below 0 to above 1.
pub fn in_tenths(sample: SmallSample) -> List<Example> {
  examples_of(sample.map(((step, label)) => (F64(step) / 10.0, Int(label))))
}
