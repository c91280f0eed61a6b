// The text of the report that `check` prints.
import ./checking { Report }

pub fn format(report: Report) -> Text {
  """
    examples,{report.examples}
    positives,{report.positives}
    below_table,{report.below_table}
    above_table,{report.above_table}
    certain_and_wrong,{report.certain_and_wrong}
    brier,{decimal(report.brier)}
    baseline_brier,{decimal(report.baseline_brier)}
    log_loss,{decimal(report.log_loss)}

    """
}

fn decimal(value: F64) -> Text {
  if value == F64.infinity() { "inf" } else { value.to_fixed(6) }
}

expect [0.0, 0.25, 2.0 / 3.0, 4.9e-7, 0.9999996, F64.infinity()].map(decimal)
  == ["0.000000", "0.250000", "0.666667", "0.000000", "1.000000", "inf"]
