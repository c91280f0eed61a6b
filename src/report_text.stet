// The text of the report that `check` prints.
import ./checking { Bin, Report }

pub fn format(report: Report) -> Text {
  summary = """
    examples,{report.examples}
    positives,{report.positives}
    below_table,{report.below_table}
    above_table,{report.above_table}
    certain_and_wrong,{report.certain_and_wrong}
    brier,{decimal(report.brier)}
    baseline_brier,{decimal(report.baseline_brier)}
    log_loss,{decimal(report.log_loss)}
    calibration_error,{decimal(report.calibration_error)}
    """

  bins = report.bins.map(format_bin).join("")
  "{summary}\n\nlowest,highest,examples,positives,predicted,observed\n{bins}"
}

fn format_bin(bin: Bin) -> Text {
  range = "{decimal(bin.lowest)},{decimal(bin.highest)}"
  "{range},{bin.examples},{bin.positives},{decimal(bin.predicted)},{decimal(bin.observed)}\n"
}

// The alarm goes by the printed error, so that it never disagrees with the report.
pub fn is_error_above(report: Report, limit: F64) -> Bool {
  printed = decimal(report.calibration_error).to_float() else panic("the error is finite")
  printed > limit
}

pub fn decimal(value: F64) -> Text {
  if value == F64.infinity() { "inf" } else { value.to_fixed(6) }
}

expect [0.0, 0.25, 2.0 / 3.0, 4.9e-7, 0.9999996, F64.infinity()].map(decimal)
  == ["0.000000", "0.250000", "0.666667", "0.000000", "1.000000", "inf"]
