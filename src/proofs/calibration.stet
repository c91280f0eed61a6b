// Lemmas about rounding, for the claims in calibration.stet.
part of calibration

proof fn interpolating_keeps_order(
  below: Endpoint,
  above: Endpoint,
  lower: Margin,
  higher: Margin,
) {
  require below.margin < lower <= higher < above.margin, below.probability <= above.probability

  claim interpolate(below, above, lower) <= interpolate(below, above, higher)

  unfold interpolate
  if (above.margin - below.margin).is_finite() {
    fraction_keeps_order(below.margin, above.margin, lower, higher)
  } else {
    halves_are_apart(below.margin, above.margin)
    (low, high) = (below.margin / 2.0, above.margin / 2.0)
    fraction_keeps_order(low, high, lower / 2.0, higher / 2.0)
    rise = above.probability - below.probability
    prove fraction_between(low, high, lower / 2.0) * rise
      <= fraction_between(low, high, higher / 2.0) * rise
    prove below.probability + fraction_between(low, high, lower / 2.0) * rise
      <= below.probability + fraction_between(low, high, higher / 2.0) * rise
  }
}

proof fn fraction_keeps_order(low: Margin, high: Margin, lower: Margin, higher: Margin) {
  require low <= lower <= higher <= high, low < high, (high - low).is_finite()

  claim fraction_between(low, high, lower) <= fraction_between(low, high, higher)
}

// Margins whose distance overflows can be halved, and then it doesn't.
proof fn halves_are_apart(low: Margin, high: Margin) {
  require low < high, not (high - low).is_finite()

  claim low / 2.0 < high / 2.0 and (high / 2.0 - low / 2.0).is_finite()

  half = F64.max_value() / 2.0
  prove -half <= low / 2.0 and high / 2.0 <= half
  prove high / 2.0 - low / 2.0 <= half - low / 2.0
  prove half - low / 2.0 <= half - -half
}
