// A calibration table, and how it turns a margin into a probability.
part proofs/calibration

pub type Margin = F64 where it.is_finite()
pub type Probability = F64 where 0.0 <= it <= 1.0
pub data Endpoint { margin: Margin, probability: Probability }

// Whether `next` may come after `self` in a table.
pub fn Endpoint.may_precede(self, next: Endpoint) -> Bool {
  @margin < next.margin and @probability <= next.probability
}

pub type Table { pub readonly endpoints: List<Endpoint> }
  claim @endpoints.size > 0

  // Margins rise, and probabilities never fall.
  claim every later in 0..@endpoints.size {
    every earlier in 0..later {
      @endpoints[earlier].margin < @endpoints[later].margin
        and @endpoints[earlier].probability <= @endpoints[later].probability
    }
  }

pub fn Table.new(first: Endpoint) -> Table { Table { endpoints: [first] } }

pub fn Table.last(self) -> Endpoint { @endpoints[@endpoints.size - 1] }

pub fn Table.push(edit self, endpoint: Endpoint) {
  proved require @last().may_precede(endpoint)

  @endpoints.push(endpoint)
}

pub fn Table.calibrate(self, margin: Margin) -> Probability {
  // Every margin gets an answer. So the check that it's from 0 to 1 never fails.
  claim never panics
  claim terminates

  // Beyond the table, a margin gets the nearest endpoint's value.
  spec lowest = @endpoints[0]
  spec highest = @endpoints[@endpoints.size - 1]
  claim if margin <= lowest.margin { result == lowest.probability }
  claim if margin >= highest.margin { result == highest.probability }

  // Inside it, the answer is on the line between the margin's two neighbors.
  claim every at in 1..@endpoints.size {
    if @endpoints[at - 1].margin < margin < @endpoints[at].margin {
      is_on_line(@endpoints[at - 1], @endpoints[at], margin, result)
    }
  }

  // The answer never contradicts a row of the table, and so is exact at an endpoint.
  claim every endpoint in @endpoints {
    (if margin <= endpoint.margin { result <= endpoint.probability })
      and (if margin >= endpoint.margin { result >= endpoint.probability })
  }

  above = @endpoints.partition_point(endpoint => endpoint.margin <= margin)
  if above == 0 { return @endpoints[0].probability }
  below = @endpoints[above - 1]
  if above == @endpoints.size or below.margin == margin { return below.probability }
  interpolate(below, @endpoints[above], margin)
}

// Returns the table's one probability, or none if it has several.
pub fn Table.flat_probability(self) -> Probability? {
  claim if result is some(probability) {
    every margin: Margin { @calibrate(margin) == probability }
  }

  claim if result is none {
    @calibrate(@endpoints[0].margin) < @calibrate(@last().margin)
  }

  lowest = @endpoints[0].probability
  if lowest == @last().probability { lowest } else { none }
}

// A higher margin never gets a lower probability, however the arithmetic rounds.
pub proof fn calibrating_keeps_order(table: Table, lower: Margin, higher: Margin) {
  require lower <= higher

  claim table.calibrate(lower) <= table.calibrate(higher)

  // Either an endpoint separates the two margins, or they have the same neighbors.
  above = table.endpoints.partition_point(endpoint => endpoint.margin <= lower)
  if 0 < above < table.endpoints.size
      and table.endpoints[above - 1].margin < lower
      and higher < table.endpoints[above].margin {
    interpolating_keeps_order(table.endpoints[above - 1], table.endpoints[above], lower, higher)
  }
}

// Whether `probability` is within 1e-14 of the line from `below` to `above`. The prover only bounds
// rounding inside a range, so this says nothing of endpoints that are huge or all but equal.
spec fn is_on_line(below: Endpoint, above: Endpoint, margin: F64, probability: F64) -> Bool {
  run = above.margin - below.margin
  rise = above.probability - below.probability
  if -1e12 <= below.margin and above.margin <= 1e12 and run >= 1e-12 {
    ((probability - below.probability) * run - rise * (margin - below.margin)).abs() <= 1e-14 * run
  } else {
    true
  }
}

fn interpolate(below: Endpoint, above: Endpoint, margin: Margin) -> Probability {
  require below.margin < margin < above.margin, below.probability <= above.probability

  claim below.probability <= result <= above.probability
  claim is_on_line(below, above, margin, result)

  fraction = if (above.margin - below.margin).is_finite() {
    fraction_between(below.margin, above.margin, margin)
  } else {
    // The distance between two finite margins can overflow, but half of it can't.
    proof halves_are_apart(below.margin, above.margin)
    fraction_between(below.margin / 2.0, above.margin / 2.0, margin / 2.0)
  }

  on_line = below.probability + fraction * (above.probability - below.probability)

  // Rounding can carry the sum just past the upper endpoint, which would break the order.
  min(on_line, above.probability)
}

// Returns how far `margin` is along the way from `low` to `high`.
fn fraction_between(low: Margin, high: Margin, margin: Margin) -> F64 {
  require low <= margin <= high, low < high, (high - low).is_finite()

  claim 0.0 <= result <= 1.0

  (margin - low) / (high - low)
}
