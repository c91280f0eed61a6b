// The C side of old_scorer.stet, which passes each call on to the scorer in legacy/.
// Without -ffp-contract=off, some machines would fuse a multiply and an add, and get other margins.
// files: legacy
// cc: -ffp-contract=off -Ilegacy legacy/linear.c
#include <errno.h>
#include <string.h>
#include "linear.h"
#include "stet.h"

static StetOutcome old_scorer_Model_load(Bytes weights, StetOutcome ok(Model *result)) {
  linear_model *model;
  size_t line;
  switch (linear_load(weights.data, weights.size, &model, &line)) {
    case LINEAR_OK: return ok((Model *)model);
    case LINEAR_BAD_BIAS: return stet_fail("line %zu: expected the word bias and a finite number", line);
    case LINEAR_BAD_WEIGHT: return stet_fail("line %zu: expected one finite weight", line);
    case LINEAR_NO_WEIGHTS: return stet_fail("there are no weights");
    default: return stet_fail("%s", strerror(ENOMEM));
  }
}

static int64_t old_scorer_Model_feature_count(Model *self) {
  return (int64_t)linear_feature_count((linear_model *)self);
}

static StetOutcome old_scorer_Model_score(Model *self, F64Slice features, StetOutcome ok(double result)) {
  double margin;
  linear_status status = linear_score((linear_model *)self, features.data, &margin);
  return status == LINEAR_OK ? ok(margin) : fail_with_Overflow((Overflow){0});
}

static void old_scorer_free_Model(Model *self) { linear_free((linear_model *)self); }
