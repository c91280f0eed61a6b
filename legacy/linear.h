/* A linear scorer: margin = bias + weights . features
 *
 * A weights file is text. Its first line is "bias" and a number, and each later line is one
 * feature's weight. Blank lines, and lines that begin with #, are skipped. So is one UTF-8
 * byte-order mark at the very start of the file. */
#ifndef LINEAR_H
#define LINEAR_H

#include <stddef.h>

typedef struct linear_model linear_model;

typedef enum {
  LINEAR_OK,
  LINEAR_NO_MEMORY,
  LINEAR_BAD_BIAS,
  LINEAR_BAD_WEIGHT,
  LINEAR_NO_WEIGHTS,
  LINEAR_OVERFLOW
} linear_status;

/* Loads the contents of a weights file. On LINEAR_OK, *model is the caller's to pass to linear_free.
 * On LINEAR_BAD_BIAS and LINEAR_BAD_WEIGHT, *line_number is the line at fault. */
linear_status linear_load(const void *contents, size_t size, linear_model **model, size_t *line_number);

size_t linear_feature_count(const linear_model *model);

/* Scores one row, and returns LINEAR_OK or LINEAR_OVERFLOW. This reads linear_feature_count(model)
 * values from features, and has no way to tell whether they're there. */
linear_status linear_score(const linear_model *model, const double *features, double *margin);

void linear_free(linear_model *model);

#endif
