#define _POSIX_C_SOURCE 200809L /* For getline and fmemopen. */

#include "linear.h"

#include <ctype.h>
#include <errno.h>
#include <math.h>
#include <stdio.h>
#include <stdlib.h>
#include <string.h>

struct linear_model {
  double bias;
  double *weights;
  size_t count, capacity;
};

static const char *skip_space(const char *text) {
  while (isspace((unsigned char)*text)) text++;
  return text;
}

static const char *skip_byte_order_mark(const char *text) {
  return strncmp(text, "\xEF\xBB\xBF", 3) == 0 ? text + 3 : text;
}

/* Returns whether everything from text to end is one finite number, apart from spaces. */
static int parse_number(const char *text, const char *end, double *number) {
  char *rest;
  *number = strtod(text, &rest);
  return rest != text && skip_space(rest) == end && isfinite(*number);
}

static linear_status read_bias(linear_model *model, const char *text, const char *end) {
  if (strncmp(text, "bias", 4) != 0 || !isspace((unsigned char)text[4])) return LINEAR_BAD_BIAS;
  return parse_number(text + 4, end, &model->bias) ? LINEAR_OK : LINEAR_BAD_BIAS;
}

static linear_status read_weight(linear_model *model, const char *text, const char *end) {
  double weight;
  if (!parse_number(text, end, &weight)) return LINEAR_BAD_WEIGHT;

  if (model->count == model->capacity) {
    size_t capacity = model->capacity ? 2 * model->capacity : 16;
    double *grown = realloc(model->weights, capacity * sizeof *grown);
    if (!grown) return LINEAR_SYSTEM_ERROR;
    model->weights = grown;
    model->capacity = capacity;
  }

  model->weights[model->count++] = weight;
  return LINEAR_OK;
}

static linear_status read_model(FILE *file, linear_model *model, size_t *line_number) {
  linear_status status = LINEAR_OK;
  char *line = NULL;
  size_t room = 0;
  ssize_t size;
  int has_bias = 0;

  *line_number = 0;
  while (status == LINEAR_OK && (size = getline(&line, &room, file)) >= 0) {
    const char *start = *line_number == 0 ? skip_byte_order_mark(line) : line;
    const char *text = skip_space(start), *end = line + size;
    ++*line_number;
    if (text == end || *text == '#') continue;
    status = has_bias ? read_weight(model, text, end) : read_bias(model, text, end);
    has_bias = 1;
  }
  free(line);

  if (status != LINEAR_OK) return status;
  if (!feof(file)) return LINEAR_SYSTEM_ERROR;
  return model->count > 0 ? LINEAR_OK : LINEAR_NO_WEIGHTS;
}

linear_status linear_load(const void *contents, size_t size, linear_model **model, size_t *line_number) {
  if (size == 0) return LINEAR_NO_WEIGHTS; /* Some systems' fmemopen refuses this. */

  FILE *file = fmemopen((void *)contents, size, "r");
  if (!file) return LINEAR_SYSTEM_ERROR;

  linear_model *loaded = calloc(1, sizeof *loaded);
  linear_status status = loaded ? read_model(file, loaded, line_number) : LINEAR_SYSTEM_ERROR;
  int reason = errno;
  fclose(file);
  if (status == LINEAR_OK) {
    *model = loaded;
  } else {
    linear_free(loaded);
  }

  errno = reason;
  return status;
}

size_t linear_feature_count(const linear_model *model) { return model->count; }

linear_status linear_score(const linear_model *model, const double *features, double *margin) {
  double sum = model->bias;
  for (size_t i = 0; i < model->count; i++) sum += model->weights[i] * features[i];
  if (!isfinite(sum)) return LINEAR_OVERFLOW;
  *margin = sum;
  return LINEAR_OK;
}

void linear_free(linear_model *model) {
  if (model) free(model->weights);
  free(model);
}
