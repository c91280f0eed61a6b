#include "linear.h"

#include <ctype.h>
#include <math.h>
#include <stdlib.h>
#include <string.h>

struct linear_model {
  double bias;
  double *weights;
  size_t count, capacity;
};

static const char *skip_space(const char *text) {
  while (isspace((unsigned char)*text)) text++;
  return text;
}

static const char *skip_byte_order_mark(const char *text) {
  return strncmp(text, "\xEF\xBB\xBF", 3) == 0 ? text + 3 : text;
}

/* Returns whether everything from text to end is one finite number, apart from spaces. */
static int parse_number(const char *text, const char *end, double *number) {
  char *rest;
  *number = strtod(text, &rest);
  return rest != text && skip_space(rest) == end && isfinite(*number);
}

static linear_status read_bias(linear_model *model, const char *text, const char *end) {
  if (strncmp(text, "bias", 4) != 0 || !isspace((unsigned char)text[4])) return LINEAR_BAD_BIAS;
  return parse_number(text + 4, end, &model->bias) ? LINEAR_OK : LINEAR_BAD_BIAS;
}

static linear_status read_weight(linear_model *model, const char *text, const char *end) {
  double weight;
  if (!parse_number(text, end, &weight)) return LINEAR_BAD_WEIGHT;

  if (model->count == model->capacity) {
    size_t capacity = model->capacity ? 2 * model->capacity : 16;
    double *grown = realloc(model->weights, capacity * sizeof *grown);
    if (!grown) return LINEAR_NO_MEMORY;
    model->weights = grown;
    model->capacity = capacity;
  }

  model->weights[model->count++] = weight;
  return LINEAR_OK;
}

/* strtod needs a zero byte after its text, and the contents have none, so each line is copied. */
typedef struct {
  char *text;
  size_t size, capacity;
} line_copy;

/* Copies the first line of contents, with its line feed. Returns 0 if memory runs out. */
static int copy_line(line_copy *line, const char *contents, size_t size) {
  const char *line_feed = memchr(contents, '\n', size);
  line->size = line_feed ? (size_t)(line_feed - contents) + 1 : size;

  if (line->size >= line->capacity) {
    char *grown = realloc(line->text, line->size + 1);
    if (!grown) return 0;
    line->text = grown;
    line->capacity = line->size + 1;
  }

  memcpy(line->text, contents, line->size);
  line->text[line->size] = '\0';
  return 1;
}

static linear_status read_model(const char *contents, size_t size, linear_model *model, size_t *line_number) {
  linear_status status = LINEAR_OK;
  line_copy line = {0};
  int has_bias = 0;

  *line_number = 0;
  for (size_t at = 0; status == LINEAR_OK && at < size; at += line.size) {
    if (!copy_line(&line, contents + at, size - at)) {
      status = LINEAR_NO_MEMORY;
      break;
    }

    const char *start = at == 0 ? skip_byte_order_mark(line.text) : line.text;
    const char *text = skip_space(start), *end = line.text + line.size;
    ++*line_number;
    if (text == end || *text == '#') continue;
    status = has_bias ? read_weight(model, text, end) : read_bias(model, text, end);
    has_bias = 1;
  }
  free(line.text);

  if (status != LINEAR_OK) return status;
  return model->count > 0 ? LINEAR_OK : LINEAR_NO_WEIGHTS;
}

linear_status linear_load(const void *contents, size_t size, linear_model **model, size_t *line_number) {
  linear_model *loaded = calloc(1, sizeof *loaded);
  if (!loaded) return LINEAR_NO_MEMORY;

  linear_status status = read_model(contents, size, loaded, line_number);
  if (status == LINEAR_OK) {
    *model = loaded;
  } else {
    linear_free(loaded);
  }

  return status;
}

size_t linear_feature_count(const linear_model *model) { return model->count; }

linear_status linear_score(const linear_model *model, const double *features, double *margin) {
  double sum = model->bias;
  for (size_t i = 0; i < model->count; i++) sum += model->weights[i] * features[i];
  if (!isfinite(sum)) return LINEAR_OVERFLOW;
  *margin = sum;
  return LINEAR_OK;
}

void linear_free(linear_model *model) {
  if (model) free(model->weights);
  free(model);
}
