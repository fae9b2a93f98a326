/* Solves the nodes' linear equations by Cholesky factoring within the matrix's envelope. */
#include <math.h>
#include <stdlib.h>
#include "internal.h"

Envelope envelope_new(const HydNetwork *network) {
  size_t rows = network->node_count;
  Envelope envelope = {.rows = rows, .row_of = order_nodes(network)};
  envelope.first = hyd_allocate(rows, sizeof(size_t));
  envelope.diagonal = hyd_allocate(rows, sizeof(size_t));

  for (size_t row = 0; row < rows; row++) envelope.first[row] = row;
  for (const Link *link = network->links; link < network->links + network->link_count; link++) {
    if (link->from >= rows || link->to >= rows) continue;
    size_t a = envelope.row_of[link->from], b = envelope.row_of[link->to];
    if (a < envelope.first[b]) envelope.first[b] = a;
    if (b < envelope.first[a]) envelope.first[a] = b;
  }
  for (size_t row = 0; row < rows; row++) {
    envelope.cells += row - envelope.first[row] + 1;
    envelope.diagonal[row] = envelope.cells - 1;
  }
  return envelope;
}

void envelope_free(Envelope *envelope) {
  free(envelope->row_of);
  free(envelope->first);
  free(envelope->diagonal);
}

size_t envelope_cell(const Envelope *envelope, size_t a, size_t b) {
  a = envelope->row_of[a];
  b = envelope->row_of[b];
  return a > b ? envelope->diagonal[a] - (a - b) : envelope->diagonal[b] - (b - a);
}

/* A row's cells, indexed by column. */
static double *row_cells(const Envelope *envelope, double *matrix, size_t row) {
  return matrix + (envelope->diagonal[row] - row);
}

/* Most of a large network's time is spent here. Four sums don't have to wait for each other. */
static double dot(const double *a, const double *b, size_t from, size_t to) {
  double sums[4] = {0};
  size_t i = from;
  for (; i + 4 <= to; i += 4) {
    sums[0] += a[i] * b[i];
    sums[1] += a[i + 1] * b[i + 1];
    sums[2] += a[i + 2] * b[i + 2];
    sums[3] += a[i + 3] * b[i + 3];
  }
  for (; i < to; i++) sums[0] += a[i] * b[i];
  return (sums[0] + sums[1]) + (sums[2] + sums[3]);
}

static void factor(const Envelope *envelope, double *matrix) {
  for (size_t row = 0; row < envelope->rows; row++) {
    double *cells = row_cells(envelope, matrix, row);
    size_t first = envelope->first[row];
    for (size_t column = first; column < row; column++) {
      const double *above = row_cells(envelope, matrix, column);
      size_t shared = first > envelope->first[column] ? first : envelope->first[column];
      cells[column] = (cells[column] - dot(cells, above, shared, column)) / above[column];
    }
    double pivot = cells[row] - dot(cells, cells, first, row);
    if (!(pivot > 0)) hyd_fatal("the equations are ill-conditioned");
    cells[row] = sqrt(pivot);
  }
}

static void substitute(const Envelope *envelope, double *matrix, double *values) {
  for (size_t row = 0; row < envelope->rows; row++) {
    const double *cells = row_cells(envelope, matrix, row);
    values[row] = (values[row] - dot(cells, values, envelope->first[row], row)) / cells[row];
  }
  for (size_t row = envelope->rows; row-- > 0;) {
    const double *cells = row_cells(envelope, matrix, row);
    values[row] /= cells[row];
    for (size_t column = envelope->first[row]; column < row; column++) values[column] -= cells[column] * values[row];
  }
}

void envelope_solve(const Envelope *envelope, double *matrix, double *values) {
  double *by_row = hyd_allocate(envelope->rows, sizeof(double));
  for (size_t node = 0; node < envelope->rows; node++) by_row[envelope->row_of[node]] = values[node];
  factor(envelope, matrix);
  substitute(envelope, matrix, by_row);
  for (size_t node = 0; node < envelope->rows; node++) values[node] = by_row[envelope->row_of[node]];
  free(by_row);
}
