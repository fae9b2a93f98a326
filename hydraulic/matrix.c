/* Solves the nodes' linear equations by eliminating one node at a time, in the layout's order.
 *
 * Water that went by way of an eliminated node is shared out among its neighbours and the
 * reservoirs. That only ever adds conductances, so a leak isn't lost in a wide pipe's rounding. */
#include <stdint.h>
#include <stdlib.h>
#include "internal.h"

#define NONE SIZE_MAX

typedef struct {
  double total;  /* Its conductance to the reservoirs and to the later nodes. */
  size_t cell;   /* The first that hasn't been passed on to its row's node. */
  size_t first;  /* The first earlier column that's waiting to be passed on to this one. */
  size_t next;   /* The next that's waiting for the same one as this. */
} Column;

static void wait_at(const Layout *layout, Column *columns, size_t column, size_t cell) {
  if (cell == layout->start[column + 1]) return;
  Column *target = &columns[layout->rows[cell]];
  columns[column].cell = cell;
  columns[column].next = target->first;
  target->first = column;
}

static void eliminate(const Layout *layout, Column *columns, double *between, double *to_reservoirs, double *values) {
  const size_t *rows = layout->rows, *start = layout->start;
  double *gained = hyd_allocate(layout->size, sizeof(double));
  for (size_t column = 0; column < layout->size; column++) {
    for (size_t earlier = columns[column].first, next; earlier != NONE; earlier = next) {
      size_t cell = columns[earlier].cell;
      double share = between[cell] / columns[earlier].total;
      to_reservoirs[column] += share * to_reservoirs[earlier];
      values[column] += share * values[earlier];
      for (size_t i = cell + 1; i < start[earlier + 1]; i++) gained[rows[i]] += share * between[i];
      next = columns[earlier].next;
      wait_at(layout, columns, earlier, cell + 1);
    }

    double total = to_reservoirs[column];
    for (size_t i = start[column]; i < start[column + 1]; i++) {
      between[i] += gained[rows[i]];
      gained[rows[i]] = 0;
      total += between[i];
    }
    if (!(total > 0)) hyd_fatal("the equations are ill-conditioned");
    columns[column].total = total;
    wait_at(layout, columns, column, start[column]);
  }
  free(gained);
}

void matrix_solve(const Layout *layout, double *between, double *to_reservoirs, const double *surplus, double *rise) {
  Column *columns = hyd_allocate(layout->size, sizeof(Column));
  double *by_column = hyd_allocate(layout->size, sizeof(double));
  for (size_t node = 0; node < layout->size; node++) {
    columns[node].first = NONE;
    by_column[layout->column_of[node]] = surplus[node];
  }
  eliminate(layout, columns, between, to_reservoirs, by_column);
  for (size_t column = layout->size; column-- > 0;) {
    double sum = by_column[column];
    for (size_t i = layout->start[column]; i < layout->start[column + 1]; i++)
      sum += between[i] * by_column[layout->rows[i]];
    by_column[column] = sum / columns[column].total;
  }
  for (size_t node = 0; node < layout->size; node++) rise[node] = by_column[layout->column_of[node]];
  free(columns);
  free(by_column);
}
