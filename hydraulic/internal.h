/* What the library's own files share. Lengths here are in metres, and flows in m3/s. */
#ifndef HYDRAULIC_INTERNAL_H
#define HYDRAULIC_INTERNAL_H

#include "hydraulic.h"

typedef struct {
  const char *name;
  double head;
} Reservoir;

typedef struct {
  HydLinkKind kind;
  const char *name, *from_name, *to_name;
  size_t line;
  size_t from, to; /* Places: the nodes are numbered first, and then the reservoirs. */
  union {
    struct { double length, diameter, roughness; } pipe;
    struct { double flow, head, efficiency; } pump; /* At its design point. */
    struct { double diameter, loss; size_t number; } valve;
  };
} Link;

/* Where a symmetric matrix with a row for each node keeps its lower half. A row is stored from its
 * first nonzero column to the diagonal, which also leaves room for the Cholesky factor. */
typedef struct {
  size_t rows, cells;
  size_t *row_of;   /* Each node's row. */
  size_t *first;    /* Each row's first column. */
  size_t *diagonal; /* Each row's last cell. */
} Envelope;

struct HydNetwork {
  char *text; /* The file, cut into words. Every name points into it. */
  HydNode *nodes;
  Reservoir *reservoirs;
  Link *links;
  HydValve *valves;
  size_t node_count, reservoir_count, link_count, valve_count;
  int max_iterations;
  Envelope envelope;
};

/* Returns a row for each node, such that linked nodes have nearby rows. The caller frees it. */
size_t *order_nodes(const HydNetwork *network);

Envelope envelope_new(const HydNetwork *network);
void envelope_free(Envelope *envelope);

/* The cell of one node, or of two that a link joins. */
size_t envelope_cell(const Envelope *envelope, size_t a, size_t b);

/* Replaces each node's right-hand side with its unknown, and the matrix with its factor. */
void envelope_solve(const Envelope *envelope, double *matrix, double *values);

_Noreturn void hyd_fatal(const char *reason);

/* Returns zeroed memory, and never NULL. */
void *hyd_allocate(size_t count, size_t size);

#endif
