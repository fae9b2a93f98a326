/* What the library's own files share. Lengths here are in metres, and flows in m3/s. */
#ifndef HYDRAULIC_INTERNAL_H
#define HYDRAULIC_INTERNAL_H

#include "hydraulic.h"

#define HEAD_TOLERANCE 1e-9

typedef struct {
  const char *name;
  double head;
} Reservoir;

typedef struct {
  HydLinkKind kind;
  const char *name, *from_name, *to_name;
  size_t line;
  size_t from, to; /* Places: the nodes are numbered first, and then the reservoirs. */
  union {
    struct { double length, diameter, roughness; } pipe;
    struct { double flow, head, efficiency; } pump; /* At its design point. */
    struct { double diameter, loss; size_t number; } valve;
  };
} Link;

/* Where the equations keep the conductance between two nodes. Each node has a column, in the order
 * that they're eliminated, with a cell for each later node that it's joined to by then. */
typedef struct {
  size_t size;
  size_t *column_of; /* Each node's column. */
  size_t *start;     /* Column c's cells are at start[c] up to start[c + 1]. */
  size_t *rows;      /* The later node's column for each cell. These rise within a column. */
  size_t *cell_of;   /* Each link's cell, if it joins two nodes. */
} Layout;

struct HydNetwork {
  char *text; /* The file, cut into words. Every name points into it. */
  HydNode *nodes;
  Reservoir *reservoirs;
  Link *links;
  HydValve *valves;
  size_t node_count, reservoir_count, link_count, valve_count;
  int max_iterations;
  Layout layout;
};

static inline size_t place_count(const HydNetwork *network) { return network->node_count + network->reservoir_count; }

/* The head that a link adds at no flow. For a pump, that's a third more than at its design point. */
static inline double shutoff_head(const Link *link) { return link->kind == HYD_PUMP ? link->pump.head * 4 / 3 : 0; }

/* The sign that a link's flow has to have. */
typedef enum { BACKWARDS = -1, EITHER_WAY = 0, FORWARDS = 1 } Direction;

/* A link in the course of one solve. */
typedef struct {
  double resistance; /* The factor of the flow's power in the head loss. A shut valve or a leak has none. */
  double flow;
  double conductance; /* The change in flow for each metre of head. */
  double head_error;  /* The drop in head along the link, less its loss at this flow. */
  Direction direction;
  bool is_closed; /* It carries nothing. Only a one-way link can open again. */
  bool is_leak;   /* It would carry nothing, but that cut-off nodes have to draw their demand by it. */
  int switches;   /* How often it has been closed or opened. */
} LinkState;

/* What it takes to open and close the one-way links in the course of one solve. */
typedef struct {
  const HydNetwork *network;
  size_t *start, *links; /* Place p's links are at start[p] up to start[p + 1]. */
  size_t *one_way, one_way_count;
  size_t *queue;
  bool *is_reached;
} Ways;

Ways ways_new(const HydNetwork *network);
void ways_free(Ways *ways);

/* Takes the links with every pump open, and makes leaks of those that cut a node off. */
void ways_add_leaks(Ways *ways, LinkState *states);

/* Lists the links that `ways_update` may switch. A leak can be one, so this comes after adding those. */
void ways_list_one_way(Ways *ways, const LinkState *states);

/* Closes each link whose flow has turned the wrong way, and opens each that the heads would drive
 * water through. Every node is left with an open way from a reservoir. Some links wait until the
 * flows have settled. Returns whether any was switched. */
bool ways_update(Ways *ways, const double *heads, LinkState *states, bool is_settled);

Layout layout_new(const HydNetwork *network);
void layout_free(Layout *layout);

/* Finds the rise in each node's head that would carry its surplus of water away. Takes a
 * conductance `between` two nodes for each cell, and `to_reservoirs` for each column, and spoils both. */
void matrix_solve(const Layout *layout, double *between, double *to_reservoirs, const double *surplus, double *rise);

_Noreturn void hyd_fatal(const char *reason);

/* Returns zeroed memory, and never NULL. */
void *hyd_allocate(size_t count, size_t size);

#endif
