/* A steady-state hydraulic solver for water distribution networks. README.md describes the file.
 *
 * Heights and pressures are in metres of water, flows in litres a second, and valve openings in
 * whole percent. Nodes, links and valves are each numbered from 0, in the order of the file.
 *
 * The library has no way to report trouble while it solves. On a case that's too hard for it, such
 * as one that doesn't converge within the file's limit on iterations, it aborts the process. */
#ifndef HYDRAULIC_H
#define HYDRAULIC_H

#include <stdbool.h>
#include <stddef.h>
#include <stdio.h>

typedef struct HydNetwork HydNetwork;

typedef struct {
  const char *name;
  double elevation, min_pressure, max_pressure;
} HydNode;

typedef struct {
  const char *name;
  int opening, min_opening, max_opening, hourly_step;
} HydValve;

typedef enum { HYD_PIPE, HYD_PUMP, HYD_VALVE } HydLinkKind;

typedef struct {
  HydLinkKind kind;
  size_t from, to; /* Places: the nodes are numbered first, and then the reservoirs. */
  size_t valve;    /* Its number among the valves, if it's one. */
} HydLink;

/* Reads a network file. If it isn't valid, returns NULL and sets *error, which the caller frees. */
HydNetwork *hyd_load(FILE *file, char **error);
void hyd_free(HydNetwork *network);

size_t hyd_node_count(const HydNetwork *network);
size_t hyd_reservoir_count(const HydNetwork *network);
size_t hyd_link_count(const HydNetwork *network);
size_t hyd_valve_count(const HydNetwork *network);
const HydNode *hyd_node(const HydNetwork *network, size_t node);
const HydValve *hyd_valve(const HydNetwork *network, size_t valve);
HydLink hyd_link(const HydNetwork *network, size_t link);

/* Sets every valve's opening. If any is outside its valve's limits, sets none and returns false. */
bool hyd_set_valves(HydNetwork *network, const int *openings);

/* Solves for the given opening of each valve and demand at each node. Fills in a pressure for each
 * node and a flow for each link, and returns the pumps' total power in kW. It changes nothing in
 * the network, and the same arguments always give the same answer. */
double hyd_solve(const HydNetwork *network, const int *openings, const double *demands,
                 double *pressures, double *flows);

#endif
