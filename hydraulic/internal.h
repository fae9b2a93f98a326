/* What the library's own files share. Lengths here are in metres, and flows in m3/s. */
#ifndef HYDRAULIC_INTERNAL_H
#define HYDRAULIC_INTERNAL_H

#include "hydraulic.h"

typedef struct {
  const char *name;
  double head;
} Reservoir;

typedef enum { PIPE, PUMP, VALVE } LinkKind;

typedef struct {
  LinkKind kind;
  const char *name, *from_name, *to_name;
  size_t line;
  size_t from, to; /* Places: the nodes are numbered first, and then the reservoirs. */
  union {
    struct { double length, diameter, roughness; } pipe;
    struct { double flow, head, efficiency; } pump; /* At its design point. */
    struct { double diameter, loss; size_t number; } valve;
  };
} Link;

struct HydNetwork {
  char *text; /* The file, cut into words. Every name points into it. */
  HydNode *nodes;
  Reservoir *reservoirs;
  Link *links;
  HydValve *valves;
  size_t node_count, reservoir_count, link_count, valve_count;
  int max_iterations;
};

_Noreturn void hyd_fatal(const char *reason);

/* Returns zeroed memory, and never NULL. */
void *hyd_allocate(size_t count, size_t size);

#endif
