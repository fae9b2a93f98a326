/* A loaded network, and its valve settings. */
#include <stdlib.h>
#include "internal.h"

void hyd_fatal(const char *reason) {
  fprintf(stderr, "hydraulic: %s\n", reason);
  abort();
}

void *hyd_allocate(size_t count, size_t size) {
  void *memory = calloc(count ? count : 1, size);
  if (!memory) hyd_fatal("out of memory");
  return memory;
}

void hyd_free(HydNetwork *network) {
  layout_free(&network->layout);
  free(network->text);
  free(network->nodes);
  free(network->reservoirs);
  free(network->links);
  free(network->valves);
  free(network);
}

size_t hyd_node_count(const HydNetwork *network) { return network->node_count; }
size_t hyd_reservoir_count(const HydNetwork *network) { return network->reservoir_count; }
size_t hyd_link_count(const HydNetwork *network) { return network->link_count; }
size_t hyd_valve_count(const HydNetwork *network) { return network->valve_count; }
const HydNode *hyd_node(const HydNetwork *network, size_t node) { return &network->nodes[node]; }
const HydValve *hyd_valve(const HydNetwork *network, size_t valve) { return &network->valves[valve]; }

HydLink hyd_link(const HydNetwork *network, size_t link) {
  const Link *found = &network->links[link];
  return (HydLink){found->kind, found->from, found->to, found->kind == HYD_VALVE ? found->valve.number : 0};
}

bool hyd_set_valves(HydNetwork *network, const int *openings) {
  HydValve *valves = network->valves;
  for (size_t i = 0; i < network->valve_count; i++)
    if (openings[i] < valves[i].min_opening || openings[i] > valves[i].max_opening) return false;
  for (size_t i = 0; i < network->valve_count; i++) valves[i].opening = openings[i];
  return true;
}
