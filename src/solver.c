// Answers the port in solver.stet. The command makes one call at a time, so a Model has no lock.
// files: hydraulic
// cc: -Ihydraulic hydraulic/load.c hydraulic/network.c -lm
#include "stet.h"
#include <stdlib.h>
#include "hydraulic.h"

struct Model {
  HydNetwork *network;
};

static void solver_free_Model(Model *self) {
  hyd_free(self->network);
  free(self);
}

static StetOutcome solver_Model_load(Text file, StetOutcome ok(Model *result)) {
  FILE *stream = fmemopen((void *)file.data, file.size, "r");
  if (!stream) abort();
  char *error;
  HydNetwork *network = hyd_load(stream, &error);
  fclose(stream);
  if (!network) {
    StetOutcome failure = stet_fail("%s", error);
    free(error);
    return failure;
  }

  Model *model = calloc(1, sizeof *model);
  if (!model) abort();
  model->network = network;
  return ok(model);
}

static Network solver_Model_network(Model *self) {
  Network result = {0};
  for (size_t i = 0; i < hyd_node_count(self->network); i++) {
    const HydNode *node = hyd_node(self->network, i);
    stet_push(&result.nodes, (Node){stet_string(node->name), node->min_pressure, node->max_pressure});
  }
  for (size_t i = 0; i < hyd_valve_count(self->network); i++) {
    const HydValve *valve = hyd_valve(self->network, i);
    stet_push(&result.valves,
              (Valve){stet_string(valve->name), valve->min_opening, valve->max_opening, valve->hourly_step});
  }
  return result;
}

static IntList solver_Model_openings(Model *self) {
  IntList openings = {0};
  for (size_t i = 0; i < hyd_valve_count(self->network); i++)
    stet_push(&openings, hyd_valve(self->network, i)->opening);
  return openings;
}
