// Answers the port in solver.stet. The command makes one call at a time, so a Model has no lock.
// files: hydraulic
// cc: -Ihydraulic hydraulic/load.c hydraulic/matrix.c hydraulic/network.c hydraulic/order.c hydraulic/solve.c hydraulic/ways.c -lm
#include "stet.h"
#include <math.h>
#include <stdlib.h>
#include "hydraulic.h"

struct Model {
  HydNetwork *network;
  int64_t change_count;
};

static void solver_free_Model(Model *self) {
  hyd_free(self->network);
  free(self);
}

static StetOutcome solver_Model_load(Text file, StetOutcome ok(Model *result)) {
  FILE *stream = fmemopen((void *)file.data, file.size, "r");
  if (!stream) abort();
  char *error;
  HydNetwork *network = hyd_load(stream, &error);
  fclose(stream);
  if (!network) {
    StetOutcome failure = stet_fail("%s", error);
    free(error);
    return failure;
  }

  Model *model = calloc(1, sizeof *model);
  if (!model) abort();
  model->network = network;
  return ok(model);
}

static Part part_of(HydLink link) {
  switch (link.kind) {
    case HYD_PIPE: return (Part){.kind = Part_pipe};
    case HYD_PUMP: return (Part){.kind = Part_pump};
    case HYD_VALVE: return (Part){.kind = Part_valve, .valve = link.valve};
  }
  abort();
}

static Network solver_Model_network(Model *self) {
  Network result = {.reservoir_count = hyd_reservoir_count(self->network)};
  for (size_t i = 0; i < hyd_node_count(self->network); i++) {
    const HydNode *node = hyd_node(self->network, i);
    stet_push(&result.nodes, (Node){stet_string(node->name), node->min_pressure, node->max_pressure});
  }
  for (size_t i = 0; i < hyd_valve_count(self->network); i++) {
    const HydValve *valve = hyd_valve(self->network, i);
    stet_push(&result.valves,
              (Valve){stet_string(valve->name), valve->min_opening, valve->max_opening, valve->hourly_step});
  }
  for (size_t i = 0; i < hyd_link_count(self->network); i++) {
    HydLink link = hyd_link(self->network, i);
    stet_push(&result.links, (Link){link.from, link.to, part_of(link)});
  }
  return result;
}

static IntList solver_Model_openings(Model *self) {
  IntList openings = {0};
  for (size_t i = 0; i < hyd_valve_count(self->network); i++)
    stet_push(&openings, hyd_valve(self->network, i)->opening);
  return openings;
}

static int *openings_after(Model *self, MoveList moves) {
  size_t count = hyd_valve_count(self->network);
  int *openings = stet_allocate(count * sizeof *openings);
  for (size_t i = 0; i < count; i++) openings[i] = hyd_valve(self->network, i)->opening;
  for (size_t i = 0; i < moves.size; i++) {
    if ((size_t)moves.data[i].valve >= count) abort();
    openings[moves.data[i].valve] = (int)moves.data[i].to;
  }
  return openings;
}

static int64_t solver_Model_change_count(Model *self) { return self->change_count; }

static StetOutcome solver_Model_set_valves(Model *self, int64_t change_count, MoveList moves, StetOutcome ok(void)) {
  if (change_count != self->change_count) return fail_with_Refusal(Refusal_out_of_step);
  if (!hyd_set_valves(self->network, openings_after(self, moves))) return fail_with_Refusal(Refusal_past_limit);
  self->change_count++;
  return ok();
}

static F64List new_numbers(size_t count) { return (F64List){stet_allocate(count * sizeof(double)), count}; }

static StetOutcome solver_Model_solve(Model *self, int64_t change_count, MoveList moves, F64Slice demands,
                                      StetOutcome ok(Solution result)) {
  if (change_count != self->change_count) return fail_with_Refusal(Refusal_out_of_step);
  if (demands.size != hyd_node_count(self->network)) abort();
  Solution solution = {.pressures = new_numbers(demands.size), .flows = new_numbers(hyd_link_count(self->network))};
  double kilowatts = hyd_solve(self->network, openings_after(self, moves), demands.data, solution.pressures.data,
                               solution.flows.data);
  if (!(kilowatts * 1000 < (double)INT64_MAX)) abort();
  solution.watt_hours = llround(kilowatts * 1000);
  return ok(solution);
}
