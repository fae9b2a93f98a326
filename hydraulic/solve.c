/* Finds heads and flows by Newton's method, in the form of Todini and Pilati's gradient algorithm. */
#include <math.h>
#include <stdbool.h>
#include <stdlib.h>
#include <string.h>
#include "internal.h"

#define GRAVITY 9.81
#define PIPE_EXPONENT 1.852

/* Metres of head lost for each m3/s. The least keeps a still link's gradient above zero. The most
 * is for the leaks that cut-off nodes draw their demand by, of 0.0001 L/s under 100 m of head. */
#define LEAST_RESISTANCE 1e-3
#define LEAK_RESISTANCE 1e9

#define FLOW_TOLERANCE 1e-9

typedef struct {
  double head, gradient;
} Loss;

/* The room that each Newton step works in. */
typedef struct {
  double *between, *to_reservoirs; /* The conductances, as `matrix_solve` takes them. */
  double *rise;                    /* The change in each place's head. A reservoir's stays 0. */
} Step;

static double area(double diameter) { return M_PI * diameter * diameter / 4; }

/* A pump's efficiency is a parabola that peaks at the design flow, which makes its power linear. */
static double pump_power(const Link *pump, double flow) {
  double design_power = GRAVITY * pump->pump.flow * pump->pump.head / pump->pump.efficiency;
  return design_power * (2 + fmax(flow, 0) / pump->pump.flow) / 3;
}

static LinkState first_guess(const Link *link, const int *openings) {
  LinkState state = {0};
  if (link->kind == HYD_PIPE) { /* Hazen-Williams. */
    state.resistance = 10.667 * link->pipe.length
      / (pow(link->pipe.roughness, PIPE_EXPONENT) * pow(link->pipe.diameter, 4.871));
  } else if (link->kind == HYD_PUMP) {
    state.resistance = link->pump.head / 3 / (link->pump.flow * link->pump.flow);
    state.flow = link->pump.flow;
    state.direction = FORWARDS;
  } else if (openings[link->valve.number] == 0) {
    state.is_closed = true;
  } else {
    double open_area = area(link->valve.diameter) * openings[link->valve.number] / 100;
    state.resistance = link->valve.loss / (2 * GRAVITY * open_area * open_area);
    state.flow = 0.3 * open_area;
  }
  return state;
}

static Loss head_loss(const Link *link, const LinkState *state) {
  double flow = state->flow, gain = shutoff_head(link);
  if (state->is_leak) return (Loss){LEAK_RESISTANCE * flow - gain, LEAK_RESISTANCE};

  double exponent = link->kind == HYD_PIPE ? PIPE_EXPONENT : 2;
  double slope = state->resistance * pow(fabs(flow), exponent - 1);
  if (slope < LEAST_RESISTANCE) return (Loss){LEAST_RESISTANCE * flow - gain, LEAST_RESISTANCE};
  return (Loss){slope * flow - gain, exponent * slope};
}

/* The pipes start still, since guessed flows would go round the network's loops, and take many steps
 * to die away. But a still pipe has next to no gradient, so the first step uses the one at 0.3 m/s. */
static void guess_pipe_gradients(const HydNetwork *network, LinkState *states) {
  for (size_t i = 0; i < network->link_count; i++) {
    const Link *link = &network->links[i];
    if (link->kind != HYD_PIPE) continue;
    LinkState flowing = {.resistance = states[i].resistance, .flow = 0.3 * area(link->pipe.diameter)};
    states[i].conductance = 1 / head_loss(link, &flowing).gradient;
  }
}

/* Measures each link's error and each node's surplus of water. Returns whether all are negligible. */
static bool measure(const HydNetwork *network, const double *demands, const double *heads, LinkState *states,
                    double *surplus) {
  bool is_solved = true;
  for (size_t i = 0; i < network->node_count; i++) surplus[i] = -demands[i] / 1000;
  for (size_t i = 0; i < network->link_count; i++) {
    const Link *link = &network->links[i];
    LinkState *state = &states[i];
    if (state->is_closed) {
      state->conductance = 0;
      continue;
    }
    Loss loss = head_loss(link, state);
    state->conductance = 1 / loss.gradient;
    state->head_error = heads[link->from] - heads[link->to] - loss.head;
    double rounding = 1e-13 * (fabs(heads[link->from]) + fabs(heads[link->to]));
    if (state->is_leak) rounding += 1e-13 * LEAK_RESISTANCE; /* A leak magnifies its flow's rounding. */
    is_solved &= fabs(state->head_error) <= HEAD_TOLERANCE + rounding;
    if (link->from < network->node_count) surplus[link->from] -= state->flow;
    if (link->to < network->node_count) surplus[link->to] += state->flow;
  }
  for (size_t i = 0; i < network->node_count; i++) is_solved &= fabs(surplus[i]) <= FLOW_TOLERANCE;
  return is_solved;
}

static Step step_new(const HydNetwork *network) {
  return (Step){
    .between = hyd_allocate(network->layout.start[network->node_count], sizeof(double)),
    .to_reservoirs = hyd_allocate(network->node_count, sizeof(double)),
    .rise = hyd_allocate(place_count(network), sizeof(double)),
  };
}

static void step_free(Step *step) {
  free(step->between);
  free(step->to_reservoirs);
  free(step->rise);
}

/* Takes one Newton step, and spoils `surplus`. Solving for the change in head, and not the head
 * itself, lets the next step mend this one's rounding. */
static void improve(const HydNetwork *network, double *heads, LinkState *states, double *surplus, Step *step) {
  const Layout *layout = &network->layout;
  size_t nodes = network->node_count;
  double *between = step->between, *to_reservoirs = step->to_reservoirs, *rise = step->rise;
  memset(between, 0, layout->start[nodes] * sizeof *between);
  memset(to_reservoirs, 0, nodes * sizeof *to_reservoirs);
  for (size_t i = 0; i < network->link_count; i++) {
    size_t from = network->links[i].from, to = network->links[i].to;
    double conductance = states[i].conductance, correction = conductance * states[i].head_error;
    if (from < nodes) surplus[from] -= correction;
    if (to < nodes) surplus[to] += correction;
    if (from < nodes && to < nodes) between[layout->cell_of[i]] += conductance;
    else if (from < nodes || to < nodes) to_reservoirs[layout->column_of[from < nodes ? from : to]] += conductance;
  }

  matrix_solve(layout, between, to_reservoirs, surplus, rise);
  for (size_t i = 0; i < nodes; i++) heads[i] += rise[i];
  for (size_t i = 0; i < network->link_count; i++) {
    const Link *link = &network->links[i];
    states[i].flow += states[i].conductance * (states[i].head_error + (rise[link->from] - rise[link->to]));
  }
}

double hyd_solve(const HydNetwork *network, const int *openings, const double *demands, double *pressures,
                 double *flows) {
  size_t nodes = network->node_count, places = place_count(network);
  double *heads = hyd_allocate(places, sizeof(double));
  double *surplus = hyd_allocate(nodes, sizeof(double));
  Step step = step_new(network);
  LinkState *states = hyd_allocate(network->link_count, sizeof(LinkState));
  for (size_t i = 0; i < places; i++)
    heads[i] = i < nodes ? network->nodes[i].elevation : network->reservoirs[i - nodes].head;
  for (size_t i = 0; i < network->link_count; i++) states[i] = first_guess(&network->links[i], openings);
  Ways ways = ways_new(network);
  ways_add_leaks(&ways, states);
  ways_list_one_way(&ways, states);

  for (int iteration = 0;; iteration++) {
    bool is_solved = measure(network, demands, heads, states, surplus);
    if (is_solved && ways_update(&ways, heads, states, true))
      is_solved = measure(network, demands, heads, states, surplus);
    if (is_solved) break;
    if (iteration == network->max_iterations) hyd_fatal("the flows don't converge");
    if (iteration == 0) guess_pipe_gradients(network, states);
    improve(network, heads, states, surplus, &step);
    ways_update(&ways, heads, states, false);
  }

  double power = 0;
  for (size_t i = 0; i < nodes; i++) pressures[i] = heads[i] - network->nodes[i].elevation;
  for (size_t i = 0; i < network->link_count; i++) {
    flows[i] = states[i].flow * 1000;
    if (network->links[i].kind == HYD_PUMP) power += pump_power(&network->links[i], states[i].flow);
  }
  ways_free(&ways);
  free(heads);
  free(surplus);
  step_free(&step);
  free(states);
  return power;
}
