/* Decides which links carry water. A shut valve carries none, and a pump only forwards.
 *
 * That alone leaves the head of an idle district open to choice, since anything above its pumps'
 * reach holds them all closed. So enough pumps are kept open, at no flow, for water to reach every
 * node. That gives the head that the least demand would bring the district down to. */
#include <math.h>
#include <stdlib.h>
#include <string.h>
#include "internal.h"

/* Switching a link while the flows are still changing saves iterations, but can go on for ever. */
#define EARLY_SWITCHES 3

static void index_links(Ways *ways) {
  const HydNetwork *network = ways->network;
  for (size_t i = 0; i < network->link_count; i++) {
    ways->start[network->links[i].from]++;
    ways->start[network->links[i].to]++;
  }
  for (size_t place = 0; place < place_count(network); place++) ways->start[place + 1] += ways->start[place];
  for (size_t i = 0; i < network->link_count; i++) {
    ways->links[--ways->start[network->links[i].from]] = i;
    ways->links[--ways->start[network->links[i].to]] = i;
  }
}

static size_t inlet(const Link *link, Direction direction) { return direction == BACKWARDS ? link->to : link->from; }
static size_t outlet(const Link *link, Direction direction) { return direction == BACKWARDS ? link->from : link->to; }

/* Marks `source`, and the places that water goes on to by open links. */
static void flood(Ways *ways, const LinkState *states, size_t source) {
  size_t count = 1;
  ways->queue[0] = source;
  ways->is_reached[source] = true;
  for (size_t done = 0; done < count; done++) {
    size_t place = ways->queue[done];
    for (size_t i = ways->start[place]; i < ways->start[place + 1]; i++) {
      const Link *link = &ways->network->links[ways->links[i]];
      const LinkState *state = &states[ways->links[i]];
      size_t next = link->from == place ? link->to : link->from;
      if (state->is_closed || ways->is_reached[next]) continue;
      if (state->direction != EITHER_WAY && next != outlet(link, state->direction)) continue;
      ways->is_reached[next] = true;
      ways->queue[count++] = next;
    }
  }
}

static void flood_from_reservoirs(Ways *ways, const LinkState *states) {
  size_t places = place_count(ways->network);
  memset(ways->is_reached, 0, places * sizeof(bool));
  for (size_t place = ways->network->node_count; place < places; place++) flood(ways, states, place);
}

/* Makes a leak of each link that keeps water from a place, such that none can come back out by it.
 * Returns false if there's no such link. */
static bool add_inward_leaks(const Ways *ways, LinkState *states) {
  bool has_added_any = false;
  for (size_t i = 0; i < ways->network->link_count; i++) {
    const Link *link = &ways->network->links[i];
    if (ways->is_reached[link->from] == ways->is_reached[link->to]) continue;
    states[i] = (LinkState){.is_leak = true, .direction = ways->is_reached[link->from] ? FORWARDS : BACKWARDS};
    has_added_any = true;
  }
  return has_added_any;
}

Ways ways_new(const HydNetwork *network) {
  size_t places = place_count(network);
  Ways ways = {
    .network = network,
    .start = hyd_allocate(places + 1, sizeof(size_t)),
    .links = hyd_allocate(2 * network->link_count, sizeof(size_t)),
    .one_way = hyd_allocate(network->link_count, sizeof(size_t)),
    .queue = hyd_allocate(places, sizeof(size_t)),
    .is_reached = hyd_allocate(places, sizeof(bool)),
  };
  index_links(&ways);
  return ways;
}

void ways_free(Ways *ways) {
  free(ways->start);
  free(ways->links);
  free(ways->one_way);
  free(ways->queue);
  free(ways->is_reached);
}

void ways_add_leaks(Ways *ways, LinkState *states) {
  flood_from_reservoirs(ways, states);

  /* Between two nodes that are cut off, a shut valve leaks either way. */
  for (size_t i = 0; i < ways->network->link_count; i++) {
    const Link *link = &ways->network->links[i];
    if (states[i].is_closed && !ways->is_reached[link->from] && !ways->is_reached[link->to])
      states[i] = (LinkState){.is_leak = true, .direction = EITHER_WAY};
  }
  while (add_inward_leaks(ways, states)) flood_from_reservoirs(ways, states);
}

void ways_list_one_way(Ways *ways, const LinkState *states) {
  for (size_t i = 0; i < ways->network->link_count; i++)
    if (states[i].direction != EITHER_WAY) ways->one_way[ways->one_way_count++] = i;
}

/* The head that would drive water through a one-way link that's carrying none. */
static double drive(const Link *link, Direction direction, const double *heads) {
  return direction * (heads[link->from] - heads[link->to] + shutoff_head(link));
}

/* Opens the link with the most drive, of those from a place that's reached to one that isn't.
 * Returns false if there's none. */
static bool reach_further(Ways *ways, const double *heads, LinkState *states) {
  const Link *best = NULL;
  LinkState *best_state = NULL;
  for (size_t i = 0; i < ways->one_way_count; i++) {
    const Link *link = &ways->network->links[ways->one_way[i]];
    LinkState *state = &states[ways->one_way[i]];
    if (!ways->is_reached[inlet(link, state->direction)] || ways->is_reached[outlet(link, state->direction)]) continue;
    if (best && drive(link, state->direction, heads) <= drive(best, best_state->direction, heads)) continue;
    best = link;
    best_state = state;
  }
  if (!best) return false;

  best_state->is_closed = false;
  flood(ways, states, outlet(best, best_state->direction));
  return true;
}

bool ways_update(Ways *ways, const double *heads, LinkState *states, bool is_settled) {
  bool has_switched_any = false;
  for (size_t i = 0; i < ways->one_way_count; i++) {
    LinkState *state = &states[ways->one_way[i]];
    double head = drive(&ways->network->links[ways->one_way[i]], state->direction, heads);
    bool is_wrong = state->is_closed ? head > HEAD_TOLERANCE : state->direction * state->flow < 0;
    if (!is_wrong || (state->switches >= EARLY_SWITCHES && !is_settled)) continue;
    state->is_closed = !state->is_closed;
    state->flow = state->is_closed || state->is_leak ? 0 : sqrt(head / state->resistance);
    state->switches++;
    has_switched_any = true;
  }
  if (!has_switched_any) return false;

  flood_from_reservoirs(ways, states);
  while (reach_further(ways, heads, states)) {}
  return true;
}
