/* Orders the nodes in reverse breadth-first order, after Cuthill and McKee. That keeps the matrix's
 * envelope narrow, whatever order the file lists them in. */
#include <stdbool.h>
#include <stdlib.h>
#include "internal.h"

/* Node n's neighbours are at start[n] up to start[n + 1]. */
typedef struct {
  size_t *start, *neighbours;
} Graph;

static Graph graph_new(const HydNetwork *network) {
  size_t nodes = network->node_count;
  const Link *end = network->links + network->link_count;
  Graph graph = {hyd_allocate(nodes + 1, sizeof(size_t)), hyd_allocate(2 * network->link_count, sizeof(size_t))};
  for (const Link *link = network->links; link < end; link++) {
    if (link->from >= nodes || link->to >= nodes) continue;
    graph.start[link->from]++;
    graph.start[link->to]++;
  }
  for (size_t node = 0; node < nodes; node++) graph.start[node + 1] += graph.start[node];
  for (const Link *link = network->links; link < end; link++) {
    if (link->from >= nodes || link->to >= nodes) continue;
    graph.neighbours[--graph.start[link->from]] = link->to;
    graph.neighbours[--graph.start[link->to]] = link->from;
  }
  return graph;
}

/* Lists the nodes that `root` reaches, nearest first, and returns how many there are. */
static size_t sweep(const Graph *graph, size_t root, bool *seen, size_t *queue) {
  size_t count = 1;
  queue[0] = root;
  seen[root] = true;
  for (size_t done = 0; done < count; done++) {
    for (size_t i = graph->start[queue[done]]; i < graph->start[queue[done] + 1]; i++) {
      size_t next = graph->neighbours[i];
      if (!seen[next]) queue[count++] = next;
      seen[next] = true;
    }
  }
  return count;
}

size_t *order_nodes(const HydNetwork *network) {
  size_t nodes = network->node_count, rows_left = nodes;
  Graph graph = graph_new(network);
  size_t *row_of = hyd_allocate(nodes, sizeof(size_t)), *queue = hyd_allocate(nodes, sizeof(size_t));
  bool *probed = hyd_allocate(nodes, sizeof(bool)), *placed = hyd_allocate(nodes, sizeof(bool));
  for (size_t node = 0; node < nodes; node++) {
    if (placed[node]) continue;
    /* A sweep from the far edge has narrower fronts than one from the middle. */
    size_t count = sweep(&graph, node, probed, queue);
    sweep(&graph, queue[count - 1], placed, queue);
    for (size_t i = 0; i < count; i++) row_of[queue[i]] = --rows_left;
  }
  free(graph.start);
  free(graph.neighbours);
  free(queue);
  free(probed);
  free(placed);
  return row_of;
}
