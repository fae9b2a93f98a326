/* Chooses the order in which the nodes are eliminated from the equations. Eliminating a node joins
 * its neighbours to each other, and each new pair is more work for every solve. So the next node is
 * always one with the fewest neighbours, which adds no pair to a tree, and leaves a hub until last. */
#include <stdint.h>
#include <stdlib.h>
#include "internal.h"

#define NONE SIZE_MAX

typedef struct {
  size_t *neighbours, count, room; /* Some may have been eliminated since they were added. */
  size_t degree;                   /* How many haven't. */
  size_t previous, next;           /* In the queue for its degree. */
  size_t marked_by;
  bool is_eliminated;
} Vertex;

typedef struct {
  Vertex *vertices;
  size_t *queues; /* The first node of each degree. */
  size_t lowest;  /* No node's degree is below this. */
} Graph;

static void add_neighbour(Vertex *vertex, size_t neighbour) {
  if (vertex->count == vertex->room) {
    vertex->room = 2 * vertex->room + 4;
    vertex->neighbours = realloc(vertex->neighbours, vertex->room * sizeof(size_t));
    if (!vertex->neighbours) hyd_fatal("out of memory");
  }
  vertex->neighbours[vertex->count++] = neighbour;
  vertex->degree++;
}

static void join(Graph *graph, size_t a, size_t b) {
  add_neighbour(&graph->vertices[a], b);
  add_neighbour(&graph->vertices[b], a);
}

static void enqueue(Graph *graph, size_t node) {
  Vertex *vertex = &graph->vertices[node];
  vertex->previous = NONE;
  vertex->next = graph->queues[vertex->degree];
  if (vertex->next != NONE) graph->vertices[vertex->next].previous = node;
  graph->queues[vertex->degree] = node;
  if (vertex->degree < graph->lowest) graph->lowest = vertex->degree;
}

static void dequeue(Graph *graph, size_t node) {
  const Vertex *vertex = &graph->vertices[node];
  if (vertex->next != NONE) graph->vertices[vertex->next].previous = vertex->previous;
  if (vertex->previous != NONE) graph->vertices[vertex->previous].next = vertex->next;
  else graph->queues[vertex->degree] = vertex->next;
}

/* Drops the neighbours that have been eliminated, and marks the rest as this node's. */
static void mark_neighbours(Graph *graph, size_t node) {
  Vertex *vertex = &graph->vertices[node];
  size_t kept = 0;
  for (size_t i = 0; i < vertex->count; i++) {
    Vertex *neighbour = &graph->vertices[vertex->neighbours[i]];
    neighbour->marked_by = node;
    if (!neighbour->is_eliminated) vertex->neighbours[kept++] = vertex->neighbours[i];
  }
  vertex->count = kept;
}

static int compare_sizes(const void *a, const void *b) {
  return (*(const size_t *)a > *(const size_t *)b) - (*(const size_t *)a < *(const size_t *)b);
}

/* Links that run side by side make one pair. */
static void drop_repeats(Vertex *vertex) {
  if (!vertex->count) return;
  qsort(vertex->neighbours, vertex->count, sizeof(size_t), compare_sizes);
  vertex->degree = 1;
  for (size_t i = 1; i < vertex->count; i++)
    if (vertex->neighbours[i] != vertex->neighbours[i - 1])
      vertex->neighbours[vertex->degree++] = vertex->neighbours[i];
  vertex->count = vertex->degree;
}

static Graph graph_new(const HydNetwork *network) {
  size_t nodes = network->node_count;
  Graph graph = {hyd_allocate(nodes, sizeof(Vertex)), hyd_allocate(nodes, sizeof(size_t)), 0};
  for (const Link *link = network->links; link < network->links + network->link_count; link++)
    if (link->from < nodes && link->to < nodes) join(&graph, link->from, link->to);
  for (size_t degree = 0; degree < nodes; degree++) graph.queues[degree] = NONE;
  for (size_t node = 0; node < nodes; node++) {
    drop_repeats(&graph.vertices[node]);
    graph.vertices[node].marked_by = NONE;
    enqueue(&graph, node);
  }
  return graph;
}

/* Leaves the node with just the neighbours that it had then. */
static void eliminate(Graph *graph, size_t node) {
  Vertex *vertices = graph->vertices;
  dequeue(graph, node);
  vertices[node].is_eliminated = true;
  mark_neighbours(graph, node);

  /* The last one's own neighbours are never gone through, so that place is for any hub. */
  size_t *around = vertices[node].neighbours, count = vertices[node].count;
  for (size_t i = 1; i < count; i++) {
    size_t before = around[i - 1];
    if (vertices[before].degree <= vertices[around[i]].degree) continue;
    around[i - 1] = around[i];
    around[i] = before;
  }

  for (size_t i = 0; i < count; i++) {
    dequeue(graph, around[i]);
    vertices[around[i]].degree--;
  }
  for (size_t i = 0; i + 1 < count; i++) {
    mark_neighbours(graph, around[i]);
    for (size_t j = i + 1; j < count; j++)
      if (vertices[around[j]].marked_by != around[i]) join(graph, around[i], around[j]);
  }
  for (size_t i = 0; i < count; i++) enqueue(graph, around[i]);
}

static size_t find_cell(const Layout *layout, const Link *link) {
  size_t a = layout->column_of[link->from], b = layout->column_of[link->to];
  size_t column = a < b ? a : b, row = a < b ? b : a;
  const size_t *found = bsearch(&row, layout->rows + layout->start[column],
                                layout->start[column + 1] - layout->start[column], sizeof(size_t), compare_sizes);
  return (size_t)(found - layout->rows);
}

Layout layout_new(const HydNetwork *network) {
  size_t nodes = network->node_count;
  Graph graph = graph_new(network);
  Layout layout = {nodes, hyd_allocate(nodes, sizeof(size_t)), hyd_allocate(nodes + 1, sizeof(size_t))};
  for (size_t column = 0; column < nodes; column++) {
    while (graph.queues[graph.lowest] == NONE) graph.lowest++;
    size_t node = graph.queues[graph.lowest];
    eliminate(&graph, node);
    layout.column_of[node] = column;
    layout.start[column + 1] = layout.start[column] + graph.vertices[node].count;
  }

  layout.rows = hyd_allocate(layout.start[nodes], sizeof(size_t));
  for (size_t node = 0; node < nodes; node++) {
    const Vertex *vertex = &graph.vertices[node];
    size_t *rows = layout.rows + layout.start[layout.column_of[node]];
    for (size_t i = 0; i < vertex->count; i++) rows[i] = layout.column_of[vertex->neighbours[i]];
    qsort(rows, vertex->count, sizeof(size_t), compare_sizes);
    free(vertex->neighbours);
  }
  free(graph.vertices);
  free(graph.queues);

  layout.cell_of = hyd_allocate(network->link_count, sizeof(size_t));
  for (size_t i = 0; i < network->link_count; i++)
    if (network->links[i].from < nodes && network->links[i].to < nodes)
      layout.cell_of[i] = find_cell(&layout, &network->links[i]);
  return layout;
}

void layout_free(Layout *layout) {
  free(layout->column_of);
  free(layout->start);
  free(layout->rows);
  free(layout->cell_of);
}
