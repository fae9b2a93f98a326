/* Reads a network file. A mistake anywhere jumps back to `parse`. */
#include <setjmp.h>
#include <stdarg.h>
#include <stdbool.h>
#include <stdlib.h>
#include <string.h>
#include "internal.h"

#define DEFAULT_ITERATIONS 200
#define BLANKS " \t\r"

/* These are far outside any real network, and keep the solver's powers and products finite. */
#define SMALLEST 0.001
#define LARGEST 100000.0

typedef struct {
  const char *name;
  size_t number;
} Name;

typedef struct {
  HydNetwork *network;
  char *rest;  /* What's left of the current line. */
  size_t line; /* 0 for a mistake in the file as a whole. */
  Name *names;
  size_t *groups;
  char *error;
  jmp_buf on_error;
} Loader;

static _Noreturn void reject(Loader *loader, const char *format, ...) {
  size_t size;
  FILE *message = open_memstream(&loader->error, &size);
  if (!message) hyd_fatal("out of memory");
  if (loader->line) fprintf(message, "line %zu: ", loader->line);
  va_list arguments;
  va_start(arguments, format);
  vfprintf(message, format, arguments);
  va_end(arguments);
  if (fclose(message)) hyd_fatal("out of memory");
  longjmp(loader->on_error, 1);
}

static char *next_word(Loader *loader) {
  char *start = loader->rest + strspn(loader->rest, BLANKS);
  loader->rest = start + strcspn(start, BLANKS);
  if (*loader->rest) *loader->rest++ = 0;
  return *start ? start : NULL;
}

static char *word(Loader *loader, const char *what) {
  char *found = next_word(loader);
  if (!found) reject(loader, "the %s is missing", what);
  return found;
}

static double number(Loader *loader, const char *what, double low, double high) {
  char *text = word(loader, what), *end;
  double value = strtod(text, &end);
  if (*end || !(low <= value && value <= high))
    reject(loader, "the %s has to be a number from %g to %g", what, low, high);
  return value;
}

static int whole_number(Loader *loader, const char *what, int low, int high) {
  double value = number(loader, what, low, high);
  if (value != (int)value) reject(loader, "the %s has to be a whole number", what);
  return (int)value;
}

static void read_node(Loader *loader) {
  HydNode *node = &loader->network->nodes[loader->network->node_count++];
  node->name = word(loader, "name");
  node->elevation = number(loader, "elevation", -LARGEST, LARGEST);
  node->min_pressure = number(loader, "minimum pressure", 0, LARGEST);
  node->max_pressure = number(loader, "maximum pressure", node->min_pressure, LARGEST);
}

static void read_reservoir(Loader *loader) {
  Reservoir *reservoir = &loader->network->reservoirs[loader->network->reservoir_count++];
  reservoir->name = word(loader, "name");
  reservoir->head = number(loader, "head", -LARGEST, LARGEST);
}

static Link *read_link(Loader *loader, HydLinkKind kind) {
  Link *link = &loader->network->links[loader->network->link_count++];
  link->kind = kind;
  link->line = loader->line;
  link->name = word(loader, "name");
  link->from_name = word(loader, "start");
  link->to_name = word(loader, "end");
  return link;
}

static void read_pipe(Loader *loader) {
  Link *link = read_link(loader, HYD_PIPE);
  link->pipe.length = number(loader, "length", SMALLEST, LARGEST);
  link->pipe.diameter = number(loader, "diameter", 1, LARGEST) / 1000;
  link->pipe.roughness = number(loader, "roughness", 1, LARGEST);
}

static void read_pump(Loader *loader) {
  Link *link = read_link(loader, HYD_PUMP);
  link->pump.flow = number(loader, "flow", SMALLEST, LARGEST) / 1000;
  link->pump.head = number(loader, "head", SMALLEST, LARGEST);
  link->pump.efficiency = number(loader, "efficiency", 1, 100) / 100;
}

static void read_valve(Loader *loader) {
  Link *link = read_link(loader, HYD_VALVE);
  link->valve.diameter = number(loader, "diameter", 1, LARGEST) / 1000;
  link->valve.loss = number(loader, "loss coefficient", SMALLEST, LARGEST);
  link->valve.number = loader->network->valve_count++;

  HydValve *valve = &loader->network->valves[link->valve.number];
  valve->name = link->name;
  valve->min_opening = whole_number(loader, "minimum opening", 0, 100);
  valve->max_opening = whole_number(loader, "maximum opening", valve->min_opening, 100);
  valve->hourly_step = whole_number(loader, "hourly step", 0, 100);
  valve->opening = whole_number(loader, "opening", valve->min_opening, valve->max_opening);
}

static void read_line(Loader *loader) {
  const char *kind = next_word(loader);
  if (!kind) return;

  if (!strcmp(kind, "node")) read_node(loader);
  else if (!strcmp(kind, "reservoir")) read_reservoir(loader);
  else if (!strcmp(kind, "pipe")) read_pipe(loader);
  else if (!strcmp(kind, "pump")) read_pump(loader);
  else if (!strcmp(kind, "valve")) read_valve(loader);
  else if (!strcmp(kind, "iterations"))
    loader->network->max_iterations = whole_number(loader, "count", 1, LARGEST);
  else reject(loader, "%s isn't node, reservoir, pipe, pump, valve or iterations", kind);

  const char *extra = next_word(loader);
  if (extra) reject(loader, "%s is one word too many", extra);
}

static void read_lines(Loader *loader, FILE *file) {
  HydNetwork *network = loader->network;
  size_t size, lines = 1;
  FILE *copy = open_memstream(&network->text, &size);
  if (!copy) hyd_fatal("out of memory");
  for (int c; (c = getc(file)) != EOF;) putc(c, copy);
  if (ferror(copy) || fclose(copy)) hyd_fatal("out of memory");
  if (ferror(file)) reject(loader, "it can't be read");

  for (size_t i = 0; i < size; i++) {
    unsigned char c = network->text[i];
    if (c == '\n') lines++;
    else if ((c < ' ' && c != '\t' && c != '\r') || c == 127)
      reject(loader, "line %zu: it has a control character", lines);
  }
  network->nodes = hyd_allocate(lines, sizeof(HydNode));
  network->reservoirs = hyd_allocate(lines, sizeof(Reservoir));
  network->links = hyd_allocate(lines, sizeof(Link));
  network->valves = hyd_allocate(lines, sizeof(HydValve));

  char *next = network->text;
  if (!strncmp(next, "\xef\xbb\xbf", 3)) next += 3; /* A byte-order mark. */
  while (next) {
    loader->line++;
    loader->rest = strsep(&next, "\n");
    loader->rest[strcspn(loader->rest, "#")] = 0;
    read_line(loader);
  }
  loader->line = 0;
}

static int compare_names(const void *a, const void *b) {
  return strcmp(((const Name *)a)->name, ((const Name *)b)->name);
}

static void sort_names(Loader *loader, size_t count) {
  qsort(loader->names, count, sizeof(Name), compare_names);
  for (size_t i = 1; i < count; i++)
    if (!compare_names(&loader->names[i - 1], &loader->names[i]))
      reject(loader, "the name %s is used twice", loader->names[i].name);
}

static size_t find_place(Loader *loader, size_t places, const char *name) {
  Name *found = bsearch(&(Name){name, 0}, loader->names, places, sizeof(Name), compare_names);
  if (!found) reject(loader, "there's no node or reservoir named %s", name);
  return found->number;
}

static void connect_links(Loader *loader) {
  HydNetwork *network = loader->network;
  size_t nodes = network->node_count, places = place_count(network);
  loader->names = hyd_allocate(places + network->link_count, sizeof(Name));
  for (size_t i = 0; i < network->link_count; i++) loader->names[i] = (Name){network->links[i].name, i};
  sort_names(loader, network->link_count);

  for (size_t i = 0; i < places; i++)
    loader->names[i] = (Name){i < nodes ? network->nodes[i].name : network->reservoirs[i - nodes].name, i};
  sort_names(loader, places);

  for (Link *link = network->links; link < network->links + network->link_count; link++) {
    loader->line = link->line;
    link->from = find_place(loader, places, link->from_name);
    link->to = find_place(loader, places, link->to_name);
    if (link->from == link->to) reject(loader, "%s starts and ends at the same place", link->name);
  }
  loader->line = 0;
}

static size_t find_group(size_t *groups, size_t place) {
  while (groups[place] != place) place = groups[place] = groups[groups[place]];
  return place;
}

/* A node with no path to a reservoir has no pressure that the equations could settle. */
static void check_supply(Loader *loader) {
  HydNetwork *network = loader->network;
  size_t nodes = network->node_count, places = place_count(network);
  if (!nodes) reject(loader, "it has no nodes");

  /* Every reservoir starts in the group of the first. */
  size_t *groups = loader->groups = hyd_allocate(places + 1, sizeof(size_t));
  for (size_t i = 0; i <= places; i++) groups[i] = i < nodes ? i : nodes;
  for (Link *link = network->links; link < network->links + network->link_count; link++) {
    size_t from = find_group(groups, link->from), to = find_group(groups, link->to);
    groups[from] = to;
  }
  for (size_t i = 0; i < nodes; i++)
    if (find_group(groups, i) != find_group(groups, nodes))
      reject(loader, "%s isn't connected to a reservoir", network->nodes[i].name);
}

static bool parse(Loader *loader, FILE *file) {
  if (setjmp(loader->on_error)) return false;
  read_lines(loader, file);
  connect_links(loader);
  check_supply(loader);
  loader->network->layout = layout_new(loader->network);
  return true;
}

HydNetwork *hyd_load(FILE *file, char **error) {
  Loader loader = {.network = hyd_allocate(1, sizeof(HydNetwork))};
  loader.network->max_iterations = DEFAULT_ITERATIONS;
  bool is_valid = parse(&loader, file);
  free(loader.names);
  free(loader.groups);
  if (is_valid) return loader.network;

  hyd_free(loader.network);
  *error = loader.error;
  return NULL;
}
