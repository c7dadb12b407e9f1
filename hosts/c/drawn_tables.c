// The tests name some seeds for the tables that they give. So any change to what's drawn here, or to the
// order of the draws, calls for new seeds there.
#include "drawn_tables.h"

enum { MOST_FIELDS = 5, MOST_LINES = 10000, VALUES = 10000 };

// A field's values are dealt out to `keys` lines or pairs of lines, apart from two shares that are left
// as holes. A number with a line's own key, and holes in its other fields, gets past all the other lines.
typedef struct {
  int keys, holes[2];
} Dealt;

static int share(const Dealt *field, int key) { return field->keys ? key * VALUES / field->keys : key; }

static int between(unsigned *seed, int low, int high) { return low + rand_r(seed) % (high - low + 1); }

static char drawn[MOST_LINES][160];
static int drawn_count;

static void shuffle_drawn(unsigned *seed, int start) {
  for (int i = start; i < drawn_count; i++) {
    char line[sizeof drawn[0]];
    int other = between(seed, start, i);
    strcpy(line, drawn[i]);
    memmove(drawn[i], drawn[other], sizeof line);
    strcpy(drawn[other], line);
  }
}

// Draws the lines for one field's keys. They may halve a second field, and each other field is left out,
// named whole or named in part. Returns whether they leave no number between the holes.
static bool draw_block(unsigned *seed, const Dealt *fields, int count, int own) {
  int start = drawn_count, halved = between(seed, 0, count - 1), styles[MOST_FIELDS];
  bool is_sparse = between(seed, 0, 3) == 0, is_backward = between(seed, 0, 1), cuts_vary = between(seed, 0, 1);
  bool is_tight = !is_sparse;
  for (int f = 0; f < count; f++) {
    styles[f] = f == own || f == halved ? 0 : between(seed, 0, 3);
    is_tight &= styles[f] != 3;
  }

  const Dealt *field = &fields[own];
  for (int i = 0; i < field->keys; i++) {
    int key = is_backward ? field->keys - 1 - i : i, low = share(field, key), cut = VALUES / 2;
    if (key == field->holes[0] || key == field->holes[1]) continue;
    const Dealt *second = &fields[halved];
    if (cuts_vary) cut = between(seed, share(second, second->holes[0]) + 1, share(second, second->holes[1]));
    for (int half = 0; half < (halved == own ? 1 : 2); half++) {
      char *end = drawn[drawn_count++];
      end += sprintf(end, "f%d %04d-%04d", own, low, is_sparse ? low : share(field, key + 1) - 1);
      if (halved != own) end += sprintf(end, " and f%d %04d-%04d", halved, half * cut, (half ? VALUES : cut) - 1);
      for (int f = 0; f < count; f++) {
        int hole = share(&fields[f], fields[f].holes[between(seed, 0, 1)]);
        if (styles[f] == 2) end += sprintf(end, " and f%d 0000-9999", f);
        if (styles[f] == 3) {
          int from = between(seed, 0, hole), to = between(seed, hole, VALUES - 1);
          end += sprintf(end, " and f%d %04d-%04d %04d", f, from, to, between(seed, 0, VALUES - 1));
        }
      }
    }
  }

  if (between(seed, 0, 1)) shuffle_drawn(seed, start);
  return is_tight;
}

Description drawn_table(unsigned seed, bool ends_hidden) {
  int count = between(&seed, 2, MOST_FIELDS), blocks = between(&seed, 2, count), first = between(&seed, 0, count - 1);
  const char *characters = between(&seed, 0, 2) ? "digits" : "digits letters";
  Dealt fields[MOST_FIELDS];
  Description table = {0};
  add(&table, "country Drawn\n");
  for (int f = 0, left = MOST_LINES / 2; f < count; f++) {
    int most = left - 100 * (blocks - 1 - f), keys = f >= blocks ? 0 : f == blocks - 1 ? most : between(&seed, 100, most);
    int shares = keys ? keys : VALUES, low_hole = between(&seed, 0, shares / 2 - 2);
    fields[f] = (Dealt){keys, {low_hole, between(&seed, shares / 2 + 1, shares - 1)}};
    left -= keys;
    add(&table, "field f%d 4 %s\n", (first + f) % count, characters);
  }

  drawn_count = 0;
  int tight = -1;
  for (int i = 0, turn = between(&seed, 0, blocks - 1); i < blocks; i++) {
    if (draw_block(&seed, fields, count, (turn + i) % blocks)) tight = (turn + i) % blocks;
  }

  if (between(&seed, 0, 2) == 0) shuffle_drawn(&seed, 0);
  for (int i = 0; i < drawn_count; i++) add(&table, "unchecked when %s\n", drawn[i]);

  if (!ends_hidden) return table;

  // The last line lies between the holes of a block that leaves no number there, or else repeats another.
  add(&table, "unchecked when %s", tight < 0 ? drawn[drawn_count / 2] : "");
  for (int f = 0; f < count && tight >= 0; f++) {
    int low = f == tight ? share(&fields[f], fields[f].holes[0] + 1) : 0;
    int end = f == tight ? share(&fields[f], fields[f].holes[1]) : VALUES;
    add(&table, "%sf%d %04d-%04d", f ? " and " : "", f, low, end - 1);
  }
  add(&table, "\n");
  return table;
}
