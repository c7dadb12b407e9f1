// Tests what only a C caller sees: raw bytes, threads, and inputs far larger than any real one.
#include <pthread.h>
#include <time.h>
#include "testing.h"

static acct_Country compile(const char *description) {
  acct_CountryOrBadDescription made = acct_Country_compile(bytes_of(description));
  EXPECT(made.kind == acct_CountryOrBadDescription_ok);
  return made.ok;
}

static bool has_slip(const acct_Verdict *verdict, int kind, int64_t position) {
  if (verdict->kind != acct_Verdict_rejected) return false;
  for (size_t i = 0; i < verdict->rejected.slips.size; i++) {
    const acct_Slip *slip = &verdict->rejected.slips.data[i];
    if (slip->kind == kind && slip->position == position) return true;
  }
  return false;
}

// Returns a valid Longland number of this many digits, which the caller frees.
static char *longland_number(size_t size, unsigned seed) {
  char *number = malloc(size + 1);
  EXPECT(number);
  int remainder = 0;
  for (size_t i = 0; i < size - 2; i++) {
    int digit = i < 3 ? 0 : rand_r(&seed) % 10;
    number[i] = (char)('0' + digit);
    remainder = (remainder * 10 + digit) % 97;
  }
  int key = 98 - remainder;
  number[size - 2] = (char)('0' + key / 10);
  number[size - 1] = (char)('0' + key % 10);
  number[size] = 0;
  return number;
}

static void test_raw_bytes(void) {
  acct_Verdict zeroed = {0};
  EXPECT(zeroed.kind == acct_Verdict_rejected);

  acct_CountryOrBadDescription empty = acct_Country_compile((acct_Bytes){NULL, 0});
  EXPECT(empty.kind == acct_CountryOrBadDescription_failed && empty.failed.line == 0);
  acct_drop_BadDescription(&empty.failed);

  acct_Country country = compile(LONGLAND);
  EXPECT(kind_of(&country, bytes_of("00 1 97")) == acct_Verdict_valid);
  EXPECT(kind_of(&country, (acct_Bytes){NULL, 0}) == acct_Verdict_rejected);
  EXPECT(kind_of(&country, (acct_Bytes){(const uint8_t *)"00197\0", 6}) == acct_Verdict_rejected);
  EXPECT(kind_of(&country, bytes_of("00\xff" "197")) == acct_Verdict_rejected);
  acct_drop_Country(&country);
}

static void test_a_million_digits(void) {
  enum { SIZE = 1000000 };
  acct_Country country = compile(LONGLAND);
  char *number = longland_number(SIZE, 1);

  acct_Verdict verdict = acct_Country_check(&country, bytes_of(number));
  EXPECT(verdict.kind == acct_Verdict_valid);
  EXPECT(verdict.valid.number.size == SIZE && memcmp(verdict.valid.number.data, number, SIZE) == 0);
  acct_drop_Verdict(&verdict);

  size_t at = SIZE / 2;
  while (number[at] == number[at + 1]) at++;
  char first = number[at];
  number[at] = number[at + 1];
  number[at + 1] = first;
  verdict = acct_Country_check(&country, bytes_of(number));
  EXPECT(has_slip(&verdict, acct_SlipKind_swapped, (int64_t)at));
  acct_drop_Verdict(&verdict);

  free(number);
  acct_drop_Country(&country);
}

// Takes a 1 for a 7 near the end, so that the slip has to be sorted past very many others.
static void test_a_million_digits_slips_are_ranked(void) {
  enum { SIZE = 1000000 };
  acct_Country country = compile(LONGLAND);
  char *number = longland_number(SIZE, 2), *one = strchr(number + SIZE - 1000, '1');
  EXPECT(one);
  *one = '7';

  acct_Verdict verdict = acct_Country_check(&country, bytes_of(number));
  EXPECT(verdict.kind == acct_Verdict_rejected);
  bool is_found = false;
  int64_t previous = -1;
  for (size_t i = 0; i < verdict.rejected.slips.size; i++) {
    const acct_Slip *slip = &verdict.rejected.slips.data[i];
    EXPECT(slip->kind == acct_SlipKind_wrong || slip->kind == acct_SlipKind_swapped);
    int64_t rank = ((slip->is_unchecked * 2 + !slip->is_likely) * SIZE + slip->position) * 2 + slip->kind;
    EXPECT(rank > previous);
    previous = rank;
    is_found |= slip->kind == acct_SlipKind_wrong && slip->position == one - number && slip->is_likely;
  }
  EXPECT(is_found);

  acct_drop_Verdict(&verdict);
  free(number);
  acct_drop_Country(&country);
}

// Gives Longland the labels from IBAN AAAA on, and puts the last in front of a million digits.
static void test_a_million_digits_behind_one_of_many_labels(void) {
  enum { SIZE = 1000000, LABELS = 26 * 26 * 26 };
  Description description = {0};
  add(&description, "%s", LONGLAND);
  for (int i = 0; i < LABELS; i++) {
    add(&description, "label IBAN A%c%c%c\n", 'A' + i / 26 / 26, 'A' + i / 26 % 26, 'A' + i % 26);
  }
  acct_Country country = compile(description.text);
  char *number = longland_number(SIZE, 4), *typed = malloc(SIZE + 20);
  EXPECT(typed);

  for (int has_colon = 0; has_colon <= 1; has_colon++) {
    int size = sprintf(typed, "iban azzz%s %s", has_colon ? ":" : "", number);
    acct_Verdict verdict = acct_Country_check(&country, bytes_of(typed));
    EXPECT(verdict.kind == acct_Verdict_valid);
    EXPECT(verdict.valid.number.size == SIZE && memcmp(verdict.valid.number.data, number, SIZE) == 0);
    acct_drop_Verdict(&verdict);

    int at = SIZE / 2;
    typed[size - SIZE + at] = number[at] == '7' ? '1' : '7';
    verdict = acct_Country_check(&country, bytes_of(typed));
    EXPECT(has_slip(&verdict, acct_SlipKind_wrong, 8 + has_colon + at));
    for (size_t i = 0; i < verdict.rejected.slips.size; i++) {
      EXPECT(verdict.rejected.slips.data[i].position >= 8 + has_colon);
    }
    acct_drop_Verdict(&verdict);
  }

  free(number);
  free(typed);
  free(description.text);
  acct_drop_Country(&country);
}

static bool has_longland_key(const char *number) {
  size_t key_at = strlen(number) - 2;
  int remainder = 0;
  for (size_t i = 0; i < key_at; i++) remainder = (remainder * 10 + number[i] - '0') % 97;
  return atoi(number + key_at) == 98 - remainder;
}

// Drops each digit of a number in turn, and doubles each of another, so that 100 are typed.
static void test_the_longest_numbers_that_are_resized(void) {
  acct_Country country = compile(LONGLAND);
  for (int is_doubled = 0; is_doubled <= 1; is_doubled++) {
    char *number = longland_number(is_doubled ? 99 : 101, 3), typed[200];
    for (int at = 0; number[at]; at++) {
      sprintf(typed, "%.*s%s", at + is_doubled, number, number + at + !is_doubled);
      int start = at;
      while (start > 0 && number[start - 1] == number[at]) start--;

      // The check misses a leading zero more or less, and one in 97 of the other slips.
      acct_Verdict verdict = acct_Country_check(&country, bytes_of(typed));
      int kind = is_doubled ? acct_SlipKind_extra : acct_SlipKind_missing;
      EXPECT(has_longland_key(typed) ? verdict.kind == acct_Verdict_valid : has_slip(&verdict, kind, start));
      acct_drop_Verdict(&verdict);
    }
    free(number);
  }
  acct_drop_Country(&country);
}

// Limits on the processor time for one description, in seconds. They leave room for a slow machine.
enum { BRANCHIA_LIMIT = 5, LIMIT = 10 };

static const char *const HIDDEN = "the lines above cover all these branches, so put this one above them";
static const char *const TANGLED = "the lines above overlap in too many ways to tell if this one ever applies";

static bool spells(const void *data, size_t size, const char *text) {
  return size == strlen(text) && memcmp(data, text, size) == 0;
}

// This frees the description, and so do the three below.
static acct_CountryOrBadDescription compile_within(int seconds, Description description) {
  clock_t start = clock();
  acct_CountryOrBadDescription made = acct_Country_compile(bytes_of(description.text));
  EXPECT(clock() - start < seconds * CLOCKS_PER_SEC);
  free(description.text);
  return made;
}

static acct_Country accepted_within(int seconds, Description description) {
  acct_CountryOrBadDescription made = compile_within(seconds, description);
  EXPECT(made.kind == acct_CountryOrBadDescription_ok);
  return made.ok;
}

static void expect_accepted(int seconds, Description description) {
  acct_Country country = accepted_within(seconds, description);
  acct_drop_Country(&country);
}

static void expect_refused(int seconds, Description description, int line, const char *message) {
  acct_CountryOrBadDescription made = compile_within(seconds, description);
  EXPECT(made.kind == acct_CountryOrBadDescription_failed && made.failed.line == line);
  EXPECT(spells(made.failed.message.data, made.failed.message.size, message));
  acct_drop_BadDescription(&made.failed);
}

static bool fails_check(const acct_Country *country, const char *typed, const char *name) {
  acct_Verdict verdict = acct_Country_check(country, bytes_of(typed));
  const acct_Fault *fault = &verdict.rejected.fault;
  bool fails = verdict.kind == acct_Verdict_rejected && fault->kind == acct_Fault_failed_check &&
               spells(fault->failed_check.data, fault->failed_check.size, name);
  acct_drop_Verdict(&verdict);
  return fails;
}

// Returns a country with no exceptions yet, which has these characters in its banks and branches.
static Description branchia(const char *characters) {
  Description table = {0};
  add(&table, "country Branchia\nfield bank 5 %s\nfield branch 5 %s\n", characters, characters);
  add(&table, "field account 4 digits\n");
  add(&table, "check sum\n over account\n weights 1 from left\n modulus 10\n expect remainder 0\n");
  return table;
}

static void test_a_long_list_of_branches(void) {
  Description table = branchia("digits");
  add(&table, "use sum when branch");
  for (int i = 0; i < 10000; i++) add(&table, " %05d", i);
  for (int i = 0; i < 200; i++) add(&table, "\nunchecked when bank %05d", i);
  expect_accepted(BRANCHIA_LIMIT, table);
}

// The first lines list many banks, and each later one overlaps them without being hidden.
static void test_large_tables_of_every_shape(void) {
  enum { BANKS = 4000, LATER_LINES = 1000 };
  static const char *const separators[] = {" ", "\nuse sum when bank "};
  static const char *const later[] = {
      "\nunchecked when branch %05d",
      "\nunchecked when bank 00000-99999 and branch %05d",
      "\nunchecked when bank 00000-1%04d",
  };

  for (int shape = 0; shape < 24; shape++) {
    int gap = 1 + shape % 2, shuffle = shape / 2 % 2 ? 1777 : 1;
    Description table = branchia("digits");
    add(&table, "use sum when bank 00000");
    for (int i = 1; i < BANKS; i++) add(&table, "%s%05d", separators[shape / 4 % 2], i * shuffle % BANKS * gap);
    for (int i = 0; i < LATER_LINES; i++) add(&table, later[shape / 8], i);
    expect_accepted(BRANCHIA_LIMIT, table);
  }
}

// Each line overlaps all those above it on two fields, and reaches one bank further up or down.
static void test_nested_exceptions(void) {
  enum { COUNT = 1500 };
  for (int down = 0; down <= 1; down++) {
    for (int has_letters = 0; has_letters <= 1; has_letters++) {
      Description table = branchia(has_letters ? "digits letters" : "digits");
      for (int i = 0; i < COUNT; i++) {
        add(&table, "use sum when bank %05d-%05d and branch 00000-%05d\n", down ? COUNT - i : 0, down ? COUNT : i,
            COUNT - i);
      }
      expect_accepted(BRANCHIA_LIMIT, table);
    }
  }
}

// Ranges of digits leave gaps for letters all through them. The later lines either pass over those gaps,
// or apply to nothing else.
static void test_a_large_table_of_digits_among_letters(void) {
  enum { RANGES = 999, LATER_LINES = 500 };
  static const char *const later[] = {
      "unchecked when bank 00000-99999 and branch %05d\n",
      "unchecked when bank 00000-998ZZ and branch %05d\n",
  };

  for (int shape = 0; shape < 2; shape++) {
    Description table = branchia("digits letters");
    for (int i = 0; i < RANGES; i++) add(&table, "use sum when bank %03d00-%03d99\n", i, i);
    for (int i = 0; i < LATER_LINES; i++) add(&table, later[shape], i);
    expect_accepted(BRANCHIA_LIMIT, table);
  }
}

static const char *const TABLELAND =
    "country Tableland\n"
    "field bank 4 digits\nfield branch 4 digits\nfield type 2 digits\n"
    "field account 6 digits\n"
    "check old\n over account\n weights 1 from left\n modulus 10\n expect remainder 0\n"
    "check new\n over account\n weights 3 from left\n modulus 10\n expect remainder 0\n";

// Some branches have no check, many banks have an old and a new range of branches, and the other banks
// go by the type of account.
static Description banks_by_branch(int types) {
  Description table = {0};
  add(&table, "%s", TABLELAND);
  for (int i = 0; i < 3000; i++) add(&table, "unchecked when branch %04d\n", 3 * (1777 * i % 3000));
  for (int i = 0; i < 3400; i++) {
    add(&table, "use old when bank %04d and branch 0000-4999\n", i);
    add(&table, "use new when bank %04d and branch 5000-9999\n", i);
  }
  for (int i = 0; i < types; i++) add(&table, "use old when type %02d\n", i);
  return table;
}

static void test_a_table_of_banks_by_branch(void) {
  acct_Country country = accepted_within(LIMIT, banks_by_branch(100));
  EXPECT(kind_of(&country, bytes_of("9999 9998 99 000000")) == acct_Verdict_valid);
  EXPECT(kind_of(&country, bytes_of("0001 0003 00 000001")) == acct_Verdict_unchecked);
  EXPECT(fails_check(&country, "0001 5000 00 000001", "new"));
  acct_drop_Country(&country);

  Description table = banks_by_branch(100);
  add(&table, "unchecked when bank 9999 and type 07\n");
  expect_refused(LIMIT, table, 9916, HIDDEN);
}

// Many banks have old and new types of account, and some types have no check at many branches.
static Description banks_by_type(const char *last_condition) {
  Description table = {0};
  add(&table, "%s", TABLELAND);
  for (int i = 0; i < 1000; i++) {
    add(&table, "use old when bank %04d and type 00-49\n", i);
    add(&table, "use new when bank %04d and type 50-99\n", i);
    add(&table, "unchecked when branch %04d and type 00-10\n", i);
  }
  add(&table, "unchecked when %s\nuse new\n", last_condition);
  return table;
}

static void test_a_table_of_banks_by_type(void) {
  acct_Country country = accepted_within(LIMIT, banks_by_type("type 00"));
  EXPECT(kind_of(&country, bytes_of("5000 5000 00 000001")) == acct_Verdict_unchecked);
  EXPECT(kind_of(&country, bytes_of("5000 5000 01 000019")) == acct_Verdict_valid);
  EXPECT(fails_check(&country, "0001 5000 00 000001", "old"));
  acct_drop_Country(&country);

  expect_refused(LIMIT, banks_by_type("bank 0000-0999 and type 00"), 3016, HIDDEN);
}

enum { MOST_FIELDS = 5, MOST_LINES = 10000, VALUES = 10000 };

// A field's values are dealt out to `keys` lines or pairs of lines, apart from two shares that are left
// as holes. A number with a line's own key, and holes in its other fields, gets past all the other lines.
typedef struct {
  int keys, holes[2];
} Dealt;

static int share(const Dealt *field, int key) { return field->keys ? key * VALUES / field->keys : key; }

static int between(unsigned *seed, int low, int high) { return low + rand_r(seed) % (high - low + 1); }

static char drawn[MOST_LINES][160];
static int drawn_count;

static void shuffle_drawn(unsigned *seed, int start) {
  for (int i = start; i < drawn_count; i++) {
    char line[sizeof drawn[0]];
    int other = between(seed, start, i);
    strcpy(line, drawn[i]);
    memmove(drawn[i], drawn[other], sizeof line);
    strcpy(drawn[other], line);
  }
}

// Draws the lines for one field's keys. They may halve a second field, and each other field is left out,
// named whole or named in part. Returns whether they leave no number between the holes.
static bool draw_block(unsigned *seed, const Dealt *fields, int count, int own) {
  int start = drawn_count, halved = between(seed, 0, count - 1), styles[MOST_FIELDS];
  bool is_sparse = between(seed, 0, 3) == 0, is_backward = between(seed, 0, 1), cuts_vary = between(seed, 0, 1);
  bool is_tight = !is_sparse;
  for (int f = 0; f < count; f++) {
    styles[f] = f == own || f == halved ? 0 : between(seed, 0, 3);
    is_tight &= styles[f] != 3;
  }

  const Dealt *field = &fields[own];
  for (int i = 0; i < field->keys; i++) {
    int key = is_backward ? field->keys - 1 - i : i, low = share(field, key), cut = VALUES / 2;
    if (key == field->holes[0] || key == field->holes[1]) continue;
    const Dealt *second = &fields[halved];
    if (cuts_vary) cut = between(seed, share(second, second->holes[0]) + 1, share(second, second->holes[1]));
    for (int half = 0; half < (halved == own ? 1 : 2); half++) {
      char *end = drawn[drawn_count++];
      end += sprintf(end, "f%d %04d-%04d", own, low, is_sparse ? low : share(field, key + 1) - 1);
      if (halved != own) end += sprintf(end, " and f%d %04d-%04d", halved, half * cut, (half ? VALUES : cut) - 1);
      for (int f = 0; f < count; f++) {
        int hole = share(&fields[f], fields[f].holes[between(seed, 0, 1)]);
        if (styles[f] == 2) end += sprintf(end, " and f%d 0000-9999", f);
        if (styles[f] == 3) {
          int from = between(seed, 0, hole), to = between(seed, hole, VALUES - 1);
          end += sprintf(end, " and f%d %04d-%04d %04d", f, from, to, between(seed, 0, VALUES - 1));
        }
      }
    }
  }

  if (between(seed, 0, 1)) shuffle_drawn(seed, start);
  return is_tight;
}

// Returns a table of thousands of lines that all apply. If `ends_hidden`, one more follows that doesn't.
static Description drawn_table(unsigned seed, bool ends_hidden) {
  int count = between(&seed, 2, MOST_FIELDS), blocks = between(&seed, 2, count), first = between(&seed, 0, count - 1);
  const char *characters = between(&seed, 0, 2) ? "digits" : "digits letters";
  Dealt fields[MOST_FIELDS];
  Description table = {0};
  add(&table, "country Drawn\n");
  for (int f = 0, left = MOST_LINES / 2; f < count; f++) {
    int most = left - 100 * (blocks - 1 - f), keys = f >= blocks ? 0 : f == blocks - 1 ? most : between(&seed, 100, most);
    int shares = keys ? keys : VALUES, low_hole = between(&seed, 0, shares / 2 - 2);
    fields[f] = (Dealt){keys, {low_hole, between(&seed, shares / 2 + 1, shares - 1)}};
    left -= keys;
    add(&table, "field f%d 4 %s\n", (first + f) % count, characters);
  }

  drawn_count = 0;
  int tight = -1;
  for (int i = 0, turn = between(&seed, 0, blocks - 1); i < blocks; i++) {
    if (draw_block(&seed, fields, count, (turn + i) % blocks)) tight = (turn + i) % blocks;
  }

  if (between(&seed, 0, 2) == 0) shuffle_drawn(&seed, 0);
  for (int i = 0; i < drawn_count; i++) add(&table, "unchecked when %s\n", drawn[i]);

  if (!ends_hidden) return table;

  // The last line lies between the holes of a block that leaves no number there, or else repeats another.
  add(&table, "unchecked when %s", tight < 0 ? drawn[drawn_count / 2] : "");
  for (int f = 0; f < count && tight >= 0; f++) {
    int low = f == tight ? share(&fields[f], fields[f].holes[0] + 1) : 0;
    int end = f == tight ? share(&fields[f], fields[f].holes[1]) : VALUES;
    add(&table, "%sf%d %04d-%04d", f ? " and " : "", f, low, end - 1);
  }
  add(&table, "\n");
  return table;
}

static void test_drawn_tables(void) {
  for (unsigned seed = 0; seed < 20; seed++) {
    expect_accepted(LIMIT, drawn_table(seed, false));

    Description table = drawn_table(seed, true);
    expect_refused(LIMIT, table, lines_in(&table), HIDDEN);
  }
}

// In these, several blocks of lines each leave only their holes, on four or five fields.
static void test_drawn_tables_with_few_gaps(void) {
  static const unsigned seeds[] = {184, 460, 697, 771, 1082};
  for (size_t i = 0; i < sizeof seeds / sizeof *seeds; i++) expect_accepted(LIMIT, drawn_table(seeds[i], false));
}

// A number whose `last` is 0000 gets past these lines only if its letters all differ, and it has one more
// than there are to choose from. With 12 letters, trying every way would take hours.
static void add_puzzle(Description *table, int letters) {
  for (int i = 0; i <= letters; i++) add(table, "field f%d 1 A-%c\n", i, 'A' + letters - 1);
  add(table, "field last 4 digits\n");
  for (int i = 0; i <= letters; i++) {
    for (int j = 0; j < i; j++) {
      for (int c = 'A'; c < 'A' + letters; c++) {
        add(table, "unchecked when f%d %c and f%d %c and last 0000-8999\n", i, c, j, c);
      }
    }
  }
}

static void test_a_puzzle_of_exceptions(void) {
  Description table = {0};
  add(&table, "country Puzzle\n");
  add_puzzle(&table, 12);
  add(&table, "unchecked when last 0000\n");
  expect_refused(LIMIT, table, lines_in(&table), TANGLED);
}

// Giving up is as quick below a large table, and a line above the puzzle is still found to be hidden.
static void test_a_puzzle_below_a_table(void) {
  for (int is_hidden = 0; is_hidden <= 1; is_hidden++) {
    Description table = banks_by_branch(99);
    if (is_hidden) add(&table, "unchecked when bank 9999 and type 07\n");
    add_puzzle(&table, 12);
    add(&table, "unchecked when last 0000\n");
    expect_refused(LIMIT, table, is_hidden ? 9915 : lines_in(&table), is_hidden ? HIDDEN : TANGLED);
  }
}

// However many lines it could give up on, it does so once, and blames the first.
static void test_thousands_of_lines_behind_a_puzzle(void) {
  Description table = {0};
  add(&table, "country Puzzle\n");
  add_puzzle(&table, 12);
  int first = lines_in(&table) + 1;
  for (int i = 0; i < 9000; i++) add(&table, "unchecked when last %04d\n", i);
  expect_refused(LIMIT, table, first, TANGLED);
}

// The usual check is only used if some number's letters all differ, and it's too hard to tell that none do.
static void test_a_puzzle_above_the_usual_check(void) {
  Description table = {0};
  add(&table, "country Puzzle\n");
  for (int i = 0; i <= 12; i++) add(&table, "field f%d 1 A-L\n", i);
  add(&table, "letters A-L=1\ncheck main\n over f0\n as one number\n modulus 7\n expect remainder 0\n");
  for (int i = 1; i <= 12; i++) {
    for (int j = 0; j < i; j++) {
      for (int c = 'A'; c <= 'L'; c++) add(&table, "unchecked when f%d %c and f%d %c\n", i, c, j, c);
    }
  }
  add(&table, "use main\n");
  expect_refused(LIMIT, table, 16,
                 "check `main` may never be used, since the exceptions overlap in too many ways");
}

// Each label is all those above it with more letters after them, and a number may have any length.
static void test_long_labels_that_begin_with_each_other(void) {
  Description table = {0};
  add(&table, "%s", LONGLAND);
  for (int i = 1; i < 1500; i++) {
    add(&table, "label ");
    for (int j = 0; j < i; j++) add(&table, "AB");
    add(&table, "\n");
  }
  acct_Country country = accepted_within(LIMIT, table);
  EXPECT(kind_of(&country, bytes_of("ABABAB 00 1 97")) == acct_Verdict_valid);
  acct_drop_Country(&country);
}

// Only the even branches have a check.
static void test_thousands_of_exceptions(void) {
  enum { COUNT = 5000 };
  Description description = {0};
  add(&description, "country Evenland\nfield branch 5 digits\nfield account 4 digits\ncheck sum\n"
                    "over account\nweights 1 from left\nmodulus 10\nexpect remainder 0\n");
  for (int i = 0; i < COUNT; i++) add(&description, "use sum when branch %05d\n", 2 * i);

  acct_Country country = compile(description.text);
  free(description.text);
  EXPECT(kind_of(&country, bytes_of("09998 1234")) == acct_Verdict_valid);
  EXPECT(kind_of(&country, bytes_of("09998 1235")) == acct_Verdict_rejected);
  EXPECT(kind_of(&country, bytes_of("09997 1234")) == acct_Verdict_unchecked);
  acct_drop_Country(&country);
}

static void *check_many(void *country) {
  for (unsigned seed = 0; seed < 2000; seed++) {
    char *number = longland_number(20, seed);
    EXPECT(kind_of(country, bytes_of(number)) == acct_Verdict_valid);

    size_t at = 2 + seed % 18;
    number[at] = number[at] == '7' ? '1' : '7';
    acct_Verdict verdict = acct_Country_check(country, bytes_of(number));
    EXPECT(has_slip(&verdict, acct_SlipKind_wrong, (int64_t)at));
    acct_drop_Verdict(&verdict);
    free(number);
  }
  return NULL;
}

static void test_threads_share_a_country(void) {
  enum { COUNT = 4 };
  acct_Country country = compile(LONGLAND);
  pthread_t threads[COUNT];
  for (int i = 0; i < COUNT; i++) EXPECT(pthread_create(&threads[i], NULL, check_many, &country) == 0);
  for (int i = 0; i < COUNT; i++) EXPECT(pthread_join(threads[i], NULL) == 0);
  acct_drop_Country(&country);
}

int main(void) {
  test_raw_bytes();
  test_a_million_digits();
  test_a_million_digits_slips_are_ranked();
  test_a_million_digits_behind_one_of_many_labels();
  test_the_longest_numbers_that_are_resized();
  test_large_tables_of_every_shape();
  test_a_long_list_of_branches();
  test_nested_exceptions();
  test_a_large_table_of_digits_among_letters();
  test_a_table_of_banks_by_type();
  test_a_table_of_banks_by_branch();
  test_drawn_tables();
  test_drawn_tables_with_few_gaps();
  test_a_puzzle_of_exceptions();
  test_a_puzzle_below_a_table();
  test_thousands_of_lines_behind_a_puzzle();
  test_a_puzzle_above_the_usual_check();
  test_long_labels_that_begin_with_each_other();
  test_thousands_of_exceptions();
  test_threads_share_a_country();
}
