// Tests that large and tangled descriptions are accepted or refused within seconds.
#include <time.h>
#include "drawn_tables.h"
#include "testing.h"

// Limits on the processor time for one description, in seconds. They leave room for a slow machine.
enum { BRANCHIA_LIMIT = 5, LIMIT = 10 };

static const char *const HIDDEN = "the lines above cover all these branches, so put this one above them";
static const char *const TANGLED = "the lines above overlap in too many ways to tell if this one ever applies";

static bool spells(const void *data, size_t size, const char *text) {
  return size == strlen(text) && memcmp(data, text, size) == 0;
}

// This frees the description, and so do the three below.
static acct_CountryOrBadDescription compile_within(int seconds, Description description) {
  clock_t start = clock();
  acct_CountryOrBadDescription made = acct_Country_compile(bytes_of(description.text));
  EXPECT(clock() - start < seconds * CLOCKS_PER_SEC);
  free(description.text);
  return made;
}

static acct_Country accepted_within(int seconds, Description description) {
  acct_CountryOrBadDescription made = compile_within(seconds, description);
  EXPECT(made.kind == acct_CountryOrBadDescription_ok);
  return made.ok;
}

static void expect_accepted(int seconds, Description description) {
  acct_Country country = accepted_within(seconds, description);
  acct_drop_Country(&country);
}

static void expect_refused(int seconds, Description description, int line, const char *message) {
  acct_CountryOrBadDescription made = compile_within(seconds, description);
  EXPECT(made.kind == acct_CountryOrBadDescription_failed && made.failed.line == line);
  EXPECT(spells(made.failed.message.data, made.failed.message.size, message));
  acct_drop_BadDescription(&made.failed);
}

static bool fails_check(const acct_Country *country, const char *typed, const char *name) {
  acct_Verdict verdict = acct_Country_check(country, bytes_of(typed));
  const acct_Fault *fault = &verdict.rejected.fault;
  bool fails = verdict.kind == acct_Verdict_rejected && fault->kind == acct_Fault_failed_check &&
               spells(fault->failed_check.data, fault->failed_check.size, name);
  acct_drop_Verdict(&verdict);
  return fails;
}

// Returns a country with no exceptions yet, which has these characters in its banks and branches.
static Description branchia(const char *characters) {
  Description table = {0};
  add(&table, "country Branchia\nfield bank 5 %s\nfield branch 5 %s\n", characters, characters);
  add(&table, "field account 4 digits\n");
  add(&table, "check sum\n over account\n weights 1 from left\n modulus 10\n expect remainder 0\n");
  return table;
}

static void test_a_long_list_of_branches(void) {
  Description table = branchia("digits");
  add(&table, "use sum when branch");
  for (int i = 0; i < 10000; i++) add(&table, " %05d", i);
  for (int i = 0; i < 200; i++) add(&table, "\nunchecked when bank %05d", i);
  expect_accepted(BRANCHIA_LIMIT, table);
}

// The first lines list many banks, and each later one overlaps them without being hidden.
static void test_large_tables_of_every_shape(void) {
  enum { BANKS = 4000, LATER_LINES = 1000 };
  static const char *const separators[] = {" ", "\nuse sum when bank "};
  static const char *const later[] = {
      "\nunchecked when branch %05d",
      "\nunchecked when bank 00000-99999 and branch %05d",
      "\nunchecked when bank 00000-1%04d",
  };

  for (int shape = 0; shape < 24; shape++) {
    int gap = 1 + shape % 2, shuffle = shape / 2 % 2 ? 1777 : 1;
    Description table = branchia("digits");
    add(&table, "use sum when bank 00000");
    for (int i = 1; i < BANKS; i++) add(&table, "%s%05d", separators[shape / 4 % 2], i * shuffle % BANKS * gap);
    for (int i = 0; i < LATER_LINES; i++) add(&table, later[shape / 8], i);
    expect_accepted(BRANCHIA_LIMIT, table);
  }
}

// Each line overlaps all those above it on two fields, and reaches one bank further up or down.
static void test_nested_exceptions(void) {
  enum { COUNT = 1500 };
  for (int down = 0; down <= 1; down++) {
    for (int has_letters = 0; has_letters <= 1; has_letters++) {
      Description table = branchia(has_letters ? "digits letters" : "digits");
      for (int i = 0; i < COUNT; i++) {
        add(&table, "use sum when bank %05d-%05d and branch 00000-%05d\n", down ? COUNT - i : 0, down ? COUNT : i,
            COUNT - i);
      }
      expect_accepted(BRANCHIA_LIMIT, table);
    }
  }
}

// Ranges of digits leave gaps for letters all through them. The later lines either pass over those gaps,
// or apply to nothing else.
static void test_a_large_table_of_digits_among_letters(void) {
  enum { RANGES = 999, LATER_LINES = 500 };
  static const char *const later[] = {
      "unchecked when bank 00000-99999 and branch %05d\n",
      "unchecked when bank 00000-998ZZ and branch %05d\n",
  };

  for (int shape = 0; shape < 2; shape++) {
    Description table = branchia("digits letters");
    for (int i = 0; i < RANGES; i++) add(&table, "use sum when bank %03d00-%03d99\n", i, i);
    for (int i = 0; i < LATER_LINES; i++) add(&table, later[shape], i);
    expect_accepted(BRANCHIA_LIMIT, table);
  }
}

static const char *const TABLELAND =
    "country Tableland\n"
    "field bank 4 digits\nfield branch 4 digits\nfield type 2 digits\n"
    "field account 6 digits\n"
    "check old\n over account\n weights 1 from left\n modulus 10\n expect remainder 0\n"
    "check new\n over account\n weights 3 from left\n modulus 10\n expect remainder 0\n";

// Some branches have no check, many banks have an old and a new range of branches, and the other banks
// go by the type of account.
static Description banks_by_branch(int types) {
  Description table = {0};
  add(&table, "%s", TABLELAND);
  for (int i = 0; i < 3000; i++) add(&table, "unchecked when branch %04d\n", 3 * (1777 * i % 3000));
  for (int i = 0; i < 3400; i++) {
    add(&table, "use old when bank %04d and branch 0000-4999\n", i);
    add(&table, "use new when bank %04d and branch 5000-9999\n", i);
  }
  for (int i = 0; i < types; i++) add(&table, "use old when type %02d\n", i);
  return table;
}

static void test_a_table_of_banks_by_branch(void) {
  acct_Country country = accepted_within(LIMIT, banks_by_branch(100));
  EXPECT(kind_of(&country, bytes_of("9999 9998 99 000000")) == acct_Verdict_valid);
  EXPECT(kind_of(&country, bytes_of("0001 0003 00 000001")) == acct_Verdict_unchecked);
  EXPECT(fails_check(&country, "0001 5000 00 000001", "new"));
  acct_drop_Country(&country);

  Description table = banks_by_branch(100);
  add(&table, "unchecked when bank 9999 and type 07\n");
  expect_refused(LIMIT, table, 9916, HIDDEN);
}

// Many banks have old and new types of account, and some types have no check at many branches.
static Description banks_by_type(const char *last_condition) {
  Description table = {0};
  add(&table, "%s", TABLELAND);
  for (int i = 0; i < 1000; i++) {
    add(&table, "use old when bank %04d and type 00-49\n", i);
    add(&table, "use new when bank %04d and type 50-99\n", i);
    add(&table, "unchecked when branch %04d and type 00-10\n", i);
  }
  add(&table, "unchecked when %s\nuse new\n", last_condition);
  return table;
}

static void test_a_table_of_banks_by_type(void) {
  acct_Country country = accepted_within(LIMIT, banks_by_type("type 00"));
  EXPECT(kind_of(&country, bytes_of("5000 5000 00 000001")) == acct_Verdict_unchecked);
  EXPECT(kind_of(&country, bytes_of("5000 5000 01 000019")) == acct_Verdict_valid);
  EXPECT(fails_check(&country, "0001 5000 00 000001", "old"));
  acct_drop_Country(&country);

  expect_refused(LIMIT, banks_by_type("bank 0000-0999 and type 00"), 3016, HIDDEN);
}

static void test_drawn_tables(void) {
  for (unsigned seed = 0; seed < 20; seed++) {
    expect_accepted(LIMIT, drawn_table(seed, false));

    Description table = drawn_table(seed, true);
    expect_refused(LIMIT, table, lines_in(&table), HIDDEN);
  }
}

// In these, several blocks of lines each leave only their holes, on four or five fields. They're among the
// ten seeds below 1,200 whose tables the search once refused at its limit, so to find more, compile each
// seed's table and see which are refused. The first three led to `Search.seek_along`, and the other two to
// `Region.narrow_axis`. Of the ten, only 324 is still refused.
static void test_drawn_tables_with_few_gaps(void) {
  static const unsigned seeds[] = {184, 460, 697, 771, 1082};
  for (size_t i = 0; i < sizeof seeds / sizeof *seeds; i++) expect_accepted(LIMIT, drawn_table(seeds[i], false));
}

// A number whose `last` is 0000 gets past these lines only if its letters all differ, and it has one more
// than there are to choose from. With 12 letters, trying every way would take hours.
static void add_puzzle(Description *table, int letters) {
  for (int i = 0; i <= letters; i++) add(table, "field f%d 1 A-%c\n", i, 'A' + letters - 1);
  add(table, "field last 4 digits\n");
  for (int i = 0; i <= letters; i++) {
    for (int j = 0; j < i; j++) {
      for (int c = 'A'; c < 'A' + letters; c++) {
        add(table, "unchecked when f%d %c and f%d %c and last 0000-8999\n", i, c, j, c);
      }
    }
  }
}

static void test_a_puzzle_of_exceptions(void) {
  Description table = {0};
  add(&table, "country Puzzle\n");
  add_puzzle(&table, 12);
  add(&table, "unchecked when last 0000\n");
  expect_refused(LIMIT, table, lines_in(&table), TANGLED);
}

// Giving up is as quick below a large table, and a line above the puzzle is still found to be hidden.
static void test_a_puzzle_below_a_table(void) {
  for (int is_hidden = 0; is_hidden <= 1; is_hidden++) {
    Description table = banks_by_branch(99);
    if (is_hidden) add(&table, "unchecked when bank 9999 and type 07\n");
    add_puzzle(&table, 12);
    add(&table, "unchecked when last 0000\n");
    expect_refused(LIMIT, table, is_hidden ? 9915 : lines_in(&table), is_hidden ? HIDDEN : TANGLED);
  }
}

// However many lines it could give up on, it does so once, and blames the first.
static void test_thousands_of_lines_behind_a_puzzle(void) {
  Description table = {0};
  add(&table, "country Puzzle\n");
  add_puzzle(&table, 12);
  int first = lines_in(&table) + 1;
  for (int i = 0; i < 9000; i++) add(&table, "unchecked when last %04d\n", i);
  expect_refused(LIMIT, table, first, TANGLED);
}

// The usual check is only used if some number's letters all differ, and it's too hard to tell that none do.
static void test_a_puzzle_above_the_usual_check(void) {
  Description table = {0};
  add(&table, "country Puzzle\n");
  for (int i = 0; i <= 12; i++) add(&table, "field f%d 1 A-L\n", i);
  add(&table, "letters A-L=1\ncheck main\n over f0\n as one number\n modulus 7\n expect remainder 0\n");
  for (int i = 1; i <= 12; i++) {
    for (int j = 0; j < i; j++) {
      for (int c = 'A'; c <= 'L'; c++) add(&table, "unchecked when f%d %c and f%d %c\n", i, c, j, c);
    }
  }
  add(&table, "use main\n");
  expect_refused(LIMIT, table, 16,
                 "check `main` may never be used, since the exceptions overlap in too many ways");
}

// Each label is all those above it with more letters after them, and a number may have any length.
static void test_long_labels_that_begin_with_each_other(void) {
  Description table = {0};
  add(&table, "%s", LONGLAND);
  for (int i = 1; i < 1500; i++) {
    add(&table, "label ");
    for (int j = 0; j < i; j++) add(&table, "AB");
    add(&table, "\n");
  }
  acct_Country country = accepted_within(LIMIT, table);
  EXPECT(kind_of(&country, bytes_of("ABABAB 00 1 97")) == acct_Verdict_valid);
  acct_drop_Country(&country);
}

int main(void) {
  test_a_long_list_of_branches();
  test_large_tables_of_every_shape();
  test_nested_exceptions();
  test_a_large_table_of_digits_among_letters();
  test_a_table_of_banks_by_branch();
  test_a_table_of_banks_by_type();
  test_drawn_tables();
  test_drawn_tables_with_few_gaps();
  test_a_puzzle_of_exceptions();
  test_a_puzzle_below_a_table();
  test_thousands_of_lines_behind_a_puzzle();
  test_a_puzzle_above_the_usual_check();
  test_long_labels_that_begin_with_each_other();
}
