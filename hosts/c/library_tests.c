// Tests what only a C caller sees: raw bytes, threads, and inputs far larger than any real one.
// compile_time_tests.c tests how long compiling takes.
#include <pthread.h>
#include "testing.h"

static acct_Country compile(const char *description) {
  acct_CountryOrBadDescription made = acct_Country_compile(bytes_of(description));
  EXPECT(made.kind == acct_CountryOrBadDescription_ok);
  return made.ok;
}

static bool has_slip(const acct_Verdict *verdict, int kind, int64_t position) {
  if (verdict->kind != acct_Verdict_rejected) return false;
  for (size_t i = 0; i < verdict->rejected.slips.size; i++) {
    const acct_Slip *slip = &verdict->rejected.slips.data[i];
    if (slip->kind == kind && slip->position == position) return true;
  }
  return false;
}

// Returns a valid Longland number of this many digits, which the caller frees.
static char *longland_number(size_t size, unsigned seed) {
  char *number = malloc(size + 1);
  EXPECT(number);
  int remainder = 0;
  for (size_t i = 0; i < size - 2; i++) {
    int digit = i < 3 ? 0 : rand_r(&seed) % 10;
    number[i] = (char)('0' + digit);
    remainder = (remainder * 10 + digit) % 97;
  }
  int key = 98 - remainder;
  number[size - 2] = (char)('0' + key / 10);
  number[size - 1] = (char)('0' + key % 10);
  number[size] = 0;
  return number;
}

static void test_raw_bytes(void) {
  acct_Verdict zeroed = {0};
  EXPECT(zeroed.kind == acct_Verdict_rejected);

  acct_CountryOrBadDescription empty = acct_Country_compile((acct_Bytes){NULL, 0});
  EXPECT(empty.kind == acct_CountryOrBadDescription_failed && empty.failed.line == 0);
  acct_drop_BadDescription(&empty.failed);

  acct_Country country = compile(LONGLAND);
  EXPECT(kind_of(&country, bytes_of("00 1 97")) == acct_Verdict_valid);
  EXPECT(kind_of(&country, (acct_Bytes){NULL, 0}) == acct_Verdict_rejected);
  EXPECT(kind_of(&country, (acct_Bytes){(const uint8_t *)"00197\0", 6}) == acct_Verdict_rejected);
  EXPECT(kind_of(&country, bytes_of("00\xff" "197")) == acct_Verdict_rejected);
  acct_drop_Country(&country);
}

static void test_a_million_digits(void) {
  enum { SIZE = 1000000 };
  acct_Country country = compile(LONGLAND);
  char *number = longland_number(SIZE, 1);

  acct_Verdict verdict = acct_Country_check(&country, bytes_of(number));
  EXPECT(verdict.kind == acct_Verdict_valid);
  EXPECT(verdict.valid.number.size == SIZE && memcmp(verdict.valid.number.data, number, SIZE) == 0);
  acct_drop_Verdict(&verdict);

  size_t at = SIZE / 2;
  while (number[at] == number[at + 1]) at++;
  char first = number[at];
  number[at] = number[at + 1];
  number[at + 1] = first;
  verdict = acct_Country_check(&country, bytes_of(number));
  EXPECT(has_slip(&verdict, acct_SlipKind_swapped, (int64_t)at));
  acct_drop_Verdict(&verdict);

  free(number);
  acct_drop_Country(&country);
}

// Takes a 1 for a 7 near the end, so that the slip has to be sorted past very many others.
static void test_a_million_digits_slips_are_ranked(void) {
  enum { SIZE = 1000000 };
  acct_Country country = compile(LONGLAND);
  char *number = longland_number(SIZE, 2), *one = strchr(number + SIZE - 1000, '1');
  EXPECT(one);
  *one = '7';

  acct_Verdict verdict = acct_Country_check(&country, bytes_of(number));
  EXPECT(verdict.kind == acct_Verdict_rejected);
  bool is_found = false;
  int64_t previous = -1;
  for (size_t i = 0; i < verdict.rejected.slips.size; i++) {
    const acct_Slip *slip = &verdict.rejected.slips.data[i];
    EXPECT(slip->kind == acct_SlipKind_wrong || slip->kind == acct_SlipKind_swapped);
    int64_t rank = ((slip->is_unchecked * 2 + !slip->is_likely) * SIZE + slip->position) * 2 + slip->kind;
    EXPECT(rank > previous);
    previous = rank;
    is_found |= slip->kind == acct_SlipKind_wrong && slip->position == one - number && slip->is_likely;
  }
  EXPECT(is_found);

  acct_drop_Verdict(&verdict);
  free(number);
  acct_drop_Country(&country);
}

// Gives Longland the labels from IBAN AAAA on, and puts the last in front of a million digits.
static void test_a_million_digits_behind_one_of_many_labels(void) {
  enum { SIZE = 1000000, LABELS = 26 * 26 * 26 };
  Description description = {0};
  add(&description, "%s", LONGLAND);
  for (int i = 0; i < LABELS; i++) {
    add(&description, "label IBAN A%c%c%c\n", 'A' + i / 26 / 26, 'A' + i / 26 % 26, 'A' + i % 26);
  }
  acct_Country country = compile(description.text);
  char *number = longland_number(SIZE, 4), *typed = malloc(SIZE + 20);
  EXPECT(typed);

  for (int has_colon = 0; has_colon <= 1; has_colon++) {
    int size = sprintf(typed, "iban azzz%s %s", has_colon ? ":" : "", number);
    acct_Verdict verdict = acct_Country_check(&country, bytes_of(typed));
    EXPECT(verdict.kind == acct_Verdict_valid);
    EXPECT(verdict.valid.number.size == SIZE && memcmp(verdict.valid.number.data, number, SIZE) == 0);
    acct_drop_Verdict(&verdict);

    int at = SIZE / 2;
    typed[size - SIZE + at] = number[at] == '7' ? '1' : '7';
    verdict = acct_Country_check(&country, bytes_of(typed));
    EXPECT(has_slip(&verdict, acct_SlipKind_wrong, 8 + has_colon + at));
    for (size_t i = 0; i < verdict.rejected.slips.size; i++) {
      EXPECT(verdict.rejected.slips.data[i].position >= 8 + has_colon);
    }
    acct_drop_Verdict(&verdict);
  }

  free(number);
  free(typed);
  free(description.text);
  acct_drop_Country(&country);
}

static bool has_longland_key(const char *number) {
  size_t key_at = strlen(number) - 2;
  int remainder = 0;
  for (size_t i = 0; i < key_at; i++) remainder = (remainder * 10 + number[i] - '0') % 97;
  return atoi(number + key_at) == 98 - remainder;
}

// Drops each digit of a number in turn, and doubles each of another, so that 100 are typed.
static void test_the_longest_numbers_that_are_resized(void) {
  acct_Country country = compile(LONGLAND);
  for (int is_doubled = 0; is_doubled <= 1; is_doubled++) {
    char *number = longland_number(is_doubled ? 99 : 101, 3), typed[200];
    for (int at = 0; number[at]; at++) {
      sprintf(typed, "%.*s%s", at + is_doubled, number, number + at + !is_doubled);
      int start = at;
      while (start > 0 && number[start - 1] == number[at]) start--;

      // The check misses a leading zero more or less, and one in 97 of the other slips.
      acct_Verdict verdict = acct_Country_check(&country, bytes_of(typed));
      int kind = is_doubled ? acct_SlipKind_extra : acct_SlipKind_missing;
      EXPECT(has_longland_key(typed) ? verdict.kind == acct_Verdict_valid : has_slip(&verdict, kind, start));
      acct_drop_Verdict(&verdict);
    }
    free(number);
  }
  acct_drop_Country(&country);
}

// Only the even branches have a check.
static void test_thousands_of_exceptions(void) {
  enum { COUNT = 5000 };
  Description description = {0};
  add(&description, "country Evenland\nfield branch 5 digits\nfield account 4 digits\ncheck sum\n"
                    "over account\nweights 1 from left\nmodulus 10\nexpect remainder 0\n");
  for (int i = 0; i < COUNT; i++) add(&description, "use sum when branch %05d\n", 2 * i);

  acct_Country country = compile(description.text);
  free(description.text);
  EXPECT(kind_of(&country, bytes_of("09998 1234")) == acct_Verdict_valid);
  EXPECT(kind_of(&country, bytes_of("09998 1235")) == acct_Verdict_rejected);
  EXPECT(kind_of(&country, bytes_of("09997 1234")) == acct_Verdict_unchecked);
  acct_drop_Country(&country);
}

static void *check_many(void *country) {
  for (unsigned seed = 0; seed < 2000; seed++) {
    char *number = longland_number(20, seed);
    EXPECT(kind_of(country, bytes_of(number)) == acct_Verdict_valid);

    size_t at = 2 + seed % 18;
    number[at] = number[at] == '7' ? '1' : '7';
    acct_Verdict verdict = acct_Country_check(country, bytes_of(number));
    EXPECT(has_slip(&verdict, acct_SlipKind_wrong, (int64_t)at));
    acct_drop_Verdict(&verdict);
    free(number);
  }
  return NULL;
}

static void test_threads_share_a_country(void) {
  enum { COUNT = 4 };
  acct_Country country = compile(LONGLAND);
  pthread_t threads[COUNT];
  for (int i = 0; i < COUNT; i++) EXPECT(pthread_create(&threads[i], NULL, check_many, &country) == 0);
  for (int i = 0; i < COUNT; i++) EXPECT(pthread_join(threads[i], NULL) == 0);
  acct_drop_Country(&country);
}

int main(void) {
  test_raw_bytes();
  test_a_million_digits();
  test_a_million_digits_slips_are_ranked();
  test_a_million_digits_behind_one_of_many_labels();
  test_the_longest_numbers_that_are_resized();
  test_thousands_of_exceptions();
  test_threads_share_a_country();
}
