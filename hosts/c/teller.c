// A small teller's program. It checks account numbers against one country's description.
//
//     teller DESCRIPTION NUMBER...
//
// It exits with 0 if every number is valid, 1 if one is rejected, 2 if it couldn't run, and 3 if
// none is rejected but one is unchecked.
#include <stdio.h>
#include <stdlib.h>
#include <string.h>
#include "acct.h"

enum { ALL_VALID, SOME_REJECTED, CANNOT_RUN, SOME_UNCHECKED };

// The library's text has a size, and no zero byte after it. This gives the arguments for "%.*s".
#define TEXT(text) (int)(text).size, (text).data

// Returns the file's bytes, which the caller frees, or NULL with errno set.
static uint8_t *read_file(const char *path, size_t *size) {
  FILE *file = fopen(path, "rb");
  if (!file) return NULL;

  uint8_t *bytes = NULL;
  *size = 0;
  for (size_t capacity = 4096; !feof(file); capacity *= 2) {
    uint8_t *larger = realloc(bytes, capacity);
    if (larger) {
      bytes = larger;
      *size += fread(bytes + *size, 1, capacity - *size, file);
    }
    if (!larger || ferror(file)) {
      free(bytes);
      bytes = NULL;
      break;
    }
  }

  fclose(file);
  return bytes;
}

static void print_account(const char *heading, const acct_Account *account) {
  printf("%s: %.*s\n", heading, TEXT(account->grouped));
  for (size_t i = 0; i < account->fields.size; i++) {
    const acct_Field *field = &account->fields.data[i];
    printf("  %-10.*s %.*s\n", TEXT(field->name), TEXT(field->value));
  }
}

// The library counts positions from 0, and people count from 1.
static void print_fault(const acct_Fault *fault) {
  switch (fault->kind) {
    case acct_Fault_not_text:
      printf("  it isn't UTF-8 text\n");
      break;
    case acct_Fault_too_short:
      printf("  it needs at least %lld characters\n", (long long)fault->too_short);
      break;
    case acct_Fault_too_long:
      printf("  it may have at most %lld characters\n", (long long)fault->too_long);
      break;
    case acct_Fault_wrong_characters:
      for (size_t i = 0; i < fault->wrong_characters.size; i++) {
        printf("  character %lld isn't allowed there\n", (long long)fault->wrong_characters.data[i] + 1);
      }
      break;
    case acct_Fault_failed_check:
      printf("  it fails the check \"%.*s\"\n", TEXT(fault->failed_check));
      break;
  }
}

static const char *const SLIP_NAMES[] = {
    [acct_SlipKind_wrong] = "wrong",
    [acct_SlipKind_swapped] = "swapped",
    [acct_SlipKind_missing] = "missing",
    [acct_SlipKind_extra] = "extra",
};

// Prints the typed text with the slip in brackets, which are empty for a missing character.
static void print_slip(const acct_Slip *slip, const char *typed, const acct_IntList *offsets) {
  // A character that's missing at the end has no offset.
  int start = (size_t)slip->position < offsets->size ? (int)offsets->data[slip->position] : (int)strlen(typed);
  int end = start;
  if (slip->kind != acct_SlipKind_missing) {
    end = (int)offsets->data[slip->position + (slip->kind == acct_SlipKind_swapped)] + 1;
    while ((typed[end] & 0xc0) == 0x80) end++;  // Take in the rest of a UTF-8 character.
  }

  printf("  maybe %-7s  %.*s[%.*s]%s%s%s\n", SLIP_NAMES[slip->kind], start, typed, end - start,
         typed + start, typed + end, slip->is_likely ? "  (likely)" : "",
         slip->is_unchecked ? "  (from a branch with no check)" : "");
}

static int check_number(const acct_Country *country, const char *typed) {
  acct_Bytes bytes = {(const uint8_t *)typed, strlen(typed)};
  acct_Verdict verdict = acct_Country_check(country, bytes);
  int status;
  if (verdict.kind == acct_Verdict_valid) {
    print_account("valid", &verdict.valid);
    status = ALL_VALID;
  } else if (verdict.kind == acct_Verdict_unchecked) {
    print_account("unchecked", &verdict.unchecked);
    status = SOME_UNCHECKED;
  } else {
    printf("rejected: %s\n", typed);
    print_fault(&verdict.rejected.fault);
    acct_IntList offsets = acct_offsets(bytes);
    for (size_t i = 0; i < verdict.rejected.slips.size; i++) {
      print_slip(&verdict.rejected.slips.data[i], typed, &offsets);
    }
    acct_drop_IntList(&offsets);
    status = SOME_REJECTED;
  }

  acct_drop_Verdict(&verdict);
  return status;
}

int main(int argc, char **argv) {
  if (argc < 3) {
    fprintf(stderr, "usage: teller DESCRIPTION NUMBER...\n");
    return CANNOT_RUN;
  }

  size_t size;
  uint8_t *description = read_file(argv[1], &size);
  if (!description) {
    perror(argv[1]);
    return CANNOT_RUN;
  }

  acct_CountryOrBadDescription country = acct_Country_compile((acct_Bytes){description, size});
  free(description);
  if (country.kind == acct_CountryOrBadDescription_failed) {
    fprintf(stderr, "%s:%lld: %.*s\n", argv[1], (long long)country.failed.line, TEXT(country.failed.message));
    acct_drop_BadDescription(&country.failed);
    return CANNOT_RUN;
  }

  int worst = ALL_VALID;
  for (int i = 2; i < argc; i++) {
    int status = check_number(&country.ok, argv[i]);
    if (worst != SOME_REJECTED && status != ALL_VALID) worst = status;
  }

  acct_drop_Country(&country.ok);
  if (fflush(stdout) != 0 || ferror(stdout)) {
    fprintf(stderr, "teller: couldn't write the verdicts\n");
    return CANNOT_RUN;
  }

  return worst;
}
