// What the C tests share.
#ifndef TESTING_H
#define TESTING_H

#include <stdarg.h>
#include <stdio.h>
#include <stdlib.h>
#include <string.h>
#include "acct.h"

#define EXPECT(condition) ((condition) ? (void)0 : failed(__FILE__, __LINE__, #condition))

static inline void failed(const char *file, int line, const char *condition) {
  printf("%s:%d: failed: %s\n", file, line, condition);
  exit(1);
}

static inline acct_Bytes bytes_of(const char *text) { return (acct_Bytes){(const uint8_t *)text, strlen(text)}; }

static inline int kind_of(const acct_Country *country, acct_Bytes typed) {
  acct_Verdict verdict = acct_Country_check(country, typed);
  int kind = verdict.kind;
  acct_drop_Verdict(&verdict);
  return kind;
}

// A large description, which a test writes a piece at a time. It starts as {0}, and its text has to be freed.
typedef struct {
  char *text;
  size_t size;
} Description;

// Adds what printf would print.
__attribute__((format(printf, 2, 3))) static inline void add(Description *description, const char *format, ...) {
  va_list arguments;
  va_start(arguments, format);
  size_t size = (size_t)vsnprintf(NULL, 0, format, arguments);
  va_end(arguments);

  description->text = realloc(description->text, description->size + size + 1);
  EXPECT(description->text);
  va_start(arguments, format);
  vsnprintf(description->text + description->size, size + 1, format, arguments);
  va_end(arguments);
  description->size += size;
}

// Counts the lines that have been ended.
static inline int lines_in(const Description *description) {
  int count = 0;
  for (size_t i = 0; i < description->size; i++) count += description->text[i] == '\n';
  return count;
}

// A country whose numbers may have any length.
static const char *const LONGLAND =
    "country Longland\n"
    "field branch 2 digits\n"
    "field account 1+ digits\n"
    "field key 2 digits\n"
    "alike 1 7\n"
    "check main\n over branch account\n as one number\n modulus 97\n expect key = 98 - remainder\n"
    "unchecked when branch 99\n"
    "use main\n";

#endif
