// Makes up large tables of exceptions, on two to five fields. A seed always gives the same table.
#ifndef DRAWN_TABLES_H
#define DRAWN_TABLES_H

#include "testing.h"

// Returns a table of thousands of lines that all apply. If `ends_hidden`, one more follows that doesn't.
Description drawn_table(unsigned seed, bool ends_hidden);

#endif
