// Checks foreign account numbers for a bank's teller software, which is written in C.
