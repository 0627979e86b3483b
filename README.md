# Swapped Bibs and Chips

A race timing service, on Postgres. It repairs the links among runners, bibs and chips, and rebuilds the results from checkpoint readings that are never edited.
