# Notes

## Open questions about the spec

- **Does every correction wait for a referee?** The spec says that an implausible one does, and that referees see award changes first. So one waits if it gives a runner a new order or pace problem, or changes an award. Any other applies at once.
- **Does an implausible result get a place and an award?** Here it does, and is flagged on both. A referee's approval would mean little otherwise, and the spec has no disqualification.
- **What if readings that arrive later make an applied correction implausible?** It stays applied, and the runner is flagged.

## Rules that must always hold

1. A raw reading is never edited or deleted.
2. A reading counts for at most one runner.
3. A correction that puts a runner's checkpoints out of order, or implies an impossible pace, changes nothing until a referee accepts it.
4. No correction changes an award unless a referee has seen that very change.
5. Swapping the same two bibs twice restores the original results.
6. Swapping bibs, changing course or combining duplicate entries loses nobody's readings.
7. A correction is applied once at most, even if it's sent again or two people act at the same time.
