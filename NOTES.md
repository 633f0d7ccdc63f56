# Notes

## Open questions about the spec
- **How many cartons is interlocking worth?** The densest layer can't always cross its seams. An interlocked stack is chosen if it holds at least 80% of what the fullest stack does, and `--interlock-cost` changes that. Otherwise the fullest stack is used, and its sheet says that it isn't interlocked.
- **How does weight travel down a stack?** A carton passes its own weight, and all that it carries, to the cartons that it touches beneath it, in proportion to the area of contact. Shares are rounded up. The rated load is used as given, so it has to allow already for damp, storage time, overhang and crossed seams.
- **What makes a top layer partial?** The spec doesn't say. Here it's the cartons' rated load, the required support, a customer's weight limit, or `--max-cartons`.
- **Does the height limit include the pallet?** Here it does. The weight limit covers only the cartons.

## Rules that must always hold
1. No two cartons overlap.
2. No carton sticks out past the allowed overhang, and no pallet is taller or heavier than its customer allows.
3. Every carton has the required share of its base supported, by the pallet or by the cartons directly beneath it.
4. No carton carries more than its rated load.
5. Nothing is placed before the cartons beneath it.
6. The picture sheet, the placement list and the table all describe the same stack.
7. A run never leaves old sheets among new ones, and never removes a file that it didn't write.
