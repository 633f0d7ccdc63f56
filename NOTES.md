# Notes

## Rules that must always hold
1. No two cartons overlap.
2. No carton sticks out past the allowed overhang, and no pallet is taller or heavier than its customer allows.
3. Every carton has the required share of its base supported, by the pallet or by the cartons directly beneath it. That's always more than half, so that it can't tip.
4. No carton carries more than its rated load.
5. Nothing is placed before the cartons beneath it.
6. The picture sheet, the placement list and the table all describe the same stack.
7. A run never leaves old sheets among new ones, and never removes a file that it didn't write. The one exception is a file that's saved in the output folder in a run's last moments, after the check for other people's files and before the swap. It's lost, since it matters more that the program may edit only the output folder, and replaces it in one step.
8. If a pallet takes M cartons, asking for any number up to M gets exactly that number.
9. A pallet never gets more cartons than were asked for.
10. A short pallet keeps every rule of overlap, overhang, height, weight, support, rated load and order of placing.
11. A carton is refused only if not even one can go on the pallet, and the reason given is true.
12. "Limited by" names a limit that was really reached.
13. A stack that's called just "interlocked" is never two towers or more, and the sheet of a partly interlocked one gives their true number.
14. Every carton that's ordered is on exactly one pallet of its order, or is reported as left off, and no pallet has one that wasn't ordered.
15. Every pallet of an order keeps all of the rules above.
16. The tables, labels, packing lists, sheets and placement lists agree, and each order's pallet numbers have no gap or repeat.
17. In a run that ships a row with a `per_pallet`, every pallet of that row but the last holds exactly that number, or `--max-cartons` if that's less. The last holds no more.
18. A row without a `per_pallet` gets the same stacks whatever the other rows say.
19. A run that's refused prints no table, and leaves the output folder as it was.

## Other rules
- Interlocking may cost 20% of a full pallet by default. An interlocked stack is chosen if it holds at least 80% of what the fullest stack does, and `--interlock-cost` changes that. Otherwise the fullest stack is used, and its sheet says that it isn't interlocked.
- A carton passes its own weight, and all that it carries, to the cartons that it touches beneath it, in proportion to the area of contact. Shares are rounded up, even where that costs a carton that would load others exactly to their rating. The rated load is used as given, so it has to allow already for damp, storage time, overhang and crossed seams.
- A top layer is partial because of the cartons' rated load, the required support, a customer's weight limit, or `--max-cartons`.
- If several limits are reached at once, the first of requested count, height and weight is named. "Carton strength" means that every free, supported place in the top layer's pattern, or in the next layer's if the top one is complete, would crush a carton. "Support" means that no free place there has enough under it. Another pattern might hold more.
- If a carton can't go on for several reasons, the first of "too tall", "too heavy" and "too large for the pallet" is given.
- The height limit includes the pallet, and the weight limit doesn't.
- A pallet holds one kind of carton, always upright. The deck counts as solid, with no gaps between its boards.
- A carton crosses a seam if at least a tenth of its base rests on cartons other than the one that holds most of it. A stack is interlocked if at least half of the cartons above its first layer do (`crossing_percent`). It's called "partly interlocked" if the cartons that are really placed, including a partial top, make two towers or more. That changes no choice of stack, and a stack that's "not interlocked" stays so, however many towers it has.
- `most_found` in the table is what the fullest stack held, so it shows what interlocking cost.
- The search doesn't try everything. With over 60 to a layer, only the best stacks of complete layers get a partial one, so small, weak cartons may get well under the most possible. Only the fullest patterns are tried, so a short order may use overhang that it doesn't need.
- If the fullest stack is a single layer, it's used.
- With `--max-cartons N`, the fullest stack is the fullest of at most N cartons. For an N above what the pallet takes, the cost of interlocking is measured against that one.
- Between stacks that hold the same number, a single layer comes first, and then an interlocked stack. After that, the order of preference is fewer layers, less overhang, a fuller first layer, fewer separate pieces, more crossed seams and more support. Pieces aren't the sheet's towers: they're counted in two complete layers, and a carton with no tie is one.
- Patterns are centered on the pallet. A partial layer takes the places nearest the middle, passing over any that lack support or would crush a carton.
- Each layer is placed from the back left to the front right, so that no carton goes in behind another.
- In placements.csv, `support_percent` is rounded down and `load_kg` is rounded up.
- Lengths go up to 100,000 mm and weights up to 100,000 kg, which keeps the arithmetic in range. The number of layers has no limit.
- A carton is a mistake if any customer's deck, without overhang, has more than 2,000 times the area of its base, even if it's too tall or too heavy, and with any options. That's checked once both lists have been read without another mistake, and before any planning. The message gives the first such carton's line, and its first such customer.
- Every column has to be there, even `max_cargo_kg`, so that a misspelled heading can't lift a limit. The one exception is `per_pallet`. A heading that's like it is reported before any mistake in a row, and its letters are those of any alphabet. Only other columns may share a heading. A row is skipped only if every cell is blank. The first mistake in a list stops the run, and nothing is written.
- A list may be separated by commas, tabs or semicolons. With semicolons, decimals take a comma.
- In a folder's name, a character that file systems refuse becomes `_`, as does a `=`, `@`, `+`, `-` or `'` straight after a comma or a semicolon. The name is cut at 255 bytes. Two names in a list may not differ only in those characters, in case or after the cut.
- In cartons-per-pallet.csv and pallets.csv, a `'` goes before any part of a name that a spreadsheet would run, or change as a number, as in `'007`. In a name that's marked for its month, the digits are 0 to 9 and the spaces are plain ones. A name never gets a second `'` for that.
- The output folder's parent has to exist, and the folder can't be `.` or a link. Its `.written-files` lists what the next run may replace, without warning, even if someone has edited those files. A link in place of one stops the run, and a folder with no file in it is removed. If two runs write the same folder at once, one of them may stop as busy.
- The list of orders is read after every check of the other two, so a carton that's too small stops the run even if nobody orders it.
- An order's name follows the rules for other names, except that the very same name may repeat. So `A-17` and `a-17` in one list are a mistake, and not one order.
- The limit of 100000 is on each row's quantity. Rows that are added together may come to more.
- A pallet of an order that holds M gets the full stack, so it's never limited by "requested count", even if `--max-cartons`, `per_pallet` or the quantity is M too.
- A `per_pallet` above `most_found` is still met if `--max-cartons` gets that number with `--interlock-cost 0`, as it sometimes does for small, weak cartons. If it isn't met, the mistake gives that stack's number and limit, so a lower `per_pallet` may still get more than the number given.
- Rows that are added together have to agree on `per_pallet` even if `--max-cartons` is below both numbers, or the carton is left off.
- "Left off" counts cartons, and not rows. They have no row in pallets.csv. An order with nothing on a pallet still gets its packing list.
- A label's height includes the pallet. The weights on labels and packing lists don't.
