# Notes

## Rules that must always hold
They hold for every pallet, whether it's full, short or part of an order.

1. No two cartons overlap.
2. No carton sticks out past the allowed overhang, and no pallet is taller or heavier than its customer allows.
3. Every carton has the required share of its base supported, by the pallet or by the cartons directly beneath it. That's always more than half, so that it can't tip.
4. No carton carries more than its rated load.
5. Nothing is placed before the cartons beneath it.
6. The tables, sheets, placement lists, labels and packing lists all describe the same stacks.
7. A run never leaves old sheets among new ones, and never removes a file that it didn't write. The one exception is a file that's saved in the output folder in a run's last moments, after the check for other people's files and before the swap. It's lost, since it matters more that the program may edit only the output folder, and replaces it in one step.
8. A run that's refused prints no table, and leaves the output folder as it was.
9. A pallet never gets more cartons than were asked for, and asking for any number up to its usual count gets exactly that number.
10. A carton is refused only if not even one can go on the pallet, and the reason given is true.
11. "Limited by" names a limit that was really reached.
12. A stack that's called just "interlocked" is never two towers or more, and the sheet of a partly interlocked one gives their true number.
13. Every carton that's ordered is on exactly one pallet of its order, or is reported as left off, and no pallet has one that wasn't ordered. Each order's pallet numbers have no gap or repeat.
14. In a run that ships a row with a `per_pallet`, every pallet of that row but the last holds exactly that number, or `--max-cartons` if that's less. The last holds no more.
15. A row without a `per_pallet` gets the same stacks whatever the other rows say.

## Other rules

### Stacks
- A pallet holds one kind of carton, always upright. The deck counts as solid, with no gaps between its boards.
- A load's shares are rounded up even where that costs a carton that would load others exactly to their rating. The rating has to allow already for damp, storage time, overhang and crossed seams.
- A carton crosses a seam if at least a tenth of its base rests on cartons other than the one that holds most of it. A stack is interlocked if at least half of the cartons above its first layer do (`crossing_percent`). Otherwise it's "not interlocked", however many towers it has.
- If the fullest stack is a single layer, it's used, whatever `--interlock-cost` is.
- With `--max-cartons N`, the fullest stack is the fullest of at most N cartons. For an N above the usual count, the cost of interlocking is measured against that one.
- Between stacks that hold the same number, a single layer comes first, and then an interlocked stack. After that, the order of preference is fewer layers, less overhang, a fuller first layer, fewer separate pieces, more crossed seams and more support. Pieces aren't the sheet's towers: they're counted in two complete layers, and a carton with no tie is one.
- With over 60 to a layer, only the best stacks of complete layers get a partial one. Only the fullest patterns are tried, so a short pallet may use overhang that it doesn't need.
- Patterns are centered on the pallet, and each layer is placed from the back left to the front right.
- A top layer is partial because of the cartons' rated load, the required support, a customer's weight limit, or `--max-cartons`. It takes the places nearest the middle, passing over any that lack support or would crush a carton.
- If several limits are reached at once, the first of requested count, height and weight is named. "Carton strength" means that every free, supported place in the top layer's pattern, or in the next layer's if the top one is complete, would crush a carton. "Support" means that no free place there has enough under it. Another pattern might hold more.

### Lists
- A list may be separated by commas, tabs or semicolons. With semicolons, decimals take a comma. A row is skipped only if every cell is blank.
- Every column but `per_pallet` has to be there, even `max_cargo_kg`, so that a misspelled heading can't lift a limit. Only columns that aren't read may share a heading.
- A heading that's like `per_pallet` is reported before any mistake in a row, and its letters are those of any alphabet.
- Lengths go up to 100,000 mm and weights up to 100,000 kg, which keeps the arithmetic in range. The number of layers has no limit.
- The first mistake stops the run. Cartons that are too small are looked for once the lists of cartons and customers have no other mistake, and before the orders are read. So one stops the run with any options, even if it's too tall or too heavy, or nobody orders it. The message gives the first such carton, and its first such customer.
- Two names in a list may not differ only in case, or in ways that are lost from their folders' names. The very same name of an order may repeat, but `A-17` and `a-17` in one list are a mistake, and not one order.

### Orders
- The limit of 100000 is on each row's quantity. Rows that are added together may come to more.
- Rows that are added together have to agree on `per_pallet` even if `--max-cartons` is below both numbers, or the carton is left off.
- Whether a `per_pallet` fits is decided by the stack that `--max-cartons` gets for the number needed, with `--interlock-cost 0`. If it doesn't, the mistake gives that stack's number and limit.
- Cartons that are left off have no row in pallets.csv. An order with nothing on a pallet still gets its packing list.

### Files
- In placements.csv, `load_kg` is rounded up to a gram.
- A label's height includes the pallet. The weights on labels and packing lists don't.
- In a folder's name, a character that file systems refuse becomes `_`, as does a `=`, `@`, `+`, `-` or `'` straight after a comma or a semicolon. The name is cut at 255 bytes.
- In the two CSV tables, a `'` may go before a later part of a name too, if a spreadsheet would run or change that part. In a name that's marked for its month, the digits are 0 to 9 and the spaces are plain ones, and it never gets a second `'` for that.
- The output folder's parent has to exist, and the folder can't be `.` or a link. Its `.written-files` lists what the next run may replace. A link in place of one of those stops the run, and a folder with no file in it is removed. If two runs write the same folder at once, one of them may stop as busy.
