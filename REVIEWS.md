# Reviews

## 2027-01-09, of b796831
**No bug was found.**

### What was tried
- Lists: three separators, decimal marks, short and long rows, repeated headings, a list pasted twice, and names with markup, control characters, formulas or over 255 bytes. Each was read rightly or refused with its line, but for the heading in 2 below.
- Orders: some 14,000 random rows on 830 cartons, with and without `per_pallet`, around M and `most_found`. No carton was lost, no pallet went over its number, and the check of each pallet's number never stopped a run.
- Stacks: test/audit.py on two other seeds. Some 9,000 stacks, with support down to 51% and overhang up to 150 mm, stayed in balance under gravity after every carton that was placed. For 3,400 cartons at six overhangs, `most_found` was never below plain rows.
- Sizes: some 7,500 lists of small, weak or extreme cartons and pallets, with no crash, and none over 20 s. 300 orders for a 50 x 30 mm carton took 51 s.
- The output folder: links, one output inside another, a list kept inside it, four runs at once, and a run killed halfway. Old and new sheets were never mixed.
- The sheets and labels weren't seen in a browser, or printed.

### For the owner to decide
README.md or NOTES.md names each of these gaps, but they could hurt a user. Unless it says otherwise, each uses the lists in examples/, and the run exits with 0 and gives no warning.

1. **A `per_pallet` that doesn't fit ships in another number.** 120 of Tinned soup for Nordmarkt at 60 go as 48, 48 and 24, to a customer who booked two pallets of 60. Only the table's numbers show it. This is the open question in NOTES.md. Should it be a mistake, or at least a warning?
2. **A slip in the heading turns `per_pallet` off.** Under `per pallet` or `per-pallet`, a row's number is ignored: 200 of Tinned soup at 40 go as four pallets of 45 and one of 20. So it is under `per_pallet` followed by a no-break space, which looks right in a spreadsheet, so checking the spelling doesn't help. Should a heading that's so near be refused?
3. **For small, weak cartons, a higher `per_pallet` can get fewer on a pallet.** Take the carton `A,140,98,209,7,5.11` and the customer `N,1100,1100,144,1857,10,100,`. In one run, 184 cartons at 92 go in 92s, but 202 at 101 go as 86, 86 and 30, limited by "carton strength". So "the most that was found" is less than another order in the same table gets. It was seen for 14 of the 830 cartons, all rated for less than their own weight.
4. **A file that's saved in the output folder as a run ends is lost.** Of 400 files saved at random moments of a 0.2 s run, 22 were lost. An edit to a written sheet or table is always lost at the next run. Rule 7 in NOTES.md accepts the first, and README.md warns of both.
5. **A large carton in inches passes.** `A,24,20,12,10,100` on a 1200 x 800 pallet is planned as 22,000 cartons, weighing 220 tonnes, if the customer has no weight limit.

One more, which isn't written down: a run doesn't keep all of the output folder's permissions. With a umask of 022, a folder that was shared with a group, as mode 2770, came back as 750, so the group could no longer write in it.
