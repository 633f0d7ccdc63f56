# Reviews

## 2027-01-09, second review, of ba07dfe
**Two bugs were found.** Neither makes a stack unsafe or loses a carton. Cartons and customers are given as rows under the headings in examples/.

### Bugs
1. **A name that a spreadsheet takes for a date gets no `'`, if it has a month in letters.**
   - Input: the cartons and customers in examples/, with the orders `JAN-17,Nordmarkt,Cereal,16`, `17-Jan,Nordmarkt,Cereal,16` and `1-17,Nordmarkt,Cereal,16`.
   - Right answer: pallets.csv has `'JAN-17`, `'17-Jan` and `'1-17`. NOTES.md says that a `'` goes before any part of a name that a spreadsheet would run or change.
   - What it did: only `1-17` got one, and the run exited with 0. `MAR12`, `SEPT2` and `Jan 17` get none either, nor does the carton `MAR12,400,300,220,12.5,140` in cartons-per-pallet.csv. So in a spreadsheet, the order's name becomes a date, which no longer matches its labels.
   - The missing `'` was seen in the files, but there's no spreadsheet here to open them in. `stet doc csv.Writer.for_people` confirms that an unmarked `MAR12` is read as a date.
2. **Flat cartons of an ordinary length and width take minutes, if their strength is what limits the stack.**
   - Input: ten mailers, `M0,190,114,8,0.05,9` to `M9,199,114,8,0.05,9`, and four customers, `N0,1200,1000,150,1700,25,70,` and the same with heights of 1800, 1900 and 2000. A pallet takes under 60 to a layer, and about 520 kg.
   - Right answer: a few seconds. With the same mailers rated for 15 kg, the run takes 3 s, and its stacks are taller. README.md says that a thousand ordinary stacks take a few seconds, and warns only of tiny cartons, with hundreds to a layer.
   - What it did: those 40 stacks took 164 s on four cores. `Mailer,196,114,8,0.05,9` alone, at the height of 1800, takes 19 s, against 0.1 s if it's rated for 15 kg. An order for just 10 of them takes 18 s. Of 400 random flat cartons, 21 took about 10 s or more, and the slowest took 29 s.

### What was tried
- Changing one thing: 400 cartons, each also turned, on ten variants of one pallet. More overhang, height or weight, less support, or turning the carton or the pallet never lowered `most_found`.
- Every `--max-cartons` from 1 to M, for 48 pairs of a carton and a customer, many of them small and weak. All 5,271 got exactly their number.
- Cells and files: `N/A`, exponents, thousands marks, inch marks, UTF-16, Windows-1252, lone CRs and lists read from a pipe. None lifted a limit.
- Names: `..`, `CON`, `.git`, invisible characters, and 3,000 random ones made of signs and separators. For the random ones, pallets.csv always gave a real folder, the diagram parsed as XML, and the next run accepted the folder.
- The output: a list's own name in its place, a link with a trailing `/`, the working folder, a write that fails halfway, and a full standard output. Someone's file was kept even if it was hidden, 300 folders down, or not named in UTF-8.
- The sheets and labels still haven't been seen in a browser, or printed, since there's none here.

### For the owner to decide
These add to the first review's gaps. Each exits with 0 and gives no warning. README.md or NOTES.md names the first two.

1. **Cartons are given up for crossed seams, and the pallet still needs wrapping.** `A,218,199,189,8,200` for Nordmarkt gets 112 where 140 fit, and stands as 10 separate towers. Of 900 random stacks, 93 gave up cartons, and 26 of those were only partly interlocked. Should a stack that needs wrapping anyway be allowed to cost cartons?
2. **A nearly empty pallet can overhang.** With `--max-cartons 6`, `A,257,265,270,8,200` for `N,1200,1000,150,1600,50,70,` sticks out 14 mm at the front and the back, though 12 fit on the deck. It's within the customer's limit, and rare: 3 of 1,500 short pallets.
3. **With `--orders a.csv --orders b.csv`, only b.csv is planned.** The orders in a.csv get no pallets, and the totals say "Left off: 0". Should a second `--orders` be refused?

## 2027-01-09, of b796831
**No bug was found.**

### What was tried
- Lists: three separators, decimal marks, short and long rows, repeated headings, a list pasted twice, and names with markup, control characters, formulas or over 255 bytes. Each was read rightly or refused with its line, but for the heading in 2 below.
- Orders: some 14,000 random rows on 830 cartons, with and without `per_pallet`, around M and `most_found`. No carton was lost, no pallet went over its number, and the check of each pallet's number never stopped a run.
- Stacks: test/audit.py on two other seeds. Some 9,000 stacks, with support down to 51% and overhang up to 150 mm, stayed in balance under gravity after every carton that was placed. For 3,400 cartons at six overhangs, `most_found` was never below plain rows.
- Sizes: some 7,500 lists of small, weak or extreme cartons and pallets, with no crash, and none over 20 s. 300 orders for a 50 x 30 mm carton took 51 s.
- The output folder: links, one output inside another, a list kept inside it, four runs at once, and a run killed halfway. Old and new sheets were never mixed.
- The sheets and labels weren't seen in a browser, or printed.

### For the owner to decide
README.md or NOTES.md names each of these gaps, but they could hurt a user. Unless it says otherwise, each uses the lists in examples/, and the run exits with 0 and gives no warning.

1. **A `per_pallet` that doesn't fit ships in another number.** 120 of Tinned soup for Nordmarkt at 60 go as 48, 48 and 24, to a customer who booked two pallets of 60. Only the table's numbers show it. This is the open question in NOTES.md. Should it be a mistake, or at least a warning?
2. **A slip in the heading turns `per_pallet` off.** Under `per pallet` or `per-pallet`, a row's number is ignored: 200 of Tinned soup at 40 go as four pallets of 45 and one of 20. So it is under `per_pallet` followed by a no-break space, which looks right in a spreadsheet, so checking the spelling doesn't help. Should a heading that's so near be refused?
3. **For small, weak cartons, a higher `per_pallet` can get fewer on a pallet.** Take the carton `A,140,98,209,7,5.11` and the customer `N,1100,1100,144,1857,10,100,`. In one run, 184 cartons at 92 go in 92s, but 202 at 101 go as 86, 86 and 30, limited by "carton strength". So "the most that was found" is less than another order in the same table gets. It was seen for 14 of the 830 cartons, all rated for less than their own weight.
4. **A file that's saved in the output folder as a run ends is lost.** Of 400 files saved at random moments of a 0.2 s run, 22 were lost. An edit to a written sheet or table is always lost at the next run. Rule 7 in NOTES.md accepts the first, and README.md warns of both.
5. **A large carton in inches passes.** `A,24,20,12,10,100` on a 1200 x 800 pallet is planned as 22,000 cartons, weighing 220 tonnes, if the customer has no weight limit.

One more, which isn't written down: a run doesn't keep all of the output folder's permissions. With a umask of 022, a folder that was shared with a group, as mode 2770, came back as 750, so the group could no longer write in it.
