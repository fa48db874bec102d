# Reviews

## 2027-01-08, at 9c793bf

Tried on the built program: odd CSV and names, dates from 0000 to 9999, time zones, files cut short or behind links, one kitchen inside another, attention.csv as flights.csv, 40 commands at once, kills, and large kitchens. In 3,750 runs over 150 random histories, every flight's concern and label matched a model that I wrote apart from the project's. I found nothing wrong in tracing, overlaps, acknowledgements or batches.

Unless it says otherwise, each case starts from example/, run on 2025-03-01 with its four notices acknowledged, and ends with `run --today 2025-03-03`.

### Bugs, worst first

**1. Turkish names in capitals don't match, so a sheet's peanuts can be dropped without a warning.**
- Input: rename `Dale Cream` to `Pınar Krema` in sheets.csv and stock.csv. Add `PINAR KREMA,milk; peanuts,none,vegetarian; halal` to sheets.csv.
- Right: a refusal, as `DALE CREAM` gets. NOTES.md says that names match whatever their case, and that two sheets for a product stop a run.
- Seen: exit 0, no warning, no notice and no flight listed. The pie still says `Contains gluten, milk, soya.` Also, `pirinç` in recipes.csv with `PİRİNÇ` in stock.csv is refused as unused.

**2. With a year of deliveries listed, one swap takes over three minutes and 3 GB.**
- Input: the 500 meals, 3,000 items and 2,000 menu rows of test/large.sh, with no deep recipe and no flights. Give each item 52 weekly rows of its one product. Row k of item i, both from 0, starts `7k - i % 7` days after 2025-03-01 and ends 7 days later, and the last has no end. Run on 2025-03-01, acknowledge everything, add `item 0,new brand,2025-03-21,` with no sheet, and run on 2025-03-02.
- Right: seconds, since no delivery changes a product. With one row for each item, that run takes 1 s and 115 MB, and leaves a 36 MB ledger.
- Seen: 205 s and 3.2 GB for as many notices, and a 1.4 GB ledger from a 7 MB stock.csv. With 13 weeks it took 32 s. If the new brand has a sheet it took 43 s, and a second swap 95 s and 4.8 GB. Each swap adds 714 MB to the ledger for good, and `status` then needs 4.9 GB too. Each is one timing.

**3. Notices misspell Greek and German names.**
- Input: add the recipes `μουσακάς,rice` and `weiße soße,rice`, and put both on NW's menu.
- Right: the names as typed. NOTES.md says that recipes are printed in lower case, which these already are.
- Seen: `μουσακάσ` and `weisse sosse`, in the notices and in `labels`. attention.csv has the same fault.

**4. Three kinds of allowed input stop a run.** Each exits 1 and names its line, where it should be read as usual.
- recipes.csv with the header `recipe,component,note,note` gets "two columns have the same name". README.md says that other columns are ignored if they have a heading.
- `fruit plate` followed by the invisible U+200E, as a recipe, gets "recipe has a control character". NOTES.md says that names match whatever invisible characters they have.
- A `last_day` that holds only U+200B gets "must be a date". NOTES.md counts such a cell as blank, and README.md says that a blank date means no limit.

### For the owner to decide

I saw each of these. They may be deliberate, but could hurt someone. These three aren't spelled out in README.md or NOTES.md:
- **A sheet under a misspelled product is ignored in silence.** Adding `Goldpot Stok,soya; peanuts,none,vegan` beside the old sheet gives no warning, notice or flight. So does `Dale’s Cream` beside `Dale's Cream`. Should a sheet that no stock uses get a warning or a refusal, as unused stock does?
- **Two ditto marks swallow a row.** With a `note` column in recipes.csv, the hand-typed rows `fruit plate,melon,"` and `fruit plate,cream,"` are one row of valid CSV. The plate stays vegan and dairy free, with no warning.
- **Traces that come while a sheet is missing are never traced to their product.** Remove the rice's sheet, run, and acknowledge. Then make Goldpot Stock "may contain peanuts": SK gets no notice, as NOTES.md says. Restore the rice's sheet: SK-0004 says `peanuts: unknown -> may contain`, "previously due to rice", and never names the stock. Its flight is only `label outdated`.

These are named there already:
- Stock that's typed under an excused name reaches no meal. With `veg stock` in unused.csv, `veg stock,Marlow Bouillon,2025-03-10,` brings celery with no warning. So do peanuts in an extra column of sheets.csv, headed `also contains`.
- For an airline with no batch, acknowledging the celery clears its flights with nothing reprinted.
- A sheet that says vegan but contains eggs still makes the meal vegetarian and dairy free, with a warning about vegan alone.
- After several killed runs, 1,151 of 2,000 notices had been written but never listed to send.
- An old copy of the ledger gave NW-L0001 to a second batch. With the notices' files gone too, it gave NW-0003 to another meal. Peanuts edited into the ledger hid real ones.
- An outstanding notice went on blaming the rice for lupin that had moved to the stock.

## 2027-01-08, a second review, at 92f28bb

I looked where the first review didn't, and didn't try its bugs again. I tried ledgers written by two earlier builds, real airline codes, odd command lines and paths, stray files in notices/, failed writes, a file edited during a run, and two folders linked to one ledger, which is refused. These found nothing:
- In 2,800 runs over 200 random histories, the days, changes, causes and routes of 3,778 notices matched a model of my own. So did `labels`, `printed`, the notices in `status` and the declaration in `show`. Drafts and rewritten files matched their notices.
- 1,500 randomly damaged ledgers caused no panic.
- After a year of 20 swaps a week, with 500 meals, 100,000 meals on flights and 19,220 notices, a run took 1.4 s and 508 MB (one timing).

Unless it says otherwise, each case starts and ends as in the first review.

### Bugs, worst first

None of them hides an allergen from a declaration, or takes a flight off the list.

**1. With an older ledger, an accepted meal can be taken for a new one, so its notice doesn't say what changed.**
- Input: spell `chicken pie` with a no-break space (U+00A0) in every file of example/. Make the first run and the acknowledgements with a build of 19a342a. Then make README.md's swap to Marlow Bouillon, and run the current build.
- Right: NW-0003 says `celery: absent -> contains` and names the stock, and NW101 on 2025-03-11 is `label unsafe`. README.md says that older ledgers still open, and NOTES.md that names match whatever their spacing.
- Seen: exit 0 and no warning. NW-0003 says "You have not yet accepted a declaration for this meal", and names no change or ingredient. Both of the pie's flights are `never approved`, while `status --all` has NW-0001 as acknowledged.

**2. attention.csv gives some airlines' notice numbers in a form that a spreadsheet reads as a fraction.**
- Input: add `6E,risotto` to menus.csv, and `2025-03-11,6E203,6E,risotto` to flights.csv. 6E is IndiGo's code, and 9E does the same.
- Right: the awaited notice is marked as text, as the flight and the airline are. The file is written for a spreadsheet, and that number is what has to be acknowledged.
- Seen: the row has `'6E203` and `'6E`, but a bare `6E-0001`, which is scientific notation for 0.6. I saw this in the file, and had no spreadsheet to open it in.

**3. Only an ingredient's first gap in stock is warned of, so a later wait has no explanation.**
- Input: give the rice's row the last day 2025-03-04, and add `rice,Po Arborio,2025-03-06,2025-03-19`. After the run, use `labels --today 2025-03-03`.
- Right: a warning that rice is needed on 2025-03-20 too. NOTES.md says that the warnings "say what each wait is for".
- Seen: waits on 2025-03-05 and 2025-03-20, and one warning, for 2025-03-05. No warning says that the rice then runs out for good.

**4. An older notice reads differently when its file is written again.** Its meaning is the same.
- Input: with a build of 19a342a, issue the notices for README.md's swap with one more row, `vegetable stock,Marlow Bouillon,2025-03-11,`. Move notices/ away, and run the current build.
- Right: the text that was sent. Rule 6 in NOTES.md says that what a notice says never changes.
- Seen: in NW-0003, NW-0004 and SK-0003, `On 2025-03-10` and `2025-03-11 to 2025-03-12` have become one span, and the repeated causes are gone.

### For the owner to decide

I saw each of these, and the first review has none of them. These two aren't spelled out in README.md or NOTES.md:
- **Nothing overrules kosher.** The sheet `Prawn,crustaceans,none,kosher` gives the label `Contains crustaceans. Claims: kosher.`, with no warning. Kosher chicken with kosher cream makes a kosher meal too, although it mixes meat and milk.
- **An option that's given twice keeps its last value, in records that can't be taken back.** After README.md's swap, `ack kitchen NW-3 --by Ann SK-3 --by Bob` records Bob for both, and doesn't say so. `printed kitchen NW-4 --from 2025-03-10 NW-4 --from 2025-03-13 --today 2025-03-03` starts both batches on the 13th.

These follow from rules that are there already:
- A row that's typed with last year's date is dropped with no warning. `vegetable stock,Marlow Bouillon,2024-03-10,2024-03-20` brings its celery to no notice. After README.md's swap, typing 2024-03-11 for 2025-03-11 in flights.csv takes two unsafe flights off the list.
- If SK-0003 removes the soya, SK-0004 brings it back, and SK acknowledges SK-0004 and then SK-0003, the last thing that it accepted says no soya. It gets no new notice, and its flight isn't listed.
- With `risoto,cream` in recipes.csv, `show` still calls the risotto vegan and dairy free, with no warning, although `run` refuses.
- After README.md's swap, `printed` gives SK-0001's wording from 2025-03-10, with no celery, and no warning that a newer notice differs.
- A swap from Goldpot Stock to a brand that may contain soya gets a notice that never names the new brand.
- A kitchen that starts to make its own vegetable stock is refused until it deletes the bought stock's rows, even once their last day has passed.
