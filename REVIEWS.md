# Reviews

## 2027-01-08, at 9c793bf

Tried on the built program: odd CSV and names, dates from 0000 to 9999, time zones, files cut short or behind links, one kitchen inside another, attention.csv as flights.csv, 40 commands at once, kills, and large kitchens. In 3,750 runs over 150 random histories, every flight's concern and label matched a model that I wrote apart from the project's. I found nothing wrong in tracing, overlaps, acknowledgements or batches.

Unless it says otherwise, each case starts from example/, run on 2025-03-01 with its four notices acknowledged, and ends with `run --today 2025-03-03`.

### Bugs, worst first

**1. Turkish names in capitals don't match, so a sheet's peanuts can be dropped without a warning.**
- Input: rename `Dale Cream` to `Pınar Krema` in sheets.csv and stock.csv. Add `PINAR KREMA,milk; peanuts,none,vegetarian; halal` to sheets.csv.
- Right: a refusal, as `DALE CREAM` gets. NOTES.md says that names match whatever their case, and that two sheets for a product stop a run.
- Seen: exit 0, no warning, no notice and no flight listed. The pie still says `Contains gluten, milk, soya.` Also, `pirinç` in recipes.csv with `PİRİNÇ` in stock.csv is refused as unused.

**2. With a year of deliveries listed, one swap takes over three minutes and 3 GB.**
- Input: the 500 meals, 3,000 items and 2,000 menu rows of test/large.sh, with no deep recipe and no flights. Give each item 52 weekly rows of its one product. Row k of item i, both from 0, starts `7k - i % 7` days after 2025-03-01 and ends 7 days later, and the last has no end. Run on 2025-03-01, acknowledge everything, add `item 0,new brand,2025-03-21,` with no sheet, and run on 2025-03-02.
- Right: seconds, since no delivery changes a product. With one row for each item, that run takes 1 s and 115 MB, and leaves a 36 MB ledger.
- Seen: 205 s and 3.2 GB for as many notices, and a 1.4 GB ledger from a 7 MB stock.csv. With 13 weeks it took 32 s. If the new brand has a sheet it took 43 s, and a second swap 95 s and 4.8 GB. Each swap adds 714 MB to the ledger for good, and `status` then needs 4.9 GB too. Each is one timing.

**3. Notices misspell Greek and German names.**
- Input: add the recipes `μουσακάς,rice` and `weiße soße,rice`, and put both on NW's menu.
- Right: the names as typed. NOTES.md says that recipes are printed in lower case, which these already are.
- Seen: `μουσακάσ` and `weisse sosse`, in the notices and in `labels`. attention.csv has the same fault.

**4. Three kinds of allowed input stop a run.** Each exits 1 and names its line, where it should be read as usual.
- recipes.csv with the header `recipe,component,note,note` gets "two columns have the same name". README.md says that other columns are ignored if they have a heading.
- `fruit plate` followed by the invisible U+200E, as a recipe, gets "recipe has a control character". NOTES.md says that names match whatever invisible characters they have.
- A `last_day` that holds only U+200B gets "must be a date". NOTES.md counts such a cell as blank, and README.md says that a blank date means no limit.

### For the owner to decide

I saw each of these. They may be deliberate, but could hurt someone. These three aren't spelled out in README.md or NOTES.md:
- **A sheet under a misspelled product is ignored in silence.** Adding `Goldpot Stok,soya; peanuts,none,vegan` beside the old sheet gives no warning, notice or flight. So does `Dale’s Cream` beside `Dale's Cream`. Should a sheet that no stock uses get a warning or a refusal, as unused stock does?
- **Two ditto marks swallow a row.** With a `note` column in recipes.csv, the hand-typed rows `fruit plate,melon,"` and `fruit plate,cream,"` are one row of valid CSV. The plate stays vegan and dairy free, with no warning.
- **Traces that come while a sheet is missing are never traced to their product.** Remove the rice's sheet, run, and acknowledge. Then make Goldpot Stock "may contain peanuts": SK gets no notice, as NOTES.md says. Restore the rice's sheet: SK-0004 says `peanuts: unknown -> may contain`, "previously due to rice", and never names the stock. Its flight is only `label outdated`.

These are named there already:
- Stock that's typed under an excused name reaches no meal. With `veg stock` in unused.csv, `veg stock,Marlow Bouillon,2025-03-10,` brings celery with no warning. So do peanuts in an extra column of sheets.csv, headed `also contains`.
- For an airline with no batch, acknowledging the celery clears its flights with nothing reprinted.
- A sheet that says vegan but contains eggs still makes the meal vegetarian and dairy free, with a warning about vegan alone.
- After several killed runs, 1,151 of 2,000 notices had been written but never listed to send.
- An old copy of the ledger gave NW-L0001 to a second batch. With the notices' files gone too, it gave NW-0003 to another meal. Peanuts edited into the ledger hid real ones.
- An outstanding notice went on blaming the rice for lupin that had moved to the stock.
