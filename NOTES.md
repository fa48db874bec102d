# Notes

## Rules that must always hold
1. A meal declares every allergen of everything in it, however deeply its recipes nest, and makes only the dietary claims that everything in it supports.
2. While old and new stock overlap, a meal carries the allergens of both.
3. A missing ingredient sheet never means allergen free.
4. No new declaration claims kosher while it contains crustaceans or molluscs.
5. Counting vegan as vegetarian and dairy free takes no claim from any meal, and changes none of its allergens. Swapping one vegan product for another with the same allergens issues no notice just because only one of their sheets spells those claims out.
6. Whenever a meal differs from what an airline last accepted, today or on any later day, the airline has a notice that says how, and which ingredient was responsible when it was issued.
7. A change stays outstanding for each airline until it acknowledges that exact notice. No batch of labels issues or settles a notice.
8. No notice, acknowledgement or batch is ever lost, changed or renumbered, and no number is used again. A meal keeps them however its name is spelled, and they keep their wording when the rules for reading a sheet change. Only the repeated lines of a first-version notice can go, if its file is written again.
9. A flight is left off the attention list only if its meal is fully known, and is just what its airline accepted for that day. Once the airline has any batch, the batch in use must also say exactly what the meal is.
10. Once every batch that `labels` lists is recorded, in any order, it has none to print.
11. A run succeeds only if every recipe, and all stock that hasn't gone, is in a meal on a menu or is excused by unused.csv, and only with a warning of each sheet that's neither stocked nor excused.
12. Nothing in unused.csv changes a declaration, a notice or a flight's row.
13. No run succeeds with one row of a file swallowed by another.
14. `labels` changes no file, and nor does a `run` or a `printed` that's refused, so a refusal uses up no number.

## Other rules

### Reading the files
- Any of these stops a run: a recipe that contains itself, a name that's both a recipe and stock, two sheets for a product, an unknown allergen or claim, a menu's unknown meal, or a coming flight whose meal isn't on its airline's menu.
- A cell that's filled in under a blank heading is refused by each command that reads its file, and a wholly blank column is ignored.
- A heading, or a cell under a blank heading, counts as blank if it has only spaces and invisible characters. A date counts as blank only if it has nothing but spaces.
- A line break is an LF or a CR, and a quotation that's still open at the end of its line counts as one. It's refused even in a heading or an extra column, at the line where the row starts.
- A line break, or a cell under a blank heading, is refused even in the row of a past flight, or of stock that has gone. Flights before today are otherwise ignored.

### Names
- Invisible characters, such as a soft hyphen, are ignored in a name. Control characters are refused, and the direction mark U+200E counts as one.
- A recipe or an ingredient is printed as it first appears in recipes.csv, or else in stock.csv. A product is printed as its first row in stock.csv spells it. Each notice and batch keeps the spelling that it was issued with.
- i, ı, I and İ are one letter in headings, allergens and claims too. An airline's code can have only i or I.

### Sheets and stock
- The allergens are the fourteen groups of UK and EU law. So a swap of almonds for cashews, or wheat for barley, changes no declaration.
- "May contain" rules out gluten free and dairy free, but not vegetarian or vegan. A claim that a sheet's own allergens rule out is dropped, with a warning if it was typed in.
- Vegan brings its two claims product by product, so vegan rice with vegetarian cream makes a vegetarian meal. It does so even when the sheet's allergens rule vegan itself out, as eggs do. No other claim brings any.
- Fish and "may contain" don't rule out kosher, and no allergen rules out halal.
- An edit to a sheet applies to every day. For a product that's reformulated on a date, list the new version under another name.
- A component with no recipe, and no stock on some day, counts as a missing sheet on that day.
- While a sheet is missing, a change in a meal's traces gets no notice, since every allergen that it isn't known to contain is unknown, even one that another sheet has as "may contain".
- Stock dates are flying days, so old stock's last day has to allow for sauces and meals that were made ahead.
- An ingredient's rows of one product count as one stock if they overlap, or follow on from the very next day. A notice names it in the place of its first row that hasn't gone.
- A run ignores stock whose last day has passed, and doesn't warn of its sheet.

### Unused names
- Only `run`, even with `--dry-run`, and `labels` without `--recorded` look for unused names. A refusal names them all, below any warnings.
- A listed recipe excuses everything in it, at any depth.
- Any row of stock.csv counts as stock for a sheet, even one whose last day has passed.
- An unused ingredient whose stock has all gone only gets a warning.
- An excused name gets no warning that it's unused, but does if its sheet contradicts itself. A sheet with no stock is excused only by its own product's name. A listed name that has no recipe, stock or sheet is ignored.
- A meal that leaves a menu gets no more notices, but those it has stay outstanding. If it's then on no menu, it has to be listed in unused.csv, or its rows removed.

### Notices
- A notice covers one meal for one airline, on every day from its date onward. So an accepted changeover needs no more notices as it happens, but moving its dates does.
- A meal that's new to an airline gets a first notice, with its full declaration.
- A substitution or a change of cause gets no notice unless it changes an allergen or a claim. So a notice that's still outstanding can blame the rice for lupin that now comes from the stock.
- A risk that falls is blamed on the products that used to carry it, which may not be those that bring any traces now.
- A notice gives one shortest route to each recipe that uses the ingredient, not every route.
- A change that's taken back gets a notice of its own, even if the first was never acknowledged.
- Flights are judged by the newest notice that the airline has acknowledged. If it accepts an out-of-date notice that its latest wasn't compared with, the next run issues a fresh comparison.
- `ack` records nothing if one of its numbers is wrong. Acknowledging twice keeps the first date and name.
- A notice's file is written again if it's missing, and is never overwritten. The run lists it if it's outstanding. If a run stops while it's writing or listing notices, no later run lists those that it had written.
- `--today` can't be before the last notice, but can be before a batch's first day.

### Labels
- A batch says what was really printed, so `printed` takes any notice's wording, even an old one's that claims kosher with shellfish. `labels` never lists such a batch, and it clears no flight.
- Each airline's batches are numbered apart from its notices, as in NW-L0001.
- A batch keeps its first day's wording, even where its notice declares something else for later days.
- A notice that's given to `printed` twice gets two batches. If one doesn't exist, or its allergens are unknown that day, nothing is recorded, and the refusal names every notice that's at fault.
- A `printed` that fails or is cut off has recorded all of its batches or none, and `labels --recorded` shows which.
- An airline's first batch counts for all of its meals at once, even if its first day is still to come.
- A flight's row names the batch in use whatever its concern, even `allergens unknown` or `never approved`. Its details compare the meal with its label if that's unsafe or outdated, and otherwise with what the airline accepted.
- `labels` refuses whatever `run` does, and prints the same warnings. After a wait, it lists no batch if the one that would be in use is right again.
- `labels --recorded` doesn't read the clock unless it's given `--today`, which changes nothing in the list.

### The ledger
- A ledger that's damaged is refused, and left as it is.
- A folder that has attention.csv but no ledger is refused, and so is `status` or `labels --recorded` before the first notice.
- Any file in notices/ that's named like a notice, even sent-2025.txt, is taken for one. If the ledger lacks it, the refusal says to restore the ledger, or to move the file out if it isn't a notice.
