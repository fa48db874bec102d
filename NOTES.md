# Notes

## Open questions
- Should `printed` refuse an old notice that claims kosher with crustaceans or molluscs? For now it records the batch, in that notice's wording. A batch says what was really printed, and isn't a new declaration under rule 20. `labels` never lists one, and it clears no flight.

## Rules that must always hold
1. A meal declares every allergen of everything in it, however deeply its recipes nest, and makes only the dietary claims that everything in it supports.
2. While old and new stock overlap, a meal carries the allergens of both.
3. A missing ingredient sheet never means allergen free.
4. Whenever a meal differs from what an airline last accepted, today or on any later day, the airline has a notice that says how, and which ingredient was responsible when it was issued.
5. A change stays outstanding for each airline until it acknowledges that exact notice.
6. A notice's number is never used again, and what it says never changes.
7. A flight is left off the attention list only if its meal is fully known, and is just what its airline accepted for that day.
8. Nothing in unused.csv changes a declaration, a notice or a flight's row.
9. A run succeeds only if every recipe, and all stock that hasn't gone, is in a meal on a menu or is excused by unused.csv.
10. A run that's refused changes no file and uses up no notice number.
11. Once an airline has a batch of labels, its flight is left off the attention list only if the batch in use says exactly what the meal is that day, and the flight would be left off with no batches too.
12. Once every batch that `labels` lists is recorded, in any order, it has none to print.
13. No batch is ever lost, changed or renumbered, and none issues or settles a notice.
14. `labels` changes no file, and nor does a `printed` that's refused.
15. Swapping one vegan product for another with the same allergens issues no notice just because only one of their sheets spells out vegetarian or dairy free.
16. Counting vegan as vegetarian and dairy free takes no claim away from any meal, and changes none of its allergens.
17. No run succeeds without a warning of each sheet that's neither stocked nor excused.
18. A meal keeps its notices, acknowledgements and batches however its name is spelled, and what they say doesn't change.
19. No run succeeds with one row of a file swallowed by another.
20. No new declaration claims kosher while it contains crustaceans or molluscs.

## Other rules
- The allergens are the fourteen groups of UK and EU law. So a swap of almonds for cashews, or wheat for barley, changes no declaration.
- Until an airline has a batch, its flights' labels are taken to say what it has accepted for that day. Its first batch ends that for all of its meals, even if that batch's first day is still to come.
- A batch keeps its first day's wording, even where its notice declares something else for later days.
- A notice that's given to `printed` twice gets two batches. A refusal names every notice that's at fault.
- A first day counts as past if it's before `--today`, where that's given. A batch puts no limit on a later command's `--today`.
- A flight's row names the batch in use whatever its concern, even `allergens unknown` or `never approved`.
- `labels` prints the same warnings as `run`, which say what each wait is for.
- `labels --recorded` holds a `--today` that's given to the usual limits, and the date changes nothing in the list. With none, the clock isn't read.
- After a wait, `labels` lists no batch if the one that would be in use is right again.
- Stock dates are flying days, so old stock's last day has to allow for sauces and meals that were made ahead.
- A notice covers one meal for one airline, on every day from its date onward. So an accepted changeover needs no more notices as it happens, but moving its dates does.
- A meal that's new to an airline gets a first notice, with its full declaration.
- A substitution that changes no allergen and no claim gets no notice. Earlier notices go on naming the products of their time.
- A change of cause alone gets no notice. So one that's still outstanding can blame the rice for lupin that now comes from the stock.
- A change that's taken back gets a notice of its own, even if the first was never acknowledged.
- Acknowledging a newer notice doesn't settle an older one. Flights are judged by the newest notice that the airline has acknowledged.
- If an airline accepts an out-of-date notice that its latest wasn't compared with, the next run issues a fresh comparison.
- A meal that leaves a menu gets no more notices, but those it has stay outstanding. If it's then on no menu, it has to be listed in unused.csv, or its rows removed.
- "May contain" rules out gluten free and dairy free, but not vegetarian or vegan. A claim that a sheet's own allergens rule out is dropped, with a warning.
- A sheet that says vegan counts as vegetarian and dairy free too, unless its allergens rule that claim out. So a vegan product that may contain milk isn't dairy free. Only a claim that's typed in gets a warning.
- That holds even when the sheet's allergens rule vegan itself out, as eggs do, just as if the two claims were typed in. The warning about vegan stays.
- Notices and batches from before vegan counted that way keep their wording. The notice that adds the claims gives them as "previously due to" each product whose sheet didn't spell them out, even if it's still in use.
- Notices and batches from before shellfish ruled out kosher keep their wording, and so does a batch that's recorded later from such a notice.
- While a sheet is missing, every allergen that the meal isn't known to contain is unknown, even one that another sheet has as "may contain". So a change in traces gets no notice for those days.
- An ingredient's rows of one product count as one stock if they overlap, or follow on from the very next day. A notice names it in the place of its first row that hasn't gone.
- A run ignores stock whose last day has passed, and doesn't warn of its sheet. An unused ingredient whose stock has all gone only gets a warning.
- A name in unused.csv is excused, and so is everything in a listed recipe, at any depth. Excused names get no warning that they're unused, but their sheets are checked as usual. A sheet with no stock is excused only by its own product's name. A listed name that has no recipe, stock or sheet is ignored.
- An edit to a sheet applies to every day. For a product that's reformulated on a date, list the new version under another name.
- A component with no recipe, and no stock on some day, counts as a missing sheet on that day.
- Names match whatever their case, their spacing, and any invisible characters, such as a soft hyphen. Recipes and ingredients are printed in lower case, as they first appear in recipes.csv, or else in stock.csv. A product is printed as its first row in stock.csv spells it.
- i, ı, I and İ are one letter in headings, allergens and claims too. An airline's code can have only i or I.
- Each notice and batch keeps the spelling that it was issued with. If an airline has notices under two names that now count as one, they're all one meal's history, and the newest that it acknowledged is the one it accepted.
- A notice gives one shortest route to each recipe that uses the ingredient, not every route.
- Any of these stops a run before it writes: a recipe that contains itself, a name that's both a recipe and stock, two sheets for a product, an unknown allergen or claim, a menu's unknown meal, or a coming flight whose meal isn't on its airline's menu.
- A heading or a cell counts as blank if it has only spaces and invisible characters. A cell under a blank heading is refused even in the row of a past flight, or of stock that has gone.
- A line break is refused in those rows too, and in a heading or an extra column. It's an LF or a CR, and a quotation that's still open at the end of its line counts as one. The refusal names the line where the row starts.
- Flights before today are otherwise ignored.
- `--today` can't be in the future, or before the last notice.
- `ack` records nothing if one of its numbers is wrong. Acknowledging twice keeps the first date and name.
- A notice's file is written again if it's missing, and is never overwritten. The run lists it if it's outstanding.
- Sending isn't recorded. If a run stops while it's writing or listing notices, no later run lists those that it had written.
- Any file in notices/ that's named like a notice, even sent-2025.txt, is taken for one. If the ledger lacks it, the refusal says to restore the ledger, or to move the file out if it isn't a notice.
- A ledger that's damaged, has numbers, dates or batches that don't fit together, or lacks a notice that's in notices/, is refused. So is a folder that has attention.csv but no ledger, and `status` or `labels --recorded` before the first notice.
- The ledger has no checksum, so an edit that leaves those in order is believed. So is an old copy that lacks only later batches, whose numbers would then be used again.
