# Notes

## Open questions
- **Does acknowledging a newer notice settle an older one for the same meal?** The spec says "that exact notice", so it doesn't: each stays outstanding until it's acknowledged by its own number. Flights are judged by the newest notice that the airline has acknowledged.
- **Which allergens?** The spec names none, so they're the fourteen of UK and EU law, as groups. A swap of almonds for cashews, or wheat for barley, changes no declaration.
- **Are labels reprinted once a notice is acknowledged?** The program can't see labels. It takes a flight's labels to say what the airline has accepted for that day.
- **Do the dates of a changeover count cooking days or flying days?** They're taken as flying days, so old stock's last day has to allow for sauces and meals that were made ahead.

## Rules that must always hold
1. A meal declares every allergen of everything in it, however deeply its recipes nest, and makes only the dietary claims that everything in it supports.
2. While old and new stock overlap, a meal carries the allergens of both.
3. A missing ingredient sheet never means allergen free.
4. Whenever a meal differs from what an airline last accepted, today or on any later day, the airline has a notice that says how, and which ingredient is responsible.
5. A change stays outstanding for each airline until it acknowledges that exact notice.
6. A notice's number is never used again, and what it says never changes.
7. A flight is left off the attention list only if its meal is fully known, and is just what its airline accepted for that day.
