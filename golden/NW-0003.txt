MEAL NOTICE NW-0003
Airline: NW
Meal:    soup
Issued:  2025-03-04

CHANGES FROM NW-0001, WHICH YOU LAST ACCEPTED
2025-03-10 to 2025-03-12
  celery: absent -> contains
  milk: absent -> may contain
  vegan: no longer claimed
    due to broth (New) in soup > base
2025-03-13 to 2025-03-19
  celery: absent -> contains
  milk: absent -> may contain
  vegan: no longer claimed
    due to broth (New) in soup > base
  soya: contains -> absent
  halal: now claimed
    previously due to broth (Old) in soup > base
On 2025-03-20
  celery: absent -> contains
  milk: absent -> unknown
  vegan: no longer claimed
    due to broth (New) in soup > base
    due to broth (Market, no sheet) in soup > base
  crustaceans, eggs, fish, gluten, lupin, molluscs, mustard, peanuts, sesame, sulphites, tree nuts: absent -> unknown
    due to broth (Market, no sheet) in soup > base
  soya: contains -> unknown
    previously due to broth (Old) in soup > base
From 2025-03-21
  celery: absent -> contains
  milk: absent -> may contain
  vegan: no longer claimed
    due to broth (New) in soup > base
  soya: contains -> absent
  halal: now claimed
    previously due to broth (Old) in soup > base

CHANGES FROM NW-0002, WHICH YOU HAVE YET TO ACKNOWLEDGE
On 2025-03-20
  crustaceans, eggs, fish, gluten, lupin, molluscs, mustard, peanuts, sesame, soya, sulphites, tree nuts: absent -> unknown
  milk: may contain -> unknown
  halal: no longer claimed
    due to broth (Market, no sheet) in soup > base

FULL DECLARATION
2025-03-04 to 2025-03-09
  Contains soya. Claims: vegan.
2025-03-10 to 2025-03-12
  Contains celery, soya. May contain milk. Claims: none.
2025-03-13 to 2025-03-19
  Contains celery. May contain milk. Claims: halal.
On 2025-03-20
  ALLERGENS UNKNOWN: none can be ruled out. Contains celery. Claims: none.
From 2025-03-21
  Contains celery. May contain milk. Claims: halal.

MISSING INFORMATION
broth (Market, no sheet) in soup > base, first needed on 2025-03-20

Please acknowledge NW-0003 by its number. It stays outstanding until you do.
