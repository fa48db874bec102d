MEAL NOTICE NW-0002
Airline: NW
Meal:    risotto
Issued:  2025-03-02

CHANGES FROM NW-0001, WHICH YOU LAST ACCEPTED
From 2025-03-10
  vegetarian, dairy free: no longer claimed
    due to vegetable stock (Fenwick Stock) in risotto

FULL DECLARATION
2025-03-02 to 2025-03-09
  Contains soya. Claims: vegetarian, vegan, halal, gluten free, dairy free.
From 2025-03-10
  Contains soya. Claims: vegan, halal, gluten free.

Please acknowledge NW-0002 by its number. It stays outstanding until you do.
