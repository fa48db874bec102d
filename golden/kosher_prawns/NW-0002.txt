MEAL NOTICE NW-0002
Airline: NW
Meal:    prawn rice
Issued:  2025-03-02

CHANGES FROM NW-0001, WHICH YOU LAST ACCEPTED
From 2025-03-20
  kosher: no longer claimed
    due to rice (Delta Basmati) in prawn rice

FULL DECLARATION
2025-03-02 to 2025-03-19
  Contains crustaceans. Claims: halal, kosher.
From 2025-03-20
  Contains crustaceans. Claims: halal.

Please acknowledge NW-0002 by its number. It stays outstanding until you do.
