import ./meal { Stock }
import ./samples { accept, notify, product, soup, soup_with }

fn newest(account: Account) -> Text {
  compose("NW", account, account.notices[account.notices.size - 1])
}

test "a first notice declares the meal in full, and names what's missing" {
  var account = Account()
  undocumented = Stock { ..product("New", [], 6, 7), sheet: none }
  expect notify(edit account, soup([product("Old", [:soya], gone_on: 7), undocumented]))
  expect newest(account) == """
    MEAL NOTICE NW-0001
    Airline: NW
    Meal:    soup
    Issued:  2025-03-01

    You have not yet accepted a declaration for this meal.

    FULL DECLARATION
    2025-03-01 to 2025-03-05
      Contains soya. Claims: none.
    On 2025-03-06
      ALLERGENS UNKNOWN: none can be ruled out. Contains soya. Claims: none.
    From 2025-03-07
      ALLERGENS UNKNOWN: none can be ruled out. Claims: none.

    MISSING INFORMATION
    broth (New, no sheet) in soup, first needed on 2025-03-06
    broth (no stock listed) in soup, first needed on 2025-03-07

    Please acknowledge NW-0001 by its number. It stays outstanding until you do.

    """
}

test "a notice that takes back a change is compared with both earlier ones" {
  var account = Account()
  expect notify(edit account, soup_with(:soya))
  accept(edit account, 1)
  expect notify(edit account, soup([product("New", [:soya, :milk, :tree_nuts])]))
  expect notify(edit account, soup_with(:soya), 2)
  expect newest(account).contains("""
    CHANGES FROM NW-0001, WHICH YOU LAST ACCEPTED
    None.

    CHANGES FROM NW-0002, WHICH YOU HAVE YET TO ACKNOWLEDGE
    From 2025-03-02
      milk, tree nuts: contains -> absent
        previously due to broth (New) in soup

    FULL DECLARATION
    """)
}
