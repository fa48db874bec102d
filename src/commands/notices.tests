// Issuing and acknowledging notices, and the flights that wait for them.
import server/scenarios { read_file, run_command, write_file }
import ./harness { attention_rows, contents, edit_file, on_march, output, refused }
import ./kitchens { substitute_stock, with_kitchen, with_substitution }

test "one substitution reaches every meal that uses it, and no other" with scenarios {
  with_kitchen(() => {
    expect output(on_march(3, "run k")).starts_with(
      "NW-0001  chicken pie\nNW-0002  risotto\nSK-0001  risotto\nSK-0002  fruit plate\n4 new notices"
    )
    substitute_stock()
    expect output(on_march(3, "run k"))
      .starts_with("NW-0003  chicken pie\nNW-0004  risotto\nSK-0003  risotto\n3 new notices")
    expect contents("notices/NW-0003.txt").contains(
      "due to vegetable stock (Marlow Bouillon) in chicken pie > gravy; chicken pie > pie filling > white sauce"
    )
    expect output(on_march(3, "run k")).starts_with("0 new notices")
  })
}

test "a notice says how the meal differs from what was accepted, and why" with scenarios {
  with_substitution(() => {
    _ = output(on_march(3, "run k"))
    expect contents("notices/SK-0003.txt") == """
      MEAL NOTICE SK-0003
      Airline: SK
      Meal:    risotto
      Issued:  2025-03-03

      CHANGES FROM SK-0001, WHICH YOU LAST ACCEPTED
      2025-03-10 to 2025-03-12
        celery: absent -> contains
        gluten: absent -> may contain
        gluten free: no longer claimed
          due to vegetable stock (Marlow Bouillon) in risotto
      From 2025-03-13
        celery: absent -> contains
        gluten: absent -> may contain
        gluten free: no longer claimed
          due to vegetable stock (Marlow Bouillon) in risotto
        soya: contains -> absent
          previously due to vegetable stock (Goldpot Stock) in risotto

      FULL DECLARATION
      2025-03-03 to 2025-03-09
        Contains soya. Claims: vegetarian, vegan, halal, gluten free, dairy free.
      2025-03-10 to 2025-03-12
        Contains celery, soya. May contain gluten. Claims: vegetarian, vegan, halal, dairy free.
      From 2025-03-13
        Contains celery. May contain gluten. Claims: vegetarian, vegan, halal, dairy free.

      Please acknowledge SK-0003 by its number. It stays outstanding until you do.

      """
  })
}

test "a dry run prints drafts with no numbers, and changes nothing" with scenarios {
  with_substitution(() => {
    before = (contents("ledger.json"), contents("attention.csv"))
    printed = output(on_march(3, "run k --dry-run"))
    expect printed.starts_with("DRAFT\nAirline: NW\n")
      and printed.contains("celery: absent -> contains")
    expect printed.ends_with("A run would issue 3 notices, and list 3 meals on flights.\n")
    expect not printed.contains("NW-0003") and read_file("k/notices/NW-0003.txt") is none
    expect (contents("ledger.json"), contents("attention.csv")) == before
  })
}

test "a notice's file is never overwritten" with scenarios {
  with_kitchen(() => {
    _ = output(on_march(3, "run k"))
    write_file("k/notices/NW-0001.txt", "as it was sent")
    substitute_stock()
    _ = output(on_march(3, "run k"))
    expect contents("notices/NW-0001.txt") == "as it was sent"
  })
}

test "a change stays outstanding for each airline until it acknowledges that exact notice"
    with scenarios {
  with_substitution(() => {
    expect output("status k") == "No notices are outstanding.\n"
    _ = output(on_march(3, "run k"))
    edit_file("sheets.csv", "Arborio,none", "Arborio,lupin")
    _ = output(on_march(3, "run k"))
    expect output(on_march(3, "ack k SK-3 NW-5 NW-1 --by Ann"))
      == "SK-0003 is acknowledged.\nNW-0005 is acknowledged.\nNW-0001 was already acknowledged.\n"
    expect output("run k --today 2025-06-01").starts_with("0 new notices, 3 outstanding.")
    expect output("status k") == """
      Notice   Meal         Issued      State
      NW-0003  chicken pie  2025-03-03  outstanding
      NW-0004  risotto      2025-03-03  outstanding, and NW-0005 is newer
      SK-0004  risotto      2025-03-03  outstanding

      """
    expect output("status k --all")
      .contains("SK-0003  risotto      2025-03-03  acknowledged 2025-03-03 by Ann\n")
  })
}

test "one wrong number records no acknowledgement" with scenarios {
  with_kitchen(() => {
    _ = output(on_march(3, "run k"))
    before = contents("ledger.json")
    wrong = each("NW-0003", "XX-0001")
    expect run_command(on_march(3, "ack k NW-1 {wrong}"))
      == refused("there is no notice {wrong}, so nothing was recorded")
    expect run_command(on_march(3, "ack k NW-1 2"))
      == refused("2 isn't a notice number, such as NW-0001")
    expect contents("ledger.json") == before
  })
}

test "flights are listed until their own airline acknowledges" with scenarios {
  with_substitution(() => {
    expect output(on_march(3, "run k")).ends_with("3 meals on flights need attention.\n")
    added = "celery: absent -> contains; gluten: absent -> may contain"
    claims = "May contain gluten. Claims: vegetarian, vegan, halal, dairy free."
    expected: List<Text> = [
      "2025-03-11|NW101|NW|chicken pie|label unsafe|NW-0003|celery: absent -> contains"
        + "|Contains celery, gluten, milk, soya. Claims: halal.|",
      "2025-03-11|SK22|SK|risotto|label unsafe|SK-0003|{added}; gluten free: no longer claimed"
        + "|Contains celery, soya. {claims}|",
      "2025-03-14|NW305|NW|risotto|label unsafe|NW-0004|{added}; soya: contains -> absent; "
        + "gluten free: no longer claimed|Contains celery. {claims}|",
    ]
    expect attention_rows() == expected

    _ = output(on_march(3, "ack k NW-3 NW-4"))
    _ = output(on_march(11, "run k"))
    expect attention_rows() == [expected[1]]
    _ = output(on_march(12, "run k"))
    expect attention_rows().is_empty()
  })
}
