// Listing the labels to print, and recording batches.
import server/scenarios { CommandResult, check_all_or_nothing, run_command, write_file }
import ./harness {
  add_rows, attention_rows, csv_files, edit_file, kitchen_files, on_march, output, refused,
}
import ./kitchens { with_empty_kitchen, with_kitchen, with_substitution }

// The stock changes over from 10 to 12 March, and melon with no sheet comes in on the 20th. A run
// on the 2nd has issued the first notices.
fn with_changeovers(scene: fn()) {
  with_empty_kitchen(() => {
    add_rows("recipes.csv", "risotto,rice\nrisotto,vegetable stock\nfruit plate,melon")
    add_rows(
      "sheets.csv",
      """
        Po Arborio,none,none,vegan
        Goldpot Stock,soya,none,vegan
        Marlow Bouillon,celery,none,vegan
        Sunfield Melon,none,none,vegan
        """,
    )
    add_rows(
      "stock.csv",
      """
        rice,Po Arborio,,
        vegetable stock,Goldpot Stock,,2025-03-12
        vegetable stock,Marlow Bouillon,2025-03-10,
        melon,Sunfield Melon,,2025-03-21
        melon,Harbor Melon,2025-03-20,
        """,
    )
    add_rows("menus.csv", "NW,risotto\nNW,fruit plate\nSK,risotto")
    add_rows(
      "flights.csv",
      """
        2025-03-09,NW101,NW,risotto
        2025-03-09,NW101,NW,fruit plate
        2025-03-11,NW101,NW,risotto
        2025-03-11,SK22,SK,risotto
        2025-03-14,NW305,NW,risotto
        """,
    )
    expect run_command(on_march(2, "run k")).stdout == """
      NW-0001  risotto
      NW-0002  fruit plate
      SK-0001  risotto
      3 new notices, 3 outstanding.
      5 meals on flights need attention.

      """
    scene()
  })
}

test "batches are numbered for each airline, and change no notice" with scenarios {
  with_changeovers(() => {
    notices = output("status k --all")
    expect output(on_march(2, "printed k NW-0001"))
      == "NW-L0001  risotto  from 2025-03-02  Contains soya. Claims: vegetarian, vegan, dairy free.\n"
    expect output(on_march(2, "printed k SK-0001 NW-0001 --from 2025-03-13")) == """
      SK-L0001  risotto  from 2025-03-13  Contains celery. Claims: vegetarian, vegan, dairy free.
      NW-L0002  risotto  from 2025-03-13  Contains celery. Claims: vegetarian, vegan, dairy free.

      """
    expect output(on_march(2, "printed k nw-2 NW-2 --from 2025-03-19")) == """
      NW-L0003  fruit plate  from 2025-03-19  No declarable allergens. Claims: vegetarian, vegan, dairy free.
      NW-L0004  fruit plate  from 2025-03-19  No declarable allergens. Claims: vegetarian, vegan, dairy free.

      """
    expect output("printed k SK-1").starts_with("SK-L0002  risotto  from 2027-03-01  ")
    expect output("status k --all") == notices
  })
}

test "a batch takes its wording from its notice, whatever the kitchen's files say now"
    with scenarios {
  with_changeovers(() => {
    edit_file("sheets.csv", "Arborio,none", "Arborio,{each("peanuts", "damaged")}")
    _ = run_command(on_march(2, "run k"))
    expect output(on_march(2, "printed k NW-1"))
      .ends_with("  Contains soya. Claims: vegetarian, vegan, dairy free.\n")
  })
}

test "a past day or one refused notice records no batch, and each is named" with scenarios {
  with_changeovers(() => {
    before = kitchen_files()
    expect run_command(on_march(2, "printed k NW-1 --from 2025-03-01"))
      == refused("2025-03-01 is in the past, so nothing was recorded")
    (wrong, problem) = each(
      ("NW-0002", "the allergens of NW-0002 are unknown on 2025-03-20"),
      ("NW-3", "there is no notice NW-0003"),
      ("NW-L0001", "NW-L0001 isn't a notice number, such as NW-0001"),
      ("XX-1 SK-1 SK-0", "there is no notice XX-0001\nmeal-notices: there is no notice SK-0000"),
    )
    expect run_command(on_march(2, "printed k NW-0001 {wrong} --from 2025-03-20"))
      == refused("{problem}\nmeal-notices: nothing was recorded")
    expect run_command(on_march(2, "printed k")).exit_code == 2
    expect kitchen_files() == before
  })
}

test "a row names the batch in use, and compares it with the meal" with scenarios {
  with_changeovers(() => {
    _ = output(on_march(2, "printed k NW-0001"))
    expect run_command(on_march(2, "ack k NW-0001 NW-0002 SK-0001")).stdout
      == "NW-0001 is acknowledged.\nNW-0002 is acknowledged.\nSK-0001 is acknowledged.\n"
    expect run_command(on_march(2, "run k")).stdout
      == "0 new notices, 0 outstanding.\n3 meals on flights need attention.\n"
    expect attention_rows() == [
      "2025-03-09|NW101|NW|fruit plate|no label|||No declarable allergens. Claims: vegetarian, vegan, dairy free.|",
      "2025-03-11|NW101|NW|risotto|label unsafe||celery: absent -> contains"
        + "|Contains celery, soya. Claims: vegetarian, vegan, dairy free.|NW-L0001",
      "2025-03-14|NW305|NW|risotto|label unsafe||celery: absent -> contains; soya: contains -> absent"
        + "|Contains celery. Claims: vegetarian, vegan, dairy free.|NW-L0001",
    ]
  })
}

test "labels lists what's still to print, until it's recorded or a notice is due" with scenarios {
  with_changeovers(() => {
    _ = output(on_march(2, "printed k NW-0001"))
    if each(true, false) {
      _ = run_command(on_march(2, "ack k NW-0001 NW-0002 SK-0001"))
    }

    _ = output(on_march(2, "printed k SK-0001 NW-0001 --from 2025-03-13"))
    before = kitchen_files()
    wait = "2025-03-20  NW-0002  fruit plate  WAIT: allergens unknown"
    ran = run_command(on_march(2, "labels k"))
    expect ran.exit_code == 0 and ran.stdout == """
      2025-03-02  NW-0002  fruit plate  No declarable allergens. Claims: vegetarian, vegan, dairy free.
      2025-03-02  SK-0001  risotto  Contains soya. Claims: vegetarian, vegan, dairy free.
      2025-03-10  NW-0001  risotto  Contains celery, soya. Claims: vegetarian, vegan, dairy free.
      2025-03-10  SK-0001  risotto  Contains celery, soya. Claims: vegetarian, vegan, dairy free.
      {wait}
      4 batches to print.

      """
    expect ran.stderr.contains("melon (Harbor Melon, no sheet) is needed on 2025-03-20")
    expect kitchen_files() == before

    _ = output(on_march(2, "printed k SK-1 NW-1 --from 2025-03-10"))
    _ = output(on_march(2, "printed k SK-1"))
    expect run_command(on_march(2, "labels k")).stdout.ends_with("\n1 batch to print.\n")
    _ = output(on_march(2, "printed k NW-2"))
    expect run_command(on_march(2, "labels k")).stdout == "{wait}\n0 batches to print.\n"

    edit_file("stock.csv", "2025-03-12", "2025-03-15")
    due = refused("notices are due, so run first")
    expect run_command(on_march(2, "labels k"))
      == CommandResult { ..due, stderr: ran.stderr + due.stderr }
  })
}

test "a first notice is due for a new kitchen, airline or meal, and labels doesn't issue it"
    with scenarios {
  with_kitchen(() => {
    expect run_command("labels k") == refused("notices are due, so run first")
    _ = output(on_march(3, "run k"))
    add_rows("menus.csv", each("BA,risotto", "NW,fruit plate"))
    before = kitchen_files()
    expect run_command("labels k") == refused("notices are due, so run first")
    expect kitchen_files() == before
  })
}

test "labels refuses whatever run does, in the same words" with scenarios {
  with_substitution(() => {
    (file, row) = each(
      ("recipes.csv", "risoto,cream"),
      ("recipes.csv", "gravy,chicken pie"),
      ("stock.csv", "vegtable stock,Marlow Bouillon,,"),
      ("sheets.csv", "Red Gold,,,"),
      ("menus.csv", "NW,stew"),
      ("flights.csv", "2025-03-11,NW1,NW,fruit plate"),
      ("ledger.json", "damage"),
    )
    add_rows(file, row)
    ran = run_command(on_march(3, "labels k"))
    expect ran.exit_code == 1 and ran == run_command(on_march(3, "run k"))
  })
}

test "recorded batches are listed as they were printed, from the ledger alone" with scenarios {
  with_kitchen(() => {
    // SK's account is first.
    edit_file("menus.csv", "airline,meal\n", "airline,meal\nSK,risotto\n")
    _ = run_command(on_march(2, "run k"))
    expect output("labels k --recorded") == "No batches are recorded.\n"
    lines = ["SK-1", "NW-2 --from 2025-04-01", "NW-1", "NW-1"].map(
      arguments => output(on_march(2, "printed k {arguments}"))
    )
    edit_file("sheets.csv", "Arborio,none", "Arborio,peanuts")
    _ = output(on_march(3, "run k"))
    _ = output(on_march(3, "ack k NW-3"))
    for name in csv_files { write_file("k/{name}", "damaged") }

    expect output(each("labels k --recorded", on_march(3, "labels k --recorded")))
      == lines[1..].join("") + lines[0]
  })
}

test "the recorded list is refused in the wrong folder, or with a date that's out of bounds"
    with scenarios {
  with_kitchen(() => {
    expect run_command("labels k --recorded") == refused("no notice has been issued in that folder")
    _ = output(on_march(3, "run k"))
    today = each("2025-03-02", "2027-03-02")
    ran = run_command("labels k --recorded --today {today}")
    expect ran.exit_code == 1 and ran == run_command("run k --today {today}")

    // The clock is now behind the last notice.
    edit_file("ledger.json", "2025-03-03", "2030-03-03")
    expect output("labels k --recorded") == "No batches are recorded.\n"
  })
}

test "whatever fails, all of a command's batches are recorded or none" with scenarios {
  with_changeovers(() => {
    _ = output(on_march(2, "printed k NW-1"))
    check_all_or_nothing(on_march(2, "printed k NW-1 SK-1 --from 2025-03-10"))
  })
}
