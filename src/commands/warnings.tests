// Warnings of claims that a sheet rules out, and of missing sheets and stock.
import server/scenarios { run_command, write_file }
import ./harness { add_rows, attention_rows, contents, edit_file, on_march }
import ./kitchens { with_empty_kitchen, with_kitchen }

test "a run warns of contradictory sheets and what's missing" with scenarios {
  with_kitchen(() => {
    edit_file("sheets.csv", "Arborio,none", "Arborio,eggs")
    edit_file("stock.csv", "Sunfield Melon,,", "Market Melon,,2025-03-20")
    ran = run_command(on_march(3, "run k"))
    expect ran.exit_code == 0
    expect ran.stderr.replace("meal-notices: warning: ", "") == """
      sheets.csv: no stock uses Sunfield Melon
      sheets.csv: the allergens of Po Arborio rule out vegan
      melon (Market Melon, no sheet) is needed on 2025-03-03
      melon (no stock listed) is needed on 2025-03-21

      """
    expect attention_rows().has(
      "2025-03-11|SK22|SK|fruit plate|allergens unknown|SK-0002|melon (Market Melon, no sheet)"
        + "|ALLERGENS UNKNOWN: none can be ruled out. Claims: none.|"
    )
  })
}

test "a claim that vegan would bring gets no warning unless it's typed in" with scenarios {
  with_kitchen(() => {
    (sheet, ruled_out) = each(
      ("none,milk,vegan", ""),
      ("milk,none,vegan", "vegan"),
      ("fish,none,vegan", "vegan"),
      ("none,milk,vegan; dairy free", "dairy free"),
    )
    edit_file("stock.csv", "Po Arborio", "Delta")
    kept = contents("sheets.csv").lines().filter(line => not line.starts_with("Po Arborio"))
    write_file("k/sheets.csv", "{kept.join("\n")}\n")
    add_rows("sheets.csv", "Delta,{sheet}")
    warning = "meal-notices: warning: sheets.csv: the allergens of Delta rule out {ruled_out}\n"
    ran = run_command(on_march(3, "run k"))
    expect ran.exit_code == 0 and ran.stderr == if ruled_out.is_empty() { "" } else { warning }
  })
}

test "one warning names kosher with the sheet's other false claims" with scenarios {
  with_kitchen(() => {
    edit_file("sheets.csv", "Arborio,none", "Arborio,{each("crustaceans", "molluscs")}")
    expect run_command(on_march(3, "run k")).stderr
      == "meal-notices: warning: sheets.csv: "
        + "the allergens of Po Arborio rule out vegetarian, vegan, kosher\n"
  })
}

test "an excused product is still warned of if its sheet contradicts itself" with scenarios {
  with_kitchen(() => {
    add_rows("stock.csv", "brandy,Old Oak,,")
    add_rows("sheets.csv", "Old Oak,eggs,none,vegan")
    add_rows("unused.csv", "brandy")
    expect run_command(on_march(3, "run k")).stderr
      == "meal-notices: warning: sheets.csv: the allergens of Old Oak rule out vegan\n"
  })
}

test "a missing sheet doesn't hide the warning about the next product's" with scenarios {
  with_kitchen(() => {
    edit_file("sheets.csv", "Arborio,none", "Arborio,eggs")
    edit_file("stock.csv", "rice,", "rice,Market Rice,,2025-01-01\nrice,")
    expect run_command(on_march(3, "run k")).stderr
      == "meal-notices: warning: sheets.csv: the allergens of Po Arborio rule out vegan\n"

    edit_file("stock.csv", "2025-01-01", "2025-03-03")
    expect run_command(on_march(3, "run k")).stderr.replace("meal-notices: warning: ", "") == """
      sheets.csv: the allergens of Po Arborio rule out vegan
      rice (Market Rice, no sheet) is needed on 2025-03-03

      """
  })
}

test "warnings come by kind, in a fixed order, and spell each name as its file does"
    with scenarios {
  with_empty_kitchen(() => {
    add_rows("recipes.csv", "pilav,Pirinç\npilav,sos\nsos,Kıyma\nçorba,Şalgam\nçorba,sos")
    add_rows("sheets.csv", "PINAR,eggs,none,vegan\nKIRMIZI,none,none,\nAYDIN,fish,none,vegan")
    add_rows("stock.csv", "Sarımsak,Aydın,,2025-03-01\nKIYMA,AYDIN,,2025-03-09")
    add_rows("stock.csv", "PİRİNÇ,Pınar,,2025-03-19\nkıyma,pinar,,2025-03-09")
    add_rows("menus.csv", "NW,çorba\nNW,pilav\nSK,çorba")
    expect run_command(on_march(3, "run k")).stderr.replace("meal-notices: warning: ", "") == """
      stock.csv: no meal on a menu uses sarımsak
      sheets.csv: no stock uses KIRMIZI
      sheets.csv: the allergens of Aydın rule out vegan
      sheets.csv: the allergens of Pınar rule out vegan
      şalgam (no stock listed) is needed on 2025-03-03
      kıyma (no stock listed) is needed on 2025-03-10
      pirinç (no stock listed) is needed on 2025-03-20

      """
  })
}
