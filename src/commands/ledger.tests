// A ledger that is damaged, out of date or missing, and the files that it is checked against.
import server/scenarios { main_host, read_file, remove_file, run_command, write_file }
import ./harness { contents, edit_file, on_march, output, refused }
import ./kitchens { first_notices, substitute_stock, with_kitchen, with_substitution }

test "a ledger or a folder of notices that can't be read isn't taken to be empty" with scenarios {
  with_kitchen(() => {
    name = each("k/ledger.json", "k/notices")
    main_host().edit_disk(disk => disk.denied = [name])
    expect run_command(on_march(3, "run k --dry-run")) == refused("{name}: access is denied", 3)
  })
}

test "a ledger that's damaged or out of date is refused, and left as it is" with scenarios {
  with_kitchen(() => {
    _ = output(on_march(3, "run k"))
    backup = contents("ledger.json")
    substitute_stock()
    _ = output(on_march(3, "run k"))
    write_file("k/ledger.json", backup)
    expect run_command(on_march(3, "run k")) == refused(
      "ledger.json: it has no record of notices/NW-0003.txt, so restore its latest copy, "
        + "or look at that file, and if it isn't a notice, move it out of notices/"
    )

    for damaged in [
      "",
      backup.first_bytes(99),
      backup.replace(`"number":2`, `"number":1`),
      backup.replace(`"acknowledgements"`, `"acknowledgments"`),
    ] {
      write_file("k/ledger.json", damaged)
      expect run_command(on_march(3, "run k")).stderr.contains("ledger.json: it's damaged")
      expect contents("ledger.json") == damaged
    }
  })
}

test "any command that a stray file stops names it, with advice that works" with scenarios {
  with_kitchen(() => {
    command = each(
      on_march(3, "run k"),
      on_march(3, "run k --dry-run"),
      on_march(3, "ack k NW-1"),
      "printed k NW-1",
      "labels k",
      "labels k --recorded",
      "status k",
    )
    _ = output(on_march(3, "run k"))
    name = "notices/{each("sent-2025", "NW-0099", "nw-7", "2025-03")}.txt"
    write_file("k/{name}", "My own notes.\n")
    ran = run_command(command)
    expect ran.exit_code == 1 and ran.stderr.contains(name)
    expect ran.stderr.contains("if it isn't a notice, move it out of notices/")
    remove_file("k/{name}")
    _ = output(command)
  })
}

test "a ledger whose dates don't fit together is refused before a notice is built on it"
    with scenarios {
  with_kitchen(() => {
    substitute_stock()
    _ = output(on_march(3, "run k"))
    (sound, damaged) = each(
      (`"start":"2025-03-03"`, `"start":"2025-03-08"`),  // A notice doesn't cover its first days.
      (`"start":"2025-03-10"`, `"start":"2025-03-20"`),  // Its periods are out of order.
    )
    edit_file("ledger.json", sound, damaged)
    before = contents("ledger.json")
    ran = run_command(on_march(3, "run k"))
    expect ran.exit_code == 1 and ran.stderr.contains("ledger.json: it's damaged")
    expect contents("ledger.json") == before
  })
}

test "a kitchen that has kept only its CSV files doesn't start again from 0001" with scenarios {
  with_substitution(() => {
    remove_file("k/ledger.json")
    for notice in first_notices { remove_file("k/notices/{notice}.txt") }
    expect run_command(on_march(3, "run k")) == refused(
      "ledger.json: it's missing, but a run has written attention.csv, so restore its latest copy"
    )
  })
}

test "while any file that a run wrote is left, no number goes to another notice" with scenarios {
  with_substitution(() => {
    notices = first_notices.map(notice => "notices/{notice}.txt")
    sent = notices.map(name => contents(name))
    written = notices + ["ledger.json", "attention.csv"]
    kept = written[each(0..6)]
    for name in written {
      if name != kept { remove_file("k/{name}") }
    }

    has_ledger = kept == "ledger.json"
    expect run_command(on_march(3, "run k")).exit_code == if has_ledger { 0 } else { 1 }
    expect (read_file("k/ledger.json") is not none) == has_ledger
    for index, name in notices {
      expect read_file("k/{name}") == if has_ledger or name == kept { sent[index] } else { none }
    }
  })
}
