// Exit codes and dates, which the commands share. Their other tests are in commands/, by subject.
import server/scenarios { run_command }
import ./commands/harness { edit_file, on_march, output, refused }
import ./commands/kitchens { with_kitchen }

// Only this file can see main, so the tests in commands/ start it through here.
pub fn with_files(files: [(Text, List<u8>)], scene: fn()) {
  borrowed = files.map(file => (file.0[..], file.1[..]))
  scenarios.run(main, autostart: false, files: borrowed, scene)
}

test "each kind of failure has its exit code" with scenarios {
  with_kitchen(() => {
    expect run_command("status k") == refused("no notice has been issued in that folder")
    expect run_command("show k stew") == refused("stew has no recipe and no stock")
    expect run_command("show k risotto --on soon").exit_code == 2
    expect run_command("show x stew") == refused("x/recipes.csv: no such file or folder", 3)
    edit_file("recipes.csv", "pie,pastry", "pie,")
    expect run_command("show k risotto") == refused("recipes.csv line 2: component is empty")
  })
}

test "a run can't be dated in the future, or before the last notice" with scenarios {
  with_kitchen(() => {
    expect run_command("run k --today 2205-03-03") == refused("2205-03-03 is in the future")
    _ = output(on_march(3, "run k"))
    expect run_command(on_march(2, "run k"))
      == refused("2025-03-02 is before the last notice, which was issued on 2025-03-03")
  })
}

// The simulated clock starts on 1 March 2027.
test "no command can be dated tomorrow, or before any airline's last notice" with scenarios {
  with_kitchen(() => {
    _ = output(on_march(3, "run k"))
    edit_file("sheets.csv", "Melon,none", "Melon,lupin")
    expect output(on_march(5, "run k")).starts_with("SK-0003  fruit plate\n1 new notice")
    command = each("run k", "ack k NW-1", "printed k NW-1", "labels k")
    expect run_command("{command} --today 2027-03-02") == refused("2027-03-02 is in the future")
    expect run_command(on_march(4, command))
      == refused("2025-03-04 is before the last notice, which was issued on 2025-03-05")
    _ = output("{command} --today {each("2025-03-05", "2027-03-01")}")
  })
}

test "with no date given, each command uses today's" with scenarios {
  with_kitchen(() => {
    _ = output("run k")
    _ = output("ack k NW-1")
    expect output("status k --all")
      .contains("NW-0001  chicken pie  2027-03-01  acknowledged 2027-03-01\n")
    expect output("show k risotto").starts_with("risotto on 2027-03-01:")
  })
}
