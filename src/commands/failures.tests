// Commands that are cut off, meet a failing disk or run at the same time.
import server/scenarios {
  check_all_or_nothing, check_concurrent, main_host, read_file, remove_file, run_command,
}
import ./harness { on_march, output, refused }
import ./kitchens { substitute_stock, with_kitchen, with_substitution }

test "whatever fails, no notice, acknowledgement or batch is lost or doubled" with scenarios {
  with_kitchen(() => {
    _ = output(on_march(3, "run k"))
    substitute_stock()
    _ = output("printed k NW-1")
    check_all_or_nothing(each(on_march(3, "run k"), on_march(3, "ack k NW-1 SK-1")), reads: [
      "status k --all",
      "labels k --recorded",
    ])
  })
}

test "the notices of a run that couldn't write attention.csv are named by the next" with scenarios {
  with_substitution(() => {
    main_host().edit_disk(disk => disk.denied = ["k/attention.csv"])
    expect run_command(on_march(3, "run k")) == refused("k/attention.csv: access is denied", 3)
    main_host().edit_disk(disk => disk.denied = [])
    expect output(on_march(4, "run k")) == """
      NW-0003  chicken pie  (issued earlier, written now)
      NW-0004  risotto  (issued earlier, written now)
      SK-0003  risotto  (issued earlier, written now)
      0 new notices, 3 outstanding.
      3 meals on flights need attention.

      """
  })
}

fn has_file(notice: Str) -> Bool { read_file("k/notices/{notice}.txt") is not none }

// Returns the notices that a run lists above its two lines of totals.
fn named_by(printed: Str) -> List<Text> {
  lines = printed.lines()
  lines[..lines.size - 2].map(line => "{line.cut(' ').0}")
}

test "whatever failed before, a run names just the outstanding notices that it writes"
    with scenarios {
  with_substitution(() => {
    _ = simulate(() => run_command(on_march(3, "run k")))
    remove_file("k/notices/NW-0001.txt")  // It's acknowledged, so it needn't be sent again.
    due: List<Text> = ["NW-0003", "NW-0004", "SK-0003"]
    unwritten = due.filter(notice => not has_file(notice))
    expect named_by(output(on_march(3, "run k"))) == unwritten
    expect due.all(notice => has_file(notice)) and has_file("NW-0001")
  })
}

table Concurrent | arguments: Str {
  run            | "run k"
  ack            | "ack k NW-1"
  other_ack      | "ack k SK-1"
  printed        | "printed k NW-1 SK-1"
  labels         | "labels k"
  status         | "status k"
}

fn Concurrent.command(self) -> Text {
  if self is :status { @arguments } else { on_march(3, @arguments) }
}

test "two commands at once act as if one ran after the other" (
  first: Concurrent,
  second: Concurrent,
) with scenarios {
  with_kitchen(() => {
    _ = output(on_march(3, "run k"))
    substitute_stock()
    check_concurrent(first.command(), second.command())
  })
}
