import server/scenarios { remove_file, run_command, write_file }
import ./changes { findings_of_day, notice_of }
import ./commands/harness { add_rows, contents, edit_file, on_march, output }
import ./commands/kitchens {
  first_notices, substitute_stock, with_kitchen, with_risotto_only, with_substitution,
}
import ./kitchen { cookbook_of }
import ./samples { SmallStock, key, march, product, small_soup, soup }

test "joined deliveries keep the place of their first one" {
  var cookbook = cookbook_of()
  cookbook.stocks[key("broth")] = [
    product("Z", [], 8, 15),
    product("A", [], 1, 9),
    product("Z", [], 20),
    product("Z", [], 1, 8),
  ]
  expect cookbook.with_remaining_joined(march(1)).stocks[key("broth")]
    == [product("Z", [], 1, 15), product("A", [], 1, 9), product("Z", [], 20)]
}

type Day = Int where 2 <= it <= 12
type Brand = b1 | b2 | unsheeted
data Delivery { brand: Brand, is_in_capitals: Bool, first: Day?, extra_days: Extra? }
type Extra = Int where 0 <= it <= 3

fn Delivery.last(self) -> Int? { @extra_days.map(days => (@first else 1) + days) }

test "a run has one stock for as long as a product is used without a break, on just its days" (
  deliveries: List<Delivery>,
  today: Day,
) {
  lines = deliveries.map(row => {
    brand: Text = if row.is_in_capitals { row.brand.name.upper_ascii() } else { row.brand.name }
    days = [row.first, row.last()].map(day => day.map(number => "{march(number)}") else "")
    "broth,{brand},{days.join(",")}"
  })

  whole = cookbook_of(sheets: "B1,soya,none,\nB2,soya,none,", stock: lines.join("\n"))
  joined = whole.with_remaining_joined(march(today)).stocks.get(key("broth")) else []
  for brand in Brand.all {
    stocks = joined.filter(stock => Str(stock.product).lower_ascii() == brand.name)
    var starts = 0, was_used = false
    for day in today..=20 {
      is_used = deliveries.any(
        row => row.brand == brand and (row.first else day) <= day <= (row.last() else day)
      )
      expect stocks.any(stock => stock.is_used_on(march(day))) == is_used
      if is_used and not was_used { starts += 1 }
      was_used = is_used
    }

    expect stocks.size == starts
  }
}

test "an older notice's weekly deliveries aren't changeovers" {
  weekly = soup([1, 8, 15, 22].map(day => product("Old", [], day, day + 7))[..])
  expect with_fewer_changeovers(weekly).next_changeover(march(1)) == march(29)
}

test "an older notice's deliveries change no span, and no order of causes" (
  earlier: List<SmallStock>,
  later: List<SmallStock>,
) {
  (before, after) = (notice_of(small_soup(earlier)), notice_of(small_soup(later)))
  spans = changes.compare(before, after)
  for day in march(1).through(march(9)) {
    span = spans.first_where(span => span.first_day <= day <= (span.last_day else day))
    expect (span?.findings else []) == findings_of_day(day, before, after)
  }
}

test "stock that has gone isn't copied into new notices" with scenarios {
  with_kitchen(() => {
    substitute_stock()
    (day, is_kept) = each((12, true), (13, false))
    _ = output(on_march(day, "run k"))
    expect contents("ledger.json").contains("Goldpot") == is_kept
  })
}

test "a second delivery of the same product adds nothing to a notice" with scenarios {
  with_substitution(() => {
    drafts = output(on_march(3, "run k --dry-run"))
    delivery = "vegetable stock,{each("Marlow", "MARLOW")} Bouillon,2025-03-11,2025-03-14\n"
    write_file("k/stock.csv", contents("stock.csv") + delivery)
    expect output(on_march(3, "run k --dry-run")) == drafts
  })
}

test "weekly deliveries of one product leave a ledger no larger than one row does" with scenarios {
  with_kitchen(() => {
    overlap = each(0, 1)
    weeks = List.filled_by(52, week => {
      days = [7 * week, 7 * week + 6 + overlap].filter_map(day => march(1).plus_days(day))
      "rice,Po Arborio,{days[0]},{if week == 51 { "" } else { "{days[1]}" }}"
    })

    stock = contents("stock.csv")
    var sizes = List<Int>()
    for rows in ["rice,Po Arborio,2025-03-01,", weeks.join("\n")] {
      write_file("k/stock.csv", stock.replace("rice,Po Arborio,,", rows))
      _ = output(on_march(3, "run k"))
      sizes.push(contents("ledger.json").size)
      for notice in first_notices { remove_file("k/notices/{notice}.txt") }
      for name in ["ledger.json", "attention.csv"] { remove_file("k/{name}") }
    }

    expect sizes[1] == sizes[0]
  })
}

test "a day between two deliveries of one product is still unknown" with scenarios {
  with_risotto_only(() => {
    edit_file("stock.csv", "Arborio,,", "Arborio,2025-03-01,2025-03-08")
    add_rows("stock.csv", "rice,Po Arborio,2025-03-08,2025-03-14")
    add_rows("stock.csv", "rice,Po Arborio,2025-03-15,2025-03-21\nrice,Po Arborio,2025-03-23,")
    _ = run_command(on_march(3, "run k"))
    ran = run_command(on_march(3, "labels k"))
    expect ran.stderr == "meal-notices: warning: rice (no stock listed) is needed on 2025-03-22\n"
    expect ran.stdout.lines()[1..]
      == ["2025-03-22  NW-0001  risotto  WAIT: allergens unknown", "1 batch to print."]
  })
}
