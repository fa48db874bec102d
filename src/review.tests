// Compares whole runs with the model, from CSV text to the text of notices and the flight list.
import csv
import json
import random
import ./account { Acknowledgement }
import ./labels
import ./model {
  Brand, Carrier, Day, Delivery, Dish, Facts, Item, Level, Link, Model, Listable, Sent, horizon,
}
import ./reading
import ./samples { march }
import ./unused

type Step =
  | deliver(Delivery)
  | cancel_last_delivery
  | revise_sheet(Brand, Facts)
  | lose_sheet(Brand)
  | toggle_link(Link)
  | toggle_menu(Carrier, Dish)
  | toggle_listed(Listable)
  | next_day
  | reply(Carrier, u8)
  | reply_to_all(Carrier)
  | print(u8, days_ahead: Day?)
  | print_all_needed(seed: u8)

fn Facts.cell(self, level: Level) -> Text {
  levels: List<(Text, Level)> = [("milk", @milk), ("soya", @soya), ("molluscs", @molluscs)]
  listed = levels.filter(pair => pair.1 == level).map(pair => pair.0)
  if listed.is_empty() { "none" } else { listed.join("; ") }
}

fn Model.kitchen(self) -> Kitchen {
  var recipes = "recipe,component\npie,crust\nsoup,broth\nsauce,broth\n"
  for link in Link.all {
    if @links.has(link) { recipes.add("{link.recipe},{link.component}\n") }
  }

  var sheets = "product,contains,may_contain,suitable_for\n"
  for brand, facts in @sheets {
    var claims = ""
    if facts.is_dairy_free { claims.add("dairy free;") }
    if facts.is_kosher { claims.add("kosher;") }
    if facts.is_vegan { claims.add("vegan;") }
    if facts.is_vegetarian { claims.add("vegetarian;") }
    sheets.add("{brand.name},{facts.cell(:present)},{facts.cell(:traces)},{claims}\n")
  }

  var stock = "ingredient,product,first_day,last_day\n"
  var listed = Set<(Item, Brand)>()
  for delivery in @deliveries {
    // A product's later rows spell it another way.
    is_first = listed.add((delivery.item, delivery.brand))
    brand: Text = if is_first { delivery.brand.name } else { delivery.brand.name.upper_ascii() }
    last = delivery.last.map(day => "{march(day)}") else ""
    stock.add("{delivery.item.name},{brand},{march(delivery.first)},{last}\n")
  }

  var menus = "airline,meal\n", flights = "date,flight,airline,meal\n"
  for (carrier, dish) in @menu() {
    menus.add("{carrier.name},{dish.name}\n")
    for day in 1..=horizon { flights.add("{march(day)},F1,{carrier.name},{dish.name}\n") }
  }

  (whole, products) = kitchen.read_cookbook(recipes, sheets, stock)
  cookbook = whole.with_remaining_joined(march(@today))
  items = kitchen.read_menus(menus, cookbook)
  coming = kitchen.read_flights(flights, cookbook, items, march(@today))
  Kitchen { cookbook, products, menus: items, flights: coming }
}

fn Sent.reference(self) -> Reference {
  Reference { airline: @carrier.name.upper_ascii(), number: @number }
}

fn Sent.text(self, ledger: Ledger) -> Text {
  airline = @reference().airline
  letter.compose(airline, ledger.accounts[airline], ledger.accounts[airline].notices[@number - 1])
}

// The program and the model, side by side.
data Trial {
  plain: Model = Model(),
  ledger: Ledger = Ledger(),
  texts: List<Text> = [],        // What each notice said when it was issued.
  batch_lines: List<Text> = [],  // And each batch, when it was recorded.
}

fn check_refusal(plain: Model) {
  read = plain.kitchen()
  listed =
    kitchen.read_unused("name\n{plain.listed.map(name => name.name.upper_ascii()).join("\n")}")
  expect unused.find(read, listed).refusals().sorted() == plain.left_out()
}

// After a refusal, this goes on as if the names had been listed for that run.
fn Trial.run(edit self) {
  check_refusal(@plain)
  are_notices_due = @label_lines() is none
  review = Review.of(@plain.kitchen(), edit @ledger, march(@plain.today))
  @ledger = json.decode<Ledger>(json.encode(@ledger))

  earlier = @plain.sent.size
  var rows = List<List<Text>>()
  for (carrier, dish) in @plain.menu() {
    @plain.notify(carrier, dish)
    for day in @plain.today..=horizon {
      if @plain.attention_row(carrier, dish, day) is some(row) { rows.push(row) }
    }
  }

  expect listed_rows(review) == rows.sorted()
  expect are_notices_due == (@plain.sent.size > earlier)
  expect @label_lines() == @plain.label_lines()
  expect review.issued.map(((reference, meal)) => "{reference} {meal}")
    == @plain.sent[earlier..].map(sent => "{sent.reference()} {sent.dish.name}").sorted()
  for sent in @plain.sent[earlier..] {
    text = sent.text(@ledger)
    check_notice(text, sent, @plain)
    @texts.push(text)
  }

  expect @ledger.outstanding_count() == @plain.sent.count(sent => not sent.is_accepted)
  for sent in @plain.sent {
    expect @ledger.accounts[sent.reference().airline].is_outstanding(sent.number)
      != sent.is_accepted
  }
}

fn Trial.label_lines(self) -> List<Text>? {
  text = labels.report(try labels.needed(@plain.kitchen(), @ledger, march(@plain.today)))
  text.lines().map(line => "{line}")
}

fn listed_rows(review: Review) -> List<List<Text>> {
  csv.rows(attention.to_csv(review.flights), ',')[1..].map(row => {
    details = row[6].split_text("; ").list().flat_map(phrase => reading.single_changes(phrase))
    row[..6] + [details.sorted().join("; ")] + row[7..]
  })
}

fn check_notice(text: Str, sent: Sent, plain: Model) {
  reference = model.reference(sent.carrier, sent.number)
  expect text.starts_with(
    "MEAL NOTICE {reference}\nAirline: {reference[..2]}\nMeal:    {sent.dish.name}\nIssued:  {march(plain.today)}\n"
  )
  expect reading.section(text, "MISSING INFORMATION").sorted() == plain.gaps(sent.dish)
  for day in plain.today..=horizon + 1 {
    expect reading.lines_on(march(day), reading.section(text, "FULL DECLARATION"))
      == [model.label(sent.used[min(day, horizon)])]
  }

  expect text.contains("not yet accepted") == (sent.baseline is none)
  expect text.count("CHANGES FROM")
    == [sent.baseline, sent.replaces].count(number => number is not none)
  for earlier in plain.history(sent.carrier, sent.dish) {
    if earlier.number != sent.baseline and earlier.number != sent.replaces { continue }
    state = if earlier.is_accepted { "LAST ACCEPTED" } else { "HAVE YET TO ACKNOWLEDGE" }
    heading = "CHANGES FROM {earlier.reference()}, WHICH YOU {state}"
    expect text.contains(heading)
    for day in plain.today..=horizon + 1 {
      expect reading.blame_on(march(day), reading.section(text, heading))
        == model.blame(earlier.used[min(day, horizon)], sent.used[min(day, horizon)])
    }
  }
}

fn Trial.take_step(edit self, step: Step) {
  match step {
    :deliver(delivery) => @plain.deliveries.push(Delivery {
      ..delivery,
      last: delivery.last.map(day => max(day, delivery.first)),
    })
    :cancel_last_delivery => _ = @plain.deliveries.pop()
    :revise_sheet(brand, facts) => @plain.sheets[brand] = facts
    :lose_sheet(brand) => _ = @plain.sheets.swap_remove(brand)
    :toggle_link(link) => toggle(edit @plain.links, link)
    :toggle_menu(carrier, dish) => toggle(edit @plain.off_menu, (carrier, dish))
    :toggle_listed(name) => toggle(edit @plain.listed, name)
    :next_day => @plain.today = min(@plain.today + 1, horizon)
    :reply(carrier, choice) => @reply(carrier, Int(choice) % @plain.count_sent(carrier) + 1)
    :reply_to_all(carrier) => for number in 1..=@plain.count_sent(carrier) {
      @reply(carrier, number)
    }
    :print(choice, days_ahead) => @print(
      @plain.sent[Int(choice) % @plain.sent.size],
      min(@plain.today + (days_ahead else 0), horizon),
    )
    :print_all_needed(seed) => @print_all_needed(seed)
  }
}

fn toggle<T: Key + Copy>(edit set: Set<T>, take item: T) {
  if set.has(item) { _ = set.swap_remove(item) } else { _ = set.add(item) }
}

fn Trial.reply(edit self, carrier: Carrier, number: Int) {
  edit chosen = @plain.sent.first_where(sent => sent.carrier == carrier and sent.number == number)
    else panic("numbers have no gaps")
  outcome =
    @ledger.acknowledge(chosen.reference(), Acknowledgement { recorded: march(1), signer: none })
  expect outcome == if chosen.is_accepted { :already_recorded } else { :recorded }
  chosen.is_accepted = true
}

fn Trial.print(edit self, sent: Sent, first_day: Int) {
  notice = sent.reference()
  if @plain.print(sent, first_day) is some(line) {
    expect @ledger.record_batch(notice, march(first_day)).describe(notice.airline) == line
    @batch_lines.push(line)
  } else {
    expect @ledger.record_batch(notice, march(first_day)) fails :allergens_unknown
  }
}

fn Trial.print_all_needed(edit self, seed: u8) {
  @run()
  var wanted = @plain.wanted().filter(line => line.words is not none), rng = random.new(seed)
  rng.shuffle(edit wanted)
  for line in wanted { @print(line.sent, line.day) }
  expect @label_lines()?.last() == "0 batches to print."
}

test "any history of changes and replies matches the model" (rounds: List<(Step, Step?)>) {
  var trial = Trial {}
  trial.run()
  for (step, extra) in rounds {
    trial.take_step(step)
    if extra is some(second) { trial.take_step(second) }
    trial.run()
  }

  // What a notice says never changes.
  expect trial.plain.sent.map(sent => sent.text(trial.ledger)) == trial.texts

  // Nor does a batch.
  if not trial.batch_lines.is_empty() {
    expect labels.recorded(trial.ledger) == "{trial.batch_lines.sorted().join("\n")}\n"
  }
}

test "with any recipes, menus and list, just what the model leaves out is refused" (
  links: List<Link>,
  on_menu: List<Dish>,
  listed: List<Listable>,
  crust_lasts: Day?,
) {
  var plain = Model { ..Model(), links: Set.of(links), listed: Set.of(listed), today: 3 }
  plain.deliveries[1] = Delivery { item: :crust, brand: :oat, first: 1, last: crust_lasts }
  for dish in Dish.all {
    _ = plain.off_menu.add((:aa, dish))
    if not on_menu.has(dish) { _ = plain.off_menu.add((:bb, dish)) }
  }

  check_refusal(plain)
}
