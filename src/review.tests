// Compares whole runs, from CSV text to notices and flights, with a model that works out every day
// separately. In this kitchen a soup is broth, and a pie is crust and soup.
import json
import ./account { Acknowledgement }
import ./samples { march }

type Day = Int where 1 <= it <= 4
type Carrier = aa | bb
type Dish = soup | pie
type Item = broth | crust

table Brand | has_sheet: Bool | milk: Int | is_vegan: Bool {
  oat       | true            | 0         | true
  lard      | true            | 0         | false
  traces    | true            | 1         | true
  butter    | true            | 2         | false
  mystery   | false           | 0         | false
}

const recipes = "recipe,component\npie,crust\npie,soup\nsoup,broth"
const menus = "airline,meal\naa,soup\nbb,soup\naa,pie\nbb,pie"
const sheets = """
  product,contains,may_contain,suitable_for
  oat,none,none,vegan
  lard,none,none,
  traces,none,milk,vegan
  butter,milk,none,
  """

// Nothing changes after day 5, so that stands for all later days.
const horizon = 5

data Delivery { item: Item, brand: Brand, first: Day, last: Day? }
type Step = deliver(Delivery) | cancel_last_delivery | next_day | reply(Carrier, u8)

data Label { is_known: Bool, milk: Int, is_vegan: Bool }

data Sent {
  carrier: Carrier,
  number: Int,
  dish: Dish,
  labels: List<Label>,
  compared_with: List<Int?>,
  is_accepted: Bool = false,
}

data Model { deliveries: List<Delivery>, sent: List<Sent> = [], today: Int = 1 }

fn Model.label(self, dish: Dish, day: Int) -> Label {
  var brands = List<Brand>()
  for item in Item.all {
    if dish is :soup and item is :crust { continue }
    in_use = @deliveries.filter(d => d.item == item and d.first <= day <= (d.last else day))
    if in_use.is_empty() { brands.push(:mystery) }
    for delivery in in_use { brands.push(delivery.brand) }
  }

  is_known = brands.all(brand => brand.has_sheet)
  milk = brands.map(brand => brand.milk).max() else 0
  Label {
    is_known,
    milk: if is_known or milk == 2 { milk } else { 0 },
    is_vegan: brands.all(brand => brand.is_vegan),
  }
}

fn Model.history(self, carrier: Carrier, dish: Dish) -> List<Sent> {
  @sent.filter(sent => sent.carrier == carrier and sent.dish == dish)
}

fn Model.is_true(self, sent: Sent) -> Bool {
  every day in @today..=horizon { sent.labels[day] == @label(sent.dish, day) }
}

fn Model.notify(edit self, carrier: Carrier, dish: Dish) {
  history = @history(carrier, dish)
  accepted = history.last_where(sent => sent.is_accepted)
  if history.last() is some(latest) and @is_true(latest) {
    baseline = accepted else return
    if @is_true(baseline) or latest.compared_with.has(baseline.number) { return }
  }

  @sent.push(Sent {
    carrier,
    number: @sent.count(sent => sent.carrier == carrier) + 1,
    dish,
    labels: List.filled_by(horizon + 1, day => @label(dish, day)),
    compared_with: [accepted?.number, history.last()?.number],
  })
}

fn Model.needs_attention(self, carrier: Carrier, dish: Dish, day: Int) -> Bool {
  history = @history(carrier, dish)
  accepted = history.find_last_where(sent => sent.is_accepted) else return true
  label = @label(dish, day)
  not label.is_known or history[accepted..].any(sent => sent.labels[day] != label)
}

fn Model.kitchen(self) -> Kitchen {
  var stock = "ingredient,product,first_day,last_day\n", flights = "date,flight,airline,meal\n"
  for delivery in @deliveries {
    last = delivery.last.map(day => "{march(day)}") else ""
    stock.add("{delivery.item.name},{delivery.brand.name},{march(delivery.first)},{last}\n")
  }

  for day in 1..=horizon {
    for line in menus.lines()[1..] { flights.add("{march(day)},1,{line}\n") }
  }

  cookbook = kitchen.read_cookbook(recipes, sheets, stock)
  items = kitchen.read_menus(menus, cookbook)
  Kitchen { cookbook, menus: items, flights: kitchen.read_flights(flights, items, march(@today)) }
}

fn Sent.reference(self) -> Reference {
  Reference { airline: @carrier.name.upper_ascii(), number: @number }
}

fn run_both(edit model: Model, edit ledger: Ledger) {
  review = Review.of(model.kitchen(), edit ledger, march(model.today))
  ledger = json.decode<Ledger>(json.encode(ledger))

  earlier = model.sent.size
  var expected = List<Text>()
  for dish in Dish.all {
    for carrier in Carrier.all {
      model.notify(carrier, dish)
      for day in model.today..=horizon {
        if model.needs_attention(carrier, dish, day) {
          expected.push("{carrier.name} {dish.name} {day}")
        }
      }
    }
  }

  flights = review.flights.map(entry => entry.flight)
  expect flights.map(f => "{f.airline.lower_ascii()} {f.meal} {f.date.day}") == expected
  expect review.issued.map(((reference, meal)) => "{reference} {meal}")
    == model.sent[earlier..].map(sent => "{sent.reference()} {sent.dish.name}").sorted()
  for sent in model.sent {
    expect ledger.accounts[sent.reference().airline].is_outstanding(sent.number) != sent.is_accepted
  }
}

test "any history of substitutions and replies matches the model" (rounds: List<(Step, Step?)>) {
  var model = Model {
    deliveries: Item.all.map(item => Delivery { item, brand: :oat, first: 1, last: none }),
  }

  var ledger = Ledger()
  run_both(edit model, edit ledger)
  for (step, extra) in rounds {
    take_step(step, edit model, edit ledger)
    if extra is some(second) { take_step(second, edit model, edit ledger) }
    run_both(edit model, edit ledger)
  }
}

fn take_step(step: Step, edit model: Model, edit ledger: Ledger) {
  match step {
    :deliver(delivery) => model.deliveries.push(Delivery {
      ..delivery,
      last: delivery.last.map(day => max(day, delivery.first)),
    })
    :cancel_last_delivery => _ = model.deliveries.pop()
    :next_day => model.today = min(model.today + 1, horizon)
    :reply(carrier, choice) => {
      number = Int(choice) % model.sent.count(sent => sent.carrier == carrier) + 1
      edit chosen = model.sent.first_where(
        sent => sent.carrier == carrier and sent.number == number
      ) else panic("numbers have no gaps")
      chosen.is_accepted = true
      _ = ledger.acknowledge(chosen.reference(), Acknowledgement {
        recorded: march(1),
        signer: none,
      })
    }
  }
}
