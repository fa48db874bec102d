// A slow, plain version of the program, which works out every day separately and shares no logic
// with it. In this kitchen a pie has crust, and a soup and a sauce have broth. Links add more.
import ./food { Allergen }
import ./samples { march }

// Nothing changes after day 5, so that stands for all later days.
pub const horizon = 5

pub type Day = Int where 1 <= it <= 4
pub type Carrier = aa | bb
pub type Dish = soup | pie
pub type Item = broth | crust
pub type Brand = oat | lard | traces | butter | mystery

// What unused.csv can list. The kitchen has no tart.
pub type Listable = soup | pie | sauce | broth | crust | tart

pub table Link   | recipe: Str | component: Str {
  soup_in_pie    | "pie"       | "soup"
  sauce_in_pie   | "pie"       | "sauce"
  sauce_in_soup  | "soup"      | "sauce"
  crust_in_sauce | "sauce"     | "crust"
}

pub type Level = free | traces | present

// What a sheet says.
pub data Facts {
  milk: Level = :free,
  soya: Level = :free,
  molluscs: Level = :free,
  is_vegan: Bool = true,
  is_vegetarian: Bool = false,
  is_dairy_free: Bool = false,
  is_kosher: Bool = true,
}

pub data Delivery { item: Item, brand: Brand, first: Day, last: Day? }

// A product in a dish on some day, as a notice names it.
pub data Used { name: Text, routes: Text, facts: Facts? }

pub data Sent {
  carrier: Carrier,
  number: Int,
  dish: Dish,
  used: List<List<Used>>,  // By day.
  baseline: Int?,
  replaces: Int?,
  is_accepted: Bool = false,
}

// A batch of labels, which describe these products.
pub data Printed { carrier: Carrier, number: Int, dish: Dish, first: Int, used: List<Used> }

pub data Model {
  deliveries: List<Delivery>,
  sheets: Map<Brand, Facts>,
  links: Set<Link>,
  off_menu: Set<(Carrier, Dish)> = Set(),
  listed: Set<Listable> = Set(),
  sent: List<Sent> = [],
  printed: List<Printed> = [],
  today: Int = 1,
}

pub fn Model.new() -> Model {
  Model {
    deliveries: Item.all.map(item => Delivery { item, brand: :oat, first: 1, last: none }),
    sheets: Map.of_pairs([
      (Brand.oat, Facts {}),
      (Brand.lard, Facts { is_vegan: false, is_dairy_free: true, is_kosher: false }),
      (Brand.traces, Facts { milk: :traces }),
      (Brand.butter, Facts { milk: :present, is_vegan: false, is_vegetarian: true }),
    ]),
    links: Set.of([Link.soup_in_pie]),
  }
}

// A meal's rows are kept together, which is the order in which a run numbers its notices.
pub fn Model.menu(self) -> List<(Carrier, Dish)> {
  Dish.all
    .flat_map(dish => Carrier.all.map(carrier => (carrier, dish)))
    .filter(item => not @off_menu.has(item))
}

// Returns the shortest route from the dish to the recipe, if the dish has it.
fn Model.route(self, dish: Dish, recipe: Str) -> Text? {
  if recipe == dish.name { return recipe }
  if @links.any(link => link.recipe == dish.name and link.component == recipe) {
    return "{dish.name} > {recipe}"
  }

  is_nested = dish is :pie and @links.has(:soup_in_pie) and @links.has(:sauce_in_soup)
  if recipe == "sauce" and is_nested { "pie > soup > sauce" } else { none }
}

fn Model.routes(self, dish: Dish, item: Item) -> List<Text> {
  users: List<Text> = match item {
    :broth => ["soup", "sauce"]
    :crust => if @links.has(:crust_in_sauce) { ["pie", "sauce"] } else { ["pie"] }
  }

  users.filter_map(recipe => @route(dish, recipe))
}

fn Model.holds(self, whole: Str, part: Str) -> Bool {
  fixed: List<(Str, Str)> = [("pie", "crust"), ("soup", "broth"), ("sauce", "broth")]
  rows = fixed + @links.map(link => (link.recipe, link.component))
  whole == part or rows.any(((recipe, component)) => recipe == whole and @holds(component, part))
}

// Returns the recipes and the stock for which a run is refused, each after the name of its file.
pub fn Model.left_out(self) -> List<Text> {
  var rows: List<(Str, Str)> = ["pie", "soup", "sauce"].map(recipe => ("recipes.csv", recipe))
  for delivery in @deliveries {
    if @today <= (delivery.last else @today) { rows.push_unique(("stock.csv", delivery.item.name)) }
  }

  rows
    .filter(((_, name)) => not @menu().any(((_, dish)) => @holds(dish.name, name)))
    .filter(((_, name)) => not @listed.any(excused => @holds(excused.name, name)))
    .map(((file, name)) => "{file}: no meal on a menu uses {name}")
    .sorted()
}

pub fn Model.used(self, dish: Dish, day: Int) -> List<Used> {
  var used = List<Used>()
  for item in Item.all {
    via = @routes(dish, item).join("; ")
    if via.is_empty() { continue }
    in_use = @deliveries.filter(d => d.item == item and d.first <= day <= (d.last else day))
    if in_use.is_empty() {
      used.push(Used { name: "{item.name} (no stock listed)", routes: via, facts: none })
    }

    for delivery in in_use {
      facts = @sheets.get(delivery.brand)
      note = if facts is none { ", no sheet" } else { "" }
      used.push_unique(Used {
        name: "{item.name} ({delivery.brand.name}{note})",
        routes: via,
        facts,
      })
    }
  }

  used
}

// A dish is as bad as its worst product, for each allergen and for each claim that's modeled.
const allergens: List<Text> = Allergen.all.map(allergen => allergen.name.replace("_", " "))
const diets: List<Text> = ["vegetarian", "vegan", "kosher", "dairy free"]
const subjects: List<Text> = allergens + diets
const risk_words: List<Text> = ["absent", "may contain", "unknown", "contains"]

fn Used.risk(self, subject: Str) -> Int {
  facts = @facts else return if diets.has(subject) { 1 } else { 2 }
  match subject {
    "vegetarian" | "vegan" | "kosher" if facts.molluscs is :present => 1
    "kosher" => if facts.is_kosher { 0 } else { 1 }
    "vegetarian" => if facts.is_vegetarian or facts.is_vegan { 0 } else { 1 }
    "vegan" => if facts.is_vegan and facts.milk is not :present { 0 } else { 1 }
    "dairy free" if facts.milk is not :free => 1
    "dairy free" => if facts.is_dairy_free or facts.is_vegan { 0 } else { 1 }
    "milk" => [0, 1, 3][Int(facts.milk)]
    "molluscs" => [0, 1, 3][Int(facts.molluscs)]
    "soya" => [0, 1, 3][Int(facts.soya)]
    else => 0
  }
}

fn risk(used: [Used], subject: Str) -> Int {
  used.map(product => product.risk(subject)).max() else 0
}

pub fn label(used: [Used]) -> Text {
  contains = allergens.filter(allergen => risk(used, allergen) == 3)
  traces = allergens.filter(allergen => risk(used, allergen) == 1)
  var text = ""
  if not missing(used).is_empty() { text.add("ALLERGENS UNKNOWN: none can be ruled out. ") }
  if not contains.is_empty() { text.add("Contains {contains.join(", ")}. ") }
  if not traces.is_empty() { text.add("May contain {traces.join(", ")}. ") }
  if text.is_empty() { text.add("No declarable allergens. ") }
  claims = diets.filter(diet => risk(used, diet) == 0)
  text + if claims.is_empty() { "Claims: none." } else { "Claims: {claims.join(", ")}." }
}

fn missing(used: [Used]) -> List<Used> { used.filter(product => product.facts is none) }

fn phrase(subject: Str, was: Int, now: Int) -> Text? {
  if was == now { return none }
  if not diets.has(subject) { return "{subject}: {risk_words[was]} -> {risk_words[now]}" }
  if now == 0 { "{subject}: now claimed" } else { "{subject}: no longer claimed" }
}

// Returns a line for each change and each product that's responsible.
pub fn blame(before: [Used], after: [Used]) -> List<Text> {
  var lines = List<Text>()
  for subject in subjects {
    (was, now) = (risk(before, subject), risk(after, subject))
    change = phrase(subject, was, now) else continue
    lead = if was < now { "due to" } else { "previously due to" }
    for product in if was < now { after } else { before } {
      if product.risk(subject) > min(was, now) {
        lines.push("{change}, {lead} {product.name} in {product.routes}")
      }
    }
  }

  lines.sorted()
}

pub fn Model.gaps(self, dish: Dish) -> List<Text> {
  var first_days = Map<Text, Int>()
  for day in reverse @today..=horizon {
    for product in missing(@used(dish, day)) {
      first_days["{product.name} in {product.routes}"] = day
    }
  }

  first_days.map((name, day) => "{name}, first needed on {march(day)}").sorted()
}

pub fn Model.count_sent(self, carrier: Carrier) -> Int {
  @sent.count(sent => sent.carrier == carrier)
}

pub fn Model.history(self, carrier: Carrier, dish: Dish) -> List<Sent> {
  @sent.filter(sent => sent.carrier == carrier and sent.dish == dish)
}

fn Model.is_true(self, sent: Sent) -> Bool {
  every day in @today..=horizon { label(sent.used[day]) == label(@used(sent.dish, day)) }
}

pub fn Model.notify(edit self, carrier: Carrier, dish: Dish) {
  history = @history(carrier, dish)
  accepted = history.last_where(sent => sent.is_accepted)
  if history.last() is some(latest) and @is_true(latest) {
    baseline = accepted else return
    if @is_true(baseline) or [latest.baseline, latest.replaces].has(baseline.number) { return }
  }

  @sent.push(Sent {
    carrier,
    number: @count_sent(carrier) + 1,
    dish,
    used: List.filled_by(horizon + 1, day => @used(dish, day)),
    baseline: accepted?.number,
    replaces: awaited(history),
  })
}

fn awaited(history: [Sent]) -> Int? {
  latest = try history.last()
  if latest.is_accepted { none } else { latest.number }
}

pub fn reference(carrier: Carrier, number: Int) -> Text {
  "{carrier.name.upper_ascii()}-{number.zero_pad(4)}"
}

// Returns the line for the new batch, or none if it's refused.
pub fn Model.print(edit self, sent: Sent, first: Int) -> Text? {
  used = sent.used[first]
  if not missing(used).is_empty() { return none }
  number = @printed.count(batch => batch.carrier == sent.carrier) + 1
  batch = Printed { carrier: sent.carrier, number, dish: sent.dish, first, used }
  @printed.push(batch)
  "{batch.name()}  {sent.dish.name}  from {march(first)}  {label(used)}"
}

fn Printed.name(self) -> Text { reference(@carrier, @number).replace("-", "-L") }

// Each batch takes over on its first day, in the order that they were recorded.
fn Model.carried(self, carrier: Carrier, dish: Dish, day: Int) -> Printed? {
  var carried: Printed? = none
  for first in 1..=day {
    for batch in @printed {
      if batch.carrier == carrier and batch.dish == dish and batch.first == first {
        carried = batch
      }
    }
  }

  carried
}

// A line of the list of labels. Its words are none if it's a wait.
pub data Wanted { day: Int, sent: Sent, words: Text? }

pub fn Model.wanted(self) -> List<Wanted> {
  var supposed = copy self, wanted = List<Wanted>()
  for (carrier, dish) in @menu() {
    history = @history(carrier, dish)
    sent = history.last() else panic("a run comes first")
    for day in @today..=horizon {
      used = @used(dish, day)
      if not missing(used).is_empty() {
        if day == @today or missing(@used(dish, day - 1)).is_empty() {
          wanted.push(Wanted { day, sent, words: none })
        }
      } else if supposed.carried(carrier, dish, day).map(batch => label(batch.used))
          != label(used) {
        wanted.push(Wanted { day, sent, words: label(used) })
        _ = supposed.print(sent, day)
      }
    }
  }

  wanted
}

pub fn Model.label_lines(self) -> List<Text> {
  wanted = @wanted()
  lines = wanted.map(line => {
    notice = reference(line.sent.carrier, line.sent.number)
    "{march(line.day)}  {notice}  {line.sent.dish.name}  {line.words else "WAIT: allergens unknown"}"
  })

  count = wanted.count(line => line.words is not none)
  lines.sorted() + [if count == 1 { "1 batch to print." } else { "{count} batches to print." }]
}

fn concern_with_batches(history: [Sent], used: [Used], day: Int, carried: Printed?) -> Text? {
  if not missing(used).is_empty() { return "allergens unknown" }
  accepted = history.find_last_where(sent => sent.is_accepted) else return "never approved"
  batch = carried else return "no label"
  if subjects.any(subject => risk(batch.used, subject) < risk(used, subject)) {
    return "label unsafe"
  }

  if label(history[accepted].used[day]) != label(used) { return "change not approved" }
  if label(batch.used) != label(used) { return "label outdated" }
  concern(history, used, day)
}

fn concern(history: [Sent], used: [Used], day: Int) -> Text? {
  if not missing(used).is_empty() { return "allergens unknown" }
  accepted = history.find_last_where(sent => sent.is_accepted) else return "never approved"
  printed = history[accepted].used[day]
  if subjects.any(subject => risk(printed, subject) < risk(used, subject)) { return "label unsafe" }
  if label(printed) != label(used) { return "label outdated" }
  if history[accepted..].any(sent => label(sent.used[day]) != label(used)) {
    "approval pending"
  } else {
    none
  }
}

// Returns the flight's row of attention.csv, if it has one, with its details singly and in order.
pub fn Model.attention_row(self, carrier: Carrier, dish: Dish, day: Int) -> List<Text>? {
  (history, used) = (@history(carrier, dish), @used(dish, day))
  carried = @carried(carrier, dish, day)
  words = if @printed.any(batch => batch.carrier == carrier) {
    try concern_with_batches(history, used, day, carried)
  } else {
    try concern(history, used, day)
  }

  var compared = history.last_where(sent => sent.is_accepted).map(sent => copy sent.used[day])
  if carried is some(batch) and words.starts_with("label") { compared = batch.used }
  var details = missing(used).map(product => product.name)
  if compared is some(stated) {
    details.append(
      subjects.filter_map(subject => phrase(subject, risk(stated, subject), risk(used, subject)))
    )
  }

  [
    "{march(day)}",
    "F1",
    carrier.name.upper_ascii(),
    dish.name,
    words,
    awaited(history).map(number => reference(carrier, number)) else "",
    details.sorted().join("; "),
    label(used),
    carried?.name() else "",
  ]
}
