// Puts declarations into words.
import time { Date }
import unicode
import ./changes { Change }
import ./food { Allergen, Declaration, Diet }
import ./meal { Meal, Source }

pub fn allergen_list(allergens: [Allergen]) -> Text {
  list(allergens.map(allergen => allergen.name))
}

pub fn diet_list(diets: [Diet]) -> Text { list(diets.map(diet => diet.name)) }

fn list(names: [Str]) -> Text {
  if names.is_empty() { "none" } else { names.join(", ").replace("_", " ") }
}

// Returns what a meal's label has to say.
pub fn label(declared: Declaration) -> Text {
  var sentences = List<Text>()
  if not declared.is_complete { sentences.push("ALLERGENS UNKNOWN: none can be ruled out.") }
  if not declared.contains.is_empty() {
    sentences.push("Contains {allergen_list(declared.contains)}.")
  }

  if not declared.may_contain.is_empty() {
    sentences.push("May contain {allergen_list(declared.may_contain)}.")
  }

  if sentences.is_empty() { sentences.push("No declarable allergens.") }
  sentences.push("Claims: {diet_list(declared.suitable_for)}.")
  sentences.join(" ")
}

// Returns a meal's label for one day, and each product that's behind it.
pub fn breakdown(meal: Meal, day: Date) -> Text {
  var lines: List<List<Text>> = [["Ingredient", "Product", "Used in", "Sheet"]]
  for source in meal.sources_on(day) {
    lines.push([
      Text(source.ingredient),
      Text(source.product else "NO STOCK"),
      source.routes.join("; "),
      sheet_summary(source),
    ])
  }

  "{meal.name} on {day}: {label(meal.declaration_on(day))}\n\n{unicode.format_table(lines, [])}"
}

fn sheet_summary(source: Source) -> Text {
  if source.sheet is none { "MISSING" } else { label(food.declare([source.sheet])) }
}

pub fn source_name(source: Source) -> Text {
  product = source.product else return "{source.ingredient} (no stock listed)"
  if source.sheet is none {
    "{source.ingredient} ({product}, no sheet)"
  } else {
    "{source.ingredient} ({product})"
  }
}

// Returns a phrase for each kind of change, such as "celery, milk: absent -> contains".
pub fn change_phrases(changes: [Change]) -> List<Text> {
  changes
    .group_by(change => movement(change))
    .map((how, group) => "{list(group.map(change => subject(change)))}: {how}")
}

fn subject(change: Change) -> Str {
  match change {
    :allergen(allergen, _, _) => allergen.name
    :claim_lost(diet) | :claim_gained(diet) => diet.name
  }
}

fn movement(change: Change) -> Text {
  match change {
    :allergen(_, was, now) => "{was.words} -> {now.words}"
    :claim_lost(_) => "no longer claimed"
    :claim_gained(_) => "now claimed"
  }
}
