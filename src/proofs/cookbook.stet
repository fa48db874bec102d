part of cookbook

// A search that only follows components finds nothing that's outside the meals.
proof fn search_stays_in_meals(cookbook: Cookbook, meals: [NameKey], found: [NameKey], count: Int) {
  require 0 <= count <= found.size
  require every at, part in found {
    meals.has(part) or any earlier in 0..at {
      cookbook.recipes.get(found[earlier]) is some(components) and components.has(part)
    }
  }

  claim every at in 0..count {
    any meal in meals { is_in(found[at], cookbook, meal) }
  }

  if count > 0 { search_stays_in_meals(cookbook, meals, found, count - 1) }
}
