part of cookbook

// A search that only follows components finds nothing that's outside the meal.
proof fn search_stays_in_meal(cookbook: Cookbook, meal: Text, found: [Text], count: Int) {
  require 0 <= count <= found.size
  require every at, part in found {
    part == meal or any earlier in 0..at {
      cookbook.recipes.get(found[earlier]) is some(components) and components.has(part)
    }
  }

  claim every at in 0..count { is_in(found[at], cookbook, meal) }

  if count > 0 { search_stays_in_meal(cookbook, meal, found, count - 1) }
}
