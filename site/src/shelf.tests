test "the shelf keeps the latest eight plans, each once" {
  var shelf = Shelf {}
  for plan in "a b c d e f g h b h i".words() { shelf.put_away(plan, Symmetry {}) }
  expect shelf.plans.join(" ") == "i h b g f e d c"
  expect shelf.repeats.keys().sorted() == shelf.plans.sorted()
}
