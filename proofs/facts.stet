// Lemmas for the claims in facts.stet.

part of completeness

// A circle's fields that are `behind` the new fact would have been a circle already. If it has none
// of those, it doesn't use the new fact.
proof fn no_new_circle(before: Facts, after: Facts, fact: Fact, behind: List<Text>) {
  require explains(behind, fact, before) and not behind.has(fact.field)
  require every id, each in after { identical(each, fact) or before.get(id) == each }
  require every table: Text, names: List<Text> { not is_circle(names, table, before) }
  claim every table: Text, names: List<Text> { not is_circle(names, table, after) } by {
    prove not is_circle(names, table, before)
    prove not is_circle(names.filter(name => behind.has(name)), table, before)
  }
}
